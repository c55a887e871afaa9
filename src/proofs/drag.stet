// What follows from a drag always giving the nearest layout.

part of drag

proof fn start_is_behind_goal(scale: Scale, from: Int, length: Ratio) {
  require length.bottom > 0
  claim scale.place(from).plus(length).bottom > 0
  claim scale.excess(from, scale.place(from).plus(length)).sign() == -length.top.sign()
}

// A drag of no length leaves every thumb where it started.
pub proof fn stays_at_origin(motion: Motion, track: Track, length: Ratio, layout: [Int]) {
  require length.top == 0, length.bottom > 0, follows(motion, track, length, layout)
  claim layout == motion.start

  start_is_behind_goal(
    Scale { track, stops: motion.rules.stops },
    motion.start[motion.held[0]],
    length,
  )
}

// And that's a layout that such a drag may give.
pub proof fn start_follows_no_drag(motion: Motion, track: Track, length: Ratio) {
  require length.top == 0, length.bottom > 0, motion.is_valid()
  claim follows(motion, track, length, motion.start)

  start_is_behind_goal(
    Scale { track, stops: motion.rules.stops },
    motion.start[motion.held[0]],
    length,
  )
}

// The held thumbs never move against the drag.
proof fn goes_with_drag(motion: Motion, track: Track, length: Ratio, layout: [Int]) {
  require length.bottom > 0, follows(motion, track, length, layout)
  claim if length.top >= 0 { motion.shift_in(layout) >= 0 }
  claim if length.top <= 0 { motion.shift_in(layout) <= 0 }

  start_is_behind_goal(
    Scale { track, stops: motion.rules.stops },
    motion.start[motion.held[0]],
    length,
  )
  prove motion.can_reach(motion.start) and motion.shift_in(motion.start) == 0
}

// A drag's length decides the layout, so where the pointer has been leaves no trace.
pub proof fn has_one_answer(motion: Motion, track: Track, length: Ratio, one: [Int], other: [Int]) {
  require length.bottom > 0,
    follows(motion, track, length, one),
    follows(motion, track, length, other)
  claim one == other

  goes_with_drag(motion, track, length, one)
  goes_with_drag(motion, track, length, other)
}

// Both drags go the same way, and the first goes no farther.
pub spec fn is_part_of(short: Ratio, long: Ratio) -> Bool {
  (short.top >= 0 and long.minus(short).top >= 0) or (short.top <= 0 and long.minus(short).top <= 0)
}

// A shorter drag moves no thumb farther than a longer one does.
pub proof fn comes_back(
  motion: Motion,
  track: Track,
  short: Ratio,
  long: Ratio,
  near: [Int],
  far: [Int],
) {
  require short.bottom > 0, long.bottom > 0, is_part_of(short, long)
  require follows(motion, track, short, near), follows(motion, track, long, far)
  claim is_between(motion.start, near, far)

  direction: Direction = if short.top >= 0 and long.minus(short).top >= 0 { :up } else { :down }
  prove direction.lead(0, long.top) >= 0
  goes_with_drag(motion, track, short, near)
  goes_with_drag(motion, track, long, far)
  thumb = motion.held[0]
  scale = Scale { track, stops: motion.rules.stops }
  midway_stays_behind(scale, motion.start[thumb], near[thumb], far[thumb], short, long, direction)
  prove 0 <= motion.travel(near, direction) <= motion.travel(far, direction)
  motion.shorter_pushes_less(near, far, direction)
}

// If a drag has reached the point halfway between two stops, so has a longer one.
proof fn midway_stays_behind(
  scale: Scale,
  from: Int,
  a: Int,
  b: Int,
  short: Ratio,
  long: Ratio,
  direction: Direction,
) {
  require short.bottom > 0, long.bottom > 0, direction.lead(0, long.minus(short).top) >= 0

  spec near = scale.place(from).plus(short)
  spec far = scale.place(from).plus(long)

  claim near.bottom > 0 and far.bottom > 0
  claim direction.lead(
    (scale.excess(a, far) + scale.excess(b, far)).sign(),
    (scale.excess(a, near) + scale.excess(b, near)).sign(),
  ) >= 0

  units = scale.place(from).bottom
  twice = scale.place(a).top + scale.place(b).top - 2 * scale.place(from).top
  (near_gap, far_gap) =
    (twice * short.bottom - 2 * units * short.top, twice * long.bottom - 2 * units * long.top)

  // Each sum has its gap's sign, and over a common denominator the gaps are in order.
  prove scale.excess(a, near) + scale.excess(b, near) == near_gap * units
    and scale.excess(a, far) + scale.excess(b, far) == far_gap * units
    and direction.lead(far_gap * short.bottom, near_gap * long.bottom) >= 0
  scaling_keeps_sign(near_gap, units)
  scaling_keeps_sign(far_gap, units)
}

proof fn scaling_keeps_sign(number: Int, factor: Int) {
  require factor > 0
  claim (number * factor).sign() == number.sign()
}

// Held thumbs all move by the same number of stops. Others move only if they're pushed, and then
// none can pass.
pub proof fn moving_keeps_order(motion: Motion, layout: [Int]) {
  require motion.is_valid(), motion.can_reach(layout)
  claim keeps_order(motion.start, motion.held, layout)

  if motion.rules.meeting is :push {
    prove every b in 0..layout.size {
      every a in 0..b {
        layout[a] <= layout[b] and motion.start[a] <= motion.start[b]
      }
    }
  }
}

pub proof fn staying_keeps_order(start: [Int], held: [Size], layout: [Int]) {
  about keeps_order(start, held, layout)
  claim if layout == start { keeps_order(start, held, layout) }
}

pub proof fn held_stay_in_order(start: [Int], held: [Size], layout: [Int]) {
  require keeps_order(start, held, layout), is_in_track_order(start, held)
  claim is_in_track_order(layout, held)
}

pub proof fn others_stay_in_order(start: [Int], thumb: Size, layout: [Int], others: [Size]) {
  require thumb < start.size <= Size.max_items(),
    keeps_order(start, [thumb], layout),
    is_in_track_order(layout.without(thumb), others)
  claim is_in_track_order(start.without(thumb), others)

  // An importer's proof needs this step. See slow/importer.sh.
  prove every j in 0..others.size {
    every i in 0..j { is_below(start.without(thumb), others[i], others[j]) }
  } by {
    pair_stays_in_order(start, thumb, layout, others[i], others[j])  // And this one.
  }
}

proof fn pair_stays_in_order(start: [Int], thumb: Size, layout: [Int], low: Size, high: Size) {
  require thumb < start.size <= Size.max_items(), keeps_order(start, [thumb], layout)
  require is_below(layout.without(thumb), low, high)
  claim is_below(start.without(thumb), low, high)

  // An importer's proof needs these steps. See slow/importer.sh.
  prove layout.size == start.size

  a: Size = if low < thumb { low } else { low + 1 }
  b: Size = if high < thumb { high } else { high + 1 }
  prove layout.without(thumb)[low] == layout[a] and layout.without(thumb)[high] == layout[b]
  prove start.without(thumb)[low] == start[a] and start.without(thumb)[high] == start[b]
  prove is_below(layout, a, b)
  pair_keeps_order(start, [thumb], layout, a, b)
}

proof fn pair_keeps_order(start: [Int], held: [Size], layout: [Int], a: Size, b: Size) {
  require keeps_order(start, held, layout), held.has(a) == held.has(b)
  claim is_below(layout, a, b) == is_below(start, a, b)
}
