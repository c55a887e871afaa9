// What follows from a drag always giving the nearest layout.

part of drag

proof fn start_is_behind_goal(scale: Scale, from: Int, length: Ratio) {
  require length.bottom > 0
  claim scale.place(from).plus(length).bottom > 0
  claim scale.excess(from, scale.place(from).plus(length)).sign() == -length.top.sign()
}

// A drag of no length leaves every thumb where it started.
pub proof fn stays_at_origin(motion: Motion, track: Track, length: Ratio, layout: [Int]) {
  require length.top == 0, length.bottom > 0, follows(motion, track, length, layout)
  claim layout == motion.start

  start_is_behind_goal(
    Scale { track, stops: motion.rules.stops },
    motion.start[motion.held[0]],
    length,
  )
  prove motion.can_reach(motion.start) and motion.shift_in(motion.start) == 0
  prove motion.shift_in(layout) == 0
}

// The held thumbs never move against the drag.
proof fn goes_with_drag(motion: Motion, track: Track, length: Ratio, layout: [Int]) {
  require length.bottom > 0, follows(motion, track, length, layout)
  claim if length.top >= 0 { motion.shift_in(layout) >= 0 }
  claim if length.top <= 0 { motion.shift_in(layout) <= 0 }

  start_is_behind_goal(
    Scale { track, stops: motion.rules.stops },
    motion.start[motion.held[0]],
    length,
  )
  prove motion.can_reach(motion.start) and motion.shift_in(motion.start) == 0
}

// A drag's length decides the layout, so where the pointer has been leaves no trace.
pub proof fn has_one_answer(motion: Motion, track: Track, length: Ratio, one: [Int], other: [Int]) {
  require length.bottom > 0,
    follows(motion, track, length, one),
    follows(motion, track, length, other)
  claim one == other

  goes_with_drag(motion, track, length, one)
  goes_with_drag(motion, track, length, other)
  prove motion.shift_in(one) == motion.shift_in(other)
  prove is_between(motion.start, one, other) and is_between(motion.start, other, one)
}
