// What the pointer does between a press and its release.
//
// Each layout of a drag is worked out afresh from the one that it started with, and never from the
// previous one. That's why pushed thumbs come back when the pointer retreats.

part proofs/drag

import ./direction { Direction }
import ./fraction { Fraction, Ratio }
import ./motion { Motion, is_between }
import ./ordering { are_thumbs, is_below, is_in_track_order }
import ./track { Point, Scale, Track }

// The held thumbs are where they started when the pointer is at the fraction `origin`.
pub data Drag {
  origin: Fraction,
  hold: Hold,
  // Where the pointer went down, until it leaves that place. This is on the screen, since a still
  // pointer's fraction changes with the track.
  resting_at: Point?,
  // What an adding press did. The drag starts from that layout, which isn't committed.
  addition: Addition?,
}

// A layout that has gained a thumb, and that thumb's index.
pub data Addition { thumb: Size, layout: List<Int> }

// Apart from the new thumb, the layout is this one.
pub spec fn Addition.extends(self, before: [Int]) -> Bool {
  @thumb < @layout.size and @layout.without(@thumb) == before
}

// Returns the layout that the drag started from.
pub fn Drag.start(self, committed: [Int]) -> [Int] {
  if @addition is some(addition) { addition.layout } else { committed }
}

// Both lists are in the thumbs' order on the track.
pub type Hold =
  // These thumbs move together.
  | thumbs(List<Size>)
  // These were all under the press, and the drag hasn't yet shown which one is meant.
  | stack(List<Size>)

pub spec fn Hold.is_valid(self, start: [Int]) -> Bool {
  match self {
    :thumbs(thumbs) => are_thumbs(thumbs, start.size) and is_in_track_order(start, thumbs)
    :stack(thumbs) => thumbs.size > 1 and is_in_track_order(start, thumbs)
  }
}

// The held thumbs are in the same order among themselves in both layouts, and so are the others.
pub spec fn keeps_order(start: [Int], held: [Size], layout: [Int]) -> Bool {
  opaque
  layout.size == start.size and every a: Size {
    every b: Size {
      if held.has(a) == held.has(b) { is_below(layout, a, b) == is_below(start, a, b) }
    }
  }
}

// Returns the way that the pointer has gone, or none if it's at the origin.
pub fn heading(origin: Fraction, pointer: Fraction) -> Direction? {
  order = pointer.compare(origin)
  if order > 0 { :up } else if order < 0 { :down } else { none }
}

// Returns the layout in which the first held thumb has gone most nearly as far as the pointer. A
// tie goes to the shorter move.
pub fn follow(motion: Motion, track: Track, origin: Fraction, pointer: Fraction) -> List<Int> {
  proved require motion.is_valid()
  claim follows(motion, track, pointer.ratio().minus(origin.ratio()), result)
  claim keeps_order(motion.start, motion.held, result) by { moving_keeps_order(motion, result) }

  scale = Scale { track, stops: motion.rules.stops }
  thumb = motion.held[0]
  from = motion.start[thumb]
  proof start_is_behind_goal(scale, from, pointer.ratio().minus(origin.ratio()))
  direction = heading(origin, pointer) else return motion.start
  goal = scale.fraction(from).plus(pointer.minus(origin))

  // The thumb came from a stop.
  reached = scale.at_or_beyond(goal, direction.opposite()) else never
  steps = scale.stops.steps_between(from, reached)
  prove direction.lead(from, reached) >= 0
  prove every other: List<Int> {
    if motion.can_reach(other) {
      (motion.travel(other, direction) <= steps)
        == (direction.lead(0, scale.excess(other[thumb], goal.ratio())) <= 0)
    }
  }

  near = motion.at_most(steps, direction)
  far = motion.at_least(steps + 1, direction) else return near
  if direction.signed(scale.side_of_midway(goal, near[thumb], far[thumb])) > 0 { far } else { near }
}

// Of all the layouts that the held thumbs can reach, none has the first of them nearer to where a
// drag this long would put it, or as near by a shorter move.
pub spec fn follows(motion: Motion, track: Track, length: Ratio, layout: [Int]) -> Bool {
  motion.is_valid() and motion.can_give(layout) and every other: List<Int> {
    if motion.can_reach(other) {
      (ours, theirs) = (miss(motion, track, length, layout), miss(motion, track, length, other))
      ours < theirs
        or (ours == theirs and motion.shift_in(layout).abs() <= motion.shift_in(other).abs())
    }
  }
}

// How far the first held thumb is, on the screen, from where a drag this long would put it.
pub spec fn miss(motion: Motion, track: Track, length: Ratio, layout: [Int]) -> Int {
  scale = Scale { track, stops: motion.rules.stops }
  thumb = motion.held.first() else 0
  goal = scale.place(motion.start.get(thumb) else 0).plus(length)
  scale.excess(layout.get(thumb) else 0, goal).abs()
}
