// What the pointer does between a press and its release.
//
// Each layout of a drag is worked out afresh from the one that it started with, and never from the
// previous one. That's why pushed thumbs come back when the pointer retreats.

import ./direction { Direction }
import ./fraction { Fraction }
import ./motion { Motion, are_thumbs }
import ./track { Scale }

// The held thumbs are where they started when the pointer is at the fraction `origin`.
pub data Drag { origin: Fraction, hold: Hold }

// Both lists are in the thumbs' order on the track.
pub type Hold =
  // These thumbs move together.
  | thumbs(List<Size>)
  // These were all under the press, and the drag hasn't yet shown which one is meant.
  | stack(List<Size>)

pub spec fn Hold.is_valid(self, start: [Int]) -> Bool {
  match self {
    :thumbs(thumbs) | :stack(thumbs) => are_thumbs(thumbs, start.size)
  }
}

// Returns the way that the pointer has gone, or none if it's at the origin.
pub fn heading(origin: Fraction, pointer: Fraction) -> Direction? {
  order = pointer.compare(origin)
  if order > 0 { :up } else if order < 0 { :down } else { none }
}

// Returns the layout in which the first held thumb has gone most nearly as far as the pointer. A
// tie goes to the shorter move.
pub fn follow(motion: Motion, scale: Scale, origin: Fraction, pointer: Fraction) -> List<Int> {
  proved require motion.is_valid()
  claim motion.can_give(result)
  claim if identical(pointer, origin) { result == motion.start }

  direction = heading(origin, pointer) else return motion.start
  thumb = motion.held[0]
  from = motion.start[thumb]
  goal = scale.fraction(from).plus(pointer.minus(origin))
  reached = scale.at_or_beyond(goal, direction.opposite()) else panic("the thumb came from a stop")
  steps = scale.stops.steps_between(from, reached)
  near = motion.at_most(steps, direction)
  far = motion.at_least(steps + 1, direction) else return near
  if heading(scale.midway(near[thumb], far[thumb]), goal) == direction { far } else { near }
}
