// Why the search never skips a place where the held thumbs fit.

part of motion

// A search stops once it's off the track, and a skip is a Size, so no shift gets this far.
const max_shift = 1 << 57

// The shift takes no held thumb past this end of the track.
spec fn Motion.is_within_end(self, shift: Int, end: Direction) -> Bool {
  every thumb in @held {
    thumb < @start.size
      and if end is :up {
        @rules.stops.number_of(@start[thumb]) + shift <= @rules.stops.number_of(@rules.stops.last)
      } else {
        @rules.stops.number_of(@start[thumb]) + shift >= 0
      }
  }
}

// Only the held thumbs have moved, and the gaps may be wrong.
spec fn Motion.is_placed(self, layout: [Int]) -> Bool {
  @rules.are_stops(layout) and @is_shifted(layout, @shift_in(layout)) and @moves_only_held(layout)
}

// A search that has got to this shift still has this layout to find.
spec fn Motion.is_in_search(self, layout: [Int], shift: Int, search: Direction) -> Bool {
  @can_reach(layout) and search.lead(shift, @shift_in(layout)) >= 0
}

spec fn Motion.bounds_search(self, rearmost: [Int], shift: Int, search: Direction) -> Bool {
  every other: List<Int> {
    if @is_in_search(other, shift, search) { is_ahead(other, rearmost, search) }
  }
}

spec fn Motion.is_right(self, trial: Trial, shift: Int, search: Direction) -> Bool {
  match trial {
    :fits(layout) => @can_give(layout) and @shift_in(layout) == shift
    :skip(steps) => steps > 0 and every other: List<Int> {
      if @is_in_search(other, shift, search) { search.lead(shift, @shift_in(other)) >= steps }
    }
    :dead_end => every other: List<Int> { not @is_in_search(other, shift, search) }
  }
}

proof fn Motion.lies_ahead(self, placed: [Int], search: Direction) {
  require @is_valid(), @is_placed(placed), @rules.meeting is not :push
  claim @bounds_search(placed, @shift_in(placed), search)
}

// Pushing

// Each thumb is at whichever of its two places is farther in this direction.
spec fn farther(one: [Int], other: [Int], direction: Direction) -> [Int] {
  require one.size == other.size
  claim result.size == one.size
  claim every i in 0..one.size {
    result[i] == if direction.lead(one[i], other[i]) > 0 { other[i] } else { one[i] }
  }

  range_list(0, one.size)
    .map(i => if direction.lead(one[i], other[i]) > 0 { other[i] } else { one[i] })
}

// A layout still keeps the rules if each thumb that has gone against the push is put back.
proof fn Motion.farther_is_cure(self, placed: [Int], other: [Int], push: Direction) {
  require @is_valid(), @is_placed(placed), @rules.meeting is :push, @travel(placed, push) >= 0
  require @can_reach(other), @shift_in(other) == @shift_in(placed)
  claim is_cure(@rules, placed, push, farther(@start, other, push))
  claim every thumb in @held { farther(@start, other, push)[thumb] == placed[thumb] }
}

proof fn Motion.least_cure_pushes_least(
  self,
  placed: [Int],
  fit: [Int],
  pushed: [Int],
  push: Direction,
) {
  require @is_valid(), @is_placed(placed), @rules.meeting is :push, @travel(placed, push) >= 0
  require @can_reach(fit), @shift_in(fit) == @shift_in(placed)
  require is_cure(@rules, placed, push, pushed)
  require every cure: List<Int> {
    if is_cure(@rules, placed, push, cure) { is_ahead(cure, pushed, push) }
  }

  claim @can_give(pushed) and @shift_in(pushed) == @shift_in(placed)

  @farther_is_cure(placed, fit, push)
  prove is_ahead(farther(@start, fit, push), pushed, push)

  // That cure leaves the held thumbs in place, so the least one does too.
  prove every thumb in @held { pushed[thumb] == placed[thumb] }
  prove every other: List<Int> {
    if @can_reach(other) and @shift_in(other) == @shift_in(pushed) {
      is_between(@start, pushed, other)
    }
  } by {
    @farther_is_cure(placed, other, push)
  }
}

// A shorter move takes no thumb farther than a longer one does.
pub proof fn Motion.shorter_pushes_less(self, near: [Int], far: [Int], direction: Direction) {
  require @is_valid(),
    @can_give(near),
    @can_give(far),
    0 <= @travel(near, direction) <= @travel(far, direction)
  claim is_between(@start, near, far)

  if @rules.meeting is :push {
    prove @can_reach(@start) and @shift_in(@start) == 0
    prove is_between(@start, near, farther(near, @start, direction))
    back: Direction = if direction is :up { :down } else { :up }
    @farther_is_reachable(near, far, back)
  }
}

proof fn Motion.farther_is_reachable(self, one: [Int], other: [Int], direction: Direction) {
  require @is_valid(), @rules.meeting is :push, @can_reach(one), @can_reach(other)
  require @travel(one, direction) >= @travel(other, direction)
  claim @can_reach(farther(one, other, direction))
    and @shift_in(farther(one, other, direction)) == @shift_in(one)

  prove every thumb in @held { farther(one, other, direction)[thumb] == one[thumb] }
}
