// Where a thumb goes when it's typed or added.

part proofs/editing

import ./direction { Direction }
import ./drag { Addition, follow, follows, miss }
import ./fraction { Fraction, Ratio }
import ./motion { Motion }
import ./rules { Rules, gap_fault, row_rises }
import ./track { Scale, Track, fraction_of_value, place_of_value, value_track }

// Returns the layout in which the first held thumb is nearest in value to a number. A tie goes to
// the shorter move.
pub fn after_typing(motion: Motion, number: Int) -> List<Int> {
  proved require motion.is_valid()
  claim obeys_number(motion, number, result)

  stops = motion.rules.stops
  origin = Scale { track: value_track, stops }.fraction(motion.start[motion.held[0]])
  pointer = fraction_of_value(stops, number)
  layout = follow(motion, value_track, origin, pointer)
  proof following_obeys_number(motion, number, pointer.ratio().minus(origin.ratio()), layout)
  layout
}

// Of all the layouts that the held thumbs can reach, none has the first of them nearer in value to
// the number, or as near by a shorter move.
pub spec fn obeys_number(motion: Motion, number: Int, layout: [Int]) -> Bool {
  motion.is_valid() and motion.can_give(layout) and every other: List<Int> {
    if motion.can_reach(other) {
      (ours, theirs) =
        ((layout[motion.held[0]] - number).abs(), (other[motion.held[0]] - number).abs())
      ours < theirs
        or (ours == theirs and motion.shift_in(layout).abs() <= motion.shift_in(other).abs())
    }
  }
}

// Adds a thumb on the stop that's nearest to the pointer, of those where it keeps all gaps and has
// no thumb between it and the pointer. A tie goes to the lower stop. Returns none if there's no
// room.
pub fn add_near(rules: Rules, values: [Int], track: Track, pointer: Fraction) -> Addition? {
  proved require rules.accepts(values)
  spec scale = Scale { track, stops: rules.stops }
  claim if result is some(new) {
    is_inserted(rules, values, new)
      and rules.allows(new.layout)
      and is_nearest_room(rules, values, scale, pointer.ratio(), new.layout[new.thumb])
  } else {
    has_no_room(rules, values, scale, pointer.ratio())
  }

  stop = try nearest_room(rules, values, track, pointer)
  proof allowed_gaps_fit(rules, values)
  thumb = if rules.meeting is :pass {
    values.size
  } else {
    values.partition_point(value => value <= stop)
  }

  var layout = copy values
  layout.insert(thumb, stop)
  proof room_is_allowed(rules, values, layout, thumb)
  Addition { thumb, layout }
}

// The other thumbs keep their values. If thumbs pass, the new one is last, and otherwise it's after
// just those that are on its stop or below it.
pub spec fn is_inserted(rules: Rules, values: [Int], new: Addition) -> Bool {
  new.extends(values) and every thumb in 0..values.size {
    (thumb < new.thumb) == (rules.meeting is :pass or values[thumb] <= new.layout[new.thumb])
  }
}

// A new thumb here keeps all gaps, if the others did. `has_room_if_allowed` shows the converse.
pub spec fn has_room(rules: Rules, values: [Int], stop: Int) -> Bool {
  rules.stops.includes(stop)
    and (every value in values { (value - stop).abs() >= rules.min_gap })
    and any value in values { rules.allows_gap((value - stop).abs()) }
}

// The stop has room, and no thumb is strictly between it and the pointer.
pub spec fn is_open(rules: Rules, values: [Int], scale: Scale, pointer: Ratio, stop: Int) -> Bool {
  has_room(rules, values, stop) and every value in values {
    not (scale.excess(value, pointer) > 0 and value < stop)
      and not (scale.excess(value, pointer) < 0 and value > stop)
  }
}

pub spec fn is_nearest_room(
  rules: Rules,
  values: [Int],
  scale: Scale,
  pointer: Ratio,
  stop: Int,
) -> Bool {
  is_open(rules, values, scale, pointer, stop) and every other: Int {
    if is_open(rules, values, scale, pointer, other) {
      (ours, theirs) = (scale.excess(stop, pointer).abs(), scale.excess(other, pointer).abs())
      ours < theirs or (ours == theirs and stop <= other)
    }
  }
}

pub spec fn has_no_room(rules: Rules, values: [Int], scale: Scale, pointer: Ratio) -> Bool {
  every stop: Int { not is_open(rules, values, scale, pointer, stop) }
}

fn nearest_room(rules: Rules, values: [Int], track: Track, pointer: Fraction) -> Int? {
  proved require rules.accepts(values)
  claim if result is some(stop) {
    is_nearest_room(rules, values, Scale { track, stops: rules.stops }, pointer.ratio(), stop)
  } else {
    has_no_room(rules, values, Scale { track, stops: rules.stops }, pointer.ratio())
  }

  scale = Scale { track, stops: rules.stops }
  below = room_beyond(rules, values, track, pointer, :down)
  above = room_beyond(rules, values, track, pointer, :up) else return below
  if below is some(stop) and scale.side_of_midway(pointer, stop, above) <= 0 { stop } else { above }
}

// Returns the first stop from the pointer, in one direction, that has room for a new thumb.
fn room_beyond(
  rules: Rules,
  values: [Int],
  track: Track,
  pointer: Fraction,
  direction: Direction,
) -> Int? {
  proved require rules.accepts(values)
  claim if result is some(stop) {
    is_open_beyond(rules, values, track, pointer.ratio(), direction, stop)
  }

  claim every other: Int {
    if is_open_beyond(rules, values, track, pointer.ratio(), direction, other) {
      result is some(stop) and direction.lead(stop, other) >= 0
    }
  }

  scale = Scale { track, stops: rules.stops }
  var stop = try scale.at_or_beyond(pointer, direction)
  (behind, ahead) = neighbors(values, scale, pointer, direction)
  proof if behind is some(low) and ahead is some(high) {
    neighbors_are_near(rules, values, low, high)
  }

  // Going farther mends a narrow gap behind the new thumb, or a wide one ahead of it.
  if behind is some(value)
      and gap_fault(rules, direction.signed(stop - value)) is some(:narrow(least)) {
    stop = try rules.stops.at_or_beyond(value + direction.signed(least), direction)
  }

  if ahead is some(value)
      and gap_fault(rules, direction.signed(value - stop)) is some(:wide(most)) {
    stop = try rules.stops.at_or_beyond(value - direction.signed(most), direction)
  }

  if behind is some(value) and gap_fault(rules, direction.signed(stop - value)) is not none {
    return none
  }

  if ahead is some(value) and gap_fault(rules, direction.signed(value - stop)) is not none {
    return none
  }

  stop
}

// Returns the values of the nearest thumbs behind the pointer and ahead of it. One that's exactly
// at the pointer counts as behind, since it's in the way of neither direction.
fn neighbors(values: [Int], scale: Scale, pointer: Fraction, direction: Direction) -> (Int?, Int?) {
  proved require scale.has_stops(values)
  claim if result.0 is some(behind) {
    values.has(behind) and direction.lead(0, scale.excess(behind, pointer.ratio())) <= 0
  }

  claim if result.1 is some(ahead) {
    values.has(ahead) and direction.lead(0, scale.excess(ahead, pointer.ratio())) > 0
  }

  claim every value in values {
    if direction.lead(0, scale.excess(value, pointer.ratio())) <= 0 {
      result.0 is some(behind) and direction.lead(value, behind) >= 0
    } else {
      result.1 is some(ahead) and direction.lead(ahead, value) >= 0
    }
  }

  back = scale.at_or_beyond(pointer, direction.opposite())
  behind = values.filter(value => back is some(stop) and direction.signed(value - stop) <= 0)
  ahead = values.filter(value => not (back is some(stop) and direction.signed(value - stop) <= 0))
  if direction is :up { (behind.max(), ahead.min()) } else { (behind.min(), ahead.max()) }
}
