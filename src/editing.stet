// Where a thumb goes when it's typed or added.

import ./direction { Direction }
import ./drag { Addition, follow }
import ./fraction { Fraction }
import ./motion { Motion }
import ./rules { Rules, gap_fault }
import ./track { Scale, Track, fraction_of_value, value_track }

// Returns the layout in which the first held thumb is nearest in value to a number. A tie goes to
// the shorter move.
pub fn after_typing(motion: Motion, number: Int) -> List<Int> {
  proved require motion.is_valid()

  stops = motion.rules.stops
  origin = Scale { track: value_track, stops }.fraction(motion.start[motion.held[0]])
  follow(motion, value_track, origin, fraction_of_value(stops, number))
}

// Adds a thumb on the stop that's nearest to the pointer, of those where it keeps all gaps and has
// no thumb between it and the pointer. A tie goes to the lower stop. Returns none if there's no
// room.
pub fn add_near(rules: Rules, values: [Int], track: Track, pointer: Fraction) -> Addition? {
  proved require rules.accepts(values)

  stop = try nearest_room(rules, values, track, pointer)
  thumb = if rules.meeting is :pass {
    values.size
  } else {
    values.partition_point(value => value <= stop)
  }

  var layout = copy values
  layout.insert(thumb, stop)
  Addition { thumb, layout }
}

fn nearest_room(rules: Rules, values: [Int], track: Track, pointer: Fraction) -> Int? {
  proved require rules.accepts(values)

  scale = Scale { track, stops: rules.stops }
  below = room_beyond(rules, values, track, pointer, :down)
  above = room_beyond(rules, values, track, pointer, :up) else return below
  if below is some(stop) and scale.side_of_midway(pointer, stop, above) <= 0 { stop } else { above }
}

// Returns the first stop from the pointer, in one direction, that has room for a new thumb.
fn room_beyond(
  rules: Rules,
  values: [Int],
  track: Track,
  pointer: Fraction,
  direction: Direction,
) -> Int? {
  proved require rules.accepts(values)

  scale = Scale { track, stops: rules.stops }
  var stop = try scale.at_or_beyond(pointer, direction)
  (behind, ahead) = neighbors(values, scale, pointer, direction)

  // Going farther mends a narrow gap behind the new thumb, or a wide one ahead of it.
  if behind is some(value)
      and gap_fault(rules, direction.signed(stop - value)) is some(:narrow(least)) {
    stop = try rules.stops.at_or_beyond(value + direction.signed(least), direction)
  }

  if ahead is some(value)
      and gap_fault(rules, direction.signed(value - stop)) is some(:wide(most)) {
    stop = try rules.stops.at_or_beyond(value - direction.signed(most), direction)
  }

  if behind is some(value) and gap_fault(rules, direction.signed(stop - value)) is not none {
    return none
  }

  if ahead is some(value) and gap_fault(rules, direction.signed(value - stop)) is not none {
    return none
  }

  stop
}

// Returns the values of the nearest thumbs behind the pointer and ahead of it. One that's exactly
// at the pointer counts as behind, since it's in the way of neither direction.
fn neighbors(values: [Int], scale: Scale, pointer: Fraction, direction: Direction) -> (Int?, Int?) {
  proved require scale.has_stops(values)

  back = scale.at_or_beyond(pointer, direction.opposite())
  behind = values.filter(value => back is some(stop) and direction.signed(value - stop) <= 0)
  ahead = values.filter(value => not (back is some(stop) and direction.signed(value - stop) <= 0))
  if direction is :up { (behind.max(), ahead.min()) } else { (behind.min(), ahead.max()) }
}
