// Where a thumb goes when its value is typed.

import ./drag { follow }
import ./motion { Motion }
import ./track { Scale, fraction_of_value, value_track }

// Returns the layout in which the first held thumb is nearest in value to a number. A tie goes to
// the shorter move.
pub fn after_typing(motion: Motion, number: Int) -> List<Int> {
  proved require motion.is_valid()

  stops = motion.rules.stops
  origin = Scale { track: value_track, stops }.fraction(motion.start[motion.held[0]])
  follow(motion, value_track, origin, fraction_of_value(stops, number))
}
