// Laws about the slider as its users see it. Each is a function that makes real calls and claims
// what comes of them, and none is ever built. They're in laws/, and share the imports below.

// What one call does.
part laws/events, laws/edits

// What follows from that, often over several calls.
part laws/gaps, laws/retreats, laws/clicks, laws/colors, laws/helpers

import ./multislider { Controls, Event, Keystroke, Notices, Point, Rules, Slider, Track }
import ./src/direction { Direction }
import ./src/drag {
  Addition, Drag, comes_back, follows, has_one_answer, is_part_of, miss, start_follows_no_drag,
  stays_at_origin,
}
import ./src/editing
import ./src/focusing
import ./src/fraction { Fraction, Ratio }
import ./src/keyboard { direction_of, obeys_key }
import ./src/motion { is_between }
import ./src/ordering { is_below }
import ./src/pressing { is_on_thumb }
import ./src/rules { row_rises }
import ./src/spreading
import ./src/stacks
import ./src/track {
  Scale, fraction_at, fraction_of, level_points_agree, place_of_value, value_track,
}
