// What each key does to the thumbs that have the focus.

import ./direction { Direction }
import ./motion { Motion }
import ./track { Orientation }

pub type Keystroke = left | right | up | down | page_up | page_down | home | end

// An arrow along the track moves the way that it points. Across the track, up and right increase.
table direction_of(key: Keystroke, orientation: Orientation) -> Direction {
  :left                                 | :right_to_left => :up
  :right                                | :right_to_left => :down
  :down                                 | :top_to_bottom => :up
  :up                                   | :top_to_bottom => :down
  :right or :up or :page_up or :end     | _              => :up
  :left or :down or :page_down or :home | _              => :down
}

// Returns the layout after a key is pressed.
pub fn after_key(
  motion: Motion,
  key: Keystroke,
  orientation: Orientation,
  page_steps: Size,
) -> List<Int> {
  proved require motion.is_valid()
  claim motion.can_give(result)

  direction = direction_of(key, orientation)
  steps: Size = match key {
    :left | :right | :up | :down => 1
    :page_up | :page_down => page_steps
    :home | :end => motion.rules.stops.count()
  }

  near = motion.at_most(steps, direction)
  if near != motion.start { return near }

  // Without this jump, arrows could never take a thumb past a neighbor's least gap.
  motion.at_least(steps, direction) else near
}
