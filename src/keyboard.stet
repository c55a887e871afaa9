// What each key does to the thumbs that have the focus.

import ./direction { Direction }
import ./drag { moving_keeps_order }
import ./motion { Motion }
import ./ordering { is_in_track_order }
import ./track { Orientation }

pub type Keystroke = left | right | up | down | page_up | page_down | home | end

// An arrow along the track moves the way that it points. Across the track, up and right increase.
pub table direction_of(key: Keystroke, orientation: Orientation) -> Direction {
  :left                                 | :right_to_left => :up
  :right                                | :right_to_left => :down
  :down                                 | :top_to_bottom => :up
  :up                                   | :top_to_bottom => :down
  :right or :up or :page_up or :end     | _              => :up
  :left or :down or :page_down or :home | _              => :down
}

// Returns the layout after a key is pressed.
pub fn after_key(
  motion: Motion,
  key: Keystroke,
  orientation: Orientation,
  page_steps: Size,
) -> List<Int> {
  proved require motion.is_valid()
  claim obeys_key(motion, key, orientation, page_steps, result)
  claim if is_in_track_order(motion.start, motion.held) {
    is_in_track_order(result, motion.held)
  } by {
    moving_keeps_order(motion, result)
  }

  direction = direction_of(key, orientation)
  steps: Size = match key {
    :left | :right | :up | :down => 1
    :page_up | :page_down => page_steps
    :home | :end => motion.rules.stops.count()
  }

  near = motion.at_most(steps, direction)
  if near != motion.start { return near }

  // Without this jump, arrows could never take a thumb past a neighbor's least gap.
  motion.at_least(steps, direction) else near
}

// The held thumbs go as far as they can within the key's step. If that's nowhere, they go to the
// next place that's allowed. So they stay only if there's no such place, or a page has no steps.
pub spec fn obeys_key(
  motion: Motion,
  key: Keystroke,
  orientation: Orientation,
  page_steps: Int,
  layout: [Int],
) -> Bool {
  direction = direction_of(key, orientation)
  moved = motion.travel(layout, direction)
  motion.can_give(layout)
    and moved >= 0
    and if page_steps == 0 and key is :page_up | :page_down {
      moved == 0
    } else {
      every other: List<Int> {
        could = motion.travel(other, direction)
        if motion.can_reach(other) and could > 0 {
          if is_in_step(key, page_steps, could) {
            could <= moved and is_in_step(key, page_steps, moved)
          } else {
            0 < moved <= could
          }
        }
      }
    }
}

spec fn is_in_step(key: Keystroke, page_steps: Int, stops: Int) -> Bool {
  match key {
    :left | :right | :up | :down => stops <= 1
    :page_up | :page_down => stops <= page_steps
    :home | :end => true
  }
}
