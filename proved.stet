// Laws about the slider as its users see it. This file is only here for its proofs.

import ./multislider { Point, Rules, Slider }
import ./src/drag { follow }
import ./src/motion { Motion }
import ./src/track { fraction_at }

// No two thumbs crowd each other, even if they aren't neighbors, and only those that pass can swap.
pub proof fn thumbs_keep_clear(slider: Slider, a: Size, b: Size) {
  require a < b < slider.values.size
  claim (slider.values[a] - slider.values[b]).abs() >= slider.rules.min_gap
  claim slider.rules.meeting is :pass or slider.values[a] <= slider.values[b]

  if slider.rules.meeting is not :pass { row_rises(slider.rules, slider.values, a, b) }
}

proof fn row_rises(rules: Rules, row: [Int], a: Size, b: Size) {
  require a <= b < row.size, rules.keeps_gaps(row)
  claim row[a] <= row[b]

  if a < b { row_rises(rules, row, a, b - 1) }
}

// Wherever a drag goes, coming back to the press puts every thumb back where the press left it.
pub fn retreat_restores(edit slider: Slider, press: Point, path: [Point]) -> Bool {
  require not slider.is_dragging()
  claim result

  press_at(edit slider, press)
  pressed = copy slider
  for point in path {
    invariant continues_drag(pressed, slider)

    move_to(edit slider, point)
  }

  move_to(edit slider, press)
  slider.values == pressed.values
}

fn press_at(edit slider: Slider, point: Point) {
  require not slider.is_dragging()
  claim is_dragged_to(slider, point)
  claim if slider.drag is some(drag) {
    fraction_at(slider.track, point) is some(pointer)
      and (drag.hold is :thumbs(_)
        or (identical(pointer, drag.origin) and slider.values == slider.committed))
  }

  _ = slider.handle(:press(point))
}

fn move_to(edit slider: Slider, point: Point) {
  claim is_dragged_to(slider, point)
  claim continues_drag(old slider, slider)

  _ = slider.handle(:move(point))
}

// Where the pointer has been before leaves no trace in the values, apart from which thumb is held.
spec fn is_dragged_to(slider: Slider, point: Point) -> Bool {
  drag = slider.drag else return true
  :thumbs(held) = drag.hold else return true
  pointer = fraction_at(slider.track, point) else return true
  motion = Motion { rules: slider.rules, start: slider.committed, held }
  slider.values == follow(motion, slider.track, drag.origin, pointer)
}

// It's the same drag, though it may since have picked a thumb from a stack.
spec fn continues_drag(earlier: Slider, later: Slider) -> Bool {
  if not identical(later.rules, earlier.rules) or not identical(later.track, earlier.track) {
    return false
  }

  if later.committed != earlier.committed { return false }
  first = earlier.drag else return later.drag is none
  drag = later.drag else return false
  identical(drag.origin, first.origin)
    and (first.hold is :stack(_) or drag.hold == first.hold)
    and (drag.hold is :thumbs(_) or later.values == earlier.values)
}
