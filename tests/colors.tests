// Colors that are inserted and deleted as the notices say. This doesn't use the model's rules, and
// only watches where each color is.

import multislider { Keystroke, Meeting, Notices, Slider }
import random

import ./helpers { at, percent }

fn random_change(edit slider: Slider, edit rng: random.Rng) -> Notices {
  (point, thumb, number) = (at(rng.below(1000)), rng.below(slider.values.size), rng.below(100))
  match rng.below(11) {
    0 => slider.handle(:press(point))
    1 | 2 => slider.handle(:adding_press(point))
    3 | 4 => slider.handle(:move(point))
    5 => slider.handle(:release(point))
    6 => slider.handle(:cancel)
    7 => slider.handle(:key(Keystroke.all[rng.below(Keystroke.all.size)]))
    8 => slider.type_value(thumb, number) catch _ { Notices {} }
    9 => slider.add_thumb(number) catch _ { Notices {} }
    else => slider.remove_thumb(thumb) catch _ { Notices {} }
  }
}

fn places_of(colors: [Int], values: [Int]) -> Map<Int, Int> {
  Map.of_pairs(List.filled_by(colors.size, thumb => (colors[thumb], values[thumb])))
}

test "each color stays with its thumb through any edits, drags and cancels" (
  seed: u32,
  meeting: Meeting,
) {
  var rng = random.new(seed)
  var slider = percent(meeting, [30, 60], min_gap: 3 * rng.below(3), max_gap: 30 + rng.below(70))
  var colors: List<Int> = [-1, -2]
  var saved = places_of(colors, slider.values)
  for new_color in 0..200 {
    notices = random_change(edit slider, edit rng)
    if notices.added is some(thumb) { colors.insert(thumb, new_color) }
    if notices.removed is some(thumb) { colors.remove(thumb) }
    if notices.preview is some(values) { slider.set_values(values) }
    expect colors.size == slider.values.size

    // Only a move takes a color from where it was saved, and only if it's held or pushed.
    keeps_count = notices.added is none and notices.removed is none
    for thumb, color in colors {
      may_move = keeps_count and (meeting is :push or slider.focus.has(thumb))
      if not may_move and saved.get(color) is some(value) { expect slider.values[thumb] == value }
    }

    if notices.commit is some(values) { saved = places_of(colors, values) }
    if not slider.is_dragging() { expect places_of(colors, slider.values) == saved }
  }
}
