// Colors that are inserted and deleted as the notices say. This doesn't use the model's rules, and
// only watches where each color is.

import multislider { Controls, Meeting, Notices, Slider, Track }
import random

import ./helpers { at, percent }
import ./steps { Ingredients, random_step, take_step }

// Any values but those that are showing would need new colors.
fn ingredients_for(slider: Slider, edit rng: random.Rng) -> Ingredients {
  Ingredients {
    point: at(rng.below(1000)),
    number: rng.below(100),
    values: slider.values,
    track: Track { length: F64(900 + rng.below(200)) },
    controls: Controls { drags_spans: rng.below(2) == 0 },
  }
}

fn places_of(colors: [Int], values: [Int]) -> Map<Int, Int> {
  Map.of_pairs(List.filled_by(colors.size, thumb => (colors[thumb], values[thumb])))
}

test "each color stays with its thumb through any edits, drags and cancels" (
  seed: u32,
  meeting: Meeting,
) {
  var rng = random.new(seed)
  var slider = percent(meeting, [30, 60], min_gap: 3 * rng.below(3), max_gap: 30 + rng.below(70))
  var colors: List<Int> = [-1, -2]
  var saved = places_of(colors, slider.values)
  var held = copy slider.focus
  for new_color in 0..400 {
    step = random_step(slider, ingredients_for(slider, edit rng), edit rng)
    notices = take_step(edit slider, step) catch _ { Notices {} }
    if notices.added is some(thumb) { colors.insert(thumb, new_color) }
    if notices.removed is some(thumb) { colors.remove(thumb) }
    if notices.preview is some(values) { slider.set_values(values) }
    expect colors.size == slider.values.size

    // The focus can be given away during a drag, but it's back with the held thumbs when they move.
    if notices.preview is not none or not slider.is_dragging() { held = slider.focus }

    // A color leaves the place where it was saved only if it's held, pushed or spread.
    was_spread = step is :spread and notices.commit is not none
    keeps_count = notices.added is none and notices.removed is none
    for thumb, color in colors {
      may_move = keeps_count and (meeting is :push or was_spread or held.has(thumb))
      if not may_move and saved.get(color) is some(value) { expect slider.values[thumb] == value }
    }

    if was_spread {
      by_old_place = List.filled_by(colors.size, i => (saved[colors[i]], slider.values[i])).sorted()
      expect by_old_place.map(places => places.1).is_sorted()
    }

    if notices.commit is some(values) { saved = places_of(colors, values) }
    if not slider.is_dragging() { expect places_of(colors, slider.values) == saved }
  }
}
