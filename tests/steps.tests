// All that a caller can do to a slider, for the tests that take steps at random. A new edit goes in
// `Step`, `take_step` and `random_step`, and every one of those tests then makes it.

import multislider { Controls, Event, Keystroke, Notices, Point, Problem, Slider, Track }
import random

pub type Step =
  | event(Event)
  | resize(Track, Controls)
  | focus_thumb(Size)
  | focus_span(Size, Size)
  | set(List<Int>)
  | type_value(Int, Int)
  | add(Int)
  | remove(Int)
  | spread

pub fn take_step(edit slider: Slider, step: Step) -> Notices fails Problem {
  match step {
    :event(event) => return slider.handle(event)
    :resize(track, controls) => (slider.track, slider.controls) = (track, controls)
    :focus_thumb(thumb) => slider.focus_thumb(thumb)
    :focus_span(one, other) => slider.focus_span(one, other)
    :set(values) => slider.set_values(values)
    :type_value(thumb, number) => return slider.type_value(thumb, number)
    :add(number) => return slider.add_thumb(number)
    :remove(thumb) => return slider.remove_thumb(thumb)
    :spread => return slider.spread_thumbs()
  }

  Notices {}
}

// What the next step is made from. Each test draws these to suit its own stops and track.
pub data Ingredients {
  point: Point,
  number: Int,
  values: List<Int>,
  track: Track,
  controls: Controls,
  may_add: Bool = true,
}

// Any step can come at any time, but a drag is likelier to go on than to end. An edit may name a
// thumb that doesn't exist.
pub fn random_step(slider: Slider, ingredients: Ingredients, edit rng: random.Rng) -> Step {
  Ingredients { point, number, values, track, controls, may_add } = ingredients
  count = slider.values.size
  (one, other, thumb) = (rng.below(count), rng.below(count), rng.below(count + 2) - 1)
  key = Keystroke.all[rng.below(Keystroke.all.size)]

  // Each step has a weight for between drags, and one for during a drag.
  steps: List<(Int, Int, Step)> = [
    (8, 1, :event(:press(point))),
    (4 * Int(may_add), Int(may_add), :event(:adding_press(point))),
    (2, 1, :event(:grab(point))),
    (1, 12, :event(:move(point))),
    (1, 4, :event(:release(point))),
    (1, 4, :event(:cancel)),
    (6, 2, :event(:key(key))),
    (1, 2, :resize(track, controls)),
    (1, 1, :focus_thumb(one)),
    (4, 2, :focus_span(one, other)),
    (2, 2, :set(values)),
    (3, 1, :type_value(thumb, number)),
    (3 * Int(may_add), Int(may_add), :add(number)),
    (4, 1, :remove(thumb)),
    (6, 1, :spread),
  ]

  weights = steps.map(((between, during, _)) => if slider.is_dragging() { during } else { between })
  var ticket = rng.below(weights.sum()), drawn = 0
  while ticket >= weights[drawn] {
    ticket -= weights[drawn]
    drawn += 1
  }

  steps[drawn].2
}
