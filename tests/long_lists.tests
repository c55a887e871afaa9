// No call on a slider reads through its listed stops, where the gaps fit. One that did would run
// into the test's limit on steps.

import multislider { Keystroke, Meeting, Rules, Slider, Spacing, Stops, Track }
import random

import ./helpers { at, press_and_release }

const stop_count = 1_000_000

// The stops are the squares, so whether a value is one can be told without the list.
fn any_stop(edit rng: random.Rng) -> Int { rng.below(stop_count).pow(2) }

fn is_stop(value: Int) -> Bool { value.isqrt().pow(2) == value }

fn slider_on_squares(meeting: Meeting) -> Slider {
  stops = Stops.listed(List.filled_by(stop_count, i => i * i))
  Slider(Rules { stops, meeting }, [0], Track { length: 1000.0 })
}

test "every call is quick on a million listed stops, and tells a stop from its neighbors" {
  var rng = random.new(4)
  var slider = slider_on_squares(each(Meeting.all))
  slider.controls.drags_spans = true
  for _ in 0..20_000 {
    slider.track.spacing = Spacing.all[rng.below(Spacing.all.size)]
    value = any_stop(edit rng) + rng.below(2)
    expect slider.rules.stops.has(value) == is_stop(value)
    expect (slider.position_of(value) is not none) == is_stop(value)

    values = [value, any_stop(edit rng), any_stop(edit rng)].sorted()
    if is_stop(value) {
      slider.set_values(values)
    } else {
      expect slider.set_values(values) fails :not_a_stop(_)
    }

    _ = press_and_release(edit slider, rng.below(1000), rng.below(1000))
    _ = slider.handle(:key(Keystroke.all[rng.below(Keystroke.all.size)]))
    expect slider.values.all(is_stop) and slider.positions().all(x => 0.0 <= x <= 1000.0)
  }
}

test "every edit is quick on a million listed stops" {
  var rng = random.new(7)
  var slider = slider_on_squares(each(Meeting.all))
  for _ in 0..5000 {
    slider.track.spacing = Spacing.all[rng.below(Spacing.all.size)]
    stop = any_stop(edit rng)
    _ = slider.type_value(0, stop)
    _ = slider.add_thumb(stop - 1)
    _ = slider.remove_thumb(0)
    _ = slider.handle(:adding_press(at(rng.below(1000))))
    _ = slider.handle(:move(at(rng.below(1000))))
    _ = slider.handle(:cancel)
    expect slider.values == [stop]
  }
}

test "a spread is quick on a million listed stops" {
  var rng = random.new(10)
  var slider = slider_on_squares(each(Meeting.all))
  for _ in 0..5000 {
    slider.track.spacing = Spacing.all[rng.below(Spacing.all.size)]
    values = List.filled_by(5, _ => any_stop(edit rng)).sorted()
    slider.set_values(values)
    _ = slider.spread_thumbs()
    expect slider.values.all(is_stop)
    expect slider.values[0] == values[0] and slider.values[4] == values[4]
  }
}
