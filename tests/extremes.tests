// Steps in any order, with numbers that are too large for the model.

import multislider { Controls, Meeting, Problem, Rules, Slider, Stops, Track }
import random

import ./helpers { at }
import ./model { World }
import ./steps { Ingredients, Step, random_step, take_step }

const unit = 10_000_000_000_000

// The steps are even here, so a spread never breaks a gap, and new values keep the greatest one.
fn may_refuse(slider: Slider, step: Step, problem: Problem) -> Bool {
  match step {
    :add(_) | :remove(_) => true
    :set(_) => problem is :too_close(_, _)
    :type_value(thumb, _) if slider.values.get(thumb) is none => true
    else => slider.is_dragging() and problem is :dragging
  }
}

// A search that tried each stop in turn would never finish.
test "any mix of steps is quick on a quadrillion stops, and keeps the gaps" (
  seed: u32,
  meeting: Meeting,
) {
  var rng = random.new(seed)
  stops = Stops.stepped(0, 100 * unit)
  rules = Rules { stops, min_gap: rng.below(3) * unit, max_gap: 20 * unit, meeting }
  tenths = List.filled_by(11, i => 10 * i * unit)
  layouts = World { stops: tenths, min_gap: 0, max_gap: 20 * unit, meeting, thumbs: 3 }.layouts()
  var slider = Slider(rules, [0, 20 * unit, 40 * unit], Track { length: 100.0 })
  for _ in 0..800 {
    ingredients = Ingredients {
      point: at(rng.below(100)),
      number: rng.below(100 * unit),
      values: layouts[rng.below(layouts.size)],
      track: slider.track,
      controls: Controls { thumb_radius: [1.0, 8.0][rng.below(2)], drags_spans: rng.below(2) == 0 },
    }

    step = random_step(slider, ingredients, edit rng)
    _ = take_step(edit slider, step) catch problem { expect may_refuse(slider, step, problem) }
    row = slider.values.sorted()
    expect every i in 1..row.size { rules.min_gap <= row[i] - row[i - 1] <= 20 * unit }
  }
}

// Brings a generated step's thumbs and values near enough to a small slider's to matter.
fn aimed_at(slider: Slider, step: Step) -> Step {
  count = slider.values.size
  match step {
    :focus_thumb(thumb) => :focus_thumb(thumb % count)
    :focus_span(one, other) => :focus_span(one % count, other % count)
    :set(values) => :set(values.map(value => value % 129))
    :type_value(thumb, number) => :type_value(thumb % 5, number)
    :remove(thumb) => :remove(thumb % 5)
    else => step
  }
}

test "no order of steps, and no size of track or place of pointer, breaks the rules" (
  seed: u8,
  meeting: Meeting,
  track: Track,
  controls: Controls,
  steps: List<Step>,
) {
  var rng = random.new(seed)
  world = World.random(edit rng, meeting)
  layouts = world.layouts()
  start = rng.choice(layouts) else return
  var slider = Slider(world.rules(), start, track, controls)
  for step in steps {
    _ = take_step(edit slider, aimed_at(slider, step)) catch _ {}
    expect world.allows(slider.values)
    (low, high) = (slider.track.start, slider.track.start + max(slider.track.length, 0.0))
    expect slider.positions().all(position => low <= position <= high)
  }
}
