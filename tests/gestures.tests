// Whole gestures and events in any order, compared with the model.

import multislider { Event, Meeting, Notices, Point, Slider }
import random

import ./helpers { pixels }
import ./model { World }
import ./model_slider { ModelSlider }
import ./screen { Screen }
import ./steps { Ingredients, Step, random_step, take_step }

// Takes a step on both sliders, and compares all that a caller can see.
fn expect_same_step(edit slider: Slider, edit model: ModelSlider, step: Step) {
  notices: Notices? = take_step(edit slider, step) catch _ { none }
  expect notices == model.apply(step)
  expect slider.values == model.values and slider.committed == model.committed
  expect slider.focus == model.focus
  expect slider.is_dragging() == (model.gesture is not none)
  expect slider.positions() == model.values.map(value => model.screen.position(value))
}

// Calls `play` with new pairs of a slider and its model, each in a small world.
fn on_pairs(
  edit rng: random.Rng,
  meeting: Meeting,
  count: Size,
  play: fn(edit Slider, edit ModelSlider, edit random.Rng),
) {
  for _ in 0..count {
    world = World.random(edit rng, meeting)
    screen = Screen.random(edit rng, world)
    layouts = world.layouts()
    start = copy rng.choice(layouts) else continue
    var slider = Slider(world.rules(), start, screen.track(), screen.controls())
    var model = ModelSlider { screen, layouts, values: start, committed: start, start }
    play(edit slider, edit model, edit rng)
  }
}

fn point_near_some_thumb(model: ModelSlider, edit rng: random.Rng) -> Point {
  value = model.committed[rng.below(model.committed.size)]
  model.screen.random_point(edit rng, model.screen.place(value) / model.screen.extent())
}

test "every drag in a small world gives the model's values and notices" {
  var seeded = random.new(2)
  on_pairs(edit seeded, each(Meeting.all), 600, (edit slider, edit model, edit rng) => {
    for _ in 0..8 {
      down = point_near_some_thumb(model, edit rng)
      expect_same_step(edit slider, edit model, :event(:press(down)))
      for turn in 1..=5 {
        point = model.screen.random_point(edit rng, model.screen.spot(down))
        event: Event = if turn < 5 { :move(point) } else { :release(point) }
        expect_same_step(edit slider, edit model, :event(event))
      }
    }
  })
}

// The model would take too long to list the layouts of more.
const max_thumbs = 4

// The number may be off the track, and one track in five has no length or a negative one.
fn small_ingredients(model: ModelSlider, edit rng: random.Rng) -> Ingredients {
  stops = model.screen.world.stops
  resized = Screen.random(edit rng, model.screen.world)
  var track = resized.track()
  if rng.below(5) == 0 { track.length = pixels(min(0, rng.below(200) - 100)) }
  Ingredients {
    point: point_near_some_thumb(model, edit rng),
    number: stops[rng.below(stops.size)] + rng.below(7) - 3,
    values: random_values(model, edit rng),
    track,
    controls: resized.controls(),
    may_add: model.values.size < max_thumbs,
  }
}

// These are the values now, another allowed layout, or a guess with any number of thumbs.
fn random_values(model: ModelSlider, edit rng: random.Rng) -> List<Int> {
  stops = model.screen.world.stops
  match rng.below(4) {
    0 => model.values
    1 => model.layouts[rng.below(model.layouts.size)]
    else =>
      List.filled_by(rng.below(5), _ => stops[rng.below(stops.size)] + Int(rng.below(20) == 0))
  }
}

fn expect_same_random_steps(edit slider: Slider, edit model: ModelSlider, edit rng: random.Rng) {
  for _ in 0..80 {
    step = random_step(slider, small_ingredients(model, edit rng), edit rng)
    expect_same_step(edit slider, edit model, step)
  }
}

test "any mix of events, edits, resizes, new values and changes of focus agrees with the model" {
  var seeded = random.new(6)
  on_pairs(edit seeded, each(Meeting.all), 800, expect_same_random_steps)
}

// `stet test --for 5m` gives this one new seeds.
test "a mix of steps from any seed agrees with the model" (seed: u32, meeting: Meeting) {
  var seeded = random.new(seed)
  on_pairs(edit seeded, meeting, 12, expect_same_random_steps)
}

test "a pointer that's mostly still while the track changes under it agrees with the model" {
  var seeded = random.new(5)
  on_pairs(edit seeded, each(Meeting.all), 300, (edit slider, edit model, edit rng) => {
    for _ in 0..8 {
      down = point_near_some_thumb(model, edit rng)
      opening: Event = if rng.below(3) == 0 { :grab(down) } else { :press(down) }
      expect_same_step(edit slider, edit model, :event(opening))
      for _ in 0..rng.below(8) {
        ingredients = small_ingredients(model, edit rng)
        step: Step = match rng.below(5) {
          0 | 1 => :resize(ingredients.track, ingredients.controls)
          2 | 3 => :event(:move(still_point(model, edit rng)))
          else => random_step(slider, ingredients, edit rng)
        }

        expect_same_step(edit slider, edit model, step)
      }

      expect_same_step(edit slider, edit model, :event(:release(still_point(model, edit rng))))
    }
  })
}

// Along the track as it now runs, this is where the pointer went down.
fn still_point(model: ModelSlider, edit rng: random.Rng) -> Point {
  model.screen.level_with(edit rng, model.screen.spot(model.down))
}

// A mix of steps rarely gets a span around a thumb that it's passing, and then cancels its drag.
test "a passing span that's grabbed again and again, and often canceled, agrees with the model" {
  var seeded = random.new(7)
  on_pairs(edit seeded, :pass, 600, (edit slider, edit model, edit rng) => {
    count = model.values.size
    expect_same_step(edit slider, edit model, :focus_span(rng.below(count), rng.below(count)))
    for _ in 0..8 {
      (down, up) = (point_near_some_thumb(model, edit rng), point_near_some_thumb(model, edit rng))
      ending: Event = if rng.below(2) == 0 { :cancel } else { :release(up) }
      for event in [Event.grab(down), :move(up), ending] {
        expect_same_step(edit slider, edit model, :event(event))
      }
    }
  })
}

// A spread needs no list of layouts, so the model can have more thumbs here.
test "a spread of many thumbs is the model's, keeps its ends, and changes nothing when repeated" {
  var rng = random.new(9)
  meeting = each(Meeting.all)
  for _ in 0..20_000 {
    world = World.random(edit rng, meeting)
    screen = Screen.random(edit rng, world)
    var start = List.filled_by(1 + rng.below(9), _ => world.stops[rng.below(world.stops.size)])
    if meeting is not :pass { start.sort() }
    if not world.allows(start) { continue }
    var slider = Slider(world.rules(), start, screen.track(), screen.controls())
    var model = ModelSlider { screen, layouts: [], values: start, committed: start, start }
    (one, other) = (rng.below(start.size), rng.below(start.size))
    expect_same_step(edit slider, edit model, :focus_span(one, other))
    expect_same_step(edit slider, edit model, :spread)

    lowest = start.find(start.min() else never) else never
    highest = start.find_last_where(value => value == start.max()) else never
    expect slider.values[lowest] == start[lowest] and slider.values[highest] == start[highest]

    spread = copy slider.values
    expect_same_step(edit slider, edit model, :spread)
    expect slider.values == spread
  }
}
