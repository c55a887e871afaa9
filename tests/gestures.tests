// Whole gestures and events in any order, compared with the model.

import multislider { Controls, Event, Keystroke, Meeting, Notices, Rules, Slider, Stops, Track }
import random

import ./helpers { at }
import ./model { World }
import ./model_slider { ModelSlider, Step }
import ./screen { Screen }

// Takes a step on both sliders, and compares all that a caller can see.
fn expect_same_step(edit slider: Slider, edit model: ModelSlider, step: Step) {
  screen = copy model.screen
  var notices: Notices? = Notices {}
  match step {
    :press(spot) => notices = slider.handle(:press(screen.point(spot)))
    :adding_press(spot) => notices = slider.handle(:adding_press(screen.point(spot)))
    :grab(spot) => notices = slider.handle(:grab(screen.point(spot)))
    :move(spot) => notices = slider.handle(:move(screen.point(spot)))
    :release(spot) => notices = slider.handle(:release(screen.point(spot)))
    :cancel => notices = slider.handle(:cancel)
    :key(key) => notices = slider.handle(:key(key))
    :resize(resized) => (slider.track, slider.controls) = (resized.track(), resized.controls())
    :focus(one, other) if one == other => slider.focus_thumb(one)
    :focus(one, other) => slider.focus_span(one, other)
    :set(values) if screen.world.allows(values) => slider.set_values(values)
    :set(values) => expect slider.set_values(values) fails _
    :type_value(thumb, number) => notices = slider.type_value(thumb, number) catch _ { none }
    :add(number) => notices = slider.add_thumb(number) catch _ { none }
    :remove(thumb) => notices = slider.remove_thumb(thumb) catch _ { none }
    :spread => notices = slider.spread_thumbs() catch _ { none }
  }

  expect notices == model.apply(step)
  expect slider.values == model.values and slider.committed == model.committed
  expect slider.focus == model.focus
  expect slider.is_dragging() == (model.gesture is not none)
  expect slider.positions() == model.values.map(value => model.screen.position(value))
}

// Calls `play` with new pairs of a slider and its model, each in a small world.
fn on_pairs(
  edit rng: random.Rng,
  meeting: Meeting,
  count: Size,
  play: fn(edit Slider, edit ModelSlider, edit random.Rng),
) {
  for _ in 0..count {
    world = World.random(edit rng, meeting)
    screen = Screen.random(edit rng, world)
    layouts = world.layouts()
    start = copy rng.choice(layouts) else continue
    var slider = Slider(world.rules(), start, screen.track(), screen.controls())
    var model = ModelSlider { screen, layouts, values: start, committed: start, start }
    play(edit slider, edit model, edit rng)
  }
}

fn spot_of_some_thumb(model: ModelSlider, edit rng: random.Rng) -> Int {
  model.screen.place(model.committed[rng.below(model.committed.size)]) / model.screen.extent()
}

test "every drag in a small world gives the model's values and notices" {
  var seeded = random.new(2)
  on_pairs(edit seeded, each(Meeting.all), 600, (edit slider, edit model, edit rng) => {
    for _ in 0..8 {
      on_thumb = spot_of_some_thumb(model, edit rng)
      press = model.screen.random_spot(edit rng, on_thumb)
      expect_same_step(edit slider, edit model, :press(press))
      for turn in 1..=5 {
        spot = model.screen.random_spot(edit rng, press)
        expect_same_step(
          edit slider,
          edit model,
          if turn < 5 { :move(spot) } else { :release(spot) },
        )
      }
    }
  })
}

// Any step can come at any time, but a drag is likelier to go on than to end.
fn random_step(model: ModelSlider, edit rng: random.Rng) -> Step {
  on_thumb = spot_of_some_thumb(model, edit rng)
  spot = model.screen.random_spot(edit rng, on_thumb)
  if rng.below(3) == 0 {
    return if model.gesture is none { :press(spot) } else { :move(spot) }
  }

  match rng.below(12) {
    0 => :press(spot)
    1 => :grab(spot)
    2 => :move(spot)
    3 => :release(spot)
    4 => :cancel
    5 | 6 | 7 => :key(Keystroke.all[rng.below(Keystroke.all.size)])
    8 => random_resize(model, edit rng)
    9 | 10 => :focus(rng.below(model.values.size), rng.below(model.values.size))
    else => :set(random_values(model, edit rng))
  }
}

fn random_resize(model: ModelSlider, edit rng: random.Rng) -> Step {
  resized = Screen.random(edit rng, model.screen.world)
  if rng.below(5) > 0 { return :resize(resized) }
  :resize(Screen { ..resized, length: 0, shortfall: max(0, rng.below(200) - 100) })
}

// These are the values now, another allowed layout, or a guess with any number of thumbs.
fn random_values(model: ModelSlider, edit rng: random.Rng) -> List<Int> {
  stops = model.screen.world.stops
  match rng.below(4) {
    0 => model.values
    1 => model.layouts[rng.below(model.layouts.size)]
    else =>
      List.filled_by(rng.below(5), _ => stops[rng.below(stops.size)] + Int(rng.below(20) == 0))
  }
}

test "so does any mix of drags, keys, cancels, resizes, new values and changes of focus" (
  seed: u32,
  meeting: Meeting,
) {
  var seeded = random.new(seed)
  on_pairs(edit seeded, meeting, 8, (edit slider, edit model, edit rng) => {
    for _ in 0..80 {
      expect_same_step(edit slider, edit model, random_step(model, edit rng))
    }
  })
}

// The model would take too long to list the layouts of more.
const max_thumbs = 4

// The thumb may not exist, and the number may be off the track.
fn random_edit(model: ModelSlider, edit rng: random.Rng) -> Step {
  stops = model.screen.world.stops
  thumb = rng.below(model.values.size + 2) - 1
  number = stops[rng.below(stops.size)] + rng.below(7) - 3
  on_thumb = spot_of_some_thumb(model, edit rng)
  match rng.below(5) {
    0 => :type_value(thumb, number)
    1 if model.values.size < max_thumbs => :add(number)
    2 | 3 if model.values.size < max_thumbs =>
      :adding_press(model.screen.random_spot(edit rng, on_thumb))
    else => :remove(thumb)
  }
}

test "so do edits and adding presses among those steps" {
  var seeded = random.new(6)
  on_pairs(edit seeded, each(Meeting.all), 300, (edit slider, edit model, edit rng) => {
    for _ in 0..60 {
      is_edit = rng.below(if model.gesture is none { 2 } else { 6 }) == 0
      step = if is_edit { random_edit(model, edit rng) } else { random_step(model, edit rng) }
      expect_same_step(edit slider, edit model, step)
      if rng.below(6) == 0 { expect_same_step(edit slider, edit model, :cancel) }
    }
  })
}

test "so do spreads among them all" {
  var seeded = random.new(8)
  on_pairs(edit seeded, each(Meeting.all), 300, (edit slider, edit model, edit rng) => {
    for _ in 0..60 {
      step: Step = match rng.below(5) {
        0 => :spread
        1 => random_edit(model, edit rng)
        2 if model.gesture is not none => :release(spot_of_some_thumb(model, edit rng))
        else => random_step(model, edit rng)
      }

      expect_same_step(edit slider, edit model, step)
    }
  })
}

test "so does a pointer that's mostly where it went down, while the track changes under it" {
  var seeded = random.new(5)
  on_pairs(edit seeded, each(Meeting.all), 300, (edit slider, edit model, edit rng) => {
    for _ in 0..8 {
      on_thumb = spot_of_some_thumb(model, edit rng)
      spot = model.screen.random_spot(edit rng, on_thumb)
      begin: Step = if rng.below(3) == 0 { :grab(spot) } else { :press(spot) }
      expect_same_step(edit slider, edit model, begin)
      for _ in 0..rng.below(8) {
        step: Step = match rng.below(5) {
          0 | 1 => random_resize(model, edit rng)
          2 | 3 => :move(model.screen.spot(model.down))
          else => random_step(model, edit rng)
        }

        expect_same_step(edit slider, edit model, step)
      }

      expect_same_step(edit slider, edit model, :release(model.screen.spot(model.down)))
    }
  })
}

// A spread needs no list of layouts, so the model can have more thumbs here.
test "a spread of many thumbs is the model's, keeps its ends, and changes nothing when repeated" {
  var rng = random.new(9)
  meeting = each(Meeting.all)
  for _ in 0..20_000 {
    world = World.random(edit rng, meeting)
    screen = Screen.random(edit rng, world)
    var start = List.filled_by(1 + rng.below(9), _ => world.stops[rng.below(world.stops.size)])
    if meeting is not :pass { start.sort() }
    if not world.allows(start) { continue }
    var slider = Slider(world.rules(), start, screen.track(), screen.controls())
    var model = ModelSlider { screen, layouts: [], values: start, committed: start, start }
    expect_same_step(edit slider, edit model, :focus(rng.below(start.size), rng.below(start.size)))
    expect_same_step(edit slider, edit model, :spread)

    lowest = start.find(start.min() else never) else never
    highest = start.find_last_where(value => value == start.max()) else never
    expect slider.values[lowest] == start[lowest] and slider.values[highest] == start[highest]

    spread = copy slider.values
    expect_same_step(edit slider, edit model, :spread)
    expect slider.values == spread
  }
}

// The model can't list these layouts. A search that tried each stop in turn would never finish.
test "any mix of those steps is quick on a quadrillion stops" (seed: u32, meeting: Meeting) {
  var rng = random.new(seed)
  unit = 10_000_000_000_000
  world = World {
    stops: List.filled_by(11, i => 10 * i * unit),
    min_gap: 0,
    max_gap: 20 * unit,
    meeting,
    thumbs: 3,
  }

  rules = Rules {
    ..world.rules(),
    stops: Stops.stepped(0, 100 * unit),
    min_gap: rng.below(3) * unit,
  }

  layouts = world.layouts()
  var slider = Slider(
    rules,
    [0, 20 * unit, 40 * unit],
    Track { length: 100.0 },
    Controls { drags_spans: rng.below(2) == 0 },
  )
  for _ in 0..300 {
    point = at(rng.below(100))
    match rng.below(8) {
      0 => _ = slider.handle(:press(point))
      1 => _ = slider.handle(:grab(point))
      2 => _ = slider.handle(:move(point))
      3 => _ = slider.handle(:release(point))
      4 => _ = slider.handle(:cancel)
      5 => _ = slider.handle(:key(Keystroke.all[rng.below(Keystroke.all.size)]))
      6 => slider.focus_span(rng.below(3), rng.below(3))
      else => slider.set_values(layouts[rng.below(layouts.size)]) catch :too_close(_, _) {}
    }

    row = slider.values.sorted()
    expect every i in 1..3 { rules.min_gap <= row[i] - row[i - 1] <= 20 * unit }
  }
}

test "so are edits and adding presses among them" (seed: u32, meeting: Meeting) {
  var rng = random.new(seed)
  unit = 10_000_000_000_000
  rules = Rules {
    stops: Stops.stepped(0, 100 * unit),
    min_gap: rng.below(3) * unit,
    max_gap: 20 * unit,
    meeting,
  }

  var slider = Slider(
    rules,
    [0, 20 * unit, 40 * unit],
    Track { length: 100.0 },
    Controls { thumb_radius: 1.0 },
  )
  for _ in 0..300 {
    (point, number) = (at(rng.below(100)), rng.below(100 * unit))
    (thumb, other) = (rng.below(slider.values.size), rng.below(slider.values.size))
    match rng.below(11) {
      0 => _ = slider.handle(:adding_press(point))
      1 => _ = slider.handle(:grab(point))
      2 => _ = slider.handle(:release(point))
      3 => _ = slider.handle(:cancel)
      4 => _ = slider.handle(:key(Keystroke.all[rng.below(Keystroke.all.size)]))
      5 => slider.focus_span(thumb, other)
      6 => _ = slider.type_value(thumb, number) catch :dragging {}
      7 => _ = slider.add_thumb(number) catch _ {}
      8 => _ = slider.spread_thumbs() catch :dragging {}
      else => _ = slider.remove_thumb(thumb) catch _ {}
    }

    row = slider.values.sorted()
    expect every i in 1..row.size { rules.min_gap <= row[i] - row[i - 1] <= 20 * unit }
  }
}

type Action =
  | event(Event)
  | resize(Track)
  | focus(u8, u8)
  | set(List<i8>)
  | type_value(i8, Int)
  | add(Int)
  | remove(i8)
  | spread

test "no order of events, and no size of track or place of pointer, breaks the rules" (
  seed: u8,
  meeting: Meeting,
  track: Track,
  controls: Controls,
  actions: List<Action>,
) {
  var rng = random.new(seed)
  world = World.random(edit rng, meeting)
  layouts = world.layouts()
  start = rng.choice(layouts) else return
  var slider = Slider(world.rules(), start, track, controls)
  for action in actions {
    match action {
      :event(event) => _ = slider.handle(event)
      :resize(resized) => slider.track = resized
      :focus(a, b) => slider.focus_span(Int(a) % slider.values.size, Int(b) % slider.values.size)
      :set(values) => slider.set_values(values.map(value => Int(value))) catch _ {}
      :type_value(thumb, number) => _ = slider.type_value(thumb % 5, number) catch _ {}
      :add(number) => _ = slider.add_thumb(number) catch _ {}
      :remove(thumb) => _ = slider.remove_thumb(thumb % 5) catch _ {}
      :spread => _ = slider.spread_thumbs() catch _ {}
    }

    expect world.allows(slider.values)
    (low, high) = (slider.track.start, slider.track.start + max(slider.track.length, 0.0))
    expect slider.positions().all(position => low <= position <= high)
  }
}
