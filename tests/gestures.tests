// Whole gestures, compared with the model, and events in any order.

import multislider { Controls, Event, Meeting, Orientation, Point, Slider, Spacing, Track }
import random

import ./helpers { pixels }
import ./model { World }

// A world on the screen. All its lengths are in half pixels, and a spot is a number of those from
// the track's low end. A place is a spot times the extent, so that every stop is at a whole one.
data Screen {
  world: World,
  start: Int,
  length: Int,
  orientation: Orientation,
  spacing: Spacing,
  radius: Int,
  threshold: Int,
  drags_spans: Bool,
}

// Tracks are short, and most have every stop on a half pixel, so the pointer is often on a
// boundary.
fn Screen.random(edit rng: random.Rng, meeting: Meeting) -> Screen {
  var screen = Screen {
    world: World.random(edit rng, meeting),
    start: rng.below(200) - 100,
    length: 1 + rng.below(200),
    orientation: Orientation.all[rng.below(4)],
    spacing: Spacing.all[rng.below(2)],
    radius: rng.below(6),
    threshold: max(0, rng.below(9) - 3),
    drags_spans: rng.below(2) == 0,
  }

  if rng.below(4) > 0 { screen.length = screen.extent() * (1 + rng.below(20)) }
  screen
}

fn Screen.offset(self, value: Int) -> Int {
  if @spacing is :even { @world.stops_below(value) } else { value - @world.stops[0] }
}

fn Screen.extent(self) -> Int { max(1, @offset(@world.stops[@world.stops.size - 1])) }

fn Screen.place(self, value: Int) -> Int { @offset(value) * @length }

fn Screen.point(self, spot: Int) -> Point {
  match @orientation {
    :left_to_right => Point { x: pixels(@start + spot) }
    :right_to_left => Point { x: pixels(@start + @length - spot) }
    :top_to_bottom => Point { y: pixels(@start + spot) }
    :bottom_to_top => Point { y: pixels(@start + @length - spot) }
  }
}

fn Screen.slider(self, values: [Int]) -> Slider {
  track = Track {
    start: pixels(@start),
    length: pixels(@length),
    orientation: @orientation,
    spacing: @spacing,
  }

  Slider(@world.rules(), values, track, Controls {
    thumb_radius: pixels(@radius),
    stack_threshold: pixels(@threshold),
    drags_spans: @drags_spans,
  })
}

// Half the time this is beside `near`. Otherwise it's anywhere on the track or a little beyond it.
fn Screen.random_spot(self, edit rng: random.Rng, near: Int) -> Int {
  if rng.below(2) == 0 { near + rng.below(13) - 6 } else { rng.below(@length + 61) - 30 }
}

// What a press holds, and the place that the drag is measured from. On a stack it holds nothing
// yet.
fn Screen.grip(self, start: [Int], press: Int) -> (List<Size>, Int) {
  thumbs = List.filled_by(start.size, i => Size(i)).sorted_by(i => start[i])
  under = @thumbs_under(start, press)
  if under.size > 0 {
    return (if under.size == 1 { under } else { [] }, press)
  }

  below = thumbs.filter(i => @place(start[i]) < press).reversed()
  above = thumbs.filter(i => @place(start[i]) > press)
  if @drags_spans and below.size > 0 and above.size > 0 {
    return (thumbs.filter(i => start[below[0]] <= start[i] <= start[above[0]]), press)
  }

  // The sort is stable, so a press midway brings the lower thumb.
  nearest = (below + above).sorted_by(i => (@place(start[i]) - press).abs())[0]
  ([nearest], @place(start[nearest]))
}

fn Screen.thumbs_under(self, start: [Int], press: Int) -> List<Size> {
  List
    .filled_by(start.size, i => Size(i))
    .filter(i => (@place(start[i]) - press).abs() <= @radius * @extent())
}

fn expect_drag_matches(
  screen: Screen,
  layouts: [List<Int>],
  edit slider: Slider,
  edit rng: random.Rng,
) {
  start = copy slider.values
  on_thumb = screen.place(start[rng.below(start.size)]) / screen.extent()
  press = screen.random_spot(edit rng, on_thumb)
  (gripped, origin) = screen.grip(start, press * screen.extent())
  var held = gripped, shown = copy start
  for turn in 0..6 {
    spot = if turn == 0 { press } else { screen.random_spot(edit rng, press) }
    if held.is_empty() and (spot - press).abs() > screen.threshold {
      sign = (spot - press).sign()
      free = screen.thumbs_under(start, origin)
        .filter(i => screen.world.moves(layouts, start, [i]).any((shift, _) => shift * sign > 0))
      if free.max_by(i => (start[i] * sign, i * sign)) is some(thumb) { held = [thumb] }
    }

    expected = if held.is_empty() {
      copy start
    } else {
      from = screen.place(start[held[0]])
      goal = from + spot * screen.extent() - origin

      // The nearest place wins, and a tie goes to the shorter move.
      copy screen.world.moves(layouts, start, held)
        .values()
        .sorted_by(layout => {
          to = screen.place(layout[held[0]])
          ((to - goal).abs(), (to - from).abs())
        })[0]
    }

    point = screen.point(spot)
    notices = slider.handle(match turn {
      0 => :press(point)
      5 => :release(point)
      else => :move(point)
    })

    expect slider.values == expected
    expect held.is_empty() or slider.focus == held
    expect notices.preview == if expected != shown { some(expected) } else { none }
    expect notices.commit == if turn == 5 and expected != start { some(expected) } else { none }
    shown = expected
  }
}

test "every drag in a small world gives the model's values and notices" {
  meeting = each(Meeting.all)
  var rng = random.new(2)
  for _ in 0..600 {
    screen = Screen.random(edit rng, meeting)
    layouts = screen.world.layouts()
    start = rng.choice(layouts) else continue
    var slider = screen.slider(start)
    for _ in 0..8 { expect_drag_matches(screen, layouts, edit slider, edit rng) }
  }
}

type Action = event(Event) | resize(Track) | focus(u8, u8) | set(List<i8>)

test "no order of events, and no size of track or place of pointer, breaks the rules" (
  seed: u8,
  meeting: Meeting,
  track: Track,
  controls: Controls,
  actions: List<Action>,
) {
  var rng = random.new(seed)
  world = World.random(edit rng, meeting)
  layouts = world.layouts()
  start = rng.choice(layouts) else return
  var slider = Slider(world.rules(), start, track, controls)
  for action in actions {
    match action {
      :event(event) => _ = slider.handle(event)
      :resize(resized) => slider.track = resized
      :focus(a, b) => slider.focus_span(Int(a) % slider.values.size, Int(b) % slider.values.size)
      :set(values) => slider.set_values(values.map(value => Int(value))) catch _ {}
    }

    expect world.allows(slider.values)
    expect slider.positions()
      .all(position => slider.track.start <= position <= slider.track.start + slider.track.length)
  }
}
