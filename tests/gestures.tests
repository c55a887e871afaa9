// Whole gestures, compared with the model, and events in any order.

import multislider { Controls, Event, Meeting, Orientation, Point, Slider, Spacing, Track }
import random

import ./model { World }

// A world on the screen. A place is a number of pixels from the track's low end. Stops are at
// multiples of 10, so a pointer that avoids multiples of 5 is never midway between two.
data Screen { world: World, orientation: Orientation, spacing: Spacing, drags_spans: Bool }

fn Screen.place(self, value: Int) -> Int {
  10 * if @spacing is :even { @world.stops_below(value) } else { value - @world.stops[0] }
}

fn Screen.length(self) -> Int { @place(@world.stops[@world.stops.size - 1]) }

fn Screen.point(self, place: Int) -> Point {
  match @orientation {
    :left_to_right => Point { x: F64(37 + place) }
    :right_to_left => Point { x: F64(37 + @length() - place) }
    :top_to_bottom => Point { y: F64(37 + place) }
    :bottom_to_top => Point { y: F64(37 + @length() - place) }
  }
}

fn Screen.slider(self, values: [Int]) -> Slider {
  track = Track {
    start: 37.0,
    length: F64(@length()),
    orientation: @orientation,
    spacing: @spacing,
  }

  Slider(@world.rules(), values, track, Controls { thumb_radius: 2.0, drags_spans: @drags_spans })
}

// A place on the track or a little beyond it, which is a multiple of 5.
fn Screen.random_place(self, edit rng: random.Rng) -> Int { 5 * (rng.below(@length() / 5 + 7) - 3) }

// What a press holds, and the place that the drag is measured from. On a stack it holds nothing
// yet.
fn Screen.grip(self, start: [Int], press: Int) -> (List<Size>, Int) {
  thumbs = List.filled_by(start.size, i => Size(i)).sorted_by(i => start[i])
  under = @thumbs_under(start, press)
  if under.size > 0 {
    return (if under.size == 1 { under } else { [] }, press)
  }

  below = thumbs.filter(i => @place(start[i]) < press).reversed()
  above = thumbs.filter(i => @place(start[i]) > press)
  if @drags_spans and below.size > 0 and above.size > 0 {
    return (thumbs.filter(i => start[below[0]] <= start[i] <= start[above[0]]), press)
  }

  nearest = (below + above).sorted_by(i => (@place(start[i]) - press).abs())[0]
  ([nearest], @place(start[nearest]))
}

fn Screen.thumbs_under(self, start: [Int], press: Int) -> List<Size> {
  List.filled_by(start.size, i => Size(i)).filter(i => (@place(start[i]) - press).abs() <= 2)
}

fn expect_drag_matches(
  screen: Screen,
  layouts: [List<Int>],
  edit slider: Slider,
  edit rng: random.Rng,
) {
  start = copy slider.values
  on_thumb = screen.place(start[rng.below(start.size)])
  press = 1 + if rng.below(2) == 0 { on_thumb } else { screen.random_place(edit rng) }
  (gripped, origin) = screen.grip(start, press)
  var held = gripped, shown = copy start
  for turn in 0..6 {
    place = if turn == 0 { press } else { screen.random_place(edit rng) + 2 }
    if held.is_empty() and place != press {
      sign = (place - press).sign()
      free = screen.thumbs_under(start, press)
        .filter(i => screen.world.moves(layouts, start, [i]).any((shift, _) => shift * sign > 0))
      if free.max_by(i => i * sign) is some(thumb) { held = [thumb] }
    }

    expected = if held.is_empty() {
      copy start
    } else {
      goal = screen.place(start[held[0]]) + place - origin
      moves = screen.world.moves(layouts, start, held).values()
      copy moves.sorted_by(layout => (screen.place(layout[held[0]]) - goal).abs())[0]
    }

    point = screen.point(place)
    notices = slider.handle(match turn {
      0 => :press(point)
      5 => :release(point)
      else => :move(point)
    })

    expect slider.values == expected
    expect notices.preview == if expected != shown { some(expected) } else { none }
    expect notices.commit == if turn == 5 and expected != start { some(expected) } else { none }
    shown = expected
  }
}

test "every drag in a small world gives the model's values and notices" {
  meeting = each(Meeting.all)
  var rng = random.new(2)
  for _ in 0..300 {
    screen = Screen {
      world: World.random(edit rng, meeting),
      orientation: Orientation.all[rng.below(4)],
      spacing: Spacing.all[rng.below(2)],
      drags_spans: rng.below(2) == 0,
    }

    layouts = screen.world.layouts()
    start = rng.choice(layouts) else continue
    var slider = screen.slider(start)
    for _ in 0..8 { expect_drag_matches(screen, layouts, edit slider, edit rng) }
  }
}

type Action = event(Event) | resize(Track) | focus(u8, u8) | set(List<i8>)

test "no order of events, and no size of track or place of pointer, breaks the rules" (
  seed: u8,
  meeting: Meeting,
  track: Track,
  controls: Controls,
  actions: List<Action>,
) {
  var rng = random.new(seed)
  world = World.random(edit rng, meeting)
  layouts = world.layouts()
  start = rng.choice(layouts) else return
  var slider = Slider(world.rules(), start, track, controls)
  for action in actions {
    match action {
      :event(event) => _ = slider.handle(event)
      :resize(resized) => slider.track = resized
      :focus(a, b) => slider.focus_span(Int(a) % slider.values.size, Int(b) % slider.values.size)
      :set(values) => slider.set_values(values.map(value => Int(value))) catch _ {}
    }

    expect world.allows(slider.values)
    expect slider.positions()
      .all(position => slider.track.start <= position <= slider.track.start + slider.track.length)
  }
}
