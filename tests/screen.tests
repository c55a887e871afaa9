// Where a small world is on the screen, for the tests that use the model.

import multislider { Controls, Orientation, Point, Spacing, Track }
import random

import ./helpers { pixels }
import ./model { World }

// A world on the screen. All its lengths are in half pixels, and a spot is a number of those from
// the track's low end. A place is a spot times the extent, so that every stop is at a whole one.
pub data Screen {
  world: World,
  start: Int,
  length: Int,
  orientation: Orientation,
  spacing: Spacing,
  radius: Int,
  threshold: Int,
  drags_spans: Bool,
  page_steps: Size,
}

pub fn Screen.new(take world: World, track: Track, controls: Controls) -> Screen {
  Screen {
    world,
    start: half_pixels(track.start),
    length: max(half_pixels(track.length), 0),
    orientation: track.orientation,
    spacing: track.spacing,
    radius: half_pixels(controls.thumb_radius),
    threshold: half_pixels(controls.stack_threshold),
    drags_spans: controls.drags_spans,
    page_steps: controls.page_steps,
  }
}

fn half_pixels(distance: F64) -> Int { (2.0 * distance).to_int() else never }

// Tracks are short, and most have every stop on a half pixel, so the pointer is often on a
// boundary.
pub fn Screen.random(edit rng: random.Rng, take world: World) -> Screen {
  var screen = Screen {
    world,
    start: rng.below(200) - 100,
    length: 1 + rng.below(200),
    orientation: Orientation.all[rng.below(4)],
    spacing: Spacing.all[rng.below(2)],
    radius: rng.below(6),
    threshold: max(0, rng.below(9) - 3),
    drags_spans: rng.below(2) == 0,
    page_steps: rng.below(5),
  }

  if rng.below(4) > 0 { screen.length = screen.extent() * (1 + rng.below(20)) }
  screen
}

pub fn Screen.offset(self, value: Int) -> Int {
  if @spacing is :even { @world.stops_below(value) } else { value - @world.stops[0] }
}

pub fn Screen.extent(self) -> Int { max(1, @offset(@world.stops[@world.stops.size - 1])) }

pub fn Screen.place(self, value: Int) -> Int { @offset(value) * @length }

// `across` is the point's other coordinate, which counts only if the track is then turned.
pub fn Screen.point(self, spot: Int, across: Int = 0) -> Point {
  match @orientation {
    :left_to_right => Point { x: pixels(@start + spot), y: pixels(across) }
    :right_to_left => Point { x: pixels(@start + @length - spot), y: pixels(across) }
    :top_to_bottom => Point { x: pixels(across), y: pixels(@start + spot) }
    :bottom_to_top => Point { x: pixels(across), y: pixels(@start + @length - spot) }
  }
}

// The spot that's level with a point, which may be from an earlier screen.
pub fn Screen.spot(self, point: Point) -> Int {
  (x, y) = (half_pixels(point.x), half_pixels(point.y))
  match @orientation {
    :left_to_right => x - @start
    :right_to_left => @start + @length - x
    :top_to_bottom => y - @start
    :bottom_to_top => @start + @length - y
  }
}

// A stop's x, or its y on a vertical track. These numbers are small, so only the division rounds.
pub fn Screen.position(self, value: Int) -> F64 {
  (low, high) = (@point(0), @point(@length))
  (from, to) = (low.x + low.y, high.x + high.y)
  (from * F64(@extent()) + (to - from) * F64(@offset(value))) / F64(@extent())
}

pub fn Screen.track(self) -> Track {
  Track {
    start: pixels(@start),
    length: pixels(@length),
    orientation: @orientation,
    spacing: @spacing,
  }
}

pub fn Screen.controls(self) -> Controls {
  Controls {
    thumb_radius: pixels(@radius),
    stack_threshold: pixels(@threshold),
    drags_spans: @drags_spans,
    page_steps: @page_steps,
  }
}

pub fn Screen.level_with(self, edit rng: random.Rng, spot: Int) -> Point {
  @point(spot, across: rng.below(200) - 100)
}

// Half the time this is beside the spot `near`. Otherwise it's anywhere along the track or a little
// beyond it.
pub fn Screen.random_point(self, edit rng: random.Rng, near: Int) -> Point {
  spot = if rng.below(2) == 0 { near + rng.below(13) - 6 } else { rng.below(@length + 61) - 30 }
  @level_with(edit rng, spot)
}
