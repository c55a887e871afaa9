// The rules for a boundary, on sliders of every size, where the model can't list the layouts. Each
// is tried on the boundary and half a pixel beyond it. All lengths here are in half pixels.

import multislider { Controls, Meeting, Orientation, Point, Rules, Slider, Spacing, Stops, Track }
import random

import ./helpers { pixels }

// A track of equal cells, with a stop at each end of a cell and perhaps many inside it. A spot is a
// distance from the track's low end.
data Ruler {
  cells: Int,
  cell_width: Int,
  steps_per_cell: Int,
  step: Int,
  start: Int,
  orientation: Orientation,
  spacing: Spacing,
}

const lowest = -(1 << 53)

// A number from 1 to `most`, which is as likely to have few digits as many.
fn any_size(edit rng: random.Rng, most: Int) -> Int { 1 + rng.below(max(1, most >> rng.below(54))) }

// The values span up to 2^54, and the track up to 2^50 pixels.
fn Ruler.random(edit rng: random.Rng) -> Ruler {
  cells = 2 + any_size(edit rng, 1 << 46)
  steps_per_cell = any_size(edit rng, (1 << 54) / cells)
  Ruler {
    cells,
    cell_width: 2 + 2 * any_size(edit rng, (1 << 50) / cells - 1),
    steps_per_cell,
    step: any_size(edit rng, (1 << 54) / cells / steps_per_cell),
    start: any_size(edit rng, 1 << 50) - any_size(edit rng, 1 << 50),
    orientation: Orientation.all[rng.below(4)],
    spacing: Spacing.all[rng.below(2)],
  }
}

fn Ruler.value(self, cell: Int) -> Int { lowest + cell * @steps_per_cell * @step }

fn Ruler.length(self) -> Int { @cells * @cell_width }

fn Ruler.slider(self, cells: [Int], radius: Int = 0, threshold: Int = 0) -> Slider {
  rules = Rules { stops: Stops.stepped(lowest, @value(@cells), @step) }
  track = Track {
    start: pixels(@start),
    length: pixels(@length()),
    orientation: @orientation,
    spacing: @spacing,
  }

  controls = Controls { thumb_radius: pixels(radius), stack_threshold: pixels(threshold) }
  Slider(rules, cells.map(cell => @value(cell)), track, controls)
}

fn Ruler.is_reversed(self) -> Bool { @orientation is :right_to_left | :bottom_to_top }

fn Ruler.point(self, spot: Int) -> Point {
  along = pixels(@start + if @is_reversed() { @length() - spot } else { spot })
  if @orientation is :left_to_right | :right_to_left {
    Point { x: along }
  } else {
    Point { y: along }
  }
}

// Presses at the first spot and moves to the others, and returns the values before the release.
fn Ruler.dragged(self, take slider: Slider, path: [Int]) -> List<Int> {
  _ = slider.handle(:press(@point(path[0])))
  for spot in path[1..] { _ = slider.handle(:move(@point(spot))) }
  slider.values
}

// Where a thumb goes from a cell's end: to the nearest stop, or in a tie by the shorter move.
fn Ruler.moved(self, cell: Int, travel: Int) -> Int {
  steps = (i128(travel) * @steps_per_cell).div_round(@cell_width, :half_down) else never
  Int((@value(cell) + steps * @step).clamp(lowest, @value(@cells)))
}

// Calls `try_one` with many rulers, each with a cell's end inside it, and a direction as 1 or -1.
fn on_rulers(try_one: fn(Ruler, Int, Int, edit random.Rng)) {
  var rng = random.new(3)
  for _ in 0..2000 {
    ruler = Ruler.random(edit rng)
    (cell, sign) = (1 + rng.below(ruler.cells - 1), 2 * rng.below(2) - 1)
    try_one(ruler, cell, sign, edit rng)
  }
}

test "a stop on a whole or a half pixel is drawn exactly there, and between its neighbors" {
  on_rulers((ruler, cell, _, _) => {
    slider = ruler.slider([cell])
    point = ruler.point(cell * ruler.cell_width)
    along = point.x + point.y
    expect slider.positions() == [along] and slider.position_of(ruler.value(cell)) == along

    below = slider.position_of(ruler.value(cell) - ruler.step) else never
    above = slider.position_of(ruler.value(cell) + ruler.step) else never
    expect if ruler.is_reversed() { above <= along <= below } else { below <= along <= above }
  })
}

test "a press no farther than the radius is on the thumb, and changes no value" {
  on_rulers((ruler, cell, sign, edit rng) => {
    radius = any_size(edit rng, ruler.length()) - 1
    slider = ruler.slider([cell], radius)
    edge = cell * ruler.cell_width + sign * radius
    expect ruler.dragged(slider, [edge, edge]) == slider.values
    expect ruler.dragged(slider, [edge + sign]) == [ruler.moved(cell, sign * (radius + 1))]
  })
}

test "a drag picks from a stack only once it has gone farther than the threshold" {
  on_rulers((ruler, cell, sign, edit rng) => {
    threshold = any_size(edit rng, ruler.length() / 2) - 1
    slider = ruler.slider([cell, cell], threshold: threshold)
    press = cell * ruler.cell_width
    (twitch, away) = (press + sign * threshold, press - sign * ruler.length())
    apart = [ruler.value(cell), ruler.moved(cell, away - press)].sorted()
    expect ruler.dragged(slider, [press, twitch, away]) == apart
    expect ruler.dragged(slider, [press, twitch + sign, away]) == slider.values
  })
}

test "a press midway brings the lower thumb" {
  on_rulers((ruler, high, _, edit rng) => {
    low = rng.below(high)
    slider = ruler.slider([low, high])
    half = (high - low) * ruler.cell_width / 2
    midway = low * ruler.cell_width + half
    expect ruler.dragged(slider, [midway]) == [ruler.moved(low, half), ruler.value(high)]
    expect ruler.dragged(slider, [midway + 1]) == [ruler.value(low), ruler.moved(high, 1 - half)]
  })
}

test "an adding press adds at the nearest stop, and a tie goes to the lower" {
  on_rulers((ruler, cell, _, _) => {
    var slider = ruler.slider([0])
    (spot, half) = (cell * ruler.cell_width, ruler.cell_width / 2)
    for travel in [half, half + 1] {
      expect slider.handle(:adding_press(ruler.point(spot + travel))).preview
        == [ruler.value(0), ruler.moved(cell, travel)]
      _ = slider.handle(:cancel)
    }
  })
}

// The middle of a cell is a tie whenever the cell has an odd number of steps.
test "a thumb goes to the nearest stop, and a tie to the shorter move, even after a resize" {
  on_rulers((ruler, cell, sign, edit rng) => {
    var slider = ruler.slider([cell])
    _ = slider.handle(:press(ruler.point(cell * ruler.cell_width)))
    for resized in [
      ruler,
      Ruler { ..ruler, cell_width: 2 * any_size(edit rng, ruler.cell_width / 2) },
    ] {
      slider.track.length = pixels(resized.length())
      to_middle = (2 * any_size(edit rng, ruler.cells) - 1) * resized.cell_width / 2
      for travel in [sign * to_middle, sign * (to_middle + 1)] {
        _ = slider.handle(:move(resized.point(cell * resized.cell_width + travel)))
        expect slider.values == [resized.moved(cell, travel)]
      }
    }
  })
}

test "a spread takes the nearest stops, and a tie goes to the lower" {
  on_rulers((ruler, high, _, edit rng) => {
    (low, parts) = (rng.below(high), 2 + rng.below(7))
    var slider = ruler.slider(List.filled(parts, low) + [high])
    _ = slider.spread_thumbs()
    for cut, value in slider.values {
      way = i128(high - low) * ruler.steps_per_cell
      steps = (way * cut).div_round(parts, :half_down) else never
      expect value == ruler.value(low) + steps * ruler.step
    }
  })
}

// A cut's number times the track's count of stops is far beyond an Int here.
test "a spread of many thumbs over the widest track is exact" {
  parts = 1 << 16
  rules = Rules { stops: Stops.stepped(lowest, -lowest), meeting: each(Meeting.all) }
  track = Track { length: 1.0, spacing: each(Spacing.all) }
  var slider = Slider(rules, List.filled(parts, lowest) + [-lowest], track)
  expect slider.spread_thumbs().commit == List.filled_by(parts + 1, cut => lowest + (cut << 38))
}
