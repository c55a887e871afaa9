// A slow, plain model of a small slider, which works by listing every layout. Apart from
// `World.rules`, it uses nothing of the package's.

import multislider { Meeting, Rules, Stops }
import random

pub data World { stops: List<Int>, min_gap: Size, max_gap: Size?, meeting: Meeting, thumbs: Size }

// Half of the worlds have even steps.
pub fn World.random(edit rng: random.Rng, meeting: Meeting) -> World {
  (is_even, step) = (rng.below(2) == 0, 1 + rng.below(3))
  var stops: List<Int> = [rng.below(9) - 6]
  for _ in 0..rng.below(9) {
    stops.push(stops[stops.size - 1] + if is_even { step } else { 1 + rng.below(5) })
  }

  min_gap: Size = if rng.below(3) == 0 { 0 } else { rng.below(5) }
  max_gap: Size? = if rng.below(3) == 0 { none } else { min_gap + rng.below(7) }
  World { stops, min_gap, max_gap, meeting, thumbs: 1 + rng.below(4) }
}

pub fn World.rules(self) -> Rules {
  step = if @stops.size > 1 { @stops[1] - @stops[0] } else { 1 }
  stops = if every i in 1..@stops.size { @stops[i] - @stops[i - 1] == step } {
    Stops.stepped(@stops[0], @stops[@stops.size - 1], step)
  } else {
    Stops.listed(@stops)
  }

  Rules { stops, min_gap: @min_gap, max_gap: @max_gap, meeting: @meeting }
}

pub fn World.allows(self, values: [Int]) -> Bool {
  if values.is_empty() { return false }
  row = values.sorted()
  gaps = List.filled_by(row.size - 1, i => row[i + 1] - row[i])
  values.all(value => @stops.has(value))
    and (@meeting is :pass or row == values)
    and gaps.all(gap => @min_gap <= gap <= (@max_gap else gap))
}

pub fn World.layouts(self) -> List<List<Int>> {
  var all: List<List<Int>> = [[]]
  for _ in 0..@thumbs {
    all = all.flat_map(values => @stops.map(stop => values + [stop]))
  }

  all.filter(values => @allows(values))
}

// Where the held thumbs can go, by how many stops they move. Of the layouts that have them in the
// same place, it keeps the one that disturbs the other thumbs least.
pub fn World.moves(self, layouts: [List<Int>], start: [Int], held: [Size]) -> Map<Int, List<Int>> {
  var moves = Map<Int, List<Int>>()
  for layout in layouts {
    shifts = held.map(thumb => @stops_below(layout[thumb]) - @stops_below(start[thumb]))
    others_stay = every i in 0..start.size { held.has(i) or layout[i] == start[i] }
    if shifts.min() != shifts.max() or not (others_stay or @meeting is :push) { continue }
    edit best = moves.get_or_insert(shifts[0], layout)
    if distance(layout, start) < distance(best, start) { best = layout }
  }

  moves
}

pub fn World.stops_below(self, value: Int) -> Int { @stops.count(stop => stop < value) }

fn distance(a: [Int], b: [Int]) -> Int { List.filled_by(a.size, i => (a[i] - b[i]).abs()).sum() }
