import random

import ../tests/model { World }
import ./rules { Meeting }
import ./stops { Stops }

fn hundred(meeting: Meeting) -> Rules {
  Rules { stops: Stops.stepped(0, 100), min_gap: 10, max_gap: 40, meeting }
}

fn moved(rules: Rules, start: [Int], held: [Size], shift: Int) -> List<Int> {
  Motion { rules, start, held }.at_most(shift.abs(), if shift < 0 { :down } else { :up })
}

test "a blocked thumb stops at the least gap ahead, or the greatest behind" {
  expect moved(hundred(:block), [20, 30, 60], [1], 70) == [20, 50, 60]
  expect moved(hundred(:block), [0, 30, 60], [1], 70) == [0, 40, 60]
}

test "a pushing thumb pushes and pulls the others until the track ends" {
  expect moved(hundred(:push), [20, 30, 60], [1], 25) == [20, 55, 65]
  expect moved(hundred(:push), [20, 30, 60], [1], 70) == [50, 90, 100]
}

test "a span keeps its width when it's stopped" {
  expect moved(hundred(:block), [10, 50, 75], [1, 2], -99) == [10, 20, 45]
  expect moved(hundred(:push), [10, 50, 75], [1, 2], -99) == [0, 10, 35]
}

test "a passing thumb keeps its gaps with whichever thumbs are now its neighbors" {
  expect moved(hundred(:pass), [20, 30, 60], [0], 19) == [20, 30, 60]
  expect moved(hundred(:pass), [20, 30, 60], [0], 20) == [40, 30, 60]
  expect moved(hundred(:pass), [0, 10, 20], [0], 99) == [60, 10, 20]
}

test "a thumb can't pass if that would leave too wide a gap behind it" {
  expect moved(hundred(:pass), [10, 40, 70], [1], 50) == [10, 50, 70]
}

test "the search doesn't visit each of a quadrillion stops" {
  unit = 10_000_000_000_000
  (meeting, held) = (each(Meeting.all), each(List<Size>() + [0], [1], [0, 1], [1, 2]))
  shift = each(-99, -19, 19, 35, 99)
  huge = Rules {
    stops: Stops.stepped(0, 100 * unit),
    min_gap: 10 * unit,
    max_gap: 40 * unit,
    meeting,
  }

  expect moved(huge, [20, 30, 60].map(value => value * unit), held, shift * unit)
    == moved(hundred(meeting), [20, 30, 60], held, shift).map(value => value * unit)
}

// Only the steps from stop 30,000 to stop 35,000 are gaps that these rules allow.
test "pushing a span along a long list of stops doesn't take quadratic time" {
  stops = Stops.listed(List.filled_by(100_000, i => i * i))
  rules = Rules { stops, min_gap: 60_000, max_gap: 70_000, meeting: :push }
  start = [33_000, 33_001, 33_002].map(i => i * i)
  expect Motion { rules, start, held: [0, 1] }.at_least(3001, :down) is none
}

test "every move in a small world is the one that listing all layouts finds" {
  meeting = each(Meeting.all)
  var rng = random.new(1)
  for _ in 0..400 {
    world = World.random(edit rng, meeting)
    layouts = world.layouts()
    for _ in 0..6 {
      start = rng.choice(layouts) else break
      held: List<Size> = List.filled_by(start.size, i => Size(i)).filter(_ => rng.below(2) == 0)
      if not held.is_empty() { expect_same_moves(world, layouts, start, held) }
    }
  }
}

fn expect_same_moves(world: World, layouts: [List<Int>], start: [Int], held: [Size]) {
  rules = world.rules()
  motion = Motion { rules, start, held }
  moves = world.moves(layouts, start, held)
  for (direction, sign) in [(Direction.up, 1), (Direction.down, -1)] {
    lengths = moves.keys().map(shift => shift * sign)
    for steps in 0..=world.stops.size {
      shorter = lengths.filter(length => length <= steps).max()
      longer = lengths.filter(length => length >= steps).min()
      expect motion.at_most(steps, direction) == shorter.map(length => moves[length * sign])
      expect motion.at_least(steps, direction) == longer.map(length => moves[length * sign])
    }
  }
}
