// Mends the gaps in a row of thumbs that keep their order.

import ./direction { Direction }
import ./rules { Rules, gap_fault }

// Moves thumbs in one direction, each as little as it can, until every gap is allowed. Returns none
// if they run out of track.
//
// Since thumbs only move one way, a bad gap has just one cure: a narrow one pushes the thumb in
// front, and a wide one pulls the thumb behind. On uneven stops a thumb may have to go farther than
// the gap asked, and spoil a gap that was fine, so a single sweep isn't enough.
pub fn settle(rules: Rules, start: [Int], direction: Direction) -> List<Int>? {
  proved require rules.are_stops(start)
  claim terminates
  claim if result is some(settled) { is_cure(rules, start, direction, settled) }

  // It finds a cure whenever there is one, and no cure moves any thumb less.
  claim every other: List<Int> {
    if is_cure(rules, start, direction, other) {
      result is some(settled) and is_ahead(other, settled, direction)
    }
  }

  var row = copy start
  var checked = 0  // This many gaps are known to be allowed, counting from the back of the row.
  while checked < row.size - 1 {
    decreases (distance_left(rules, row, direction), row.size - checked)
    invariant checked >= 0 and rules.are_stops(row) and is_ahead(row, start, direction)
    invariant every i in 1..row.size {
      (if direction is :up { i } else { row.size - i }) > checked
        or rules.allows_gap(row[i] - row[i - 1])
    }

    // No thumb has gone farther than every cure must take it.
    invariant every other: List<Int> {
      if is_cure(rules, start, direction, other) { is_ahead(other, row, direction) }
    }

    behind = if direction is :up { checked } else { row.size - 1 - checked }
    ahead = behind + direction.signed(1)
    spec before = row
    match gap_fault(rules, direction.signed(row[ahead] - row[behind])) {
      none => checked += 1
      some(:narrow(least)) => {
        row[ahead] = try rules.stops.at_or_beyond(row[behind] + direction.signed(least), direction)
      }
      some(:wide(most)) => {
        row[behind] = try rules.stops.at_or_beyond(row[ahead] - direction.signed(most), direction)
        if checked > 0 { checked -= 1 }
      }
    }

    // An importer's proof needs this step. See slow/importer.sh.
    prove row == before
      or distance_left(rules, row, direction) < distance_left(rules, before, direction)
  }

  row
}

pub spec fn is_cure(rules: Rules, start: [Int], direction: Direction, row: [Int]) -> Bool {
  is_ahead(row, start, direction) and rules.are_stops(row) and rules.keeps_gaps(row)
}

// No thumb of `row` is behind its place in `other`.
pub spec fn is_ahead(row: [Int], other: [Int], direction: Direction) -> Bool {
  row.size == other.size and every i in 0..row.size {
    if direction is :up { row[i] >= other[i] } else { row[i] <= other[i] }
  }
}

// Each cure takes a thumb nearer to the track's end, which is why settling finishes.
spec fn distance_left(rules: Rules, row: [Int], direction: Direction) -> Int {
  claim if rules.are_stops(row) { result >= 0 }

  row.sum(
    value => direction.lead(
      value,
      if direction is :up { rules.stops.last } else { rules.stops.first },
    )
  )
}
