// What an author declares about a slider, and which layouts that allows. A layout is a list of the
// thumbs' values, in which each thumb keeps its index even after it has passed another.

import ./problem { Problem }
import ./stops { Stops }

// What a thumb does when it meets a neighbor: stop there, take it along, or go by.
pub type Meeting = block | push | pass

// A gap is the difference in value between two thumbs that are next to each other on the track.
pub data Rules { stops: Stops, min_gap: Size = 0, max_gap: Size? = none, meeting: Meeting = :block }

// Every thumb rests on a stop, with all gaps respected.
pub spec fn Rules.allows(self, values: [Int]) -> Bool {
  @are_stops(values) and @keeps_gaps(if @meeting is :pass { values.sorted() } else { values })
}

// A slider can be given these values: some gap is allowed, and so is the layout, which has a thumb.
pub spec fn Rules.accepts(self, values: [Int]) -> Bool {
  @allows_gap(@min_gap) and values.size > 0 and @allows(values)
}

pub spec fn Rules.are_stops(self, values: [Int]) -> Bool {
  values.size <= Size.max_items() and every value in values { @stops.includes(value) }
}

pub spec fn Rules.keeps_gaps(self, row: [Int]) -> Bool {
  every i in 1..row.size { @allows_gap(row[i] - row[i - 1]) }
}

pub spec fn Rules.allows_gap(self, gap: Int) -> Bool {
  gap >= @min_gap and if @max_gap is some(most) { gap <= most } else { true }
}

// If neighbors keep their gaps, any two thumbs of a row are in order and the least gap apart.
pub proof fn row_rises(rules: Rules, row: [Int]) {
  require rules.keeps_gaps(row)
  claim every j in 0..row.size {
    every i in 0..j { row[i] + rules.min_gap <= row[j] }
  }

  if row.size > 1 { row_rises(rules, row[..row.size - 1]) }
}

// What's wrong with a gap, and the limit that it breaks.
pub type Fault = narrow(Size) | wide(Size)

pub fn gap_fault(rules: Rules, gap: Int) -> Fault? {
  claim (result is none) == rules.allows_gap(gap)

  if gap < rules.min_gap { return :narrow(rules.min_gap) }
  if rules.max_gap is some(most) and gap > most { :wide(most) } else { none }
}

// Fails with the first thing that's wrong with a layout that comes from outside.
pub fn check_layout(rules: Rules, values: [Int]) fails Problem {
  claim succeeds == rules.accepts(values)

  if rules.max_gap is some(most) and rules.min_gap > most { fail :min_gap_above_max }
  if values.is_empty() { fail :no_thumbs }
  if values.first_where(value => not rules.stops.has(value)) is some(stray) {
    fail :not_a_stop(stray)
  }

  row = if rules.meeting is :pass { values.sorted() } else { copy values }
  for i in 1..row.size {
    (low, high) = (row[i - 1], row[i])
    if low > high { fail :out_of_order(low, high) }
    match gap_fault(rules, high - low) {
      some(:narrow(_)) => fail :too_close(low, high)
      some(:wide(_)) => fail :too_far(low, high)
      none => {}
    }
  }
}
