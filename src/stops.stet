// The values that a thumb may rest on. They're numbered from 0, starting with the lowest.

import ./direction { Direction }
import ./problem { Problem }

// README.md gives callers this limit. With it, sums of values, gaps and shifts all fit in an Int.
const max_magnitude = 1 << 53

type Value = Int where -max_magnitude <= it <= max_magnitude
type Step = Int where it >= 1

// Even steps aren't written out, so a billion of them cost no more than ten.
type Kind = stepped(Step) | listed(List<Value>)

pub type Stops { pub readonly first: Value, pub readonly last: Value, kind: Kind }
  claim @first <= @last
  claim match @kind {
    :stepped(step) => (@last - @first) % step == 0
    :listed(values) =>
      values.first() == @first and values.last() == @last and is_strictly_rising(values)
  }

spec fn is_strictly_rising(values: [Value]) -> Bool {
  every j in 0..values.size {
    every i in 0..j { values[i] < values[j] }
  }
}

// Makes a stop at every step from `first` to `last`. The steps have to land on `last`, or it would
// be a guess whether that's a stop.
pub fn Stops.stepped(first: Int, last: Int, step: Int = 1) -> Stops fails Problem {
  claim succeeds
    == (-max_magnitude <= first <= last <= max_magnitude
      and step >= 1
      and (last - first) % step == 0)
  claim if succeeds {
    every value: Int {
      result.has(value) == (first <= value <= last and (value - first) % step == 0)
    }
  }

  (low, high) = (checked_value(first), checked_value(last))
  if low > high { fail :no_stops }
  if step < 1 or (high - low) % step != 0 { fail :bad_step(step) }
  Stops { first: low, last: high, kind: :stepped(step) }
}

// Makes a stop at each of the values, which may be in any order and may repeat.
pub fn Stops.listed(values: [Int]) -> Stops fails Problem {
  claim succeeds == (values.size > 0 and every value in values { value.abs() <= max_magnitude })
  claim if succeeds {
    every value: Int { result.has(value) == values.has(value) }
  }

  var rising = values.map(value => checked_value(value))
  rising.sort()
  rising.dedup()
  if rising.is_empty() { fail :no_stops }
  Stops { first: rising[0], last: rising[rising.size - 1], kind: :listed(rising) }
}

fn checked_value(value: Int) -> Value fails Problem {
  Value.of(value) else fail :stop_out_of_range(value)
}

pub fn Stops.has(self, value: Int) -> Bool {
  claim result == @includes(value)

  @first <= value <= @last and match @kind {
    :stepped(step) => (value - @first) % step == 0
    :listed(values) => values[values.partition_point(stop => stop < value)] == value
  }
}

// What it means for a value to be a stop.
pub spec fn Stops.includes(self, value: Int) -> Bool {
  @first <= value <= @last and match @kind {
    :stepped(step) => (value - @first) % step == 0
    :listed(values) => values.any(stop => stop == value)
  }
}

// A stop's number, which says nothing for any other value.
pub spec fn Stops.number_of(self, stop: Int) -> Int {
  opaque
  match @kind {
    :stepped(step) => (stop - @first) / step
    :listed(values) => values.find_where(other => other == stop) else 0
  }
}

pub proof fn numbers_rise(stops: Stops, a: Int, b: Int) {
  about stops.number_of(a), stops.number_of(b)
  claim if stops.includes(a) and stops.includes(b) {
    (a < b) == (stops.number_of(a) < stops.number_of(b))
  }
}

internal fn Stops.is_stepped(self) -> Bool { @kind is :stepped(_) }

pub proof fn equal_shifts_keep_gap(stops: Stops, a: Int, b: Int, new_a: Int, new_b: Int) {
  require stops.is_stepped(),
    stops.includes(a),
    stops.includes(b),
    stops.includes(new_a),
    stops.includes(new_b)
  require stops.number_of(new_a) - stops.number_of(a) == stops.number_of(new_b) - stops.number_of(b)
  claim new_b - new_a == b - a
}

pub fn Stops.count(self) -> Size {
  claim @includes(@first)
    and @includes(@last)
    and @number_of(@first) == 0
    and @number_of(@last) == result - 1
  claim result <= 2 * max_magnitude + 1

  match @kind {
    :stepped(step) => (@last - @first) / step + 1
    :listed(values) => values.size
  }
}

pub fn Stops.value_at(self, index: Int) -> Int {
  require 0 <= index < @count()
  claim @includes(result) and @number_of(result) == index

  match @kind {
    :stepped(step) => @first + index * step
    :listed(values) => values[index]
  }
}

// Returns the index of the lowest stop that's at or above the value.
internal fn Stops.index_of(self, value: Int) -> Size {
  require @first <= value <= @last
  claim result < @count() and @value_at(result) >= value
  claim if result > 0 { @value_at(result - 1) < value }
  claim if @includes(value) { @value_at(result) == value and result == @number_of(value) }

  match @kind {
    :stepped(step) => (value - @first).ceil_div(step)
    :listed(values) => values.partition_point(stop => stop < value)
  }
}

// Returns the nearest stop that's at the value or beyond it, or none if the value is off the track.
internal fn Stops.at_or_beyond(self, value: Int, direction: Direction) -> Int? {
  claim (result is none) == (value < @first or value > @last)
  claim if result is some(stop) { @includes(stop) and direction.signed(stop - value) >= 0 }
  claim if result is some(stop) {
    every other: Int {
      if value <= other < stop or stop < other <= value { not @includes(other) }
    }
  }

  if value < @first or value > @last { return none }
  index = @index_of(value)
  stop = @value_at(index)
  if stop == value or direction is :up { stop } else { @value_at(index - 1) }
}

// How many steps lead from one stop to another, in either order.
internal fn Stops.steps_between(self, a: Int, b: Int) -> Size {
  proved require @includes(a) and @includes(b)
  claim result == (@number_of(a) - @number_of(b)).abs()

  (@index_of(a) - @index_of(b)).abs()
}
