// Why a number can stand in for a pointer, and why only a new thumb's neighbors matter.

part of editing

proof fn following_obeys_number(motion: Motion, number: Int, length: Ratio, layout: [Int]) {
  require follows(motion, value_track, length, layout)
  require length == place_of_value(motion.rules.stops, number).minus(
    Scale { track: value_track, stops: motion.rules.stops }.place(motion.start[motion.held[0]])
  )
  claim obeys_number(motion, number, layout)

  scale = Scale { track: value_track, stops: motion.rules.stops }
  thumb = motion.held[0]
  goal = scale.place(motion.start[thumb]).plus(length)
  units = scale.place(0).bottom
  factor = units * units * units * units
  prove factor > 0
  prove every other: List<Int> {
    if motion.can_reach(other) {
      (miss(motion, value_track, length, layout) - miss(motion, value_track, length, other)).sign()
        == ((layout[thumb] - number).abs() - (other[thumb] - number).abs()).sign()
    }
  } by {
    prove scale.excess(layout[thumb], goal) == (layout[thumb] - number) * factor
    prove scale.excess(other[thumb], goal) == (other[thumb] - number) * factor
    scaling_keeps_nearness(layout[thumb] - number, other[thumb] - number, factor)
  }
}

proof fn scaling_keeps_nearness(a: Int, b: Int, factor: Int) {
  require factor > 0
  claim ((a * factor).abs() - (b * factor).abs()).sign() == (a.abs() - b.abs()).sign()
}

spec fn is_open_beyond(
  rules: Rules,
  values: [Int],
  track: Track,
  pointer: Ratio,
  direction: Direction,
  stop: Int,
) -> Bool {
  scale = Scale { track, stops: rules.stops }
  is_open(rules, values, scale, pointer, stop)
    and direction.lead(0, scale.excess(stop, pointer)) >= 0
}

// The gaps that the rules allow, said without putting the thumbs in order: no two are too close,
// and each but the highest has one above it that's near enough.
spec fn gaps_fit(rules: Rules, values: [Int]) -> Bool {
  are_apart(rules, values) and are_linked(rules, values)
}

spec fn are_apart(rules: Rules, values: [Int]) -> Bool {
  every j in 0..values.size {
    every i in 0..j { (values[i] - values[j]).abs() >= rules.min_gap }
  }
}

spec fn are_linked(rules: Rules, values: [Int]) -> Bool {
  every low in values {
    every high in values {
      if low < high { has_next(rules, values, low) }
    }
  }
}

spec fn has_next(rules: Rules, values: [Int], low: Int) -> Bool {
  any next in values { low < next and rules.allows_gap(next - low) }
}

proof fn allowed_gaps_fit(rules: Rules, values: [Int]) {
  require rules.allows(values)
  claim gaps_fit(rules, values)
  claim rules.meeting is :pass or never_falls(values)

  row = if rules.meeting is :pass { values.sorted() } else { values }
  row_rises(rules, row)
  prove every low in values {
    every high in values {
      if low < high { has_next(rules, values, low) }
    }
  } by {
    if row.find_where(value => value > low) is some(i) {
      prove i > 0 and row[i - 1] == low and values.has(row[i])
    }
  }
}

spec fn never_falls(row: [Int]) -> Bool {
  every j in 0..row.size {
    every i in 0..j { row[i] <= row[j] }
  }
}

proof fn fitting_gaps_are_allowed(rules: Rules, values: [Int]) {
  require rules.allows_gap(rules.min_gap), rules.are_stops(values), gaps_fit(rules, values)
  require rules.meeting is :pass or never_falls(values)
  claim rules.allows(values)
}

proof fn neighbors_are_near(rules: Rules, values: [Int], one: Int, other: Int) {
  require rules.allows(values), values.has(one), values.has(other), one != other
  require every value in values { value <= min(one, other) or value >= max(one, other) }
  claim rules.allows_gap((one - other).abs())

  allowed_gaps_fit(rules, values)
}

proof fn room_is_allowed(rules: Rules, values: [Int], layout: [Int], thumb: Int) {
  require rules.accepts(values),
    layout.size <= Size.max_items(),
    0 <= thumb < layout.size,
    layout.without(thumb) == values
  require has_room(rules, values, layout[thumb])
  require rules.meeting is :pass
    or every i in 0..values.size { (i < thumb) == (values[i] <= layout[thumb]) }
  claim rules.allows(layout)

  stop = layout[thumb]
  allowed_gaps_fit(rules, values)
  prove every i in 0..layout.size {
    layout[i] == if i < thumb { values[i] } else if i == thumb { stop } else { values[i - 1] }
  }

  prove every value in values { layout.has(value) }
  prove every value in layout { value == stop or values.has(value) }
  prove are_apart(rules, layout)
  prove every low in layout {
    every high in layout {
      if low < high { has_next(rules, layout, low) }
    }
  } by {
    if values.filter(value => value < stop).max() is some(below) {
      prove if any value in values { value > below } { has_next(rules, values, below) }
    }
  }

  fitting_gaps_are_allowed(rules, layout)
}

// The search for room overlooks no stop: wherever a new thumb keeps the rules, it has room.
pub proof fn has_room_if_allowed(rules: Rules, layout: [Int], thumb: Int) {
  require rules.allows(layout), layout.size > 1, 0 <= thumb < layout.size
  claim has_room(rules, layout.without(thumb), layout[thumb])

  allowed_gaps_fit(rules, layout)
  (stop, others) = (layout[thumb], layout.without(thumb))
  prove every value in layout { value == stop or others.has(value) }
  prove every value in others { layout.has(value) and (value - stop).abs() >= rules.min_gap }
  if others.max() is some(top) and top > stop { prove has_next(rules, layout, stop) }
}
