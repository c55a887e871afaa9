// Why there's just one even layout, which keeps its ends and its order, and is even itself.

part of spreading

proof fn ends_are_cuts(scale: Scale, low: Int, high: Int, parts: Int) {
  require scale.stops.includes(low), scale.stops.includes(high), parts > 0
  claim scale.is_nearest_to_cut(low, low, high, 0, parts)
  claim scale.is_nearest_to_cut(high, low, high, parts, parts)
}

// The stop `a` is nearest to one cut, and `b` to the same or a later one.
proof fn cuts_keep_order(
  scale: Scale,
  low: Int,
  high: Int,
  parts: Int,
  a: Int,
  cut_a: Int,
  b: Int,
  cut_b: Int,
) {
  require scale.stops.includes(low), scale.stops.includes(high), low <= high, parts > 0
  require scale.is_nearest_to_cut(a, low, high, cut_a, parts)
  require scale.is_nearest_to_cut(b, low, high, cut_b, parts)
  claim if cut_a <= cut_b { a <= b }

  prove scale.stops.includes(a) and scale.stops.includes(b)

  scaling_keeps_order(cut_a, cut_b, scale.place(high).top - scale.place(low).top)
}

proof fn counts_rise(values: [Int], a: Int, b: Int) {
  require 0 <= a < values.size, 0 <= b < values.size
  claim 0 <= count_below(values, a) < values.size
  claim if is_below(values, a, b) { count_below(values, a) < count_below(values, b) }

  count_with_own(values, a)
}

proof fn count_with_own(values: [Int], thumb: Int) {
  require 0 <= thumb < values.size
  claim range_list(0, values.size).count(other => other == thumb or is_below(values, other, thumb))
    == count_below(values, thumb) + 1

  count_differs_at(
    range_list(0, values.size),
    thumb,
    other => other == thumb or is_below(values, other, thumb),
    other => is_below(values, other, thumb),
  )
}

proof fn counts_follow_order(values: [Int], order: [Size], from: Int, to: Int) {
  require is_in_track_order(values, order), 0 <= from <= to < order.size
  claim count_below(values, order[to]) - count_below(values, order[from]) >= to - from
  decreases to - from

  if from < to {
    counts_follow_order(values, order, from, to - 1)
    counts_rise(values, order[to - 1], order[to])
  }
}

proof fn count_is_place(values: [Int], order: [Size], at: Int) {
  require is_in_track_order(values, order), order.size == values.size, 0 <= at < order.size
  claim count_below(values, order[at]) == at

  last = order.size - 1
  counts_follow_order(values, order, 0, at)
  counts_follow_order(values, order, at, last)
  counts_rise(values, order[0], order[0])
}

proof fn cuts_in_order_are_even(values: [Int], scale: Scale, order: [Size], layout: [Int]) {
  require scale.has_stops(values), values.size > 0, values.size == order.size == layout.size
  require is_in_track_order(values, order), every thumb in 0..values.size { order.has(thumb) }
  require layout[order[0]] == values[order[0]]
  require layout[order[order.size - 1]] == values[order[order.size - 1]]
  require every cut in 1..order.size - 1 {
    scale.is_nearest_to_cut(
      layout[order[cut]],
      values[order[0]],
      values[order[order.size - 1]],
      cut,
      order.size - 1,
    )
  }

  claim is_even(values, scale, layout)

  (low, high, parts) = (values[order[0]], values[order[order.size - 1]], max(order.size - 1, 1))
  prove every thumb in 0..values.size { low <= values[thumb] <= high } by { prove order.has(thumb) }
  prove every thumb in 0..values.size {
    scale.is_nearest_to_cut(layout[thumb], low, high, count_below(values, thumb), parts)
  } by {
    if order.find_where(other => other == thumb) is some(at) { count_is_place(values, order, at) }
  }
}

pub proof fn one_layout_is_even(values: [Int], scale: Scale, one: [Int], other: [Int]) {
  require scale.has_stops(values), is_even(values, scale, one), is_even(values, scale, other)
  claim one == other
}

// Each thumb is between the old ends, and none has gone beyond one that was above it.
pub proof fn even_keeps_order(values: [Int], scale: Scale, layout: [Int]) {
  require scale.has_stops(values), is_even(values, scale, layout)
  claim every value in layout { (values.min() else 0) <= value <= (values.max() else 0) }
  claim every a in 0..values.size {
    every b in 0..values.size {
      if is_below(values, a, b) { layout[a] <= layout[b] }
    }
  }

  (low, high, parts) = (values.min() else 0, values.max() else 0, max(values.size - 1, 1))
  ends_are_cuts(scale, low, high, parts)
  prove every thumb in 0..values.size { low <= layout[thumb] <= high } by {
    cuts_keep_order(scale, low, high, parts, low, 0, layout[thumb], count_below(values, thumb))
    cuts_keep_order(scale, low, high, parts, layout[thumb], count_below(values, thumb), high, parts)
  }

  prove every a in 0..values.size {
    every b in 0..values.size {
      if is_below(values, a, b) { layout[a] <= layout[b] }
    }
  } by {
    (cut_a, cut_b) = (count_below(values, a), count_below(values, b))
    cuts_keep_order(scale, low, high, parts, layout[a], cut_a, layout[b], cut_b)
  }
}

pub proof fn even_keeps_end(values: [Int], scale: Scale, layout: [Int], thumb: Int) {
  require scale.has_stops(values), is_even(values, scale, layout), 0 <= thumb < values.size
  require is_outermost(values, thumb)
  claim layout[thumb] == values[thumb]

  (low, high, parts) = (values.min() else 0, values.max() else 0, max(values.size - 1, 1))
  cut = count_below(values, thumb)
  count_with_own(values, thumb)
  prove (cut == 0 and values[thumb] == low) or (cut == parts and values[thumb] == high)
  cuts_keep_order(scale, low, high, parts, layout[thumb], cut, values[thumb], cut)
}

// Thumbs that land on one stop may swap their places in the order, but each place keeps its value.
proof fn place_keeps_value(values: [Int], scale: Scale, layout: [Int], was: Int, now: Int) {
  require scale.has_stops(values), is_even(values, scale, layout)
  require 0 <= was < values.size, 0 <= now < values.size
  require count_below(values, was) == count_below(layout, now)
  claim layout[was] == layout[now]

  thumbs = range_list(0, values.size)
  even_keeps_order(values, scale, layout)
  count_with_own(values, was)
  count_with_own(layout, now)
  if layout[was] < layout[now] {
    prove thumbs.count(other => other == was or is_below(values, other, was))
      <= thumbs.count(other => is_below(layout, other, now))
  } else if layout[was] > layout[now] {
    prove thumbs.count(other => other == now or is_below(layout, other, now))
      <= thumbs.count(other => is_below(values, other, was))
  }
}

pub proof fn even_stays_even(values: [Int], scale: Scale, layout: [Int]) {
  require values.size <= Size.max_items(), scale.has_stops(values), is_even(values, scale, layout)
  claim is_even(layout, scale, layout)

  (low, high, parts) = (values.min() else 0, values.max() else 0, max(values.size - 1, 1))
  order = in_track_order(values)
  even_keeps_order(values, scale, layout)
  even_keeps_end(values, scale, layout, order[0])
  even_keeps_end(values, scale, layout, order[order.size - 1])
  prove every thumb in 0..values.size {
    scale.is_nearest_to_cut(layout[thumb], low, high, count_below(layout, thumb), parts)
  } by {
    at = count_below(layout, thumb)
    count_is_place(values, order, at)
    place_keeps_value(values, scale, layout, order[at], thumb)
  }
}
