// Which thumbs have the focus after new values or a removal.

import ./ordering { are_thumbs, in_track_order, is_below, is_in_track_order, span_between }

// Returns a span as it is in another layout, where other thumbs may be between its ends. Without
// them it could have too wide a gap, which a passing search would try at every stop in turn.
pub fn refit_span(values: [Int], span: [Size]) -> List<Size> {
  proved require are_thumbs(span, values.size)
  claim are_thumbs(result, values.size) and is_in_track_order(values, result)

  span_between(values, span[0], span[span.size - 1])
}

// Returns the focus once a thumb has been removed, in the indexes that the others then have.
pub fn focus_without(values: [Int], focus: [Size], removed: Size) -> List<Size> {
  proved require values.size > 1 and removed < values.size and are_thumbs(focus, values.size)
  claim are_thumbs(result, values.size - 1)
  claim is_focus_without(values, focus, removed, result)
  claim if is_in_track_order(values, focus) { is_in_track_order(values.without(removed), result) }

  var kept = focus.filter(thumb => thumb != removed)
  if kept.is_empty() { kept = [neighbor_of(values, removed)] }
  kept.map(thumb => if thumb > removed { Size(thumb - 1) } else { thumb })
}

// The others keep the focus, or else it goes to the removed thumb's neighbor.
pub spec fn is_focus_without(values: [Int], before: [Size], removed: Int, after: [Size]) -> Bool {
  if before.size == 1 and before[0] == removed {
    after.size == 1 and is_neighbor(values, removed, former_index(after[0], removed))
  } else {
    after.map(thumb => former_index(thumb, removed)) == before.filter(thumb => thumb != removed)
  }
}

spec fn former_index(thumb: Int, removed: Int) -> Int {
  if thumb >= removed { thumb + 1 } else { thumb }
}

// No thumb is between these two, and the neighbor is the higher only if there's none lower.
spec fn is_neighbor(values: [Int], thumb: Int, neighbor: Int) -> Bool {
  if is_below(values, neighbor, thumb) {
    every other in 0..values.size {
      not (is_below(values, neighbor, other) and is_below(values, other, thumb))
    }
  } else {
    is_below(values, thumb, neighbor)
      and every other in 0..values.size { other == thumb or not is_below(values, other, neighbor) }
  }
}

// Returns the next lower thumb on the track, or else the next higher.
fn neighbor_of(values: [Int], thumb: Size) -> Size {
  proved require values.size > 1 and thumb < values.size
  claim result < values.size and result != thumb and is_neighbor(values, thumb, result)

  order = in_track_order(values)
  at = order.find(thumb) else never
  order[if at > 0 { at - 1 } else { 1 }]
}
