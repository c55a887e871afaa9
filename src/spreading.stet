// Where the thumbs go when they're spread evenly.

part proofs/spreading

import ./ordering { in_track_order, is_below, is_in_track_order }
import ./track { Scale }

// Returns the layout in which each thumb between the lowest and the highest is nearest to its cut
// of the way between those two. On uneven stops, that may break a gap.
pub fn after_spreading(values: [Int], scale: Scale) -> List<Int> {
  proved require values.size > 0 and scale.has_stops(values)
  claim is_even(values, scale, result)

  order = in_track_order(values)
  parts = values.size - 1
  (low, high) = (values[order[0]], values[order[parts]])
  var layout = copy values
  for cut in 1..parts {
    invariant layout.size == values.size

    // The thumbs that are done stay at their cuts, since the order lists none twice.
    invariant every done in 1..min(cut, parts) {
      scale.is_nearest_to_cut(layout[order[done]], low, high, done, parts)
    }

    layout[order[cut]] = scale.nearest_to_cut(low, high, cut, parts)
  }

  proof cuts_in_order_are_even(values, scale, order, layout)
  layout
}

// Each thumb is nearest to the cut that has its place in the order. A lone thumb is at cut 0.
pub spec fn is_even(values: [Int], scale: Scale, layout: [Int]) -> Bool {
  low = values.min() else return false
  high = values.max() else return false
  layout.size == values.size and every thumb in 0..values.size {
    scale.is_nearest_to_cut(
      layout[thumb],
      low,
      high,
      count_below(values, thumb),
      max(values.size - 1, 1),
    )
  }
}

// How many thumbs are lower on the track, or have a lower index on the same stop.
pub spec fn count_below(values: [Int], thumb: Int) -> Int {
  opaque
  range_list(0, values.size).count(other => is_below(values, other, thumb))
}

// The thumb is the lowest or the highest.
pub spec fn is_outermost(values: [Int], thumb: Int) -> Bool {
  (every other in 0..values.size { not is_below(values, other, thumb) })
    or every other in 0..values.size { not is_below(values, thumb, other) }
}
