// Where the thumbs go when they're spread evenly.

import ./picking { in_track_order }
import ./track { Scale }

// Returns the layout in which each thumb between the lowest and the highest is nearest to its cut
// of the way between those two. On uneven stops, that may break a gap.
pub fn after_spreading(values: [Int], scale: Scale) -> List<Int> {
  proved require values.size > 0 and scale.has_stops(values)

  order = in_track_order(values)
  parts = values.size - 1
  (low, high) = (values[order[0]], values[order[parts]])
  var layout = copy values
  for cut in 1..parts {
    layout[order[cut]] = scale.nearest_to_cut(low, high, cut, parts)
  }

  layout
}
