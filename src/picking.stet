// Decides which thumbs someone means to move.

// Returns two thumbs and those between them, in their order on the track.
pub fn span_between(values: [Int], one: Size, other: Size) -> List<Size> {
  (a, b) = (rank(values, one), rank(values, other))
  (low, high) = if a <= b { (a, b) } else { (b, a) }
  in_track_order(values).filter(thumb => low <= rank(values, thumb) <= high)
}

fn in_track_order(values: [Int]) -> List<Size> {
  List.filled_by(values.size, thumb => Size(thumb)).sorted_by(thumb => rank(values, thumb))
}

// Of thumbs on the same stop, the one with the higher index counts as higher.
fn rank(values: [Int], thumb: Size) -> (Int, Size) { (values[thumb], thumb) }
