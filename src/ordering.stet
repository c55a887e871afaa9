// The thumbs' order on the track. It goes by value, and of thumbs on the same stop, the one with
// the higher index counts as higher. Unless thumbs pass, that's the order of their indexes.

// There's at least one, each exists, and none is listed twice.
pub spec fn are_thumbs(thumbs: [Size], count: Int) -> Bool {
  thumbs.size > 0 and every j in 0..thumbs.size {
    thumbs[j] < count and every i in 0..j { thumbs[i] != thumbs[j] }
  }
}

pub spec fn is_below(values: [Int], a: Int, b: Int) -> Bool {
  0 <= a < values.size
    and 0 <= b < values.size
    and (values[a] < values[b] or (values[a] == values[b] and a < b))
}

pub spec fn is_in_track_order(values: [Int], thumbs: [Size]) -> Bool {
  (every thumb in thumbs { thumb < values.size }) and every j in 0..thumbs.size {
    every i in 0..j { is_below(values, thumbs[i], thumbs[j]) }
  }
}

pub fn in_track_order(values: [Int]) -> List<Size> {
  claim result.size == values.size and is_in_track_order(values, result)
  claim every thumb in 0..values.size { result.has(thumb) }

  List.filled_by(values.size, thumb => Size(thumb)).sorted_by(thumb => rank(values, thumb))
}

pub fn sorted_on_track(values: [Int], thumbs: [Size]) -> List<Size> {
  proved require are_thumbs(thumbs, values.size)
  claim are_thumbs(result, values.size) and is_in_track_order(values, result)
  claim is_permutation(result, thumbs)
  claim if is_in_track_order(values, thumbs) { result == thumbs }

  thumbs.sorted_by(thumb => rank(values, thumb))
}

// Returns the thumbs whose values are from `low` to `high`, in their order on the track.
pub fn thumbs_within(values: [Int], low: Int, high: Int) -> List<Size> {
  claim is_in_track_order(values, result)
  claim every thumb in 0..values.size { result.has(thumb) == (low <= values[thumb] <= high) }

  in_track_order(values).filter(thumb => low <= values[thumb] <= high)
}

// Returns two thumbs and those between them, in their order on the track.
pub fn span_between(values: [Int], one: Size, other: Size) -> List<Size> {
  proved require one < values.size and other < values.size
  claim are_thumbs(result, values.size)
  claim is_span(values, one, other, result)

  (a, b) = (rank(values, one), rank(values, other))
  (low, high) = if a <= b { (a, b) } else { (b, a) }
  in_track_order(values).filter(thumb => low <= rank(values, thumb) <= high)
}

// A span leaves out just the thumbs that are below both of its ends, or above both.
pub spec fn is_span(values: [Int], one: Size, other: Size, thumbs: [Size]) -> Bool {
  is_in_track_order(values, thumbs) and every thumb in 0..values.size {
    is_below_both = is_below(values, thumb, one) and is_below(values, thumb, other)
    is_above_both = is_below(values, one, thumb) and is_below(values, other, thumb)
    thumbs.has(thumb) != (is_below_both or is_above_both)
  }
}

fn rank(values: [Int], thumb: Size) -> (Int, Size) {
  require thumb < values.size

  (values[thumb], thumb)
}
