// Decides which thumbs someone means to move.

import ./drag { Drag }
import ./track { Scale }

// Starts a drag of the thumb that's within `radius` of a press, if there is one. Both numbers are
// fractions of the track.
pub fn press_on_thumb(values: [Int], scale: Scale, pointer: F64, radius: F64) -> Drag? {
  thumb = try in_track_order(values)
    .first_where(thumb => (scale.fraction(values[thumb]) - pointer).abs() <= radius)
  Drag { origin: pointer, held: [thumb] }
}

// Starts a drag as if the nearest thumb had been pressed and then brought to the pointer.
pub fn press_on_track(values: [Int], scale: Scale, pointer: F64) -> Drag {
  fractions = values.map(value => scale.fraction(value))
  order = in_track_order(values)
  below = order.count(thumb => fractions[thumb] < pointer)
  neighbors = order[..below].last_items(1) + order[below..].first_items(1)
  nearest =
    neighbors.min_by(thumb => (fractions[thumb] - pointer).abs()) else panic("a slider has a thumb")
  Drag { origin: fractions[nearest], held: [nearest] }
}

// Returns two thumbs and those between them, in their order on the track.
pub fn span_between(values: [Int], one: Size, other: Size) -> List<Size> {
  (a, b) = (rank(values, one), rank(values, other))
  (low, high) = if a <= b { (a, b) } else { (b, a) }
  in_track_order(values).filter(thumb => low <= rank(values, thumb) <= high)
}

fn in_track_order(values: [Int]) -> List<Size> {
  List.filled_by(values.size, thumb => Size(thumb)).sorted_by(thumb => rank(values, thumb))
}

// Of thumbs on the same stop, the one with the higher index counts as higher.
fn rank(values: [Int], thumb: Size) -> (Int, Size) { (values[thumb], thumb) }
