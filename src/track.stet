// Where the stops are on the screen. A fraction is a place along the track, from 0 at the first
// stop to 1 at the last.

import ./stops { Stops }

// These are in any unit that the pointer also uses, such as pixels.
pub type Coordinate = F64 where it.is_finite()
pub type Length = F64 where it.is_finite() and it >= 0.0

// The way that values grow. As on most screens, x grows to the right and y grows downward.
pub table Orientation | is_vertical: Bool | grows_with_axis: Bool {
  left_to_right       | false             | true
  right_to_left       | false             | false
  bottom_to_top       | true              | false
  top_to_bottom       | true              | true
}

// Whether stops are placed in proportion to their values, or all the same distance apart.
pub type Spacing = by_value | even

// `start` is the track's left or top end, whichever way its values grow.
pub data Track {
  start: Coordinate = 0.0,
  length: Length,
  orientation: Orientation = :left_to_right,
  spacing: Spacing = :by_value,
}

// A track with its stops laid out on it.
pub data Scale { track: Track, stops: read Stops }

// Returns a stop's x, or its y on a vertical track.
pub fn Scale.position(self, stop: Int) -> F64 {
  @track.start + @track.length * @mirrored(@fraction(stop))
}

pub fn Scale.fraction(self, stop: Int) -> F64 {
  if @extent() == 0 { 0.0 } else { F64(@offset(stop)) / F64(@extent()) }
}

// Converts between a fraction and a share of the track that's measured from its left or top.
fn Scale.mirrored(self, share: F64) -> F64 {
  if @track.orientation.grows_with_axis { share } else { 1.0 - share }
}

// How far a stop is from the first, in units that all have the same length on the screen.
fn Scale.offset(self, stop: Int) -> Int {
  match @track.spacing {
    :by_value => stop - @stops.first
    :even => @stops.index_of(stop)
  }
}

fn Scale.extent(self) -> Int { @offset(@stops.last) }
