// Where the stops are on the screen. A fraction is a place along the track, from 0 at the first
// stop to 1 at the last.

import ./direction { Direction }
import ./stops { Stops }

// These are in any unit that the pointer also uses, such as pixels.
pub type Coordinate = F64 where it.is_finite()
pub type Length = F64 where it.is_finite() and it >= 0.0

pub data Point { x: Coordinate = 0.0, y: Coordinate = 0.0 }

// The way that values grow. As on most screens, x grows to the right and y grows downward.
pub table Orientation | is_vertical: Bool | grows_with_axis: Bool {
  left_to_right       | false             | true
  right_to_left       | false             | false
  bottom_to_top       | true              | false
  top_to_bottom       | true              | true
}

// Whether stops are placed in proportion to their values, or all the same distance apart.
pub type Spacing = by_value | even

// `start` is the track's left or top end, whichever way its values grow.
pub data Track {
  start: Coordinate = 0.0,
  length: Length,
  orientation: Orientation = :left_to_right,
  spacing: Spacing = :by_value,
}

// Returns the fraction that's level with a point, which is outside 0 to 1 beyond the track's ends.
// A track with no length, such as a hidden one, has none.
pub fn fraction_at(track: Track, point: Point) -> F64? {
  if track.length == 0.0 { return none }
  along = if track.orientation.is_vertical { point.y } else { point.x }
  track.mirrored((along - track.start) / track.length)
}

// Converts between a fraction and a share of the track that's measured from its left or top.
fn Track.mirrored(self, share: F64) -> F64 {
  if @orientation.grows_with_axis { share } else { 1.0 - share }
}

// A track with its stops laid out on it.
pub data Scale { track: Track, stops: read Stops }

// Returns a stop's x, or its y on a vertical track.
pub fn Scale.position(self, stop: Int) -> F64 {
  @track.start + @track.length * @track.mirrored(@fraction(stop))
}

pub fn Scale.fraction(self, stop: Int) -> F64 {
  if @extent() == 0 { 0.0 } else { F64(@offset(stop)) / F64(@extent()) }
}

// The distance between two stops, as a fraction of the track.
pub fn Scale.distance(self, a: Int, b: Int) -> F64 { (@fraction(a) - @fraction(b)).abs() }

// Counts the whole steps from a stop that fit both in this distance and on the track.
pub fn Scale.steps_within(self, distance: F64, from: Int, direction: Direction) -> Size {
  room = if direction is :up { @extent() - @offset(from) } else { @offset(from) }
  units = (distance * F64(@extent())).to_int_clamped(0, room)
  match @track.spacing {
    :even => units
    :by_value => {
      reached = @stops.at_or_beyond(from + direction.signed(units), direction.opposite())
        else panic("the move was limited to the track")
      @stops.steps_between(from, reached)
    }
  }
}

// How far a stop is from the first, in units that all have the same length on the screen.
fn Scale.offset(self, stop: Int) -> Int {
  match @track.spacing {
    :by_value => stop - @stops.first
    :even => @stops.index_of(stop)
  }
}

fn Scale.extent(self) -> Int { @offset(@stops.last) }
