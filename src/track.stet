// Where the stops are on the screen. A fraction is a place along the track, from 0 at the first
// stop to 1 at the last. It's exact, and only the positions for drawing are rounded.

import ./direction { Direction }
import ./fraction { Fraction, Ratio }
import ./stops { Stops }

// Coordinates and lengths are in any unit that the pointer also uses, such as pixels.
pub type Coordinate = F64 where it.is_finite()

// A thumb's radius or a stack's threshold. A track's length isn't one, since it may be negative.
pub type Length = F64 where it.is_finite() and it >= 0.0

pub data Point { x: Coordinate = 0.0, y: Coordinate = 0.0 }

// The way that values grow. As on most screens, x grows to the right and y grows downward.
pub table Orientation | is_vertical: Bool | grows_with_axis: Bool {
  left_to_right       | false             | true
  right_to_left       | false             | false
  bottom_to_top       | true              | false
  top_to_bottom       | true              | true
}

// Whether stops are placed in proportion to their values, or all the same distance apart.
pub type Spacing = by_value | even

// `start` is the track's left or top end, whichever way its values grow.
pub data Track {
  start: Coordinate = 0.0,
  // This may be negative, as in a box that has collapsed to less than its padding. The track then
  // has no length, just as if it were 0.
  length: Coordinate,
  orientation: Orientation = :left_to_right,
  spacing: Spacing = :by_value,
}

// Whether two points are at exactly the same place along the track.
pub fn are_level(track: Track, one: Point, other: Point) -> Bool {
  if track.orientation.is_vertical { one.y == other.y } else { one.x == other.x }
}

// Returns the fraction that's level with a point, which is outside 0 to 1 beyond the track's ends.
// A track with no length, such as a hidden one, has none.
pub fn fraction_at(track: Track, point: Point) -> Fraction? {
  claim (result is none) == (track.length <= 0.0)

  if track.length <= 0.0 { return none }
  along = if track.orientation.is_vertical { point.y } else { point.x }
  from_start = Fraction.from_float(along).minus(Fraction.from_float(track.start))
  share = from_start.over(Fraction.from_float(track.length))
  if track.orientation.grows_with_axis { share } else { Fraction(1, 1).minus(share) }
}

pub proof fn level_points_agree(track: Track, one: Point, other: Point) {
  require are_level(track, one, other)
  claim identical(fraction_at(track, one), fraction_at(track, other))
}

// Returns a distance on the screen as a fraction of the track.
pub fn fraction_of(track: Track, distance: Length) -> Fraction {
  require track.length > 0.0

  Fraction.from_float(distance).over(Fraction.from_float(track.length))
}

// What's nearest on this track is nearest in value, so a typed number can be treated as a pointer.
pub const value_track = Track { length: 1.0, spacing: :by_value }

// Returns where any whole number is on that track, which may be beyond its ends.
pub fn fraction_of_value(stops: Stops, number: Int) -> Fraction {
  claim result.ratio() == place_of_value(stops, number)

  units = Scale { track: value_track, stops }.units()
  Fraction(number, units).minus(Fraction(stops.first, units))
}

pub spec fn place_of_value(stops: Stops, number: Int) -> Ratio {
  units = max(stops.last - stops.first, 1)
  Ratio { top: (number - stops.first) * units, bottom: units * units }
}

// A track with its stops laid out on it.
pub data Scale { track: Track, stops: read Stops }

// Returns a stop's x, or its y on a vertical track. It's rounded just once, so it's exact whenever
// a float can hold it, and stops stay in order.
pub fn Scale.position(self, stop: Int) -> F64 {
  proved require @stops.includes(stop)

  (offset, units) = (@offset(stop), @units())
  from_start = if @track.orientation.grows_with_axis { offset } else { units - offset }
  distance = Fraction.from_float(max(@track.length, 0.0)).times(Fraction(from_start, units))
  Fraction.from_float(@track.start).plus(distance).to_float()
}

pub spec fn Scale.has_stops(self, values: [Int]) -> Bool {
  every value in values { @stops.includes(value) }
}

// Where a stop is, as a fraction of the track.
pub spec fn Scale.place(self, stop: Int) -> Ratio {
  match @track.spacing {
    :by_value => Ratio { top: stop - @stops.first, bottom: max(@stops.last - @stops.first, 1) }
    :even => Ratio { top: @stops.number_of(stop), bottom: max(@stops.number_of(@stops.last), 1) }
  }
}

// How far a stop is above a place, or below it if negative. The unit is the same for all stops.
pub spec fn Scale.excess(self, stop: Int, place: Ratio) -> Int {
  opaque
  @place(stop).minus(place).top
}

pub proof fn excess_rises(scale: Scale, a: Int, b: Int, place: Ratio) {
  about scale.excess(a, place), scale.excess(b, place)
  claim if scale.stops.includes(a) and scale.stops.includes(b) and place.bottom > 0 {
    (a < b) == (scale.excess(a, place) < scale.excess(b, place))
  }
}

pub fn Scale.fraction(self, stop: Int) -> Fraction {
  proved require @stops.includes(stop)
  claim result.ratio() == @place(stop)

  Fraction(@offset(stop), @units())
}

// Returns -1, 0 or 1, as a fraction is below, at or above the point halfway between two stops.
pub fn Scale.side_of_midway(self, fraction: Fraction, a: Int, b: Int) -> Int {
  proved require @stops.includes(a) and @stops.includes(b)
  claim result == -(@excess(a, fraction.ratio()) + @excess(b, fraction.ratio())).sign()

  fraction.compare(Fraction(@offset(a) + @offset(b), 2 * @units()))
}

// Returns the nearest stop that's at a fraction or beyond it, if there's one in that direction.
pub fn Scale.at_or_beyond(self, fraction: Fraction, direction: Direction) -> Int? {
  claim if result is some(stop) { @stops.includes(stop) }
  claim every other: Int {
    if @stops.includes(other) {
      (direction.lead(0, @excess(other, fraction.ratio())) >= 0)
        == (result is some(stop) and direction.lead(stop, other) >= 0)
    }
  }

  rounded = fraction.share_of(@units(), if direction is :up { :ceiling } else { :floor })
  prove every other: Int {
    if @stops.includes(other) {
      (direction.lead(0, @excess(other, fraction.ratio())) >= 0)
        == (direction.lead(rounded, @place(other).top) >= 0)
    }
  } by {
    prove 0 <= @place(other).top <= 1 << 54
    prove @excess(other, fraction.ratio())
      == @place(other).top * fraction.ratio().bottom - fraction.ratio().top * @units()
  }

  last = @offset(@stops.last)
  offset = if direction is :up { max(rounded, 0) } else { min(rounded, last) }
  if offset < 0 or offset > last { return none }
  @stop_from(offset, direction)
}

// Returns the stop that's nearest to a cut, when the way between two stops is cut into equal parts.
// `low` is at cut 0. A tie goes to the lower stop.
pub fn Scale.nearest_to_cut(self, low: Int, high: Int, cut: Size, parts: Size) -> Int {
  proved require @stops.includes(low) and @stops.includes(high) and 0 < cut < parts
  claim @is_nearest_to_cut(result, low, high, cut, parts)

  // This is the cut's offset times `parts`, so that it's whole.
  goal = i128(@offset(low)) * (parts - cut) + i128(@offset(high)) * cut
  below = @stop_from(Int(goal / parts), :down)
  above = @stop_from(Int((goal + parts - 1) / parts), :up)
  if 2 * goal <= i128(@offset(below) + @offset(above)) * parts { below } else { above }
}

// No stop is nearer to the cut on the screen, or as near and lower.
pub spec fn Scale.is_nearest_to_cut(
  self,
  stop: Int,
  low: Int,
  high: Int,
  cut: Int,
  parts: Int,
) -> Bool {
  opaque
  goal = @place(low).top * parts + (@place(high).top - @place(low).top) * cut
  @stops.includes(stop) and every other: Int {
    if @stops.includes(other) {
      (ours, theirs) =
        ((@place(stop).top * parts - goal).abs(), (@place(other).top * parts - goal).abs())
      ours < theirs or (ours == theirs and stop <= other)
    }
  }
}

// Returns the nearest stop that's at an offset or beyond it.
fn Scale.stop_from(self, offset: Int, direction: Direction) -> Int {
  proved require 0 <= offset <= @place(@stops.last).top
  claim @stops.includes(result)
  claim every other: Int {
    if @stops.includes(other) {
      (direction.lead(offset, @place(other).top) >= 0) == (direction.lead(result, other) >= 0)
    }
  }

  match @track.spacing {
    :by_value => @stops.at_or_beyond(@stops.first + offset, direction) else never
    :even => @stops.value_at(offset)
  }
}

// How far a stop is from the first, in units that all have the same length on the screen.
fn Scale.offset(self, stop: Int) -> Int {
  proved require @stops.includes(stop)
  claim result == @place(stop).top

  match @track.spacing {
    :by_value => stop - @stops.first
    :even => @stops.index_of(stop)
  }
}

// How many of those units long the track is. A lone stop is at the low end of a track of one.
fn Scale.units(self) -> Int { max(@offset(@stops.last), 1) }
