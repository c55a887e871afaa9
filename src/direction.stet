// A direction along the track, in terms of values and not of the screen.
pub type Direction = down | up

pub fn Direction.opposite(self) -> Direction {
  if self is :up { :down } else { :up }
}

// Turns a distance in this direction into a change of value, or such a change back into a distance.
pub fn Direction.signed(self, amount: Int) -> Int {
  require amount > Int.min_value()

  if self is :up { amount } else { -amount }
}

// How far `to` is beyond `from` in this direction. It's negative if `to` is behind.
pub spec fn Direction.lead(self, from: Int, to: Int) -> Int {
  if self is :up { to - from } else { from - to }
}
