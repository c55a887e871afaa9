// Exact fractions, for placing stops and deciding which side of a boundary the pointer is on.
// Floats won't do, since 68/1000 - 6/100 is then more than 8/1000.

import big { Integer }

// These aren't reduced, so compare them with `compare`, and not with `==`.
pub type Fraction { numerator: Integer, denominator: Integer } where denominator.sign() > 0

// A fraction as claims see it, with numbers of any size.
pub spec data Ratio { top: Int, bottom: Int }

pub spec fn Fraction.ratio(self) -> Ratio {
  claim result.bottom > 0

  Ratio { top: @numerator.value(), bottom: @denominator.value() }
}

pub spec fn Ratio.plus(self, other: Ratio) -> Ratio {
  Ratio { top: @top * other.bottom + other.top * @bottom, bottom: @bottom * other.bottom }
}

pub spec fn Ratio.minus(self, other: Ratio) -> Ratio {
  Ratio { top: @top * other.bottom - other.top * @bottom, bottom: @bottom * other.bottom }
}

pub spec fn Ratio.abs(self) -> Ratio { Ratio { top: @top.abs(), bottom: @bottom } }

pub fn Fraction.new(numerator: Int, denominator: Int) -> Fraction {
  require denominator > 0
  claim result.ratio() == Ratio { top: numerator, bottom: denominator }

  Fraction { numerator: Integer.from_int(numerator), denominator: Integer.from_int(denominator) }
}

// Every finite float is a whole number of up to 53 bits, times a power of two. They're read from
// its bits, since a proof can't show that frexp and ldexp give a number that fits in an Int.
pub fn Fraction.from_float(number: F64) -> Fraction {
  claim if number > 0.0 { result.ratio().top > 0 }

  bits = number.bits()
  (exponent, stored) = (Int((bits >> 52) & 0x7ff), Int(bits & ((1 << 52) - 1)))
  digits = if exponent > 0 { stored + (1 << 52) } else { stored }
  if digits == 0 { return Fraction(0, 1) }

  // Leaving out the zeros keeps whole and half pixels small, and so quick to work with.
  zeros = digits.trailing_zeros()
  power = max(exponent, 1) - 1075 + zeros
  odd = digits >> zeros
  Fraction {
    numerator: Integer.from_int(if number < 0.0 { -odd } else { odd }).shl(max(power, 0)),
    denominator: Integer.from_int(1).shl(max(-power, 0)),
  }
}

// Returns the nearest float, which is infinite if this is beyond the largest.
pub fn Fraction.to_float(self) -> F64 {
  @numerator.divide_to_float(@denominator) else (F64(@numerator.sign()) * F64.infinity())
}

pub fn Fraction.plus(self, other: Fraction) -> Fraction {
  claim result.ratio() == @ratio().plus(other.ratio())

  Fraction {
    numerator: @numerator.mul(other.denominator).add(other.numerator.mul(@denominator)),
    denominator: @denominator.mul(other.denominator),
  }
}

pub fn Fraction.minus(self, other: Fraction) -> Fraction {
  claim result.ratio() == @ratio().minus(other.ratio())

  Fraction {
    numerator: @numerator.mul(other.denominator).sub(other.numerator.mul(@denominator)),
    denominator: @denominator.mul(other.denominator),
  }
}

pub fn Fraction.times(self, other: Fraction) -> Fraction {
  Fraction {
    numerator: @numerator.mul(other.numerator),
    denominator: @denominator.mul(other.denominator),
  }
}

pub fn Fraction.over(self, divisor: Fraction) -> Fraction {
  proved require divisor.ratio().top > 0

  Fraction {
    numerator: @numerator.mul(divisor.denominator),
    denominator: @denominator.mul(divisor.numerator),
  }
}

pub fn Fraction.abs(self) -> Fraction {
  claim result.ratio() == @ratio().abs()

  Fraction { ..self, numerator: @numerator.abs() }
}

// Returns -1, 0 or 1, as this is less than, equal to or greater than the other.
pub fn Fraction.compare(self, other: Fraction) -> Int {
  claim result == @ratio().minus(other.ratio()).top.sign()

  @numerator.mul(other.denominator).compare(other.numerator.mul(@denominator))
}

// Returns this fraction of a number, rounded. If that's beyond an Int, it returns the nearest Int.
pub fn Fraction.share_of(self, whole: Int, rounding: Round) -> Int {
  spec top = @ratio().top
  spec bottom = @ratio().bottom

  claim every n: Int {
    if Int.min_value() < n < Int.max_value() {
      (if rounding is :floor { (n <= result) == (n * bottom <= top * whole) })
        and (if rounding is :ceiling { (n >= result) == (n * bottom >= top * whole) })
    }
  }

  share = @numerator.mul_int(whole).div_rounded(@denominator, rounding) else never
  share.to_int() else if share.negative { Int.min_value() } else { Int.max_value() }
}
