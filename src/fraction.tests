import ./track { Coordinate }

fn is_equal(a: Fraction, b: Fraction) -> Bool { a.compare(b) == 0 }

expect is_equal(Fraction(68, 1000).minus(Fraction(6, 100)), Fraction(8, 1000))
expect is_equal(Fraction.from_float(-2.5), Fraction(-5, 2))
expect is_equal(Fraction.from_float(0.1), Fraction(3_602_879_701_896_397, 1 << 55))

fn expect_exact(number: F64) {
  fraction = Fraction.from_float(number)
  expect fraction.numerator.divide_to_float(fraction.denominator) == number
}

test "a float is converted without loss" (number: Coordinate) { expect_exact(number) }

test "the smallest and the largest floats are converted without loss" {
  expect_exact(each(F64.from_bits(1), F64.smallest_normal(), F64.max_value(), F64.min_value()))
}

test "a share is rounded as asked, and stops at the ends of Int" {
  expect Fraction(-1, 3).share_of(100, :floor) == -34
  expect Fraction(-1, 3).share_of(100, :ceiling) == -33
  expect Fraction.from_float(1e300).share_of(100, :floor) == Int.max_value()
  expect Fraction.from_float(-1e300).share_of(100, :floor) == Int.min_value()
}
