// Exact fractions for claims. None of this runs.
import big { Integer }
import ./bounds { rounds_to }

pub spec data Rational { n: Int, d: Int = 1 }

pub spec fn Rational.plus(self, other: Rational) -> Rational {
  opaque

  Rational { n: @n * other.d + other.n * @d, d: @d * other.d }
}

pub spec fn Rational.minus(self, other: Rational) -> Rational {
  opaque

  @plus(Rational { n: -other.n, d: other.d })
}

pub spec fn Rational.times(self, other: Rational) -> Rational {
  opaque

  Rational { n: @n * other.n, d: @d * other.d }
}

pub spec fn Rational.over(self, other: Rational) -> Rational {
  opaque

  Rational { n: @n * other.d, d: @d * other.n }
}

pub spec fn Rational.is_positive(self) -> Bool { (@n > 0 and @d > 0) or (@n < 0 and @d < 0) }

// `digits` counts units of the last decimal place.
pub spec fn Rational.has_digits(self, digits: Integer, places: Size) -> Bool {
  opaque

  rounds_to(@n * big.power(10, places), @d, digits.value())
}
