// Exact fractions, and pairs of them that enclose a number whose exact value would be costly.
import big { Integer }

// A Ratio needn't be in lowest terms, so use `compare` and not `==`.
pub data Ratio { numerator: Integer, denominator: Integer } where denominator.sign() > 0

// These compare a Ratio with n / d, where d is positive.
pub spec fn Ratio.is_at_most(self, n: Int, d: Int) -> Bool {
  @numerator.value() * d <= n * @denominator.value()
}

pub spec fn Ratio.is_at_least(self, n: Int, d: Int) -> Bool {
  @numerator.value() * d >= n * @denominator.value()
}

pub spec fn Ratio.is_exactly(self, n: Int, d: Int) -> Bool {
  @numerator.value() * d == n * @denominator.value()
}

// Whether n / d is at least `integer` - 1/2, and less than `integer` + 1/2.
pub spec fn rounds_to(n: Int, d: Int, integer: Int) -> Bool {
  opaque

  (2 * integer - 1) * d <= 2 * n < (2 * integer + 1) * d
}

pub fn Ratio.new(numerator: i128, denominator: i128 = 1) -> Ratio {
  require denominator > 0
  claim result.numerator.value() == numerator and result.denominator.value() == denominator

  Ratio { numerator: Integer.from_i128(numerator), denominator: Integer.from_i128(denominator) }
}

pub fn Ratio.sign(self) -> Int {
  claim (result < 0) == (@numerator.value() < 0) and (result > 0) == (@numerator.value() > 0)

  prove @numerator.magnitude.is_zero() == (@numerator.value() == 0)
  @numerator.sign()
}

pub fn Ratio.compare(self, other: Ratio) -> Int {
  @numerator.mul(other.denominator).compare(other.numerator.mul(@denominator))
}

pub fn Ratio.plus(self, other: Ratio) -> Ratio {
  Ratio {
    numerator: @numerator.mul(other.denominator).add(other.numerator.mul(@denominator)),
    denominator: @denominator.mul(other.denominator),
  }
}

pub fn Ratio.times(self, other: Ratio) -> Ratio {
  Ratio {
    numerator: @numerator.mul(other.numerator),
    denominator: @denominator.mul(other.denominator),
  }
}

// Returns the same value, over 1 if it's a whole number.
pub fn Ratio.shortened(take self) -> Ratio {
  division = @numerator.div_rem_floor(@denominator) else panic("a denominator is positive")
  if not division.remainder.is_zero() { return self }

  Ratio { numerator: division.quotient, denominator: Integer.from_int(1) }
}

fn Ratio.over(self, other: Ratio) -> Ratio {
  require other.sign() > 0

  Ratio {
    numerator: @numerator.mul(other.denominator),
    denominator: @denominator.mul(other.numerator),
  }
}

// Returns the nearest integer. A tie goes to the higher one, whatever the sign, so that moving a
// hull moves its printed center by just as much.
fn Ratio.rounded(self) -> Integer {
  claim rounds_to(@numerator.value(), @denominator.value(), result.value())

  division = @numerator.mul_int(2).add(@denominator).div_rem_floor(@denominator.mul_int(2))
    else panic("a denominator is positive")
  division.quotient
}

// A number that's at least `low` and at most `high`.
pub data Bounds { low: Ratio, high: Ratio }

pub spec fn Bounds.encloses(self, n: Int, d: Int) -> Bool {
  opaque

  d > 0 and @low.is_at_most(n, d) and @high.is_at_least(n, d)
}

pub fn Bounds.plus(self, other: Bounds) -> Bounds {
  Bounds { low: @low.plus(other.low), high: @high.plus(other.high) }
}

pub fn Bounds.times_ratio(self, factor: Ratio) -> Bounds {
  (low, high) = (@low.times(factor), @high.times(factor))
  if factor.sign() < 0 { Bounds { low: high, high: low } } else { Bounds { low, high } }
}

pub fn Bounds.times(self, other: Bounds) -> Bounds {
  first = @times_ratio(other.low)

  // Exact values can be very long, so this saves comparing them.
  if other.low == other.high { return first }

  second = @times_ratio(other.high)
  Bounds {
    low: if first.low.compare(second.low) <= 0 { first.low } else { second.low },
    high: if first.high.compare(second.high) >= 0 { first.high } else { second.high },
  }
}

// Returns none unless the divisor is certain to be positive.
pub fn Bounds.over(self, divisor: Bounds) -> Bounds? {
  if divisor.low.sign() <= 0 or divisor.high.sign() <= 0 { return none }
  Bounds {
    low: @low.over(if @low.sign() < 0 { divisor.low } else { divisor.high }),
    high: @high.over(if @high.sign() < 0 { divisor.high } else { divisor.low }),
  }
}

// Returns the nearest integer, or none if the bounds are too far apart to be certain of it.
pub fn Bounds.rounded(self) -> Integer? {
  claim if @low == @high { result is not none }

  lowest = @low.rounded()
  if lowest.compare(@high.rounded()) == 0 { lowest } else { none }
}

// Returns none if the bounds are too far apart to tell.
pub fn Bounds.is_at_least(self, target: Ratio) -> Bool? {
  if @low.compare(target) >= 0 { true } else if @high.compare(target) < 0 { false } else { none }
}

// Digits that are given are right for every number between the bounds.
pub proof fn digits_are_certain(bounds: Bounds, n: Int, d: Int) {
  require bounds.encloses(n, d)
  claim if bounds.rounded() is some(integer) { rounds_to(n, d, integer.value()) }
}

// So is the answer to a comparison.
pub proof fn comparison_is_certain(bounds: Bounds, target: Ratio, n: Int, d: Int) {
  require bounds.encloses(n, d)
  claim if bounds.is_at_least(target) is some(answer) { answer == target.is_at_most(n, d) }
}

// Equal bounds always give an answer.
pub proof fn exact_value_is_settled(value: Ratio, target: Ratio) {
  claim Bounds { low: value, high: value }.rounded() is not none
  claim Bounds { low: value, high: value }.is_at_least(target) is not none
}

pub proof fn quotient_is_enclosed(top: Bounds, bottom: Bounds, n: Int, d: Int, m: Int, e: Int) {
  require top.encloses(n, d), bottom.encloses(m, e)
  claim if top.over(bottom) is some(quotient) { quotient.encloses(n * e, d * m) }

  (a, b) = (top.low.numerator.value(), top.low.denominator.value())
  (c, f) = (top.high.numerator.value(), top.high.denominator.value())
  (p, q) = (bottom.low.numerator.value(), bottom.low.denominator.value())
  (r, s) = (bottom.high.numerator.value(), bottom.high.denominator.value())
  if p > 0 and r > 0 {
    if a < 0 {
      quotient_order(a, b, n, d, p, q, m, e)
    } else {
      quotient_order(a, b, n, d, r, s, m, e)
    }

    if c < 0 {
      quotient_order(-c, f, -n, d, r, s, m, e)
    } else {
      quotient_order(-c, f, -n, d, p, q, m, e)
    }
  }
}

// If a/b is at most n/d, then (a/b) / (p/q) is at most (n/d) / (m/e), as long as dividing a/b by
// p/q gives no more than dividing it by m/e.
proof fn quotient_order(a: Int, b: Int, n: Int, d: Int, p: Int, q: Int, m: Int, e: Int) {
  require b > 0, d > 0, p > 0, q > 0, m > 0, e > 0
  require a * d <= n * b
  require (a <= 0 and p * e <= m * q) or (a >= 0 and p * e >= m * q)
  claim (a * q) * (d * m) <= (n * e) * (b * p)
}
