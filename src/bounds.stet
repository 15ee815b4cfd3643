// Exact fractions, and pairs of them that enclose a number whose exact value would be costly.
import big { Integer }

// Nothing reduces a Ratio, so use `compare` and not `==`.
pub data Ratio { numerator: Integer, denominator: Integer } where denominator.sign() > 0

pub fn Ratio.new(numerator: i128, denominator: i128 = 1) -> Ratio {
  require denominator > 0

  Ratio { numerator: Integer.from_i128(numerator), denominator: Integer.from_i128(denominator) }
}

pub fn Ratio.sign(self) -> Int { @numerator.sign() }

pub fn Ratio.compare(self, other: Ratio) -> Int {
  @numerator.mul(other.denominator).compare(other.numerator.mul(@denominator))
}

pub fn Ratio.plus(self, other: Ratio) -> Ratio {
  Ratio {
    numerator: @numerator.mul(other.denominator).add(other.numerator.mul(@denominator)),
    denominator: @denominator.mul(other.denominator),
  }
}

pub fn Ratio.times(self, other: Ratio) -> Ratio {
  Ratio {
    numerator: @numerator.mul(other.numerator),
    denominator: @denominator.mul(other.denominator),
  }
}

fn Ratio.over(self, other: Ratio) -> Ratio {
  require other.sign() > 0

  Ratio {
    numerator: @numerator.mul(other.denominator),
    denominator: @denominator.mul(other.numerator),
  }
}

// Returns the nearest integer. A tie goes to the higher one, whatever the sign, so that moving a
// hull moves its printed center by just as much.
fn Ratio.rounded(self) -> Integer {
  division = @numerator.mul_int(2).add(@denominator).div_rem_floor(@denominator.mul_int(2))
    else panic("a denominator is positive")
  division.quotient
}

// A number that's at least `low` and at most `high`.
pub data Bounds { low: Ratio, high: Ratio }

pub fn Bounds.plus(self, offset: Ratio) -> Bounds {
  Bounds { low: @low.plus(offset), high: @high.plus(offset) }
}

pub fn Bounds.times(self, factor: Ratio) -> Bounds {
  require factor.sign() > 0

  Bounds { low: @low.times(factor), high: @high.times(factor) }
}

// Returns none unless the divisor is certain to be positive.
pub fn Bounds.over(self, divisor: Bounds) -> Bounds? {
  if divisor.low.sign() <= 0 or divisor.high.sign() <= 0 { return none }
  Bounds {
    low: @low.over(if @low.sign() < 0 { divisor.low } else { divisor.high }),
    high: @high.over(if @high.sign() < 0 { divisor.high } else { divisor.low }),
  }
}

// Returns the nearest integer, or none if the bounds are too far apart to be certain of it.
pub fn Bounds.rounded(self) -> Integer? {
  lowest = @low.rounded()
  if lowest.compare(@high.rounded()) == 0 { lowest } else { none }
}

// Returns none if the bounds are too far apart to tell.
pub fn Bounds.is_at_least(self, target: Ratio) -> Bool? {
  if @low.compare(target) >= 0 { true } else if @high.compare(target) < 0 { false } else { none }
}
