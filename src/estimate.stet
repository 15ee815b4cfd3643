// Arithmetic on numbers that are only known between bounds.
import big { Integer }
import ./bounds { Bounds, Ratio }
import ./sum { Precision, Sum }

pub type Estimate { bounds: Bounds }

pub fn Estimate.new(value: Ratio) -> Estimate {
  Estimate { bounds: Bounds { low: value, high: value } }
}

pub fn Estimate.of(sum: Sum, precision: Precision) -> Estimate {
  Estimate { bounds: sum.bounds(precision) }
}

pub fn Estimate.plus(self, other: Estimate) -> Estimate {
  Estimate { bounds: @bounds.sum(other.bounds) }
}

pub fn Estimate.minus(self, other: Estimate) -> Estimate {
  Estimate { bounds: @bounds.sum(other.bounds.scaled(Ratio(-1))) }
}

pub fn Estimate.times(self, other: Estimate) -> Estimate {
  Estimate { bounds: @bounds.product(other.bounds) }
}

// Returns none unless the divisor is certain to be positive.
pub fn Estimate.over(self, divisor: Estimate) -> Estimate? {
  Estimate { bounds: try @bounds.over(divisor.bounds) }
}

// Returns none if the bounds are too far apart to tell.
pub fn Estimate.is_positive(self) -> Bool? {
  if @bounds.low.sign() > 0 { true } else if @bounds.high.sign() <= 0 { false } else { none }
}

// Returns a count of units of the last decimal place, or none if that isn't certain.
pub fn Estimate.rounded(self, places: Size) -> Integer? {
  unit = Ratio { numerator: Integer.from_int(10).pow(places), denominator: Integer.from_int(1) }
  @bounds.times(unit).rounded()
}
