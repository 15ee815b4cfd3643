// Arithmetic on numbers that are only known between bounds.
import big { Integer }
import ./bounds { Bounds, Ratio }
import ./grains { one }
import ./rational { Rational }
import ./sum { Precision, Sum }

part proofs/estimate

pub type Estimate { bounds: Bounds, pub readonly exact: ProofOnly<Rational> }
  claim @bounds.encloses(@exact.n, @exact.d)

pub fn Estimate.new(value: Ratio) -> Estimate {
  claim result.exact == value_of(value)

  Estimate { bounds: Bounds { low: value, high: value }, exact: proof_only(value_of(value)) }
}

pub spec fn value_of(ratio: Ratio) -> Rational {
  Rational { n: ratio.numerator.value(), d: ratio.denominator.value() }
}

pub fn Estimate.of(sum: Sum, precision: Precision) -> Estimate {
  claim result.exact == Rational { n: sum.value(), d: one() }

  Estimate {
    bounds: sum.bounds(precision),
    exact: proof_only(Rational { n: sum.value(), d: one() }),
  }
}

pub fn Estimate.plus(self, other: Estimate) -> Estimate {
  claim result.exact == @exact.plus(other.exact)

  proof sum_is_held(@bounds, other.bounds, @exact, other.exact)
  Estimate { bounds: @bounds.sum(other.bounds), exact: proof_only(@exact.plus(other.exact)) }
}

pub fn Estimate.minus(self, other: Estimate) -> Estimate {
  claim result.exact == @exact.minus(other.exact)

  @plus(other.times(Estimate(Ratio(-1))))
}

pub fn Estimate.times(self, other: Estimate) -> Estimate {
  claim result.exact == @exact.times(other.exact)

  proof product_is_held(@bounds, other.bounds, @exact, other.exact)
  Estimate { bounds: @bounds.product(other.bounds), exact: proof_only(@exact.times(other.exact)) }
}

// Returns none unless the divisor is certain to be positive.
pub fn Estimate.over(self, divisor: Estimate) -> Estimate? {
  claim if result is some(quotient) { quotient.exact == @exact.over(divisor.exact) }

  proof bounds.quotient_is_enclosed(
    @bounds, divisor.bounds, @exact.n, @exact.d, divisor.exact.n, divisor.exact.d,
  )
  Estimate {
    bounds: try @bounds.over(divisor.bounds),
    exact: proof_only(@exact.over(divisor.exact)),
  }
}

// Returns none if the bounds are too far apart to tell.
pub fn Estimate.is_positive(self) -> Bool? {
  claim if result is some(answer) { answer == @exact.is_positive() }

  if @bounds.low.sign() > 0 { true } else if @bounds.high.sign() <= 0 { false } else { none }
}

// Returns a count of units of the last decimal place, or none if that isn't certain.
pub fn Estimate.rounded(self, places: Size) -> Integer? {
  claim if result is some(digits) { @exact.has_digits(digits, places) }

  unit = Ratio { numerator: Integer.from_int(10).pow(places), denominator: Integer.from_int(1) }
  proof bounds.scaled_digits_are_certain(@bounds, unit, @exact.n, @exact.d)
  @bounds.times(unit).rounded()
}
