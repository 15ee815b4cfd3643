// Arithmetic on numbers that are only known between bounds. Every printed digit comes from here.
import big { Integer }
import ./bounds { Bounds, Ratio, rounds_to }
import ./grains { one }
import ./rational { Rational }
import ./sum { Precision, Sum }

part proofs/estimate

pub type Estimate { bounds: Bounds, pub readonly exact: ProofOnly<Rational> }
  claim @bounds.encloses(@exact.n, @exact.d)

// Whether the bounds are equal, so that no sign or digit is uncertain.
pub spec fn Estimate.is_tight(self) -> Bool { @bounds.low == @bounds.high }

pub fn Estimate.new(take value: Ratio) -> Estimate {
  claim result.exact == value_of(old value) and result.is_tight()

  Estimate { exact: proof_only(value_of(value)), bounds: Bounds { low: value, high: value } }
}

pub spec fn value_of(ratio: Ratio) -> Rational {
  Rational { n: ratio.numerator.value(), d: ratio.denominator.value() }
}

pub fn Estimate.of(sum: Sum, precision: Precision) -> Estimate {
  claim result.exact == Rational { n: sum.value(), d: one() }
  claim if precision is :exact { result.is_tight() }

  Estimate {
    bounds: sum.bounds(precision),
    exact: proof_only(Rational { n: sum.value(), d: one() }),
  }
}

pub fn Estimate.plus(self, other: Estimate) -> Estimate {
  claim result.exact == @exact.plus(other.exact)
  claim if @is_tight() and other.is_tight() { result.is_tight() }

  proof sum_is_held(@bounds, other.bounds, @exact, other.exact)
  Estimate { bounds: @bounds.plus(other.bounds), exact: proof_only(@exact.plus(other.exact)) }
}

pub fn Estimate.minus(self, other: Estimate) -> Estimate {
  claim result.exact == @exact.minus(other.exact)

  @plus(other.times_ratio(Ratio(-1)))
}

pub fn Estimate.times(self, other: Estimate) -> Estimate {
  claim result.exact == @exact.times(other.exact)

  proof product_is_held(@bounds, other.bounds, @exact, other.exact)
  Estimate { bounds: @bounds.times(other.bounds), exact: proof_only(@exact.times(other.exact)) }
}

pub fn Estimate.times_ratio(self, factor: Ratio) -> Estimate {
  claim result.exact == @exact.times(value_of(factor))
  claim if @is_tight() { result.is_tight() }

  proof multiple_is_held(@bounds, factor, @exact)
  Estimate {
    bounds: @bounds.times_ratio(factor),
    exact: proof_only(@exact.times(value_of(factor))),
  }
}

// Returns none unless the divisor is certain to be positive.
pub fn Estimate.over(self, divisor: Estimate) -> Estimate? {
  claim if result is some(quotient) {
    quotient.exact == @exact.over(divisor.exact) and divisor.exact.is_positive()
  }

  claim if @is_tight() and divisor.is_tight() and divisor.exact.is_positive() {
    result is some(quotient) and quotient.is_tight()
  }

  proof bounds.quotient_is_enclosed(
    @bounds, divisor.bounds, @exact.n, @exact.d, divisor.exact.n, divisor.exact.d,
  )
  Estimate {
    bounds: try @bounds.over(divisor.bounds),
    exact: proof_only(@exact.over(divisor.exact)),
  }
}

// Returns none if the bounds are too far apart to tell.
pub fn Estimate.is_positive(self) -> Bool? {
  claim if result is some(answer) { answer == @exact.is_positive() }
  claim if @is_tight() { result is not none }

  if @bounds.low.sign() > 0 { true } else if @bounds.high.sign() <= 0 { false } else { none }
}

// Returns the nearest integer, or none if that isn't certain.
pub fn Estimate.rounded(self) -> Integer? {
  claim if result is some(nearest) { rounds_to(@exact.n, @exact.d, nearest.value()) }
  claim if @is_tight() { result is not none }

  proof bounds.digits_are_certain(@bounds, @exact.n, @exact.d)
  @bounds.rounded()
}
