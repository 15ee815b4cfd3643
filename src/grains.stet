// Fractions for proofs, which only have integers. None of this runs.
//
// A grain is 1 / (2^127)!. Every denominator in a Sum divides that factorial, so each fraction is a
// whole number of grains, and an exact sum of fractions is a plain sum of integers.

// The number of grains in 1.
pub spec fn one() -> Int {
  opaque

  claim result > 0

  factorial(1 << 127)
}

// The number of grains in 1 / d.
pub spec fn one_over(d: Int) -> Int {
  opaque

  claim result > 0
  claim if 0 < d <= 1 << 127 { result * d == one() }

  factorial_without(1 << 127, d)
}

spec fn factorial(n: Int) -> Int {
  opaque

  claim result > 0

  if n <= 0 { 1 } else { n * factorial(n - 1) }
}

spec fn factorial_without(n: Int, d: Int) -> Int {
  opaque

  claim result > 0
  claim if 0 < d <= n { result * d == factorial(n) }

  if n <= 0 { 1 } else if n == d { factorial(n - 1) } else { n * factorial_without(n - 1, d) }
}
