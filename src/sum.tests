import ./support/model { Exact }

// Returns the sum over `divisor`, in the form that the model's answers have.
pub fn exact(sum: Sum, divisor: Int) -> Exact {
  value = sum.bounds(:exact).low
  model.fraction(value.numerator, value.denominator.mul_int(divisor))
}

data Term { numerator: Int, factor: Int, divisor: Divisor, is_squared: Bool }

test "the bounds enclose the exact sum, and are tight" (terms: List<Term>) {
  var sum = Sum(), expected = Ratio(7)
  sum.add_whole(Wide(7))
  for term in terms {
    numerator = Wide(term.numerator).times(term.factor)
    var value = Ratio(term.numerator, term.divisor).times(Ratio(term.factor))
    if term.is_squared {
      sum.add_over_square(numerator, term.divisor)
      value = value.times(Ratio(1, term.divisor))
    } else {
      sum.add(numerator, term.divisor)
    }

    expected = expected.plus(value)
  }

  widths = [
    (Precision.whole, Ratio(terms.size)),
    (Precision.bits(64), Ratio(terms.size, 1 << 64)),
    (Precision.exact, Ratio(0)),
  ]
  for (precision, width) in widths {
    found = sum.bounds(precision)
    expect found.low.compare(expected) <= 0 and found.high.compare(expected) >= 0
    expect found.high.compare(found.low.plus(width)) <= 0
  }
}

fn settled(sum: Sum) -> (Int?, Precision) {
  settle(precision => ((try sum.bounds(precision).rounded()).to_int(), precision))
}

test "precision rises only as far as the digits need" {
  var sum = Sum()
  sum.add_whole(Wide(4))
  sum.add(Wide(6), 3)
  expect settled(sum) == (6, :whole)

  sum.add(Wide(1), 3)
  expect settled(sum) == (6, :bits(64))

  sum.add(Wide(1), 6)
  expect settled(sum) == (7, :exact)

  sum.add_over_square(Wide(-1), Int.max_value())
  expect settled(sum) == (6, :bits(512))
}

test "fractions that cancel in pairs leave no denominator" {
  var sum = Sum()
  for divisor in 2..50 {
    sum.add(Wide(1), divisor)
    sum.add(Wide(-1), divisor)
  }

  expect sum.bounds(:exact).low == Ratio(0)
}
