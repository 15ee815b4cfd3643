// A whole number, with bounds that are some tenths to either side.
data Rough { value: i8, below: u8, above: u8 }

fn Rough.estimate(self) -> Estimate {
  tenths = 10 * Int(@value)
  Estimate {
    bounds: Bounds { low: Ratio(tenths - @below, 10), high: Ratio(tenths + @above, 10) },
    exact: proof_only(Rational { n: @value }),
  }
}

fn Estimate.has(self, value: Ratio) -> Bool {
  @bounds.low.compare(value) <= 0 and @bounds.high.compare(value) >= 0
}

test "a result's bounds hold every value that it could have" (a: Rough, b: Rough) {
  (left, right) = (a.estimate(), b.estimate())
  for x in [left.bounds.low, Ratio(a.value), left.bounds.high] {
    for y in [right.bounds.low, Ratio(b.value), right.bounds.high] {
      expect left.plus(right).has(x.plus(y))
      expect left.minus(right).has(x.plus(y.times(Ratio(-1))))
      expect left.times(right).has(x.times(y))
      expect left.times_ratio(y).has(x.times(y))
    }
  }
}

test "exact numbers give an exact result" (a: i8, b: i8, c: i8) {
  result = Estimate(Ratio(a)).times(Estimate(Ratio(b))).minus(Estimate(Ratio(c)))
  expect result.times_ratio(Ratio(100)).rounded() == Integer.from_int(100 * (Int(a) * b - c))
  expect result.is_positive() == (Int(a) * b > c)
}

test "a sign waits until it's certain, and 0 isn't positive" {
  expect Rough { value: 1, below: 9, above: 0 }.estimate().is_positive() == true
  expect Rough { value: 1, below: 10, above: 0 }.estimate().is_positive() is none
  expect Rough { value: 0, below: 5, above: 0 }.estimate().is_positive() == false
}
