fn tenths(low: Int, high: Int) -> Bounds { Bounds { low: Ratio(low, 10), high: Ratio(high, 10) } }

fn rounded_tenths(low: Int, high: Int) -> Int? { try tenths(low, high).rounded()?.to_int() }

test "digits are given only when both bounds agree, and a tie goes up" {
  expect rounded_tenths(15, 24) == 2
  expect rounded_tenths(-25, -16) == -2
  expect rounded_tenths(-5, 4) == 0
  expect rounded_tenths(14, 15) is none
  expect rounded_tenths(-26, -25) is none
}

test "a comparison waits until it's certain" {
  expect tenths(10, 12).is_at_least(Ratio(1)) == true
  expect tenths(8, 9).is_at_least(Ratio(1)) == false
  expect tenths(9, 10).is_at_least(Ratio(1)) is none
}

test "a quotient's bounds enclose it" (n: i8, d: u8, below: u8, above: u8) {
  quotient = tenths(Int(n) - below, Int(n) + above).over(tenths(Int(d) - above, Int(d) + below))
  expect (quotient is none) == (d <= above)
  if quotient is some(found) {
    expect found.low.compare(Ratio(n, d)) <= 0 and found.high.compare(Ratio(n, d)) >= 0
  }
}
