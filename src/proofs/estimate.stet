// The sum or product of two bounds holds that of any numbers between them.
part of estimate

spec fn is_at_most(a: Rational, b: Rational) -> Bool {
  opaque

  a.d > 0 and b.d > 0 and a.n * b.d <= b.n * a.d
}

proof fn ends_enclose(range: Bounds, a: Rational) {
  claim range.encloses(a.n, a.d)
    == (is_at_most(value_of(range.low), a) and is_at_most(a, value_of(range.high)))
}

proof fn sum_is_held(left: Bounds, right: Bounds, a: Rational, b: Rational) {
  require left.encloses(a.n, a.d), right.encloses(b.n, b.d)
  claim left.plus(right).encloses(a.plus(b).n, a.plus(b).d)

  ends_enclose(left, a)
  sums_keep_order(value_of(left.low), a, value_of(right.low), b)
  sums_keep_order(a, value_of(left.high), b, value_of(right.high))
}

proof fn sums_keep_order(a: Rational, b: Rational, c: Rational, e: Rational) {
  require is_at_most(a, b), is_at_most(c, e)
  claim is_at_most(a.plus(c), b.plus(e))
}

proof fn products_keep_order(a: Rational, b: Rational, c: Rational) {
  require is_at_most(a, b), c.d > 0
  claim if c.n < 0 {
    is_at_most(b.times(c), a.times(c))
  } else {
    is_at_most(a.times(c), b.times(c))
  }

  claim a.times(c) == c.times(a) and b.times(c) == c.times(b)
}

proof fn order_carries_on(a: Rational, b: Rational, c: Rational) {
  claim if is_at_most(a, b) and is_at_most(b, c) { is_at_most(a, c) }
}

proof fn multiple_is_held(range: Bounds, factor: Ratio, a: Rational) {
  require range.encloses(a.n, a.d)
  claim is_at_most(value_of(range.times_ratio(factor).low), a.times(value_of(factor)))
  claim is_at_most(a.times(value_of(factor)), value_of(range.times_ratio(factor).high))

  products_keep_order(value_of(range.low), a, value_of(factor))
  products_keep_order(a, value_of(range.high), value_of(factor))
}

proof fn comparing_orders(a: Ratio, b: Ratio) {
  claim if a.compare(b) <= 0 { is_at_most(value_of(a), value_of(b)) }
  claim if a.compare(b) >= 0 { is_at_most(value_of(b), value_of(a)) }
}

proof fn product_is_held(left: Bounds, right: Bounds, a: Rational, b: Rational) {
  require left.encloses(a.n, a.d), right.encloses(b.n, b.d)
  claim left.times(right).encloses(a.times(b).n, a.times(b).d)

  (first, second, exact) = (left.times_ratio(right.low), left.times_ratio(right.high), a.times(b))
  (at_first, at_second) = (a.times(value_of(right.low)), a.times(value_of(right.high)))

  // The product lies between a's multiples by the two ends, and each of those has its own bounds.
  ends_enclose(right, b)
  products_keep_order(value_of(right.low), b, a)
  products_keep_order(b, value_of(right.high), a)
  multiple_is_held(left, right.low, a)
  multiple_is_held(left, right.high, a)
  order_carries_on(value_of(first.low), at_first, exact)
  order_carries_on(value_of(second.low), at_second, exact)
  order_carries_on(exact, at_first, value_of(first.high))
  order_carries_on(exact, at_second, value_of(second.high))

  // So it's within the outermost of those four.
  comparing_orders(first.low, second.low)
  comparing_orders(first.high, second.high)
  order_carries_on(value_of(first.low), value_of(second.low), exact)
  order_carries_on(value_of(second.low), value_of(first.low), exact)
  order_carries_on(exact, value_of(first.high), value_of(second.high))
  order_carries_on(exact, value_of(second.high), value_of(first.high))
  ends_enclose(left.times(right), exact)
}
