fn product(a: Int, b: Int, c: Int) -> Wide { Wide(a).times(b).times(c) }

fn big_product(a: Int, b: Int, c: Int) -> big.Integer {
  big.Integer.from_int(a).mul_int(b).mul_int(c)
}

test "products agree with big integers" (a: Int, b: Int, c: Int, d: Int) {
  expect product(a, b, c).times(d).to_big() == big_product(a, b, c).mul_int(d)
}

test "sums and differences agree with big integers" (a: Int, b: Int, c: Int, d: Int) {
  left = product(a, b, c)
  right = product(b, c, d)
  expect left.plus(right).to_big() == big_product(a, b, c).add(big_product(b, c, d))
  expect left.minus(right).to_big() == big_product(a, b, c).sub(big_product(b, c, d))
}

type Divisor = Int where it > 0

test "division rounds down" (a: Int, b: Int, c: Int, d: Int, divisor: Divisor) {
  (quotient, remainder) = product(a, b, c).times(d).divided(divisor)
  expect quotient.to_big().mul_int(divisor).add_int(Int(remainder))
    == big_product(a, b, c).mul_int(d)
  expect remainder < u64(divisor)
}

test "the ends of an i128 convert exactly" {
  n = each(i128.min_value(), -1, 0, i128.max_value())
  expect Wide(n).to_big() == big.Integer.from_i128(n)
}
