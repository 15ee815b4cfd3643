// Signed 256-bit integers, which live in registers and never allocate.
//
// A product is proved to fit. A sum that doesn't fit panics, and never wraps.
must only panic explicitly

import big

pub type Wide { low: u64, second: u64, third: u64, top: Int }

pub Wide is Equal

pub spec fn Wide.value(self) -> Int {
  opaque

  @low + (1 << 64) * (@second + (1 << 64) * (@third + (1 << 64) * @top))
}

pub fn Wide.new(n: i128) -> Wide {
  claim result.value() == n

  (low, above_low) = split(n)
  (second, above_second) = split(above_low)
  (third, top) = split(above_second)
  Wide { low, second, third, top }
}

// Returns the lowest limb of `n`, and what carries into the next.
fn split(n: i128) -> (u64, Int) {
  claim result.0 + (1 << 64) * result.1 == n

  (u64.wrap(n), Int(n >> 64))
}

fn top_of_sum(n: i128) -> Int { Int.of(n) else panic("a sum fits in 256 bits") }

pub fn Wide.plus(self, other: Wide) -> Wide {
  claim result.value() == @value() + other.value()

  (low, carry_1) = split(i128(@low) + other.low)
  (second, carry_2) = split(i128(@second) + other.second + carry_1)
  (third, carry_3) = split(i128(@third) + other.third + carry_2)
  Wide { low, second, third, top: top_of_sum(i128(@top) + other.top + carry_3) }
}

pub fn Wide.minus(self, other: Wide) -> Wide {
  claim result.value() == @value() - other.value()

  (low, carry_1) = split(i128(@low) - other.low)
  (second, carry_2) = split(i128(@second) - other.second + carry_1)
  (third, carry_3) = split(i128(@third) - other.third + carry_2)
  Wide { low, second, third, top: top_of_sum(i128(@top) - other.top + carry_3) }
}

pub fn Wide.times(self, factor: Int) -> Wide {
  // Every caller has to prove that its product fits.
  proved require -(1 << 255) <= @value() * factor < 1 << 255
  claim result.value() == @value() * factor

  (low, carry_1) = split(i128(@low) * factor)
  (second, carry_2) = split(i128(@second) * factor + carry_1)
  (third, carry_3) = split(i128(@third) * factor + carry_2)
  top = i128(@top) * factor + carry_3
  Wide { low, second, third, top: Int(top) }
}

// Returns the quotient, rounded down, and the remainder.
pub fn Wide.divided(self, divisor: Int) -> (Wide, u64) {
  require divisor > 0
  claim result.0.value() * divisor + result.1 == @value()
  claim result.1 < divisor

  by = u64(divisor)
  (third, rest_3) = u64(@top.floor_mod(divisor)).div_wide(@third, by)
  (second, rest_2) = rest_3.div_wide(@second, by)
  (low, remainder) = rest_2.div_wide(@low, by)
  (Wide { low, second, third, top: @top.floor_div(divisor) }, remainder)
}

pub fn Wide.to_big(self) -> big.Integer {
  claim result.value() == @value()

  limbs = big.Nat.from_limbs([@low, @second, @third]).to_integer()
  if @top == 0 { limbs } else { big.Integer.from_int(@top).shl(192).add(limbs) }
}

pub proof fn product_is_within(a: Int, b: Int, limit_a: Int, limit_b: Int) {
  require -limit_a <= a <= limit_a, -limit_b <= b <= limit_b
  claim -limit_a * limit_b <= a * b <= limit_a * limit_b
}
