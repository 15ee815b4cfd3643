test "a whole number may be written with a point or an exponent" {
  expect read_coordinate(each("1200", "+1200", "1200.", "1200.000", "1.2e3", "1.200000E+03"))
    == 1200
  expect read_coordinate(each("-12", "-12.0", "-.12e2", "-1200e-2")) == -12
  expect read_coordinate(each("0", "-0.0", "0e9223372036854775807", "0.0e-99")) == 0
  expect read_coordinate("-9.223372036854775808e18") == Int.min_value()
}

test "every Int reads back in each notation" (n: Int) {
  for text in ["{n}", "{n}.00", "{n}000e-3", "{n}.0E+0"] { expect read_coordinate(text) == n }
}

type Exponent = Int where -25 <= it <= 25

fn ten_to(power: Int) -> i128 {
  if power <= 0 { 1 } else { 10 * ten_to(power - 1) }
}

test "any digits, point and exponent are read exactly, or refused" (
  n: i32,
  zeros: u8,
  point: u8,
  exponent: Exponent,
) {
  digits = "{Int(n).abs()}" + "0".repeat(zeros % 4)
  whole_size = Int(point) % (digits.size + 1)
  sign = if n < 0 { "-" } else { "" }
  text = "{sign}{digits[..whole_size]}.{digits[whole_size..]}e{exponent}"
  power = exponent + zeros % 4 - (digits.size - whole_size)
  (top, bottom) = (n * ten_to(power), ten_to(-power))
  if top % bottom != 0 {
    expect read_coordinate(text) fails :not_whole
  } else if Int.of(top / bottom) is some(value) {
    expect read_coordinate(text) == value
  } else {
    expect read_coordinate(text) fails :out_of_range
  }
}

test "a fraction is refused, however small" {
  expect read_coordinate(
    each("0.5", "1200.00000000000000001", "1e-1", "1.25e1", "1e-9999999999")
  ) fails :not_whole
}

test "a number that's too large is refused" {
  expect read_coordinate(
    each("9223372036854775808", "1e19", "-1e9223372036854775807")
  ) fails :out_of_range
}

test "other words aren't numbers" {
  expect read_coordinate(
    each("", "-", ".", "e3", "1e", "1.2.0", "--1", "nan", "inf", "0x10", "1,0")
  ) fails :not_a_number
}
