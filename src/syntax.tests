test "a whole number may be written with a point or an exponent" {
  expect read_coordinate(each("1200", "+1200", "1200.", "1200.000", "1.2e3", "1.200000E+03"), :um)
    == 1200
  expect read_coordinate(each("-12", "-12.0", "-.12e2", "-1200e-2"), :um) == -12
  expect read_coordinate(each("0", "-0.0", "0e9223372036854775807", "0.0e-99"), each(Unit.all)) == 0
  expect read_coordinate("-9.223372036854775808e18", :um) == Int.min_value()
}

test "every Int reads back in each notation" (n: Int) {
  for text in ["{n}", "{n}.00", "{n}000e-3", "{n}.0E+0"] { expect read_coordinate(text, :um) == n }
}

type Exponent = Int where -25 <= it <= 25

fn ten_to(power: Int) -> i128 {
  if power <= 0 { 1 } else { 10 * ten_to(power - 1) }
}

test "any digits, point and exponent are read exactly, or refused" (
  n: i32,
  zeros: u8,
  point: u8,
  exponent: Exponent,
) {
  digits = "{Int(n).abs()}" + "0".repeat(zeros % 4)
  whole_size = Int(point) % (digits.size + 1)
  sign = if n < 0 { "-" } else { "" }
  text = "{sign}{digits[..whole_size]}.{digits[whole_size..]}e{exponent}"
  for (unit, places) in [(Unit.um, 0), (Unit.mm, 3), (Unit.m, 6)] {
    // Past 10^28, the product might not fit an i128, and any n but 0 is far out of range.
    power = min(exponent + places + zeros % 4 - (digits.size - whole_size), 28)
    (top, bottom) = (n * ten_to(power), ten_to(-power))
    if top % bottom != 0 {
      expect read_coordinate(text, unit) fails :not_whole
    } else if Int.of(top / bottom) is some(value) {
      expect read_coordinate(text, unit) == value
    } else {
      expect read_coordinate(text, unit) fails :out_of_range
    }
  }
}

test "a fraction is refused, however small" {
  expect read_coordinate(
    each("0.5", "1200.00000000000000001", "1e-1", "1.25e1", "1e-9999999999"),
    :um,
  ) fails :not_whole
}

test "a number that's too large is refused" {
  expect read_coordinate(
    each("9223372036854775808", "1e19", "-1e9223372036854775807"),
    each(Unit.all),
  ) fails :out_of_range
}

test "a word that isn't a decimal number is refused as a coordinate" {
  expect read_coordinate(
    each("", "-", ".", "e3", "1e", "1.2.0", "--1", "nan", "inf", "0x10", "1,0"),
    each(Unit.all),
  ) fails :not_a_number
}

test "millimeters and meters are read as exporters write them" {
  expect read_coordinate(each("-0.85", "-.850000", "-8.5e-01", "-850E-3"), :m) == -850_000
  expect read_coordinate(each("3500", "+3500.000000", "3.500000e+03"), :mm) == 3_500_000
  expect read_coordinate(each("0.000001", "1e-6", "0.00000100000000000000000000"), :m) == 1
}

test "a fraction of a micrometer is refused in a larger unit too" {
  expect read_coordinate(each("0.0005", "1200.0010000000000000001"), :mm) fails :not_whole
  expect read_coordinate(each("0.8500001", "0.850000024", "6.123234e-17"), :m) fails :not_whole
}

test "a coordinate reaches as far in any unit" {
  expect read_coordinate("9223372036854", :m) == 9_223_372_036_854_000_000
  expect read_coordinate("9223372036854.775807", :m) == Int.max_value()
  expect read_coordinate("-9223372036854775.808", :mm) == Int.min_value()
  expect read_coordinate(each("9223372036855", "9223372036854.775808"), :m) fails :out_of_range
  expect read_coordinate(
    each("-9223372036854776", "-9223372036854775.809"),
    :mm,
  ) fails :out_of_range
}

test "a coordinate in a message is a plain decimal that reads back" (
  n: Int,
  zeros: u8,
  unit: Unit,
) {
  round = Int(ten_to(zeros % 9))
  length = n / round * round
  text = unit.spell(length)
  expect read_coordinate(text, unit) == length

  (whole, after_point) = text.trim_prefix("-").cut('.')
  expect whole == "{whole.to_u64() else panic("only digits come before the point")}"
  if after_point is some(fraction) {
    expect is_digits(fraction) and not fraction.is_empty() and not fraction.ends_with("0")
  }
}
