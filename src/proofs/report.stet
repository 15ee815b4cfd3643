// Putting a point among a number's digits divides it by a power of ten.
part of report

proof fn point_splits_digits(n: Int, places: Int) {
  require n >= 0, places >= 0

  spec padded = decimal(n).pad_start(places + 1, '0')
  spec fraction = zero_padded(n % pow10(places), places)
  claim if places == 0 { padded == decimal(n) }
  claim if places > 0 {
    padded == decimal(n / pow10(places)) + fraction and fraction.size == places
  }

  digits_are_chars(n)
  if places > 0 { digits_join(n / pow10(places), n % pow10(places), places) }
}

proof fn digits_are_chars(n: Int) {
  require n >= 0
  claim decimal(n).char_count() == decimal(n).size
}

proof fn digits_join(whole: Int, rest: Int, places: Int) {
  require whole >= 0, places > 0, 0 <= rest < pow10(places)
  decreases places
  claim zero_padded(whole * pow10(places) + rest, places + 1)
    == decimal(whole) + zero_padded(rest, places)
  claim zero_padded(rest, places).size == places

  last_digit(whole * pow10(places - 1) + rest / 10, rest % 10, places)
  if places > 1 { digits_join(whole, rest / 10, places - 1) }
}

proof fn last_digit(tens: Int, digit: Int, width: Int) {
  require tens >= 0, 0 <= digit < 10, width > 0
  claim zero_padded(10 * tens + digit, width + 1) == zero_padded(tens, width) + decimal(digit)
}
