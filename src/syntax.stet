// What the readers of text formats share: coordinates, and the ways that a line can be wrong.
import ./mesh { Point }
import ./units { Unit }

pub table Problem   | message: Str {
  not_a_number      | "expected three coordinates"
  not_whole         | "a coordinate isn't a whole number of micrometers"
  out_of_range      | "a coordinate doesn't fit in 64 bits"
  not_a_triangle    | "a face doesn't have exactly three corners"
  no_such_vertex    | "a face names a vertex that hasn't been given"
  run_together      | "each statement needs a line of its own"
  unknown_statement | "this isn't part of a triangle mesh"
}

pub data LineError { line_number: Int, problem: Problem }

// Removes the first word from `line` and returns it. It's empty if the line has no more.
pub fn next_word(edit line: ByteWordParts) -> [u8] { line.next() else [] }

pub fn read_point(edit words: ByteWordParts, unit: Unit) -> Point {
  x = read_coordinate(next_word(edit words), unit)
  y = read_coordinate(next_word(edit words), unit)
  z = read_coordinate(next_word(edit words), unit)
  Point { x, y, z }
}

// Returns micrometers. A number such as 0.85 or 1.2e+03 is read digit by digit, since a float can't
// hold 0.85, and would round 1200.00000000000000001 to a whole number.
fn read_coordinate(word: [u8], unit: Unit) -> Int {
  if word.to_int() is some(plain) {
    return plain.checked_mul(unit.micrometers) else fail Problem.out_of_range
  }

  (mantissa, exponent_text) = word.cut_in(exponent_marks)
  exponent = if exponent_text is some(text) {
    text.to_int() else fail Problem.not_a_number
  } else {
    0
  }

  is_negative = mantissa.starts_with("-")
  unsigned = if is_negative or mantissa.starts_with("+") { mantissa[1..] } else { mantissa }
  (whole, after_point) = unsigned.cut('.')
  fraction = after_point else []
  if whole.size + fraction.size == 0 or not is_digits(whole) or not is_digits(fraction) {
    fail Problem.not_a_number
  }

  // This counts the digits that are still to come before the decimal point, in micrometers.
  var remaining = i128(whole.size) + exponent + unit.places, value = 0
  for digits in [whole, fraction] {
    for digit in digits {
      if remaining > 0 {
        value = append_digit(value, if is_negative { '0' - Int(digit) } else { Int(digit) - '0' })
      } else if digit != '0' {
        fail Problem.not_whole
      }

      remaining -= 1
    }
  }

  while remaining > 0 and value != 0 {
    value = append_digit(value, 0)
    remaining -= 1
  }

  value
}

const exponent_marks = ascii_set("eE")

fn is_digits(text: [u8]) -> Bool { text.all(byte => byte.is_digit()) }

// `digit` has the sign of `value`, so it can't bring a product that overflows back into range.
fn append_digit(value: Int, digit: Int) -> Int {
  tens = value.checked_mul(10) else fail Problem.out_of_range
  tens.checked_add(digit) else fail Problem.out_of_range
}
