// What the tests expect the program to print.
import big
import server/scenarios { CommandResult }
import ./model { Exact }
import ../gauge { Meters }

pub fn printed(text: Str) -> CommandResult { CommandResult { stdout: "{text}\n" } }

pub fn refused(message: Str) -> CommandResult {
  CommandResult { exit_code: 1, stderr: "hull: {message}\n" }
}

pub fn overlap_warning(part_count: Int) -> Text {
  "hull: warning: {part_count} parts may overlap, and any space that they share counts twice "
    + "(see check)\n"
}

pub fn unstable_at(draft: Meters) -> Text {
  "hull: warning: not stable upright, first at a draft of {draft} m\n"
}

pub type Places = Int where 0 <= it <= 100

// Expects `value` over 10 to the power `shift`, rounded to `places`.
pub fn expect_cell(cell: Str, value: Exact, shift: Size, places: Places) {
  expect cell.cut('.').1?.size == if places == 0 { none } else { places }
  expect big.Integer.parse_decimal(cell.replace(".", "")) == model.digits(value, shift, places)
}
