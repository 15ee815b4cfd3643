// Reads STL, as text or binary. A triangle's facing comes from the order of its corners, and the
// normal that's stored with it is ignored.
import ./mesh { Builder, Mesh, Point }
import ./syntax { Problem, next_word }
import ./units { Unit }

// The file's length doesn't fit its contents, so triangles may be missing.
pub table LengthError | message: Str {
  cut_short           | "the STL file is cut short"
  too_long            | "the STL file goes on after its last triangle"
}

pub type TextParser {
  unit: Unit,
  builder: Builder,
  corners: List<u32> = [],  // These belong to the facet that's being read.
  is_in_solid: Bool = false,
}

pub fn TextParser.new(unit: Unit) -> TextParser { TextParser { unit, builder: Builder() } }

pub fn TextParser.read_line(edit self, line: [u8]) {
  var words = line.words()
  match next_word(edit words) {
    "vertex" => {
      @corners.push(@builder.add_point(syntax.read_point(edit words, @unit)))
      if not next_word(edit words).is_empty() { fail Problem.not_a_number }
    }
    "endfacet" => {
      [a, b, c] = @corners else fail Problem.not_a_triangle
      @builder.add_triangle([a, b, c])
      @corners.clear()
    }
    "solid" => @is_in_solid = true
    "endsolid" => @is_in_solid = false
    "" | "facet" | "outer" | "endloop" => {}
    else => fail Problem.unknown_statement
  }

  // The rest is a name or a normal. If a whole solid were skipped with it, no edge would be open.
  if (copy words).any(word => word == "endfacet") { fail Problem.run_together }
}

pub fn TextParser.finish(take self) -> Mesh {
  if @is_in_solid or not @corners.is_empty() { fail LengthError.cut_short }
  (take @builder).finish()
}

// A binary file is a header, which ends with a count, and then that many records.
pub const header_size = 84
pub const record_size = 50

pub fn triangle_count(header: [u8]) -> u32 { header.le32(80) else fail LengthError.cut_short }

// A record has a normal and three corners, of three floats each, and then two spare bytes.
pub fn add_record(edit builder: Builder, record: [u8], unit: Unit) {
  require record.size == record_size

  a = builder.add_point(read_point(record[12..24], unit))
  b = builder.add_point(read_point(record[24..36], unit))
  c = builder.add_point(read_point(record[36..48], unit))
  builder.add_triangle([a, b, c])
}

fn read_point(bytes: [u8], unit: Unit) -> Point {
  require bytes.size == 12

  Point {
    x: read_coordinate(bytes.load_le32(0), unit),
    y: read_coordinate(bytes.load_le32(4), unit),
    z: read_coordinate(bytes.load_le32(8), unit),
  }
}

// Returns micrometers. The product is exact, since its factors have at most 24 and 20 significant
// bits, and an F64 has 53.
fn read_coordinate(bits: u32, unit: Unit) -> Int {
  value = F64(F32.from_bits(bits)) * F64(unit.micrometers)
  if value.floor() != value { fail Problem.not_whole }
  value.to_int() else fail Problem.out_of_range
}

test "a float has to be a whole number that fits" {
  expect read_coordinate(F32(-16_777_216.0).bits(), :um) == -16_777_216
  expect read_coordinate(each(F32(0.5).bits(), 1, 0x7fc0_0000), :um) fails :not_whole
  expect read_coordinate(each(F32(1e19).bits(), 0x7f80_0000), :um) fails :out_of_range
}

test "a float in a larger unit is taken at its exact value, and never rounded" {
  expect read_coordinate(F32(-1250.125).bits(), :mm) == -1_250_125
  expect read_coordinate(F32(2047.015625).bits(), :m) == 2_047_015_625
  expect read_coordinate(F32(16_777_215.0).bits(), :m) == 16_777_215_000_000
  expect read_coordinate(each(F32(0.85).bits(), 1, 0x7fc0_0000), each(Unit.all)) fails :not_whole
  expect read_coordinate(each(F32(1e13).bits(), 0x7f80_0000), :m) fails :out_of_range
}

test "a float is read as a plain fraction would be" (n: i32, kept: u8, halvings: u8) {
  // Every such fraction is exactly a float.
  (top, bottom) = (Int(n) >> (8 + kept % 24), 1 << (halvings % 32))
  bits = (F32(top) / F32(bottom)).bits()
  for (unit, scale) in [(Unit.um, 1), (Unit.mm, 1000), (Unit.m, 1_000_000)] {
    if top * scale % bottom == 0 {
      expect read_coordinate(bits, unit) == top * scale / bottom
    } else {
      expect read_coordinate(bits, unit) fails :not_whole
    }
  }
}
