// Reads STL, as text or binary. A triangle's facing comes from the order of its corners, and the
// normal that's stored with it is ignored.
import ./mesh { Builder, Mesh, Point }
import ./syntax { Problem, next_word }

// The file's length doesn't fit its contents, so triangles may be missing.
pub table LengthError | message: Str {
  cut_short           | "the STL file is cut short"
  too_long            | "the STL file goes on after its last triangle"
}

pub type TextParser {
  builder: Builder,
  corners: List<u32> = [],  // These belong to the facet that's being read.
  is_in_solid: Bool = false,
}

pub fn TextParser.new() -> TextParser { TextParser { builder: Builder() } }

pub fn TextParser.read_line(edit self, line: [u8]) {
  var words = line.words()
  match next_word(edit words) {
    "vertex" => {
      @corners.push(@builder.add_point(syntax.read_point(edit words)))
      if not next_word(edit words).is_empty() { fail Problem.not_a_number }
    }
    "endfacet" => {
      [a, b, c] = @corners else fail Problem.not_a_triangle
      @builder.add_triangle([a, b, c])
      @corners.clear()
    }
    "solid" => @is_in_solid = true
    "endsolid" => @is_in_solid = false
    "" | "facet" | "outer" | "endloop" => {}
    else => fail Problem.unknown_statement
  }

  // The rest is a name or a normal. If a whole solid were skipped with it, no edge would be open.
  if (copy words).any(word => word == "endfacet") { fail Problem.run_together }
}

pub fn TextParser.finish(take self) -> Mesh {
  if @is_in_solid or not @corners.is_empty() { fail LengthError.cut_short }
  (take @builder).finish()
}

// A binary file is a header, which ends with a count, and then that many records.
pub const header_size = 84
pub const record_size = 50

pub fn triangle_count(header: [u8]) -> u32 { header.le32(80) else fail LengthError.cut_short }

// A record has a normal and three corners, of three floats each, and then two spare bytes.
pub fn add_record(edit builder: Builder, record: [u8]) {
  require record.size == record_size

  a = builder.add_point(read_point(record[12..24]))
  b = builder.add_point(read_point(record[24..36]))
  c = builder.add_point(read_point(record[36..48]))
  builder.add_triangle([a, b, c])
}

fn read_point(bytes: [u8]) -> Point {
  require bytes.size == 12

  Point {
    x: whole_number(bytes.load_le32(0)),
    y: whole_number(bytes.load_le32(4)),
    z: whole_number(bytes.load_le32(8)),
  }
}

fn whole_number(bits: u32) -> Int {
  value = F64(F32.from_bits(bits))
  if value.floor() != value { fail Problem.not_whole }
  value.to_int() else fail Problem.out_of_range
}

test "a float has to be a whole number that fits" {
  expect whole_number(F32(-16_777_216.0).bits()) == -16_777_216
  expect whole_number(each(F32(0.5).bits(), 1, 0x7fc0_0000)) fails :not_whole
  expect whole_number(each(F32(1e19).bits(), 0x7f80_0000)) fails :out_of_range
}
