// Reads a mesh from a file or a pipe, without holding its text in memory.
import io
import ./mesh { Builder, Mesh }
import ./obj
import ./stl
import ./syntax { LineError, Problem }
import ./units { Unit }

pub data RecordError { triangle_number: Int, problem: Problem }

const sample_size = 512

// The format is told from the first bytes. A binary STL file may begin with "solid" too, but it has
// zero bytes, and text doesn't.
pub fn read_mesh(take reader: io.Reader, unit: Unit) -> Mesh {
  _ = reader.fill(sample_size)
  sample = reader.buffered().first_items(sample_size)
  if sample.has(0) { return read_binary_stl(reader, unit) }

  if (sample.strip_prefix("\u{feff}") else sample).trim_start().starts_with("solid") {
    var parser = stl.TextParser(unit)
    each_numbered_line(reader, line => parser.read_line(line))
    return parser.finish()
  }

  var parser = obj.Parser(unit)
  each_numbered_line(reader, line => parser.read_line(line))
  parser.finish()
}

fn read_binary_stl(take reader: io.Reader, unit: Unit) -> Mesh {
  count = stl.triangle_count(reader.buffered())
  reader.skip(stl.header_size)
  var builder = Builder()
  for triangle_number in 1..=Int(count) {
    if reader.fill(stl.record_size) < stl.record_size { fail stl.LengthError.cut_short }
    stl.add_record(edit builder, reader.buffered()[..stl.record_size], unit) catch problem {
      fail RecordError { triangle_number, problem }
    }

    reader.skip(stl.record_size)
  }

  if reader.fill(1) > 0 { fail stl.LengthError.too_long }
  builder.finish()
}

// Adds the line's number to any problem that `handle` finds. A CR alone ends a line too.
fn each_numbered_line(take reader: io.Reader, handle: fn([u8]) fails Problem) {
  var line_number = 0
  reader.each_line(text => {
    for line in text.split('\r') {
      line_number += 1
      handle(line) catch problem { fail LineError { line_number, problem } }
    }
  })
}
