// Reads a mesh from a file or a pipe, without holding its text in memory.
import io
import ./mesh { Mesh }
import ./obj
import ./syntax { LineError, Problem }

pub fn read_mesh(take reader: io.Reader) -> Mesh {
  var parser = obj.Parser()
  each_numbered_line(reader, line => parser.read_line(line))
  parser.finish()
}

// Adds the line's number to any problem that `handle` finds.
fn each_numbered_line(take reader: io.Reader, handle: fn([u8]) fails Problem) {
  var line_number = 0
  reader.each_line(line => {
    line_number += 1
    handle(line) catch problem { fail LineError { line_number, problem } }
  })
}
