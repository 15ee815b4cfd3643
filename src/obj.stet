// Reads Wavefront OBJ, a line at a time.
import ./mesh { Builder, Mesh }
import ./syntax { Problem, next_word }
import ./units { Unit }

pub type Parser {
  unit: Unit,
  builder: Builder,
  vertices: List<u32>,  // This has the builder's index for each `v` line.
}

pub fn Parser.new(unit: Unit) -> Parser { Parser { unit, builder: Builder(), vertices: [] } }

pub fn Parser.read_line(edit self, line: [u8]) {
  var words = line[..line.find_or_end('#')].words()
  match next_word(edit words) {
    "v" => {
      @vertices.push(@builder.add_point(syntax.read_point(edit words, @unit)))
      skip_rest(words)  // A weight or a color may follow the coordinates.
    }
    "f" => {
      a = @read_corner(next_word(edit words))
      b = @read_corner(next_word(edit words))
      c = @read_corner(next_word(edit words))
      if not next_word(edit words).is_empty() { fail Problem.not_a_triangle }
      @builder.add_triangle([a, b, c])
    }
    "vn" | "vt" | "vp" | "s" | "l" | "p" => skip_rest(words)
    "" | "g" | "o" | "usemtl" | "mtllib" => {}  // A name may have any words.
    else => fail Problem.unknown_statement
  }
}

// If a whole solid were skipped with the rest of a line, no edge would be open to show it.
fn skip_rest(words: ByteWordParts) {
  if (copy words).any(word => word is "v" | "f") { fail Problem.run_together }
}

// Reads a corner such as 7 or 7/2/5. A negative number counts back from the latest vertex.
fn Parser.read_corner(self, word: [u8]) -> u32 {
  if word.is_empty() { fail Problem.not_a_triangle }
  number = word.to_int() else word.cut('/').0.to_int() else fail Problem.no_such_vertex
  index = if number < 0 { @vertices.size + number } else { number - 1 }
  @vertices.get(index) else fail Problem.no_such_vertex
}

pub fn Parser.finish(take self) -> Mesh { (take @builder).finish() }
