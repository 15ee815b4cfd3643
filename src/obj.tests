import ./geometry { Vertex }
import ./mesh { Point }

fn parse(text: Str) -> Mesh {
  var parser = Parser(:um)
  for line in text.lines() { parser.read_line(line) }
  parser.finish()
}

const three = "v 5 -1 10\nv 8 -1 10\nv 5 3 12\n"

test "corners may have texture numbers, or count back from the end" {
  face = each("f 1 2 3", "f 1/9 2/9/9 3//9", "f -3 -2 -1", "\tf  1 2 3 # port side")
  parsed = parse("# a hull\n\no hull\nvn 0 0 1\n{three}{face}")
  expect parsed.triangles == [[0, 1, 2]]
  expect parsed.origin == Point { x: 5, y: -1, z: 10 }
  expect parsed.span == Vertex { x: 3, y: 4, z: 2 }
}

test "vertices in one place are one point" {
  expect parse("{three}v 8.0 -1 1e1\nf 1 4 3").triangles == [[0, 1, 2]]
}

test "unused vertices and collapsed triangles don't move the keel" {
  expect parse("{three}v 0 0 -9999999999\nv 0 0 -7\nf 5 5 1\nf 1 2 3").origin.z == 10
}

test "a bad line is refused" {
  expect parse(three + each("f 1 2", "f 1 2 3 1")) fails Problem.not_a_triangle
  expect parse(
    three + each("f 0 1 2", "f 1 2 4", "f -4 1 2", "f a 1 2")
  ) fails Problem.no_such_vertex
  expect parse("v 1 2") fails Problem.not_a_number
  expect parse("v 1 2 0.5") fails Problem.not_whole
  expect parse("surf 0 1 0 1 1 2 3") fails Problem.unknown_statement
}

test "a mesh has to have a triangle, and to fit the integers" {
  expect parse(three + each("", "f 1 1 2")) fails mesh.ShapeError.empty
  expect parse("{three}v 2147483652 0 10\nf 1 2 4").span.x == geometry.max_span
  far = each("2147483653 0 10", "5 2147483647 10", "5 0 -9223372036854775808")
  expect parse("{three}v {far}\nf 1 2 4") fails mesh.ShapeError.too_large
}

// A comment or a name takes the rest of its line, and here has the words of other statements.
table Statement | text: Str        | takes_rest: Bool {
  vertex        | "v 1 2 3"        | false
  face          | "f 1 2 3"        | false
  normal        | "vn 0 0 1"       | false
  texture       | "vt 0.5 0.5"     | false
  parameter     | "vp 0.5"         | false
  smoothing     | "s off"          | false
  polyline      | "l 1 2"          | false
  points        | "p 1"            | false
  comment       | "# v f"          | true
  group         | "g v f"          | true
  object        | "o f"            | true
  material      | "usemtl v"       | true
  library       | "mtllib v f.mtl" | true
}

type Line = List<Statement> where 1 <= it.size <= 4

test "each vertex and face on a line is read, or the line is refused" (line: Line) {
  meant = line[..line.find_where(statement => statement.takes_rest) else line.size]
  var parser = Parser(:um)
  for earlier in "{three}f 1 2 3".lines() { parser.read_line(earlier) }
  parser.read_line(line.map(statement => statement.text).join(" ")) catch problem {
    expect line.size > 1 and not meant.is_empty() and line[1] != :comment
    expect problem == if line[0] is :face { Problem.not_a_triangle } else { Problem.run_together }
    return
  }

  expect parser.vertices.size == 3 + meant.count(statement => statement is :vertex)
  expect parser.finish().triangles.size == 1 + meant.count(statement => statement is :face)
}
