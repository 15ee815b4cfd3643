import ./mesh { Point, Vertex }

fn parse(text: Str) -> Mesh {
  var parser = Parser()
  for line in text.lines() { parser.read_line(line) }
  parser.finish()
}

const three = "v 5 -1 10\nv 8 -1 10\nv 5 3 12\n"

test "corners may have texture numbers, or count back from the end" {
  face = each("f 1 2 3", "f 1/9 2/9/9 3//9", "f -3 -2 -1", "\tf  1 2 3 # port side")
  parsed = parse("# a hull\n\no hull\nvn 0 0 1\n{three}{face}")
  expect parsed.triangles == [[0, 1, 2]]
  expect parsed.origin == Point { x: 5, y: -1, z: 10 }
  expect parsed.span == Vertex { x: 3, y: 4, z: 2 }
}

test "vertices in one place are one point" {
  expect parse("{three}v 8.0 -1 1e1\nf 1 4 3").triangles == [[0, 1, 2]]
}

test "unused vertices and collapsed triangles don't move the keel" {
  expect parse("{three}v 0 0 -9999999999\nv 0 0 -7\nf 5 5 1\nf 1 2 3").origin.z == 10
}

test "a bad line is refused" {
  expect parse(three + each("f 1 2", "f 1 2 3 1")) fails Problem.not_a_triangle
  expect parse(
    three + each("f 0 1 2", "f 1 2 4", "f -4 1 2", "f a 1 2")
  ) fails Problem.no_such_vertex
  expect parse("v 1 2") fails Problem.not_a_number
  expect parse("v 1 2 0.5") fails Problem.not_whole
  expect parse("surf 0 1 0 1 1 2 3") fails Problem.unknown_statement
}

test "a mesh has to have a triangle, and to fit the integers" {
  expect parse(three + each("", "f 1 1 2")) fails mesh.ShapeError.empty
  expect parse("{three}v 2147483652 0 10\nf 1 2 4").span.x == mesh.max_span
  far = each("2147483653 0 10", "5 2147483647 10", "5 0 -9223372036854775808")
  expect parse("{three}v {far}\nf 1 2 4") fails mesh.ShapeError.too_large
}
