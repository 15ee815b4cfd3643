// Meshes for the tests, as plain lists of faces.
import ./mesh { Builder, Mesh, Point }

pub type Face = [Point; 3]

pub fn point(x: Int, y: Int, z: Int) -> Point { Point { x, y, z } }

pub fn to_mesh(faces: [Face]) -> Mesh {
  var builder = Builder()
  for face in faces {
    a = builder.add_point(face[0])
    b = builder.add_point(face[1])
    c = builder.add_point(face[2])
    builder.add_triangle([a, b, c])
  }

  builder.finish()
}

pub fn to_obj(faces: [Face]) -> Text {
  var text = ""
  for face in faces {
    for corner in face { text.add("v {corner.x} {corner.y} {corner.z}\n") }
    text.add("f -3 -2 -1\n")
  }

  text
}

pub fn flipped(face: Face) -> Face { [face[0], face[2], face[1]] }

pub fn inside_out(faces: [Face]) -> List<Face> { faces.map(face => flipped(face)) }

// This faces outward if a, b and c run counterclockwise when seen from d.
pub fn tetrahedron(a: Point, b: Point, c: Point, d: Point) -> List<Face> {
  [[a, c, b], [a, b, d], [b, c, d], [c, a, d]]
}

// Returns a box that faces outward. Its first two faces are its bottom.
pub fn cuboid(low: Point, high: Point) -> List<Face> {
  plan = [(low.x, low.y), (high.x, low.y), (high.x, high.y), (low.x, high.y)]
  floor = plan.map(((x, y)) => point(x, y, low.z))
  deck = plan.map(((x, y)) => point(x, y, high.z))
  var faces: List<Face> = [[floor[0], floor[2], floor[1]], [floor[0], floor[3], floor[2]]]
  for i in 0..4 {
    next = (i + 1) % 4
    faces.push([floor[i], floor[next], deck[next]])
    faces.push([floor[i], deck[next], deck[i]])
  }

  faces + [[deck[0], deck[1], deck[2]], [deck[0], deck[2], deck[3]]]
}

pub fn cube(x: Int, y: Int, z: Int, size: Int) -> List<Face> {
  cuboid(point(x, y, z), point(x + size, y + size, z + size))
}
