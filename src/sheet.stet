// Tells whether a closed surface encloses nothing, as a two-sided sail doesn't.
//
// A total volume of 0 doesn't show that. A twisted part's halves can cancel, though one of them
// shares space with the hull.
import ./mesh { Mesh, Vertex }

pub type Vector = [Int; 3]
pub type Corners = [Vertex; 3]

// Takes the indexes of a part's triangles, which all have area.
pub fn is_sheet(surface: Mesh, triangles: [u32]) -> Bool {
  faces = triangles.map(index => surface.corners(surface.triangles[index]))
  is_flat(faces) or cancels(faces)
}

// Most sheets are flat, which is much quicker to test.
fn is_flat(faces: [Corners]) -> Bool {
  faces.all(corners => corners.all(corner => side(faces[0], corner) == 0))
}

// This is 1 in front of the face, -1 behind it and 0 in its plane.
pub fn side(face: Corners, point: Vertex) -> Int {
  Int(dot(normal(face), between(face[0], point)).sign())
}

pub type Plane = (Vector, i128)

// This is the same for all triangles in a plane, whichever way they face.
pub fn plane(face: Corners) -> Plane {
  heading = simplest(normal(face))
  (heading, dot(heading, [face[0].x, face[0].y, face[0].z]))
}

fn dot(u: Vector, v: Vector) -> i128 { i128(u[0]) * v[0] + i128(u[1]) * v[1] + i128(u[2]) * v[2] }

// The triangles in a plane cancel if their edges do, and the edges along a line cancel if as many
// start at each point as end there.
fn cancels(faces: [Corners]) -> Bool {
  var balances = Map<(Vector, Vector, Vertex), Int>()
  for corners in faces {
    heading = simplest(normal(corners))
    for i, from in corners {
      to = corners[(i + 1) % 3]
      line = simplest(between(from, to))
      balances.get_or_insert((heading, line, from), 0) += 1
      balances.get_or_insert((heading, line, to), 0) -= 1
    }
  }

  balances.all((_, balance) => balance == 0)
}

fn between(from: Vertex, to: Vertex) -> Vector {
  [Int(to.x - from.x), to.y - from.y, to.z - from.z]
}

pub fn normal(corners: Corners) -> Vector {
  (u, v) = (between(corners[0], corners[1]), between(corners[0], corners[2]))
  [u[1] * v[2] - u[2] * v[1], u[2] * v[0] - u[0] * v[2], u[0] * v[1] - u[1] * v[0]]
}

// This is the same for all parallel vectors, whichever way they point.
fn simplest(vector: Vector) -> Vector {
  [x, y, z] = vector
  leading = vector.first_where(length => length != 0) else panic("only a sliver has no normal")
  divisor = x.gcd(y).gcd(z) * leading.sign()
  [x / divisor, y / divisor, z / divisor]
}
