// Tells whether a closed surface encloses nothing, as a two-sided sail doesn't.
//
// A total volume of 0 doesn't show that. A twisted part's halves can cancel, though one of them
// shares space with the hull.
import ./mesh { Mesh, Vertex }

type Vector = [Int; 3]

// Takes the indexes of a part's triangles, which all have area.
pub fn is_sheet(surface: Mesh, triangles: [u32]) -> Bool {
  faces = triangles.map(index => surface.corners(surface.triangles[index]))
  is_flat(faces) or cancels(faces)
}

// Most sheets are flat, which is much quicker to test.
fn is_flat(faces: [[Vertex; 3]]) -> Bool {
  [x, y, z] = normal(faces[0])
  faces.all(corners => corners.all(corner => {
    reach = between(faces[0][0], corner)
    i128(x) * reach[0] + i128(y) * reach[1] + i128(z) * reach[2] == 0
  }))
}

// The triangles in a plane cancel if their edges do, and the edges along a line cancel if as many
// start at each point as end there.
fn cancels(faces: [[Vertex; 3]]) -> Bool {
  var balances = Map<(Vector, Vector, Vertex), Int>()
  for corners in faces {
    plane = simplest(normal(corners))
    for i, from in corners {
      to = corners[(i + 1) % 3]
      line = simplest(between(from, to))
      balances.get_or_insert((plane, line, from), 0) += 1
      balances.get_or_insert((plane, line, to), 0) -= 1
    }
  }

  balances.all((_, balance) => balance == 0)
}

fn between(from: Vertex, to: Vertex) -> Vector {
  [Int(to.x - from.x), to.y - from.y, to.z - from.z]
}

fn normal(corners: [Vertex; 3]) -> Vector {
  (u, v) = (between(corners[0], corners[1]), between(corners[0], corners[2]))
  [u[1] * v[2] - u[2] * v[1], u[2] * v[0] - u[0] * v[2], u[0] * v[1] - u[1] * v[0]]
}

// This is the same for all parallel vectors, whichever way they point.
fn simplest(vector: Vector) -> Vector {
  [x, y, z] = vector
  leading = vector.first_where(length => length != 0) else panic("only a sliver has no normal")
  divisor = x.gcd(y).gcd(z) * leading.sign()
  [x / divisor, y / divisor, z / divisor]
}
