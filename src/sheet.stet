// Tells whether a closed surface encloses nothing, as a two-sided sail doesn't.
//
// A total volume of 0 doesn't show that. A twisted part's halves can cancel, though one of them
// shares space with the hull.
import ./geometry { Corners, Vector, Vertex, between, normal, side, simplest }
import ./mesh { Mesh }

// Takes the indexes of a part's triangles, which all have area.
pub fn is_sheet(surface: Mesh, triangles: [u32]) -> Bool {
  faces = triangles.map(index => surface.corners_at(index))
  is_flat(faces) or cancels(faces)
}

// Most sheets are flat, which is much quicker to test.
fn is_flat(faces: [Corners]) -> Bool {
  faces.all(corners => corners.all(corner => side(faces[0], corner) == 0))
}

// The triangles in a plane cancel if their edges do, and the edges along a line cancel if as many
// start at each point as end there.
fn cancels(faces: [Corners]) -> Bool {
  var balances = Map<(Vector, Vector, Vertex), Int>()
  for corners in faces {
    heading = simplest(normal(corners))
    for i, from in corners {
      to = corners[(i + 1) % 3]
      line = simplest(between(from, to))
      balances.get_or_insert((heading, line, from), 0) += 1
      balances.get_or_insert((heading, line, to), 0) -= 1
    }
  }

  balances.all((_, balance) => balance == 0)
}
