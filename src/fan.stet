// The triangles around an edge that has more than two.
//
// Going around such an edge should lead into the hull and out again by turns. If it leads in twice,
// a part was doubled, or is inside out, and some volume would be counted wrongly.
import ./mesh { Vertex }

// A triangle's third corner, and whether the triangle runs forward along the edge.
pub data Blade { corner: Vertex, is_forward: Bool }

type Direction { u: Int, v: Int }

pub fn alternates(from: Vertex, to: Vertex, blades: [Blade]) -> Bool {
  var around = blades.map(blade => (direction(from, to, blade.corner), blade.is_forward))

  // A sliver with its corners in line has no direction, so the order can't be known.
  if around.any(((heading, _)) => heading.u == 0 and heading.v == 0) { return true }

  around.sort_with((a, b) => a.0.precedes(b.0))
  var depth = 0, least = 0, most = 0
  for i, (heading, is_forward) in around {
    depth += if is_forward { 1 } else { -1 }

    // There's no space between triangles that lie on one another.
    if i + 1 < around.size and not heading.precedes(around[i + 1].0) { continue }
    least = min(least, depth)
    most = max(most, depth)
  }

  most - least <= 1
}

// Returns the triangle's normal, without an axis along which the edge runs. That flattens the
// normals of all the edge's triangles onto a plane, and keeps their order around the edge.
fn direction(from: Vertex, to: Vertex, corner: Vertex) -> Direction {
  edge = [Int(to.x - from.x), to.y - from.y, to.z - from.z]
  reach = [Int(corner.x - from.x), corner.y - from.y, corner.z - from.z]
  along = edge.find_where(length => length != 0) else panic("an edge joins two different points")
  (next, last) = ((along + 1) % 3, (along + 2) % 3)
  Direction {
    u: edge[last] * reach[along] - edge[along] * reach[last],
    v: edge[along] * reach[next] - edge[next] * reach[along],
  }
}

// Compares angles, which run counterclockwise from the u axis.
fn Direction.precedes(self, other: Direction) -> Bool {
  if @is_in_first_half() != other.is_in_first_half() { return @is_in_first_half() }
  i128(@u) * other.v > i128(@v) * other.u
}

fn Direction.is_in_first_half(self) -> Bool { @v > 0 or (@v == 0 and @u > 0) }
