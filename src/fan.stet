// The triangles around an edge that has more than two.
//
// Going around such an edge should lead into the hull and out again by turns. If it leads in twice,
// a part was doubled, or is inside out, and some volume would be counted wrongly.
import ./mesh { Mesh, Vertex }

// `from` and `to` are the indexes of the edge's points.
pub data Fan { from: u32, to: u32, blades: List<Blade> }

// A triangle, its third corner, and whether it runs forward along the edge.
pub data Blade { triangle: Int, corner: u32, is_forward: Bool }

// These add up to 0 over the blades of a closed surface.
pub fn Blade.sign(self) -> Int {
  if @is_forward { 1 } else { -1 }
}

// Returns the same triangles, around the edge from `to` to `from`.
pub fn Fan.reversed(self) -> Fan {
  blades = @blades.map(blade => Blade { ..blade, is_forward: not blade.is_forward })
  Fan { from: @to, to: @from, blades }
}

pub fn Fan.alternates(self, surface: Mesh) -> Bool {
  var depth = 0, least = 0, most = 0
  for stack in @stacks(surface) {
    depth += stack.sum(blade => blade.sign())
    least = min(least, depth)
    most = max(most, depth)
  }

  most - least <= 1
}

// Groups the blades that close each other. Those that lie back to back need no others, and would
// make one part of any solids that they run between.
pub fn Fan.closed_groups(self, surface: Mesh) -> List<List<Blade>> {
  var groups = List<List<Blade>>(), rest = List<Blade>()
  for stack in @stacks(surface) {
    if stack.sum(blade => blade.sign()) == 0 { groups.push(stack) } else { rest.extend(stack) }
  }

  groups + [rest]
}

// Groups the blades that lie on one another, in order around the edge. None may be a sliver.
fn Fan.stacks(self, surface: Mesh) -> List<List<Blade>> {
  (from, to) = (surface.vertex(@from), surface.vertex(@to))
  var around = @blades.map(blade => (direction(from, to, surface.vertex(blade.corner)), blade))
  around.sort_with((a, b) => a.0.precedes(b.0))
  var stacks = List<List<Blade>>()
  for i, (heading, blade) in around {
    if i == 0 or around[i - 1].0.precedes(heading) { stacks.push([]) }
    stacks[stacks.size - 1].push(blade)
  }

  stacks
}

type Direction { u: Int, v: Int }

// Returns the triangle's normal, without an axis along which the edge runs. That flattens the
// normals of all the edge's triangles onto a plane, and keeps their order around the edge.
fn direction(from: Vertex, to: Vertex, corner: Vertex) -> Direction {
  edge = [Int(to.x - from.x), to.y - from.y, to.z - from.z]
  reach = [Int(corner.x - from.x), corner.y - from.y, corner.z - from.z]
  along = edge.find_where(length => length != 0) else panic("an edge joins two different points")
  (next, last) = ((along + 1) % 3, (along + 2) % 3)
  Direction {
    u: edge[last] * reach[along] - edge[along] * reach[last],
    v: edge[along] * reach[next] - edge[next] * reach[along],
  }
}

// Compares angles, which run counterclockwise from the u axis.
fn Direction.precedes(self, other: Direction) -> Bool {
  if @is_in_first_half() != other.is_in_first_half() { return @is_in_first_half() }
  i128(@u) * other.v > i128(@v) * other.u
}

fn Direction.is_in_first_half(self) -> Bool { @v > 0 or (@v == 0 and @u > 0) }
