// Groups of triangles that are known to be in the same part. Each triangle starts as a piece of its
// own, and once every edge has been dealt with, the pieces are the parts.
import graph { UnionFind }
import ./fan { Blade }
import ./mesh { Mesh }
import ./parts { Part }

pub type Pieces { surface: read Mesh, sets: UnionFind }

pub fn Pieces.new(surface: Mesh) -> Pieces { Pieces { surface, sets: UnionFind() } }

// Makes one piece of those that have these two triangles. This runs at nearly every edge.
pub inline fn Pieces.join(edit self, one: Size, other: Size) { _ = @sets.union(one, other) }

pub fn Pieces.join_all(edit self, blades: [Blade]) {
  for blade in blades { @join(blades[0].triangle, blade.triangle) }
}

// A piece is known by its root, which is its first triangle.
pub fn Pieces.root(edit self, triangle: Size) -> u32 { u32(@sets.find(triangle)) }

// Measures each piece as if it were a part, in the order of their first triangles.
pub fn Pieces.measure(edit self) -> List<Part> {
  var members = Map<u32, List<u32>>()
  @surface.each_proper(index => members.get_or_insert(u32(@sets.find(index)), []).push(u32(index)))
  members.map((_, triangles) => Part(@surface, triangles))
}

// Returns the root of each triangle's part, or none for a sliver or a sheet's triangle. `measured`
// is from `measure`.
pub fn Pieces.solid_roots(edit self, measured: [Part]) -> List<u32?> {
  var roots: List<u32?> = List.filled(@surface.triangles.size, none)
  for part in measured {
    if not part.is_sheet { roots[part.first_triangle] = part.first_triangle }
  }

  for index in 0..roots.size { roots[index] = roots[@root(index)] }
  roots
}
