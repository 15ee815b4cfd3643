// The separate closed surfaces of a mesh, such as a catamaran's two hulls.
//
// One can be inside out while every edge is sound. Its volume would then be taken from the hull's
// instead of added.
import ./facet { Facet }
import ./mesh { Mesh }

// This is a disjoint-set forest of triangles, or of a seam's edges. A parent never comes after its
// child, so a shell's root is its first triangle.
pub type Shells { parents: List<u32> }

pub fn Shells.new(triangle_count: Size) -> Shells {
  Shells { parents: List.filled_by(triangle_count, index => u32(index)) }
}

pub fn Shells.join(edit self, a: Int, b: Int) {
  (root_a, root_b) = (@root(a), @root(b))
  @parents[max(root_a, root_b)] = min(root_a, root_b)
}

pub fn Shells.root(edit self, triangle: Int) -> u32 {
  var at = u32(triangle)
  while @parents[at] != at {
    @parents[at] = @parents[@parents[at]]
    at = @parents[at]
  }

  at
}

// Returns the first triangle of each shell that faces the other way from the mesh as a whole.
pub fn Shells.find_inside_out(edit self, surface: Mesh) -> List<Int> {
  var volumes = Map<u32, i128>(), total: i128 = 0
  for index, triangle in surface.triangles {
    if mesh.is_collapsed(triangle) { continue }
    share = Facet(surface.corners(triangle)).column(0)
    volumes.get_or_insert(@root(index), 0) += share
    total += share
  }

  wrong_sign = if total < 0 { 1 } else { -1 }
  volumes.filter_map((root, volume) => if volume.sign() == wrong_sign { Int(root) } else { none })
}
