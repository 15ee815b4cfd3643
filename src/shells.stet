// The separate closed surfaces of a mesh, such as a catamaran's two hulls.
//
// One can be inside out while every edge is sound. Its volume would then be taken from the hull's
// instead of added.
import ./extent { Extent }
import ./facet { Facet }
import ./mesh { Mesh }
import ./sheet

// This is a disjoint-set forest of triangles, or of a seam's edges. A parent never comes after its
// child, so a shell's root is its first triangle.
pub type Shells { parents: List<u32> }

pub fn Shells.new(triangle_count: Size) -> Shells {
  Shells { parents: List.filled_by(triangle_count, index => u32(index)) }
}

pub fn Shells.join(edit self, a: Int, b: Int) {
  (root_a, root_b) = (@root(a), @root(b))
  @parents[max(root_a, root_b)] = min(root_a, root_b)
}

pub fn Shells.root(edit self, triangle: Int) -> u32 {
  var at = u32(triangle)
  while @parents[at] != at {
    @parents[at] = @parents[@parents[at]]
    at = @parents[at]
  }

  at
}

// Returns the shells in the order of their first triangles.
pub fn Shells.measure(edit self, surface: Mesh) -> List<Shell> {
  var members = Map<u32, List<u32>>()
  surface.each_proper(index => members.get_or_insert(@root(index), []).push(u32(index)))
  members.map((_, triangles) => Shell(surface, triangles))
}

// Returns each triangle's root, or none if it's in no solid. `measured` is from `measure`.
pub fn Shells.owners(edit self, measured: [Shell]) -> List<u32?> {
  var owners: List<u32?> = List.filled(@parents.size, none)
  for shell in measured {
    if not shell.is_sheet { owners[shell.first_triangle] = u32(shell.first_triangle) }
  }

  for index in 0..owners.size { owners[index] = owners[@root(index)] }
  owners
}

pub data Shell {
  first_triangle: Int,  // This is an index into the mesh's triangles.
  volume: i128,         // This is times 6, and is negative if the shell faces inward.
  extent: Extent,
  is_sheet: Bool = false,  // A sheet encloses no volume.
}

// Takes the indexes of its triangles, from the lowest up.
fn Shell.new(surface: Mesh, triangles: [u32]) -> Shell {
  claim every index in triangles { holds(result.extent, surface, index) }

  var volume: i128 = 0, box = Extent.at(surface.vertex(surface.triangles[triangles[0]][0]))
  for index in triangles {
    corners = surface.corners_at(index)
    volume += Facet(corners).column(0)
    for corner in corners { box = box.joined(Extent.at(corner)) }
  }

  is_sheet = volume == 0 and sheet.is_sheet(surface, triangles)
  Shell { first_triangle: triangles[0], volume, extent: box, is_sheet }
}

// Whether the box holds the triangle at `index`.
spec fn holds(box: Extent, surface: Mesh, index: u32) -> Bool {
  surface.triangles.get(index) is some(triangle) and every corner in triangle {
    surface.points.get(corner) is some(point)
      and box.holds(point.place().minus(surface.origin.place()))
  }
}

// The mesh has to be closed.
pub fn faces_inward(surface: Mesh) -> Bool {
  var volume: i128 = 0
  surface.each_proper(index => { volume += Facet(surface.corners_at(index)).column(0) })
  volume < 0
}

// Returns the shells that face the other way from the mesh as a whole.
pub fn find_inside_out(parts: [Shell]) -> List<Shell> {
  wrong_sign = if parts.sum(shell => shell.volume) < 0 { 1 } else { -1 }
  parts.filter(shell => shell.volume.sign() == wrong_sign)
}
