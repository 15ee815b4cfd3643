// The separate closed surfaces of a mesh, such as a catamaran's two hulls.
//
// One can be inside out while every edge is sound. Its volume would then be taken from the hull's
// instead of added.
import ./extent { Extent }
import ./facet { Facet }
import ./mesh { Mesh }
import ./sheet

pub data Part {
  first_triangle: u32,  // This is an index into the mesh's triangles.
  volume: i128,         // This is times 6, and is negative if the part faces inward.
  extent: Extent,
  is_sheet: Bool = false,  // A sheet encloses no volume.
}

// Takes the indexes of its triangles, from the lowest up.
pub fn Part.new(surface: Mesh, triangles: [u32]) -> Part {
  claim every index in triangles { holds(result.extent, surface, index) }

  var volume: i128 = 0, box = Extent.at(surface.vertex(surface.triangles[triangles[0]][0]))
  for index in triangles {
    corners = surface.corners_at(index)
    volume += Facet(corners).column(0)
    for corner in corners { box = box.joined(Extent.at(corner)) }
  }

  is_sheet = volume == 0 and sheet.is_sheet(surface, triangles)
  Part { first_triangle: triangles[0], volume, extent: box, is_sheet }
}

// Whether the box holds the triangle at `index`.
spec fn holds(box: Extent, surface: Mesh, index: u32) -> Bool {
  surface.triangles.get(index) is some(triangle) and every corner in triangle {
    surface.points.get(corner) is some(point)
      and box.holds(point.place().minus(surface.origin.place()))
  }
}

// Some programs list corners clockwise, so that a whole mesh faces inward. That's still consistent.
pub type Facing = outward | inward

// The mesh has to be closed. One with no volume counts as facing outward.
pub fn Facing.of(surface: Mesh) -> Facing {
  var volume: i128 = 0
  surface.each_proper(index => { volume += Facet(surface.corners_at(index)).column(0) })
  if volume < 0 { :inward } else { :outward }
}

// Whether the part faces the other way from the mesh as a whole.
pub fn Part.is_inside_out(self, whole: Facing) -> Bool {
  match whole {
    :outward => @volume < 0
    :inward => @volume > 0
  }
}
