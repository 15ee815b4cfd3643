// Small clusters of tetrahedra or blocks, each of which may be inside out, doubled or a sheet.
import ./shapes { Face, point }
import ../mesh { Point }

// One of the six tetrahedra that fill a unit cube. Its corners are a walk from the cube's low
// corner to its high one, so neighbors share whole faces and edges.
pub data Cell { cube: [Int; 3], walk: Walk }
pub type Walk = Int where 0 <= it < 6

pub fn Cell.corners(self) -> List<Point> {
  var at = @cube, corners: List<Point> = [point(at[0], at[1], at[2])]
  for axis in [[0, 1, 2], [1, 2, 0], [2, 0, 1], [0, 2, 1], [1, 0, 2], [2, 1, 0]][@walk] {
    at[axis] += 1
    corners.push(point(at[0], at[1], at[2]))
  }

  corners
}

// A cell with a surface around it. These are drawn from four cubes, so that they often touch or
// coincide.
pub data Tetrahedron { is_aft: Bool, is_high: Bool, walk: Walk, skin: Skin }

// A part's weight is how many times its volume counts.
pub table Skin | weight: Int {
  outward      | 1
  inward       | -1
  doubled      | 2
  two_sided    | 0
}

pub fn Tetrahedron.cell(self) -> Cell {
  Cell { cube: [Int(@is_aft), 0, Int(@is_high)], walk: @walk }
}

pub fn Tetrahedron.faces(self) -> List<Face> {
  [a, b, c, d] = @cell().corners() else panic("a tetrahedron has four corners")
  outward = if @walk < 3 { shapes.tetrahedron(a, b, c, d) } else { shapes.tetrahedron(a, c, b, d) }
  match @skin {
    :outward => outward
    :inward => shapes.inside_out(outward)
    :doubled => outward + outward
    :two_sided => shapes.two_sided(outward)
  }
}

pub type Cluster = List<Tetrahedron> where 1 <= it.size <= 6

// Blocks stand in rows of four, which meet along an edge.
pub fn block_faces(skin: Skin, index: Int) -> List<Face> {
  plain = shapes.cube(0, 0, 0, 12)
  faces = match skin {
    :outward => plain
    :inward => shapes.inside_out(plain)
    :doubled => plain + shapes.mirrored_cube(12)
    :two_sided => shapes.sleeve(12)
  }

  shapes.moved(faces, 12 * (index % 4), 12 * (index / 4), 12 * (index / 4))
}

pub type Skins = List<Skin> where 1 <= it.size <= 6
