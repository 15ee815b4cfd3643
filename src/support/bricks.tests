// Heaps of solids and sheets that touch, with a plain model of which solids make one part.
import random
import ./cells { Tetrahedron }
import ./shapes { Face, point }
import ../mesh { Point }

// A box on a grid of 3 by 3 by 2 cells, which is too low to seal a cavity.
pub data Brick { low: List<Int>, high: List<Int> }

const grid_cells = [3, 3, 2]

// This skews the grid of bricks to nearly the limit on a hull's span.
pub const grid_skew = 1 << 19

// No two spans have a quarter point in common, or `slivered` could give two bricks a shared face.
fn grid_point(lines: [Int]) -> Point {
  places = [0, 12, 72, 204]
  point(places[lines[0]], places[lines[1]], places[lines[2]])
}

// Returns the corners of one side, counterclockwise from outside.
fn Brick.side(self, axis: Int, is_high: Bool) -> List<Point> {
  corners = [(0, 0), (1, 0), (1, 1), (0, 1)].map(((u, v)) => {
    grid_point(
      List.filled_by(3, i => [@low[i], @high[i]][[Int(is_high), u, v][(i + 3 - axis) % 3]])
    )
  })

  if is_high { corners } else { corners.reversed() }
}

fn Brick.sides(self) -> List<List<Point>> { List.filled_by(6, i => @side(i / 2, i % 2 == 1)) }

fn Brick.overlaps_along(self, other: Brick, axis: Int) -> Bool {
  @low[axis] < other.high[axis] and other.low[axis] < @high[axis]
}

pub fn Brick.overlaps(self, other: Brick) -> Bool { [0, 1, 2].all(i => @overlaps_along(other, i)) }

fn halved(quad: [Point], diagonal: Int) -> List<Face> {
  [diagonal, diagonal + 2].map(i => [quad[i], quad[(i + 1) % 4], quad[(i + 2) % 4]])
}

// Most bricks fill one cell. None overlaps another.
pub fn stacked_bricks(edit rng: random.Rng) -> List<Brick> {
  var bricks = List<Brick>()
  for _ in 0..1 + rng.below(24) {
    low = grid_cells.map(count => rng.below(count))
    high = List.filled_by(3, i => min(low[i] + 1 + rng.below(6) / 5, grid_cells[i]))
    brick = Brick { low, high }
    if not bricks.any(other => other.overlaps(brick)) { bricks.push(brick) }
  }

  bricks
}

// A convex solid, with the corners of each of its flat sides.
pub data Body { faces: List<Face>, outlines: List<Set<Point>> }

pub fn Brick.body(self, edit rng: random.Rng) -> Body {
  Body {
    faces: @sides().flat_map(side => halved(side, rng.below(2))),
    outlines: @sides().map(side => Set.of(side)),
  }
}

// These touch along many edges, and may seal cavities that way, but never meet face to face.
pub fn touching_tetrahedra(edit rng: random.Rng) -> List<Body> {
  var bodies = List<Body>()
  for _ in 0..60 {
    part = Tetrahedron { is_aft: false, is_high: false, walk: rng.below(6), skin: :outward }
    faces = shapes.scaled(shapes.moved(part.faces(), rng.below(2), rng.below(2), rng.below(2)), 12)
    body = Body { faces, outlines: faces.map(face => Set.of(face)) }
    if not bodies.any(other => other.meets(body)) { bodies.push(body) }
  }

  bodies
}

fn Body.meets(self, other: Body) -> Bool { @outlines.any(outline => other.outlines.has(outline)) }

// Bodies are one part just when whole sides that they share link them.
pub fn merged(bodies: [Body]) -> List<Body> {
  var parts = List<Body>()
  for body in bodies {
    linked = parts.filter(other => other.meets(body)) + [body]
    parts.retain(other => not other.meets(body))
    parts.push(Body {
      faces: linked.flat_map(other => other.faces),
      outlines: linked.flat_map(other => other.outlines),
    })
  }

  parts
}

// A sheet is a brick with no thickness along `axis`.
pub data Sheet { place: Brick, axis: Int, front: List<Face>, back: List<Face> }

pub fn drawn_sheet(edit rng: random.Rng) -> Sheet {
  axis = rng.below(3)
  low = List.filled_by(3, i => rng.below(grid_cells[i] + Int(i == axis)))
  high =
    List.filled_by(3, i => if i == axis { low[i] } else { rng.between(low[i] + 1, grid_cells[i]) })
  place = Brick { low, high }
  Sheet {
    place,
    axis,
    front: drawn_side(place, axis, edit rng),
    back: drawn_side(place, axis, edit rng),
  }
}

// Cuts each of the grid's cells in two, or else joins the sheet's rim to one point in it.
fn drawn_side(place: Brick, axis: Int, edit rng: random.Rng) -> List<Face> {
  (u, v) = ((axis + 1) % 3, (axis + 2) % 3)
  var tiles = List<Face>(), cell = copy place
  for i in place.low[u]..place.high[u] {
    for j in place.low[v]..place.high[v] {
      (cell.low[u], cell.high[u], cell.low[v], cell.high[v]) = (i, i + 1, j, j + 1)
      tiles.extend(halved(cell.side(axis, true), rng.below(2)))
    }
  }

  if rng.below(2) == 0 { return tiles }

  start = grid_point(place.low)
  steps = List.filled_by(3, i => if i == axis { 0 } else { rng.between(1, 11) })
  hub = point(start.x + steps[0], start.y + steps[1], start.z + steps[2])
  shapes.fanned_from(hub, tiles)
}

pub fn Sheet.faces(self) -> List<Face> { @front + shapes.inside_out(@back) }

pub fn Sheet.lies_on(self, brick: Brick) -> Bool {
  [brick.low[@axis], brick.high[@axis]].has(@place.low[@axis])
    and [0, 1, 2].all(i => i == @axis or @place.overlaps_along(brick, i))
}
