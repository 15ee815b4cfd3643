import ./hull { Hull, Rejection }
import ./mesh { Point }
import ./support/shapes { Face, cube, cuboid, inside_out, point, two_sided }

fn hull_in_any_order(faces: [Face], seed: u64) -> Hull {
  Hull(shapes.to_mesh(shapes.shuffled(faces, seed, is_inward: seed % 2 == 1)))
}

// Returns the tops of the 4 µm cubes that would stand at these places.
fn tiles(places: [(Int, Int)]) -> List<Face> {
  places.flat_map(((x, y)) => copy cube(x, y, 0, 4)[10..])
}

// A sheet whose underside is tiled, and whose top joins its rim to one point.
fn deck(places: [(Int, Int)], hub: Point) -> List<Face> {
  inside_out(tiles(places)) + shapes.fanned_from(hub, tiles(places))
}

fn wide_deck() -> List<Face> {
  deck(List.filled_by(9, i => (4 * (i / 3) - 4, 4 * (i % 3) - 4)), point(1, 2, 4))
}

test "a deck is refused though it overhangs on every side" (seed: u64) {
  expect hull_in_any_order(cube(0, 0, 0, 4) + wide_deck(), seed) fails Rejection.sheet_on_face(_)
}

test "two decks that lie on the same face are refused" (seed: u64) {
  second = deck([(0, 0), (0, 4)], point(1, 5, 4))
  for first in [
    deck([(0, 0), (4, 0)], point(1, 2, 4)),
    deck([(-4, -4), (0, -4), (4, -4), (-4, 0), (0, 0), (4, 0)], point(1, 2, 4)),
  ] {
    expect hull_in_any_order(cube(0, 0, 0, 4) + first + second, seed) fails Rejection.sheet_on_face(
      _
    )
  }
}

test "a deck is refused though it just covers two solids that touch along an edge" (seed: u64) {
  [a, b, c, d] = [point(0, 0, 4), point(4, 0, 4), point(4, 4, 4), point(0, 4, 4)]
  floats = shapes.tetrahedron(a, c, b, point(4, 0, 0)) + shapes.tetrahedron(a, d, c, point(0, 4, 0))
  expect hull_in_any_order(
    floats + deck([(0, 0)], point(1, 2, 4)),
    seed,
  ) fails Rejection.sheet_on_face(_)
  expect hull_in_any_order(floats + two_sided(tiles([(0, 0)])), seed).overlapping.size == 2
}

test "a deck that shares no edge with the face under it is accepted" (seed: u64) {
  expect hull_in_any_order(cube(0, 0, 1, 3) + wide_deck(), seed).overlapping.is_empty()
}

test "a part that leans on itself is accepted, even with a sheet in between" (seed: u64) {
  wall =
    cube(0, 0, 0, 4) + cube(4, 0, 0, 4) + cube(0, 0, 4, 4) + cuboid(point(4, 0, 4), point(12, 4, 8))
  for sheet in [[], two_sided(tiles([(0, 0), (4, 0), (8, 0)]))] {
    expect hull_in_any_order(wall + sheet, seed).overlapping.is_empty()
  }
}

test "a ring is accepted though its end is pushed into its start, and lies on a joint" (seed: u64) {
  ring = [(0, 0), (4, 0), (8, 0), (8, 4), (8, 8), (4, 8), (0, 8)].flat_map(
    ((x, y)) => cube(x, y, 0, 4)
  ) + cuboid(point(0, 1, 0), point(4, 8, 4))
  for mat in [[], two_sided(tiles([(8, 8)]))] {
    expect hull_in_any_order(ring + mat, seed).overlapping.is_empty()
  }
}
