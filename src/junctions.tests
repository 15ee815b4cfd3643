import random
import ./division { Division }
import ./hull { Hull }
import ./mesh { Point }
import ./parts { Part, Summary, in_order, summaries }
import ./support/bricks {
  Body, Brick, drawn_sheet, grid_skew, merged, stacked_bricks, touching_tetrahedra,
}
import ./support/scrambling { recut, scrambled, slivered }
import ./support/shapes { Face, point }

// The parts that aren't sheets, in the file's own coordinates.
fn solids_of(surface: Mesh) -> List<Summary> {
  summaries(Division(surface).parts, surface.origin).filter(part => not part.is_sheet)
}

fn expected_solids(bodies: [Body], seed: u64) -> List<Summary> {
  in_order(merged(bodies).flat_map(body => {
    alone = scrambled(body.faces, seed, grid_skew, is_inward: seed % 2 == 1)
    summaries([Part(alone, List.filled_by(body.faces.size, index => u32(index)))], alone.origin)
  }))
}

fn expect_parts(bodies: [Body], sheets: [Face], seed: u64) {
  faces = bodies.flat_map(body => body.faces)
  for cut in [faces, recut(faces, seed), slivered(faces, seed)] {
    surface = scrambled(cut + sheets, seed, grid_skew, is_inward: seed % 2 == 1)
    expect Hull(surface) succeeds
    expect solids_of(surface) == expected_solids(bodies, seed)
  }
}

test "solids are one part just when they share a face, whatever edges they share" (seed: u64) {
  var rng = random.new(seed)
  expect_parts(stacked_bricks(edit rng).map(brick => brick.body(edit rng)), [], seed)
  expect_parts(touching_tetrahedra(edit rng), [], seed)
}

fn brick(low: [Int; 3], high: [Int; 3]) -> Brick {
  Brick { low: copy low[..], high: copy high[..] }
}

test "solids that lean on each other in a loop aren't one part" {
  bricks = [
    brick([0, 1, 1], [2, 2, 2]),
    brick([2, 1, 1], [3, 2, 2]),
    brick([1, 0, 1], [2, 1, 2]),
    brick([2, 0, 1], [3, 1, 2]),
    brick([1, 1, 0], [2, 2, 1]),
    brick([2, 1, 0], [3, 2, 1]),
  ]

  seed = u64(each(0..8))
  var rng = random.new(seed)
  var bodies = bricks.map(one => one.body(edit rng))

  // The last is made longer than the one above it.
  bodies[5] = Body {
    faces: shapes.map_points(bodies[5].faces, p => if p.x == 204 {
      point(216, p.y, p.z)
    } else {
      p
    }),
    outlines: copy bodies[5].outlines[..1],
  }

  expect_parts(bodies, [], seed)
}

// An L-shaped solid whose inner corner is on the z axis. Spurs touch the other three edges of one
// face at that corner, so that it's ringed by shared edges.
fn spurred_elbow(size: Int) -> List<Face> {
  var faces = [(-size, 0), (-size, -size), (0, -size)].flat_map(((x, y)) => {
    shapes.cuboid(point(x, y, 0), point(x + size, y + size, 4))
  })

  ring = [point(0, 0, 0), point(size, 0, 0), point(size, 0, 4), point(0, 0, 4)]
  for i, (near, far) in [
    (point(2, 1, -1), point(2, 1, -2)),
    (point(size + 1, 1, 2), point(size + 2, 1, 2)),
    (point(2, 1, 5), point(2, 1, 6)),
  ] {
    faces.extend(shapes.tetrahedron(ring[i + 1], ring[i], near, far))
  }

  faces
}

test "solids stay apart though they overlap all around an edge of both" (seed: u64) {
  turned = shapes.map_points(spurred_elbow(9), p => point(-p.x, -p.y, p.z))
  found = [spurred_elbow(5), turned, spurred_elbow(5) + turned].map(faces => {
    surface = scrambled(faces, seed, grid_skew, is_inward: seed % 2 == 1)
    expect Hull(surface) succeeds
    solids_of(surface)
  })

  expect found[2] == in_order(found[0] + found[1]) and found[2].size == 8
}

test "sheets change no part, if their sides match or they lie on no face" (seed: u64) {
  var rng = random.new(seed), sheets = List<Face>(), earlier = List<Brick>()
  bricks = stacked_bricks(edit rng)
  bodies = bricks.map(one => one.body(edit rng))
  for _ in 0..rng.below(12) {
    drawn = drawn_sheet(edit rng)

    // Where sheets meet, an edge that's on just one side of each is faulty (see edges.tests).
    must_match = bricks.any(one => drawn.lies_on(one))
      or earlier.any(place => drawn.lies_on(place) or drawn.place.overlaps(place))
    sheets.extend(if must_match { shapes.two_sided(drawn.front) } else { drawn.faces() })
    earlier.push(drawn.place)
  }

  expect_parts(bodies, sheets, seed)
}

fn is_within(a: Point, b: Point) -> Bool { a.x <= b.x and a.y <= b.y and a.z <= b.z }

fn Summary.fits_in(self, whole: Summary) -> Bool {
  @volume.abs() < whole.volume.abs() and is_within(whole.low, @low) and is_within(@high, whole.high)
}

fn expect_no_sheet_joins(seed: u64) {
  var rng = random.new(seed)
  bodies = stacked_bricks(edit rng).map(brick => brick.body(edit rng))
  faces = bodies.flat_map(body => body.faces)
  expected = solids_of(scrambled(faces, seed, grid_skew, is_inward: seed % 2 == 1))
  for _ in 0..8 {
    sheets = List.filled_by(1 + rng.below(2), _ => drawn_sheet(edit rng).faces()).flatten()
    surface = scrambled(faces + sheets, seed, grid_skew, is_inward: seed % 2 == 1)
    _ = Hull(surface) catch _ { continue }
    found = solids_of(surface)
    gone = expected.filter(whole => not found.has(whole))
    added = found.filter(part => not expected.has(part))

    // A sheet may part bricks that share a face, since the file can be just the same as one in
    // which they don't. Nothing else may change.
    expect (gone.is_empty() and added.is_empty())
      or (added.size > gone.size and found.size <= bodies.size)
    expect added.all(part => gone.any(whole => part.fits_in(whole)))
  }
}

test "no sheet joins solids or enlarges a box, in a mesh that's accepted" (seed: u64) {
  expect_no_sheet_joins(seed)
}

test "sheets that run between bricks join no solids and enlarge no box" {
  seeds: [u64; 3] = [29, 4231429432489119829, 18446744073707454463]
  for seed in seeds { expect_no_sheet_joins(seed) }
}
