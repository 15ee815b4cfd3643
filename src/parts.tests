import random
import ./division { Division, faults_of }
import ./edges { Fault }
import ./hull { Hull }
import ./mesh { Point }
import ./overlap
import ./support/shapes { Face, point }

// One of the six tetrahedra that fill a unit cube. Its corners are a walk from the cube's low
// corner to its high one, so neighbors share whole faces and edges.
data Cell { cube: [Int; 3], walk: Walk }
type Walk = Int where 0 <= it < 6

fn Cell.corners(self) -> List<Point> {
  var at = @cube, corners: List<Point> = [point(at[0], at[1], at[2])]
  for axis in [[0, 1, 2], [1, 2, 0], [2, 0, 1], [0, 2, 1], [1, 0, 2], [2, 1, 0]][@walk] {
    at[axis] += 1
    corners.push(point(at[0], at[1], at[2]))
  }

  corners
}

// A cell with a surface around it. These are drawn from four cubes, so that they often touch or
// coincide.
data Tetrahedron { is_aft: Bool, is_high: Bool, walk: Walk, skin: Skin }

// A part's weight is how many times its volume counts.
table Skin  | weight: Int {
  outward   | 1
  inward    | -1
  doubled   | 2
  two_sided | 0
}

fn Tetrahedron.cell(self) -> Cell { Cell { cube: [Int(@is_aft), 0, Int(@is_high)], walk: @walk } }

fn Tetrahedron.faces(self) -> List<Face> {
  [a, b, c, d] = @cell().corners() else panic("a tetrahedron has four corners")
  outward = if @walk < 3 { shapes.tetrahedron(a, b, c, d) } else { shapes.tetrahedron(a, c, b, d) }
  match @skin {
    :outward => outward
    :inward => shapes.inside_out(outward)
    :doubled => outward + outward
    :two_sided => shapes.two_sided(outward)
  }
}

fn weight(parts: [Tetrahedron], cell: Cell) -> Int {
  parts.sum(piece => if piece.cell() == cell { piece.skin.weight } else { 0 })
}

// An edge is faulty if two of the cells around it differ in weight by more than one.
fn is_faulty(parts: [Tetrahedron], from: Point, to: Point) -> Bool {
  near = List.filled_by(48, i => {
    Cell { cube: [from.x - i % 2, from.y - i / 2 % 2, from.z - i / 4 % 2], walk: i / 8 }
  })

  around = near.filter(cell => cell.corners().has(from) and cell.corners().has(to))
  around.any(one => around.any(other => weight(parts, one) - weight(parts, other) > 1))
}

// Skews a point by a map that the seed chooses, which never flattens or mirrors. With a `size` of
// 2^26, the four cubes nearly reach the limit on a hull's span.
fn skewed(p: Point, seed: u64, size: Int) -> Point {
  var rng = random.new(seed)
  slant = List.filled_by(6, _ => rng.below(6 * size + 1) - 3 * size)
  point(
    10 * size * p.x + slant[0] * p.y + slant[1] * p.z,
    10 * size * p.y + slant[2] * p.z + slant[3] * p.x,
    10 * size * p.z + slant[4] * p.x + slant[5] * p.y,
  )
}

fn skewed_faces(faces: [Face], seed: u64, size: Int) -> List<Face> {
  shapes.map_points(faces, p => skewed(p, seed, size))
}

fn scrambled(faces: [Face], seed: u64, size: Int, is_inward: Bool = false) -> Mesh {
  shapes.to_mesh(shapes.shuffled(skewed_faces(faces, seed, size), seed, is_inward))
}

fn expect_faults_by_weight(parts: [Tetrahedron], seed: u64, size: Int) {
  faults = faults_of(scrambled(parts.flat_map(piece => piece.faces()), seed, size))
  var expected = Set<(Point, Point)>()
  for piece in parts {
    corners = piece.cell().corners()
    for i, from in corners {
      for to in corners[..i].filter(other => is_faulty(parts, from, other)) {
        (a, b) = (skewed(from, seed, size), skewed(to, seed, size))
        expected.extend([(a, b), (b, a)])
      }
    }
  }

  if not expected.is_empty() {
    expect 2 * faults.size == expected.size
      and faults.all(fault => fault.kind == :doubled_or_inside_out)
    expect Set.of(faults.flat_map(fault => [(fault.from, fault.to), (fault.to, fault.from)]))
      == expected
    return
  }

  // The edges are sound, so the parts at fault are those that face the other way from the whole.
  wrong_weight = if parts.sum(piece => piece.skin.weight) < 0 { 1 } else { -1 }
  wrong = parts
    .filter(piece => weight(parts, piece.cell()) == wrong_weight)
    .map(piece => piece.cell().corners().map(p => skewed(p, seed, size)))
  expect faults.is_empty() == wrong.is_empty()
  expect faults.all(fault => {
    fault.kind == :inside_out and wrong.any(ends => ends.has(fault.from) and ends.has(fault.to))
  })
}

type Cluster = List<Tetrahedron> where 1 <= it.size <= 6

test "the faults of any parts are those that their weights show" (parts: Cluster, seed: u64) {
  for size in [1, 1 << 26] {
    expect_faults_by_weight(parts, seed, size)
    expect_faults_by_weight(parts.map(piece => Tetrahedron { ..piece, skin: :outward }), seed, size)
  }
}

test "a sheet between two parts doesn't hide that one is inside out" (
  parts: [Tetrahedron; 3],
  seed: u64,
) {
  skins = [Skin.outward, :two_sided, :inward]
  expect_faults_by_weight(
    List.filled_by(3, i => Tetrahedron { ..parts[i], skin: skins[i] }),
    seed,
    1,
  )
}

// Cuts some of the triangles into three, which changes no surface. Their corners have to be
// multiples of 3.
fn recut(faces: [Face], seed: u64) -> List<Face> {
  var rng = random.new(seed), pieces = List<Face>()
  for [a, b, c] in faces {
    center = point((a.x + b.x + c.x) / 3, (a.y + b.y + c.y) / 3, (a.z + b.z + c.z) / 3)
    if rng.below(2) == 0 {
      pieces.push([a, b, c])
    } else {
      pieces.extend([[a, b, center], [b, c, center], [c, a, center]])
    }
  }

  pieces
}

// Adds slivers along some of the edges, and along those of some slivers. The corners have to be
// multiples of 4.
fn slivered(faces: [Face], seed: u64) -> List<Face> {
  var rng = random.new(seed), pieces = copy faces
  for _ in 0..2 {
    pieces = pieces.flat_map(face => {
      first = rng.below(4)
      if first == 3 { return [face] }
      shapes.with_sliver([face[first], face[(first + 1) % 3], face[(first + 2) % 3]])
    })
  }

  pieces
}

// Blocks stand in rows of four, which meet along an edge.
fn block_faces(skin: Skin, index: Int) -> List<Face> {
  plain = shapes.cube(0, 0, 0, 12)
  faces = match skin {
    :outward => plain
    :inward => shapes.inside_out(plain)
    :doubled => plain + shapes.mirrored_cube(12)
    :two_sided => shapes.sleeve(12)
  }

  shapes.moved(faces, 12 * (index % 4), 12 * (index / 4), 12 * (index / 4))
}

type Skins = List<Skin> where 1 <= it.size <= 6

fn expect_sound_if_alike(skins: [Skin], seed: u64) {
  faces = List.filled_by(skins.size, i => block_faces(skins[i], i)).flatten()
  is_sound = not skins.has(:doubled) and not (skins.has(:outward) and skins.has(:inward))
  for cut in [
    faces,
    recut(faces, seed),
    slivered(faces, seed),
    slivered(recut(faces, seed), seed),
  ] {
    expect faults_of(scrambled(cut, seed, 1 << 21)).is_empty() == is_sound
  }
}

test "blocks are sound just when all count once and face one way, however they're cut" (
  skins: Skins,
  seed: u64,
) {
  expect_sound_if_alike(skins, seed)
  for kept in [Skin.outward, :inward] {
    expect_sound_if_alike(
      [Skin.outward, :two_sided] + skins.map(skin => if skin is :two_sided { skin } else { kept }),
      seed,
    )
  }
}

test "slivers don't change whether any parts are sound" (parts: Cluster, seed: u64) {
  for chosen in [copy parts, parts.map(piece => Tetrahedron { ..piece, skin: :outward })] {
    faces = shapes.scaled(chosen.flat_map(piece => piece.faces()), 4)
    faults = faults_of(scrambled(slivered(faces, seed), seed, 1 << 24))
    if faults_of(scrambled(faces, seed, 1)).is_empty() {
      large = skewed_faces(faces, seed, 1 << 24)
      expect faults.all(fault => is_doubled_cut(fault, large))
    } else {
      expect not faults.is_empty()
    }
  }
}

// Where three faces coincide, two that face one way may be cut alike, and the other not. The new
// edge then has only the doubled triangles, and is refused.
fn is_doubled_cut(fault: Fault, faces: [Face]) -> Bool {
  fault.kind == :doubled_or_inside_out
    and faces.any(face => faces.count(other => other.all(p => face.has(p))) >= 3)
    and not faces.any(face => [0, 1, 2].any(i => {
      stops = quarter_points(face[i], face[(i + 1) % 3])
      stops.has(fault.from) and stops.has(fault.to)
    }))
}

fn quarter_points(a: Point, b: Point) -> List<Point> {
  List.filled_by(5, i => {
    point(a.x + (b.x - a.x) / 4 * i, a.y + (b.y - a.y) / 4 * i, a.z + (b.z - a.z) / 4 * i)
  })
}

test "a cavity is refused if it's sealed by solids that meet face to face" {
  block = List
    .filled_by(6, walk => Tetrahedron { is_aft: false, is_high: false, walk, skin: :outward })
    .flat_map(piece => piece.faces())
  blocks = List.filled_by(27, i => shapes.moved(block, i % 3, i / 3 % 3, i / 9))
  hollow = blocks[..13] + blocks[14..]
  expect faults_of(scrambled(blocks.flatten(), 0, 1)).is_empty()
  expect faults_of(scrambled(hollow.flatten(), 0, 1)).map(fault => fault.kind) == [:inside_out]
}

test "a cavity is refused though the solids that seal it cut their shared faces differently" {
  blocks = List.filled_by(27, i => shapes.cube(i % 3, i / 3 % 3, i / 9, 1))
  hollow = blocks[..13] + blocks[14..]
  expect faults_of(scrambled(blocks.flatten(), 0, 1)).is_empty()
  expect faults_of(scrambled(hollow.flatten(), 0, 1)).map(fault => fault.kind) == [:inside_out]
}

test "a cavity is refused under a lid that shares only the outer edges of its cup's rim" {
  outer = [point(0, 0, 3), point(12, 0, 3), point(0, 12, 3)]
  inner = [point(2, 2, 3), point(5, 2, 3), point(2, 5, 3)]
  var faces = shapes.tetrahedron(outer[0], outer[1], outer[2], point(3, 3, 4))
  for i in 0..3 {
    (a, b, c, d) = (outer[i], outer[(i + 1) % 3], inner[(i + 1) % 3], inner[i])
    faces.extend([[b, a, point(3, 3, 0)], [a, b, c], [a, c, d], [d, c, point(3, 3, 1)]])
  }

  expect faults_of(scrambled(faces, 0, 1)).map(fault => fault.kind) == [:inside_out]
}

// What's known of a part, apart from its triangles' numbers.
data Summary { volume: i128, low: Point, high: Point, is_sheet: Bool }

// Measures the boxes from `origin`.
fn summaries(parts: [Part], origin: Point) -> List<Summary> {
  in_order(parts.map(part => Summary {
    volume: part.volume,
    low: origin.plus(part.extent.low),
    high: origin.plus(part.extent.high),
    is_sheet: part.is_sheet,
  }))
}

// This order doesn't depend on the file's.
fn in_order(parts: [Summary]) -> List<Summary> { parts.sorted_by(part => "{part}") }

// A mesh has no parts if an edge is faulty.
fn parts_of(faces: [Face]) -> List<Part> {
  surface = shapes.to_mesh(faces)
  divided = Division(surface) catch unsound {
    expect unsound.faults.all(fault => fault.kind == :doubled_or_inside_out)
    return []
  }

  divided.parts
}

test "a sleeve is a sheet and a twisted cube isn't, however they're cut" (seed: u64) {
  expect_sheet_and_twist(seed)
}

test "a twisted cube that's cut right along its twist has faulty edges there" {
  expect_sheet_and_twist(25769803780)
}

fn expect_sheet_and_twist(seed: u64) {
  for (faces, is_sheet) in [(shapes.sleeve(12), true), (shapes.twisted_cube(12), false)] {
    cut = slivered(recut(faces, seed), seed)
    for size in [1, 1 << 23] {
      surface = shapes.to_mesh(skewed_faces(cut, seed, size))
      if not is_sheet and shares_edge_at_twist(cut) {
        faults = faults_of(surface)
        expect not faults.is_empty() and faults.all(fault => fault.kind == :doubled_or_inside_out)
      } else {
        parts = Division(surface).parts
        expect not parts.is_empty() and parts.all(part => part.volume == 0)
        expect parts.count(part => not part.is_sheet) == Int(not is_sheet)
      }
    }
  }
}

// If both sides of a twisted cube have the same edge where they cross, it shows the inside-out
// half.
fn shares_edge_at_twist(faces: [Face]) -> Bool {
  ends = faces
    .map(face => face.filter(p => p.y == 6 and p.z == 6).map(p => p.x).sorted())
    .filter(xs => xs is [from, to] and from != to)
  ends.any(xs => ends.count(other => other == xs) == 4)
}

test "reordering and shifting change no part, even where solids and sheets touch" (
  cells: Cluster,
  skins: Skins,
  seed: u64,
  shift: [i32; 3],
) {
  tetrahedra = shapes.scaled(
    cells.flat_map(piece => Tetrahedron { ..piece, skin: sound(piece.skin) }.faces()),
    12,
  )
  blocks = List.filled_by(skins.size, i => block_faces(sound(skins[i]), i)).flatten()
  zero = point(0, 0, 0)
  var rng = random.new(seed)
  for whole in [tetrahedra, blocks] {
    for cut in [whole, recut(whole, seed), slivered(whole, seed)] {
      faces = skewed_faces(cut, seed, 1)
      var moved = shapes.moved(faces, shift[0], shift[1], shift[2])
      rng.shuffle(edit moved)
      (before, after) = (parts_of(faces), parts_of(moved))
      expect summaries(after, zero) == summaries(before, zero)
      expect summaries(overlap.find(after), zero) == summaries(overlap.find(before), zero)
    }
  }
}

fn sound(skin: Skin) -> Skin {
  if skin is :two_sided { skin } else { :outward }
}

// A box on a grid of 3 by 3 by 2 cells, which is too low to seal a cavity.
data Brick { low: List<Int>, high: List<Int> }

const grid_cells = [3, 3, 2]

// No two spans have a quarter point in common, or `slivered` could give two bricks a shared face.
fn grid_point(lines: [Int]) -> Point {
  places = [0, 12, 72, 204]
  point(places[lines[0]], places[lines[1]], places[lines[2]])
}

// Returns the corners of one side, counterclockwise from outside.
fn Brick.side(self, axis: Int, is_high: Bool) -> List<Point> {
  corners = [(0, 0), (1, 0), (1, 1), (0, 1)].map(((u, v)) => {
    grid_point(
      List.filled_by(3, i => [@low[i], @high[i]][[Int(is_high), u, v][(i + 3 - axis) % 3]])
    )
  })

  if is_high { corners } else { corners.reversed() }
}

fn Brick.sides(self) -> List<List<Point>> { List.filled_by(6, i => @side(i / 2, i % 2 == 1)) }

fn Brick.overlaps_along(self, other: Brick, axis: Int) -> Bool {
  @low[axis] < other.high[axis] and other.low[axis] < @high[axis]
}

fn Brick.overlaps(self, other: Brick) -> Bool { [0, 1, 2].all(i => @overlaps_along(other, i)) }

fn halved(quad: [Point], diagonal: Int) -> List<Face> {
  [diagonal, diagonal + 2].map(i => [quad[i], quad[(i + 1) % 4], quad[(i + 2) % 4]])
}

// Most bricks fill one cell. None overlaps another.
fn stacked_bricks(edit rng: random.Rng) -> List<Brick> {
  var bricks = List<Brick>()
  for _ in 0..1 + rng.below(24) {
    low = grid_cells.map(count => rng.below(count))
    high = List.filled_by(3, i => min(low[i] + 1 + rng.below(6) / 5, grid_cells[i]))
    brick = Brick { low, high }
    if not bricks.any(other => other.overlaps(brick)) { bricks.push(brick) }
  }

  bricks
}

// A convex solid, with the corners of each of its flat sides.
data Body { faces: List<Face>, outlines: List<Set<Point>> }

fn Brick.body(self, edit rng: random.Rng) -> Body {
  Body {
    faces: @sides().flat_map(side => halved(side, rng.below(2))),
    outlines: @sides().map(side => Set.of(side)),
  }
}

// These touch along many edges, and may seal cavities that way, but never meet face to face.
fn touching_tetrahedra(edit rng: random.Rng) -> List<Body> {
  var bodies = List<Body>()
  for _ in 0..60 {
    piece = Tetrahedron { is_aft: false, is_high: false, walk: rng.below(6), skin: :outward }
    faces = shapes.scaled(shapes.moved(piece.faces(), rng.below(2), rng.below(2), rng.below(2)), 12)
    body = Body { faces, outlines: faces.map(face => Set.of(face)) }
    if not bodies.any(other => other.meets(body)) { bodies.push(body) }
  }

  bodies
}

fn Body.meets(self, other: Body) -> Bool { @outlines.any(outline => other.outlines.has(outline)) }

// Bodies are one part just when whole sides that they share link them.
fn merged(bodies: [Body]) -> List<Body> {
  var parts = List<Body>()
  for body in bodies {
    linked = parts.filter(other => other.meets(body)) + [body]
    parts.retain(other => not other.meets(body))
    parts.push(Body {
      faces: linked.flat_map(other => other.faces),
      outlines: linked.flat_map(other => other.outlines),
    })
  }

  parts
}

// This skews the grid of bricks to nearly the limit on a hull's span.
const grid_skew = 1 << 19

// The parts that aren't sheets, in the file's own coordinates.
fn solids_of(surface: Mesh) -> List<Summary> {
  summaries(Division(surface).parts, surface.origin).filter(part => not part.is_sheet)
}

fn expected_solids(bodies: [Body], seed: u64) -> List<Summary> {
  in_order(merged(bodies).flat_map(body => {
    alone = scrambled(body.faces, seed, grid_skew, is_inward: seed % 2 == 1)
    summaries([Part(alone, List.filled_by(body.faces.size, index => u32(index)))], alone.origin)
  }))
}

fn expect_parts(bodies: [Body], sheets: [Face], seed: u64) {
  faces = bodies.flat_map(body => body.faces)
  for cut in [faces, recut(faces, seed), slivered(faces, seed)] {
    surface = scrambled(cut + sheets, seed, grid_skew, is_inward: seed % 2 == 1)
    expect Hull(surface) succeeds
    expect solids_of(surface) == expected_solids(bodies, seed)
  }
}

test "solids are one part just when they share a face, whatever edges they share" (seed: u64) {
  var rng = random.new(seed)
  expect_parts(stacked_bricks(edit rng).map(brick => brick.body(edit rng)), [], seed)
  expect_parts(touching_tetrahedra(edit rng), [], seed)
}

// A sheet is a brick with no thickness along `axis`.
data Sheet { place: Brick, axis: Int, front: List<Face>, back: List<Face> }

fn drawn_sheet(edit rng: random.Rng) -> Sheet {
  axis = rng.below(3)
  low = List.filled_by(3, i => rng.below(grid_cells[i] + Int(i == axis)))
  high =
    List.filled_by(3, i => if i == axis { low[i] } else { rng.between(low[i] + 1, grid_cells[i]) })
  place = Brick { low, high }
  Sheet {
    place,
    axis,
    front: drawn_side(place, axis, edit rng),
    back: drawn_side(place, axis, edit rng),
  }
}

// Cuts each of the grid's cells in two, or else joins the sheet's rim to one point in it.
fn drawn_side(place: Brick, axis: Int, edit rng: random.Rng) -> List<Face> {
  (u, v) = ((axis + 1) % 3, (axis + 2) % 3)
  var tiles = List<Face>(), cell = copy place
  for i in place.low[u]..place.high[u] {
    for j in place.low[v]..place.high[v] {
      (cell.low[u], cell.high[u], cell.low[v], cell.high[v]) = (i, i + 1, j, j + 1)
      tiles.extend(halved(cell.side(axis, true), rng.below(2)))
    }
  }

  if rng.below(2) == 0 { return tiles }

  start = grid_point(place.low)
  steps = List.filled_by(3, i => if i == axis { 0 } else { rng.between(1, 11) })
  hub = point(start.x + steps[0], start.y + steps[1], start.z + steps[2])
  shapes.fanned_from(hub, tiles)
}

fn Sheet.faces(self) -> List<Face> { @front + shapes.inside_out(@back) }

fn Sheet.lies_on(self, brick: Brick) -> Bool {
  [brick.low[@axis], brick.high[@axis]].has(@place.low[@axis])
    and [0, 1, 2].all(i => i == @axis or @place.overlaps_along(brick, i))
}

test "sheets change no part, if their sides match or they lie on no face" (seed: u64) {
  var rng = random.new(seed), sheets = List<Face>(), earlier = List<Brick>()
  bricks = stacked_bricks(edit rng)
  bodies = bricks.map(one => one.body(edit rng))
  for _ in 0..rng.below(12) {
    drawn = drawn_sheet(edit rng)

    // Where sheets meet, an edge that's on just one side of each is faulty (see edges.tests).
    must_match = bricks.any(one => drawn.lies_on(one))
      or earlier.any(place => drawn.lies_on(place) or drawn.place.overlaps(place))
    sheets.extend(if must_match { shapes.two_sided(drawn.front) } else { drawn.faces() })
    earlier.push(drawn.place)
  }

  expect_parts(bodies, sheets, seed)
}

fn is_within(a: Point, b: Point) -> Bool { a.x <= b.x and a.y <= b.y and a.z <= b.z }

fn Summary.fits_in(self, whole: Summary) -> Bool {
  @volume.abs() < whole.volume.abs() and is_within(whole.low, @low) and is_within(@high, whole.high)
}

fn expect_no_sheet_joins(seed: u64) {
  var rng = random.new(seed)
  bodies = stacked_bricks(edit rng).map(brick => brick.body(edit rng))
  faces = bodies.flat_map(body => body.faces)
  expected = solids_of(scrambled(faces, seed, grid_skew, is_inward: seed % 2 == 1))
  for _ in 0..8 {
    sheets = List.filled_by(1 + rng.below(2), _ => drawn_sheet(edit rng).faces()).flatten()
    surface = scrambled(faces + sheets, seed, grid_skew, is_inward: seed % 2 == 1)
    _ = Hull(surface) catch _ { continue }
    found = solids_of(surface)
    gone = expected.filter(whole => not found.has(whole))
    added = found.filter(piece => not expected.has(piece))

    // A sheet may part bricks that share a face, since the file can be just the same as one in
    // which they don't. Nothing else may change.
    expect (gone.is_empty() and added.is_empty())
      or (added.size > gone.size and found.size <= bodies.size)
    expect added.all(piece => gone.any(whole => piece.fits_in(whole)))
  }
}

test "no sheet joins solids or enlarges a box, in a mesh that's accepted" (seed: u64) {
  expect_no_sheet_joins(seed)
}

test "sheets that run between bricks join no solids and enlarge no box" {
  seeds: [u64; 3] = [29, 4231429432489119829, 18446744073707454463]
  for seed in seeds { expect_no_sheet_joins(seed) }
}

fn brick(low: [Int; 3], high: [Int; 3]) -> Brick {
  Brick { low: copy low[..], high: copy high[..] }
}

test "solids that lean on each other in a loop aren't one part" {
  bricks = [
    brick([0, 1, 1], [2, 2, 2]),
    brick([2, 1, 1], [3, 2, 2]),
    brick([1, 0, 1], [2, 1, 2]),
    brick([2, 0, 1], [3, 1, 2]),
    brick([1, 1, 0], [2, 2, 1]),
    brick([2, 1, 0], [3, 2, 1]),
  ]

  seed = u64(each(0..8))
  var rng = random.new(seed)
  var bodies = bricks.map(one => one.body(edit rng))

  // The last is made longer than the one above it.
  bodies[5] = Body {
    faces: shapes.map_points(bodies[5].faces, p => if p.x == 204 {
      point(216, p.y, p.z)
    } else {
      p
    }),
    outlines: copy bodies[5].outlines[..1],
  }

  expect_parts(bodies, [], seed)
}

// An L-shaped solid whose inner corner is on the z axis. Spurs touch the other three edges of one
// face at that corner, so that it's ringed by shared edges.
fn spurred_elbow(size: Int) -> List<Face> {
  var faces = [(-size, 0), (-size, -size), (0, -size)].flat_map(((x, y)) => {
    shapes.cuboid(point(x, y, 0), point(x + size, y + size, 4))
  })

  ring = [point(0, 0, 0), point(size, 0, 0), point(size, 0, 4), point(0, 0, 4)]
  for i, (near, far) in [
    (point(2, 1, -1), point(2, 1, -2)),
    (point(size + 1, 1, 2), point(size + 2, 1, 2)),
    (point(2, 1, 5), point(2, 1, 6)),
  ] {
    faces.extend(shapes.tetrahedron(ring[i + 1], ring[i], near, far))
  }

  faces
}

test "solids stay apart though they overlap all around an edge of both" (seed: u64) {
  turned = spurred_elbow(9).map(face => shapes.map_corners(face, p => point(-p.x, -p.y, p.z)))
  found = [spurred_elbow(5), turned, spurred_elbow(5) + turned].map(faces => {
    surface = scrambled(faces, seed, grid_skew, is_inward: seed % 2 == 1)
    expect Hull(surface) succeeds
    solids_of(surface)
  })

  expect found[2] == in_order(found[0] + found[1]) and found[2].size == 8
}

test "a hollow that's open along one edge isn't a cavity" {
  blocks = List.filled_by(27, i => shapes.cube(i % 3, i / 3 % 3, i / 9, 1))
  expect faults_of(scrambled((blocks[..9] + blocks[10..13] + blocks[14..]).flatten(), 0, 1))
    .is_empty()
}
