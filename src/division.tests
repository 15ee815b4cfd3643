// Which generated clusters are sound. parts.tests and junctions.tests look at their parts.
import ./mesh { Point }
import ./support/cells { Cell, Cluster, Skin, Skins, Tetrahedron, block_faces }
import ./support/scrambling { recut, scrambled, skewed, skewed_faces, slivered }
import ./support/shapes { Face, point }

pub fn faults_of(surface: Mesh) -> List<Fault> {
  _ = Division(surface) catch unsound { return unsound.faults }
  []
}

fn weight(parts: [Tetrahedron], cell: Cell) -> Int {
  parts.sum(part => if part.cell() == cell { part.skin.weight } else { 0 })
}

// An edge is faulty if two of the cells around it differ in weight by more than one.
fn is_faulty(parts: [Tetrahedron], from: Point, to: Point) -> Bool {
  near = List.filled_by(48, i => {
    Cell { cube: [from.x - i % 2, from.y - i / 2 % 2, from.z - i / 4 % 2], walk: i / 8 }
  })

  around = near.filter(cell => cell.corners().has(from) and cell.corners().has(to))
  around.any(one => around.any(other => weight(parts, one) - weight(parts, other) > 1))
}

fn expect_faults_by_weight(parts: [Tetrahedron], seed: u64, size: Int) {
  faults = faults_of(scrambled(parts.flat_map(part => part.faces()), seed, size))
  var expected = Set<(Point, Point)>()
  for part in parts {
    corners = part.cell().corners()
    for i, from in corners {
      for to in corners[..i].filter(other => is_faulty(parts, from, other)) {
        (a, b) = (skewed(from, seed, size), skewed(to, seed, size))
        expected.extend([(a, b), (b, a)])
      }
    }
  }

  if not expected.is_empty() {
    expect 2 * faults.size == expected.size
      and faults.all(fault => fault.kind == :doubled_or_inside_out)
    expect Set.of(faults.flat_map(fault => [(fault.from, fault.to), (fault.to, fault.from)]))
      == expected
    return
  }

  // The edges are sound, so the parts at fault are those that face the other way from the whole.
  wrong_weight = if parts.sum(part => part.skin.weight) < 0 { 1 } else { -1 }
  wrong = parts
    .filter(part => weight(parts, part.cell()) == wrong_weight)
    .map(part => part.cell().corners().map(p => skewed(p, seed, size)))
  expect faults.is_empty() == wrong.is_empty()
  expect faults.all(fault => {
    fault.kind == :inside_out and wrong.any(ends => ends.has(fault.from) and ends.has(fault.to))
  })
}

test "the faults of any parts are those that their weights show" (parts: Cluster, seed: u64) {
  for size in [1, 1 << 26] {
    expect_faults_by_weight(parts, seed, size)
    expect_faults_by_weight(parts.map(part => Tetrahedron { ..part, skin: :outward }), seed, size)
  }
}

test "a sheet between two parts doesn't hide that one is inside out" (
  parts: [Tetrahedron; 3],
  seed: u64,
) {
  skins = [Skin.outward, :two_sided, :inward]
  expect_faults_by_weight(
    List.filled_by(3, i => Tetrahedron { ..parts[i], skin: skins[i] }),
    seed,
    1,
  )
}

fn expect_sound_if_alike(skins: [Skin], seed: u64) {
  faces = List.filled_by(skins.size, i => block_faces(skins[i], i)).flatten()
  is_sound = not skins.has(:doubled) and not (skins.has(:outward) and skins.has(:inward))
  for cut in [
    faces,
    recut(faces, seed),
    slivered(faces, seed),
    slivered(recut(faces, seed), seed),
  ] {
    expect faults_of(scrambled(cut, seed, 1 << 21)).is_empty() == is_sound
  }
}

test "blocks are sound just when all count once and face one way, however they're cut" (
  skins: Skins,
  seed: u64,
) {
  expect_sound_if_alike(skins, seed)
  for kept in [Skin.outward, :inward] {
    expect_sound_if_alike(
      [Skin.outward, :two_sided] + skins.map(skin => if skin is :two_sided { skin } else { kept }),
      seed,
    )
  }
}

test "slivers don't change whether any parts are sound" (parts: Cluster, seed: u64) {
  for chosen in [copy parts, parts.map(part => Tetrahedron { ..part, skin: :outward })] {
    faces = shapes.scaled(chosen.flat_map(part => part.faces()), 4)
    faults = faults_of(scrambled(slivered(faces, seed), seed, 1 << 24))
    if faults_of(scrambled(faces, seed, 1)).is_empty() {
      large = skewed_faces(faces, seed, 1 << 24)
      expect faults.all(fault => is_doubled_cut(fault, large))
    } else {
      expect not faults.is_empty()
    }
  }
}

// Where three faces coincide, two that face one way may be cut alike, and the other not. The new
// edge then has only the doubled triangles, and is refused.
fn is_doubled_cut(fault: Fault, faces: [Face]) -> Bool {
  fault.kind == :doubled_or_inside_out
    and faces.any(face => faces.count(other => other.all(p => face.has(p))) >= 3)
    and not faces.any(face => [0, 1, 2].any(i => {
      stops = quarter_points(face[i], face[(i + 1) % 3])
      stops.has(fault.from) and stops.has(fault.to)
    }))
}

fn quarter_points(a: Point, b: Point) -> List<Point> {
  List.filled_by(5, i => {
    point(a.x + (b.x - a.x) / 4 * i, a.y + (b.y - a.y) / 4 * i, a.z + (b.z - a.z) / 4 * i)
  })
}

test "a cavity is refused if it's sealed by solids that meet face to face" {
  block = List
    .filled_by(6, walk => Tetrahedron { is_aft: false, is_high: false, walk, skin: :outward })
    .flat_map(part => part.faces())
  blocks = List.filled_by(27, i => shapes.moved(block, i % 3, i / 3 % 3, i / 9))
  hollow = blocks[..13] + blocks[14..]
  expect faults_of(scrambled(blocks.flatten(), 0, 1)).is_empty()
  expect faults_of(scrambled(hollow.flatten(), 0, 1)).map(fault => fault.kind) == [:inside_out]
}

test "a cavity is refused though the solids that seal it cut their shared faces differently" {
  blocks = List.filled_by(27, i => shapes.cube(i % 3, i / 3 % 3, i / 9, 1))
  hollow = blocks[..13] + blocks[14..]
  expect faults_of(scrambled(blocks.flatten(), 0, 1)).is_empty()
  expect faults_of(scrambled(hollow.flatten(), 0, 1)).map(fault => fault.kind) == [:inside_out]
}

test "a cavity is refused under a lid that shares only the outer edges of its cup's rim" {
  outer = [point(0, 0, 3), point(12, 0, 3), point(0, 12, 3)]
  inner = [point(2, 2, 3), point(5, 2, 3), point(2, 5, 3)]
  var faces = shapes.tetrahedron(outer[0], outer[1], outer[2], point(3, 3, 4))
  for i in 0..3 {
    (a, b, c, d) = (outer[i], outer[(i + 1) % 3], inner[(i + 1) % 3], inner[i])
    faces.extend([[b, a, point(3, 3, 0)], [a, b, c], [a, c, d], [d, c, point(3, 3, 1)]])
  }

  expect faults_of(scrambled(faces, 0, 1)).map(fault => fault.kind) == [:inside_out]
}

test "a hollow that's open along one edge isn't a cavity" {
  blocks = List.filled_by(27, i => shapes.cube(i % 3, i / 3 % 3, i / 9, 1))
  expect faults_of(scrambled((blocks[..9] + blocks[10..13] + blocks[14..]).flatten(), 0, 1))
    .is_empty()
}
