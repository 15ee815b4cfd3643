import random
import ./division { Division, faults_of }
import ./mesh { Point }
import ./overlap
import ./support/cells { Cluster, Skin, Skins, Tetrahedron, block_faces }
import ./support/scrambling { recut, skewed_faces, slivered }
import ./support/shapes { Face, point }

// What's known of a part, apart from its triangles' numbers.
pub data Summary { volume: i128, low: Point, high: Point, is_sheet: Bool }

// Measures the boxes from `origin`.
pub fn summaries(parts: [Part], origin: Point) -> List<Summary> {
  in_order(parts.map(part => Summary {
    volume: part.volume,
    low: origin.plus(part.extent.low),
    high: origin.plus(part.extent.high),
    is_sheet: part.is_sheet,
  }))
}

// This order doesn't depend on the file's.
pub fn in_order(parts: [Summary]) -> List<Summary> { parts.sorted_by(part => "{part}") }

test "a sleeve is a sheet and a twisted cube isn't, however they're cut" (seed: u64) {
  expect_sheet_and_twist(seed)
}

test "a twisted cube that's cut right along its twist has faulty edges there" {
  expect_sheet_and_twist(25769803780)
}

fn expect_sheet_and_twist(seed: u64) {
  for (faces, is_sheet) in [(shapes.sleeve(12), true), (shapes.twisted_cube(12), false)] {
    cut = slivered(recut(faces, seed), seed)
    for size in [1, 1 << 23] {
      surface = shapes.to_mesh(skewed_faces(cut, seed, size))
      if not is_sheet and shares_edge_at_twist(cut) {
        faults = faults_of(surface)
        expect not faults.is_empty() and faults.all(fault => fault.kind == :doubled_or_inside_out)
      } else {
        parts = Division(surface).parts
        expect not parts.is_empty() and parts.all(part => part.volume == 0)
        expect parts.count(part => not part.is_sheet) == Int(not is_sheet)
      }
    }
  }
}

// If both sides of a twisted cube have the same edge where they cross, it shows the inside-out
// half.
fn shares_edge_at_twist(faces: [Face]) -> Bool {
  ends = faces
    .map(face => face.filter(p => p.y == 6 and p.z == 6).map(p => p.x).sorted())
    .filter(xs => xs is [from, to] and from != to)
  ends.any(xs => ends.count(other => other == xs) == 4)
}

// A mesh has no parts if an edge is faulty.
fn parts_of(faces: [Face]) -> List<Part> {
  surface = shapes.to_mesh(faces)
  divided = Division(surface) catch unsound {
    expect unsound.faults.all(fault => fault.kind == :doubled_or_inside_out)
    return []
  }

  divided.parts
}

test "reordering and shifting change no part, even where solids and sheets touch" (
  cells: Cluster,
  skins: Skins,
  seed: u64,
  shift: [i32; 3],
) {
  tetrahedra = shapes.scaled(
    cells.flat_map(part => Tetrahedron { ..part, skin: sound(part.skin) }.faces()),
    12,
  )
  blocks = List.filled_by(skins.size, i => block_faces(sound(skins[i]), i)).flatten()
  zero = point(0, 0, 0)
  var rng = random.new(seed)
  for whole in [tetrahedra, blocks] {
    for cut in [whole, recut(whole, seed), slivered(whole, seed)] {
      faces = skewed_faces(cut, seed, 1)
      var moved = shapes.moved(faces, shift[0], shift[1], shift[2])
      rng.shuffle(edit moved)
      (before, after) = (parts_of(faces), parts_of(moved))
      expect summaries(after, zero) == summaries(before, zero)
      expect summaries(overlap.find(after), zero) == summaries(overlap.find(before), zero)
    }
  }
}

fn sound(skin: Skin) -> Skin {
  if skin is :two_sided { skin } else { :outward }
}
