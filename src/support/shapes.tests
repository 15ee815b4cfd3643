// Meshes for the tests, as plain lists of faces.
import random
import ../geometry { Vertex }
import ../mesh { Builder, Mesh, Point }
import ../units { Unit }

pub type Face = [Point; 3]

pub fn point(x: Int, y: Int, z: Int) -> Point { Point { x, y, z } }

fn map_corners<T>(face: Face, f: fn(Point) -> T) -> [T; 3] { [f(face[0]), f(face[1]), f(face[2])] }

pub fn map_points(faces: [Face], f: fn(Point) -> Point) -> List<Face> {
  faces.map(face => map_corners(face, f))
}

// Returns each face's edges, in the direction that it runs along them.
pub fn edges_of(faces: [Face]) -> List<(Point, Point)> {
  faces.flat_map(face => List.filled_by(3, i => (face[i], face[(i + 1) % 3])))
}

pub fn to_vertices(face: Face) -> [Vertex; 3] {
  map_corners(face, p => Vertex { x: i32(p.x), y: i32(p.y), z: i32(p.z) })
}

pub fn to_mesh(faces: [Face]) -> Mesh {
  var builder = Builder()
  for face in faces {
    a = builder.add_point(face[0])
    b = builder.add_point(face[1])
    c = builder.add_point(face[2])
    builder.add_triangle([a, b, c])
  }

  builder.finish()
}

// Writes micrometers in `unit`, with every decimal place, as in -0.850000.
pub fn in_full(length: Int, unit: Unit) -> Text {
  match unit {
    :um => "{length}"
    :mm => Thousandths.units(length).text()
    :m => Millionths.units(length).text()
  }
}

type Thousandths = Decimal(3)
type Millionths = Decimal(6)

pub fn to_obj(faces: [Face], unit: Unit = :um) -> Text {
  var text = ""
  for face in faces {
    for corner in face {
      text.add("v {in_full(corner.x, unit)} {in_full(corner.y, unit)} {in_full(corner.z, unit)}\n")
    }

    text.add("f -3 -2 -1\n")
  }

  text
}

pub fn flipped(face: Face) -> Face { [face[0], face[2], face[1]] }

pub fn inside_out(faces: [Face]) -> List<Face> { faces.map(face => flipped(face)) }

pub fn two_sided(faces: [Face]) -> List<Face> { faces + inside_out(faces) }

// Returns the same surface in another order, and inside out if `is_inward`.
pub fn shuffled(faces: [Face], seed: u64, is_inward: Bool = false) -> List<Face> {
  var rng = random.new(seed), changed = if is_inward { inside_out(faces) } else { copy faces }
  rng.shuffle(edit changed)
  changed
}

// Covers the same outline as `tiles`, by joining each edge of their rim to `hub`.
pub fn fanned_from(hub: Point, tiles: [Face]) -> List<Face> {
  runs = edges_of(tiles)
  runs.filter(((from, to)) => not runs.has((to, from))).map(((from, to)) => [from, to, hub])
}

// This faces outward if a, b and c run counterclockwise when seen from d.
pub fn tetrahedron(a: Point, b: Point, c: Point, d: Point) -> List<Face> {
  [[a, c, b], [a, b, d], [b, c, d], [c, a, d]]
}

// Returns a box that faces outward. Its first two faces are its bottom.
pub fn cuboid(low: Point, high: Point) -> List<Face> {
  plan = [(low.x, low.y), (high.x, low.y), (high.x, high.y), (low.x, high.y)]
  floor = plan.map(((x, y)) => point(x, y, low.z))
  deck = plan.map(((x, y)) => point(x, y, high.z))
  var faces: List<Face> = [[floor[0], floor[2], floor[1]], [floor[0], floor[3], floor[2]]]
  for i in 0..4 {
    next = (i + 1) % 4
    faces.push([floor[i], floor[next], deck[next]])
    faces.push([floor[i], deck[next], deck[i]])
  }

  faces + [[deck[0], deck[1], deck[2]], [deck[0], deck[2], deck[3]]]
}

pub fn cube(x: Int, y: Int, z: Int, size: Int) -> List<Face> {
  cuboid(point(x, y, z), point(x + size, y + size, z + size))
}

// This is the same cube as `cube(0, 0, 0, size)`, but four of its sides have the other diagonal.
pub fn mirrored_cube(size: Int) -> List<Face> {
  inside_out(map_points(cube(0, 0, 0, size), p => point(size - p.x, p.y, p.z)))
}

// A square tube along x with no thickness, whose inside and outside have different triangles.
pub fn sleeve(size: Int) -> List<Face> {
  (cube(0, 0, 0, size) + inside_out(mirrored_cube(size))).filter(
    face => face.any(p => p.x != face[0].x)
  )
}

// A cube whose sides cross over halfway up. Its upper half is inside out, so its total volume is 0.
pub fn twisted_cube(size: Int) -> List<Face> {
  map_points(cube(0, 0, 0, size), p => if p.z == 0 { p } else { point(p.x, size - p.y, p.z) })
}

// A 100 µm cube whose first corner on deck has been moved to the height `z`. Below 0, that folds
// the deck through the bottom.
pub fn dented_cube(z: Int) -> List<Face> {
  map_points(cube(0, 0, 0, 100), p => if p == point(0, 0, 100) { point(1, 1, z) } else { p })
}

// Halves a triangle's first edge, and closes the gap with a sliver, as a mesh repair tool might.
// That edge's ends have to be even.
pub fn with_sliver(face: Face) -> List<Face> {
  [a, b, c] = face
  middle = point((a.x + b.x) / 2, (a.y + b.y) / 2, (a.z + b.z) / 2)
  [[a, middle, c], [middle, b, c], [a, b, middle]]
}

pub fn moved(faces: [Face], x: Int, y: Int, z: Int) -> List<Face> {
  map_points(faces, p => point(p.x + x, p.y + y, p.z + z))
}

pub fn scaled(faces: [Face], factor: Int) -> List<Face> {
  map_points(faces, p => point(factor * p.x, factor * p.y, factor * p.z))
}

// Returns a lumpy hull with its keel at z = 0, and about four times `size` across. Each of its
// rings has a corner in each quarter around the upright axis, and each ring is above the last.
pub fn lumpy_hull(seed: u64, size: Int) -> List<Face> {
  var rng = random.new(seed), rings = List<List<Point>>()
  ring_count = 1 + rng.below(3)
  rise = max(size / 2, 1)
  for level in 0..ring_count {
    var ring = List<Point>()
    for (x, y) in [(1, 0), (0, 1), (-1, 0), (0, -1)] {
      reach = size + rng.below(size)
      ring.push(point(x * reach, y * reach, (2 * level + 1) * rise + rng.below(rise)))
    }

    rings.push(ring)
  }

  keel = point(rng.below(rise), 0, 0)
  peak = point(0, -rng.below(rise), (2 * ring_count + 1) * rise)
  var faces = List<Face>()
  for i in 0..4 {
    next = (i + 1) % 4
    faces.push([keel, rings[0][next], rings[0][i]])
    faces.push([peak, rings[ring_count - 1][i], rings[ring_count - 1][next]])
    for level in 1..ring_count {
      (below, above) = (rings[level - 1], rings[level])
      faces.push([below[i], below[next], above[next]])
      faces.push([below[i], above[next], above[i]])
    }
  }

  faces
}

pub fn to_text_stl(faces: [Face], unit: Unit = :um) -> Text {
  shift = if unit is :um { "" } else { "e-{unit.places}" }
  var text = "solid test hull\n"
  for face in faces {
    text.add("  facet normal 0 0 0\n    outer loop\n")
    for corner in face {
      text.add("      vertex {corner.x}.0{shift} {in_full(corner.y, unit)}e+00 {corner.z}{shift}\n")
    }

    text.add("    endloop\n  endfacet\n")
  }

  text + "endsolid test hull\n"
}

pub fn to_binary_stl(faces: [Face], unit: Unit = :um) -> List<u8> {
  var bytes = copy "solid, but binary".pad_end(80).bytes
  bytes.put_le32(u32(faces.size))
  for face in faces {
    bytes.grow_by(12, 0)
    for corner in face {
      for value in [corner.x, corner.y, corner.z] {
        bytes.put_le32(F32(F64(value) / F64(unit.micrometers)).bits())
      }
    }

    bytes.put_le16(0)
  }

  bytes
}

pub fn in_each_format(faces: [Face], unit: Unit) -> List<List<u8>> {
  [
    to_obj(faces, unit).into_bytes(),
    to_text_stl(faces, unit).into_bytes(),
    to_binary_stl(faces, unit),
  ]
}
