// The hulls that the tests of several subjects share.
import ./shapes { Face, edges_of, point }
import ../obj

// This is 10 m long, 4 m wide and 2 m deep.
pub fn barge() -> List<Face> {
  shapes.cuboid(point(0, -2_000_000, 0), point(10_000_000, 2_000_000, 2_000_000))
}

// This is the barge, with its starboard side at y = 0.
pub fn pontoon() -> List<Face> { shapes.moved(barge(), 0, 2_000_000, 0) }

pub fn post() -> List<Face> {
  shapes.cuboid(point(1_000_000, 1_000_000, -1_000_000), point(2_000_000, 2_000_000, 1_000_000))
}

pub fn deep_barge() -> List<Face> {
  shapes.cuboid(point(0, 0, 0), point(12_000_000, 6_000_000, 4_000_000))
}

pub const skiff: [u8] = embed "../../examples/skiff.obj"

pub fn skiff_faces() -> List<Face> { obj_faces(skiff) }

fn obj_faces(text: [u8]) -> List<Face> {
  var parser = obj.Parser(:um)
  for line in text.split('\n') { parser.read_line(line) }
  surface = parser.finish()
  surface.triangles.map(([a, b, c]) => [surface.points[a], surface.points[b], surface.points[c]])
}

pub fn in_meters(faces: [Face]) -> List<Face> { shapes.scaled(faces, 1_000_000) }

// Takes OBJ statements in meters, each of which ends with a semicolon or its line.
pub fn faces_from(text: Str) -> List<Face> { in_meters(obj_faces(text.replace(";", "\n"))) }

// A lumpy hull that lies askew, which may have a box beside it or in it, and a sail through both.
pub data Craft { seed: u64, scale: Scale, float_at: Berth?, has_sail: Bool }
pub type Berth = Int where 0 <= it < 5

// Tiny hulls have many ties, and the largest nearly fill the integers.
pub table Scale | size: Int {
  tiny          | 3
  boat          | 2_000_000
  largest       | 300_000_000
}

// Its lowest point is at z = 0.
pub fn Craft.faces(self) -> List<Face> {
  size = @scale.size
  var faces = shapes.map_points(shapes.lumpy_hull(@seed, size), p => point(p.x + p.y, p.y, p.z))
  if @float_at is some(y) {
    // A box that has an edge in common with the hull, and overlaps it there, would be refused.
    float = shapes.cube(0, y * size, size, size)
    if not Set.of(edges_of(faces)).has_any(Set.of(edges_of(float))) { faces += float }
  }

  if not @has_sail { return faces }

  sail: Face = [point(0, 1, 0), point(size, 4 * size, 3 * size + 1), point(-size, 2, 6 * size)]
  shapes.moved(faces, 0, 0, size) + shapes.two_sided([sail])
}

pub type Shift = Int where -(1 << 62) <= it <= 1 << 62

pub fn stray_sliver() -> List<Face> {
  in_meters(shapes.two_sided([[point(0, 0, -1), point(1, 0, -1), point(2, 0, -1)]]))
}
