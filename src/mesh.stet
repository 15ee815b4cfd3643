// A triangle mesh as a file gives it, before anything has checked that it's closed.
import ./column { Face, Place }
import ./geometry { Corners, Vector, Vertex, max_span }
import ./units { Unit }

// A position in the file's own coordinates, but in micrometers whatever its unit. z is up.
pub data Point { x: Int, y: Int, z: Int }

pub fn Point.text(self, unit: Unit) -> Text {
  // This saves three allocations, which shows in a list of a million faulty edges.
  if unit is :um { return "({@x}, {@y}, {@z})" }
  "({unit.spell(@x)}, {unit.spell(@y)}, {unit.spell(@z)})"
}

pub spec fn Point.place(self) -> Place { Place { x: @x, y: @y, z: @z } }

fn Point.minus(self, other: Point) -> Vector { [@x - other.x, @y - other.y, @z - other.z] }

// Three indexes into a mesh's points.
pub type Triangle = [u32; 3]

// Only proper triangles are measured, or belong to a part.
pub type Kind =
  | proper     // It has area.
  | sliver     // Its corners are in line. It has no area, but its edges may close a gap.
  | collapsed  // Two corners coincide. It's kept so that the others keep their numbers.

pub type Mesh {
  pub readonly points: List<Point>,        // No two are equal.
  pub readonly triangles: List<Triangle>,  // These are in the file's order.
  pub readonly kinds: List<Kind>,          // There's one for each triangle.
  pub readonly origin: Point,              // This is the low corner of the bounding box.
  pub readonly span: Vertex,               // This is its high corner.
}
  claim are_kinds_of(@kinds, @points, @triangles)

  // The box is that of the triangles with area, so a sliver may lie outside it.
  claim if @faces().size == 0 {
    @span == Vertex { x: 0, y: 0, z: 0 }
  } else {
    is_bounding_box(@origin.place(), @far_corner(), @faces())
  }

// Whether the triangles that are marked as proper are just those that have area.
spec fn are_kinds_of(kinds: [Kind], points: [Point], triangles: [Triangle]) -> Bool {
  kinds.size == triangles.size and every index, triangle in triangles {
    (kinds[index] is :proper) == face_at(points, triangle).has_area()
  }
}

pub spec fn Mesh.far_corner(self) -> Place {
  Place { x: @origin.x + @span.x, y: @origin.y + @span.y, z: @origin.z + @span.z }
}

// Whether the box holds every face, and has a corner of one on each of its six sides.
pub spec fn is_bounding_box(low: Place, high: Place, faces: [Face]) -> Bool {
  opaque

  (every face in faces { is_within(low, face.low()) and is_within(face.high(), high) })
    and (any face in faces { face.low().x == low.x })
    and (any face in faces { face.low().y == low.y })
    and (any face in faces { face.low().z == low.z })
    and (any face in faces { face.high().x == high.x })
    and (any face in faces { face.high().y == high.y })
    and (any face in faces { face.high().z == high.z })
}

spec fn is_within(a: Place, b: Place) -> Bool { a.x <= b.x and a.y <= b.y and a.z <= b.z }

// The triangles that have area, in the file's own coordinates. Rows are proved from these alone.
pub spec fn Mesh.faces(self) -> [Face] { faces_of(@points, @triangles) }

pub spec fn faces_of(points: [Point], triangles: [Triangle]) -> [Face] {
  opaque

  last = triangles.last() else return []
  earlier = faces_of(points, triangles[..triangles.size - 1])
  face = face_at(points, last)
  if face.has_area() { earlier + [face] } else { earlier }
}

pub spec fn face_at(points: [Point], triangle: Triangle) -> Face {
  Face {
    a: place_at(points, triangle[0]),
    b: place_at(points, triangle[1]),
    c: place_at(points, triangle[2]),
  }
}

spec fn place_at(points: [Point], index: u32) -> Place {
  (points.get(index) else Point { x: 0, y: 0, z: 0 }).place()
}

pub table ShapeError | message: Str {
  empty              | "the mesh has no triangles"
  too_large          | "the mesh spans more than 2147.483647 m"
}

// The point at `index` has to lie on a proper triangle.
pub fn Mesh.vertex(self, index: u32) -> Vertex { relative(@points[index], @origin) }

pub fn Mesh.corners(self, triangle: Triangle) -> Corners {
  [@vertex(triangle[0]), @vertex(triangle[1]), @vertex(triangle[2])]
}

// The triangle at `index` has to be proper.
pub fn Mesh.corners_at(self, index: Int) -> Corners { @corners(@triangles[index]) }

pub fn Mesh.normal_at(self, index: Int) -> Vector { normal_of(@points, @triangles[index]) }

// Visits the index of each proper triangle.
pub fn Mesh.each_proper(self, visit: fn(Int)) {
  for index, kind in @kinds {
    if kind is :proper { visit(index) }
  }
}

pub fn Mesh.is_sliver(self, index: Int) -> Bool { @kinds[index] is :sliver }

fn relative(point: Point, origin: Point) -> Vertex {
  Vertex { x: i32(point.x - origin.x), y: i32(point.y - origin.y), z: i32(point.z - origin.z) }
}

// Returns a vertex's position in the file's own coordinates.
pub fn Point.plus(self, offset: Vertex) -> Point {
  Point { x: @x + offset.x, y: @y + offset.y, z: @z + offset.z }
}

// Collects triangles, and gives points that are in the same place the same index.
pub type Builder { indexes: Map<Point, u32>, triangles: List<Triangle> }

pub fn Builder.new() -> Builder { Builder { indexes: Map(), triangles: [] } }

pub fn Builder.add_point(edit self, point: Point) -> u32 {
  next = u32(@indexes.size)
  @indexes.get_or_insert(point, next)
}

pub fn Builder.add_triangle(edit self, triangle: Triangle) { @triangles.push(triangle) }

pub fn Builder.finish(take self) -> Mesh {
  points = @indexes.keys()
  longest = longest_span(points, @triangles) else fail ShapeError.empty
  if longest > max_span { fail ShapeError.too_large }
  (kinds, box) = kinds_and_box(points, @triangles)
  (low, high) = box else (points[0], points[0])
  Mesh { points, triangles: take @triangles, kinds, origin: low, span: relative(high, low) }
}

// Unless it's collapsed, the triangle has to be within the limit on span.
fn kind_of(points: [Point], triangle: Triangle) -> Kind {
  claim (result is :proper) == face_at(points, triangle).has_area()

  if is_collapsed(triangle) { return :collapsed }
  if normal_of(points, triangle) is [0, 0, 0] { :sliver } else { :proper }
}

fn normal_of(points: [Point], triangle: Triangle) -> Vector {
  (a, b, c) = (points[triangle[0]], points[triangle[1]], points[triangle[2]])
  geometry.cross(b.minus(a), c.minus(a))
}

fn is_collapsed(triangle: Triangle) -> Bool {
  triangle[0] == triangle[1] or triangle[1] == triangle[2] or triangle[2] == triangle[0]
}

// Slivers count here. This is none if every triangle is collapsed.
fn longest_span(points: [Point], triangles: [Triangle]) -> i128? {
  first = try triangles.first_where(triangle => not is_collapsed(triangle))
  var low = copy points[first[0]], high = copy low
  for triangle in triangles {
    if not is_collapsed(triangle) { grow_box(edit low, edit high, points, triangle) }
  }

  max(i128(high.x) - low.x, max(i128(high.y) - low.y, i128(high.z) - low.z))
}

// The box is none if no triangle is proper. Fetching the points is slow, so one pass finds both.
fn kinds_and_box(points: [Point], triangles: [Triangle]) -> (List<Kind>, (Point, Point)?) {
  claim are_kinds_of(result.0, points, triangles)
  claim (result.1 is none) == (faces_of(points, triangles).size == 0)
  claim if result.1 is some((low, high)) {
    is_bounding_box(low.place(), high.place(), faces_of(points, triangles))
  }

  var kinds = List<Kind>(), box: (Point, Point)? = none
  for done, triangle in triangles {
    spec seen = faces_of(points, triangles[..done])

    invariant are_kinds_of(kinds, points, triangles[..done])
    invariant (box is none) == (seen.size == 0)
    invariant if box is some((low, high)) { is_bounding_box(low.place(), high.place(), seen) }

    kind = kind_of(points, triangle)
    kinds.push(kind)
    if kind is not :proper { continue }
    var (low, high) = box else (points[triangle[0]], points[triangle[0]])
    grow_box(edit low, edit high, points, triangle)
    box = (low, high)
  }

  (kinds, box)
}

fn grow_box(edit low: Point, edit high: Point, points: [Point], triangle: Triangle) {
  for index in triangle {
    point = points[index]
    low = Point { x: min(low.x, point.x), y: min(low.y, point.y), z: min(low.z, point.z) }
    high = Point { x: max(high.x, point.x), y: max(high.y, point.y), z: max(high.z, point.z) }
  }
}
