import ./division
import ./support/shapes { Face, cube, flipped, point, to_mesh }

fn faults_of(faces: [Face]) -> List<Fault> { division.faults_of(to_mesh(faces)) }

test "closed solids have no faults, even where they touch" {
  neighbor = each(cube(5, 0, 0, 2), cube(2, 2, 2, 2), cube(2, 2, 0, 2), cube(2, 0, 0, 2))
  expect faults_of(cube(0, 0, 0, 2) + neighbor).is_empty()
}

test "a missing triangle leaves three open edges" {
  var faces = cube(0, 0, 0, 2)
  gone = faces.remove(each(0..12))
  faults = faults_of(faces)
  expect faults.size == 3
  expect faults.all(fault => fault.kind == :open and gone.has(fault.from) and gone.has(fault.to))
}

test "a flipped triangle is named at each of its edges" {
  var faces = cube(0, 0, 0, 2)
  index = each(0..12)
  faces[index] = flipped(faces[index])
  faults = faults_of(faces)
  expect faults.size == 3
  expect faults.all(fault => fault.kind == :facing and fault.triangle_numbers.has(index + 1))
}

test "a separate part that faces the other way is named" {
  large = cube(0, 0, 0, 9)
  small = each(cube(20, 0, 3, 2), cube(9, 9, 9, 2), cube(3, 3, 3, 2))
  faces = each(large + shapes.inside_out(small), shapes.inside_out(large) + small)
  [fault] = faults_of(faces) else panic("expected one fault")
  expect fault.kind == :inside_out and fault.triangle_numbers == [13]
  expect faces[12].has(fault.from) and faces[12].has(fault.to)
}

test "of two mirrored parts, the one that faces inward is named" {
  faults = faults_of(shapes.inside_out(cube(0, 0, 0, 2)) + cube(0, 5, 0, 2))
  expect faults.map(fault => fault.triangle_numbers) == [[1]]
}

test "a mesh that was exported twice is faulty at every edge" {
  faults = faults_of(cube(0, 0, 0, 2) + cube(0, 0, 0, 2))
  expect faults.size == 18 and faults.all(fault => fault.kind == :doubled_or_inside_out)
}

// Shears the faces, so that no edge runs along an axis, and stretches them to nearly the limit.
fn sheared(faces: [Face]) -> List<Face> {
  shapes.map_points(faces, p => {
    point((3 * p.x + p.y) << 26, (3 * p.y - p.z) << 26, (3 * p.z + p.x) << 26)
  })
}

test "parts that share an edge have to face the same way" {
  first = cube(0, 0, 0, 2)
  second = each(cube(2, 2, 0, 2), cube(0, 2, 2, 2), cube(2, 0, -2, 2), cube(2, 0, 0, 2))
  expect faults_of(sheared(first + second)).is_empty()
  for faces in [first + shapes.inside_out(second), sheared(first + shapes.inside_out(second))] {
    faults = faults_of(faces)
    expect not faults.is_empty() and faults.all(fault => fault.kind == :doubled_or_inside_out)
  }
}

test "a fin with no thickness is sound" {
  fin: Face = [point(0, 0, 0), point(2, 0, 0), point(1, each(-1..=1), -3)]
  expect faults_of(cube(0, 0, 0, 2) + shapes.two_sided([fin])).is_empty()
}

type Corner = Int where 0 <= it < 5

fn runs_along(face: Face, from: Point, to: Point) -> Bool {
  [0, 1, 2].any(i => face[i] == from and face[(i + 1) % 3] == to)
}

test "the unbalanced edges of any triangles are those that a plain count finds" (
  picks: List<[Corner; 3]>,
) {
  points = [point(0, 0, 0), point(9, 0, 0), point(0, 9, 0), point(0, 0, 9), point(7, 7, 7)]
  faces = (picks + [[0, 1, 2]]).map(pick => [points[pick[0]], points[pick[1]], points[pick[2]]])
  faults = faults_of(faces).filter(fault => fault.kind is :open | :facing)
  for i, a in points {
    for b in points[..i] {
      forward = faces.count(face => runs_along(face, a, b))
      backward = faces.count(face => runs_along(face, b, a))
      named = faults.count(fault => [fault.from, fault.to].has(a) and [fault.from, fault.to].has(b))
      expect named == Int(forward != backward)
    }
  }
}

test "an inside-out part is named though a fin joins it to the hull" {
  fin: Face = [point(0, 0, 0), point(9, 0, 0), point(0, -2, 0)]
  faces = cube(0, 0, 0, 9) + shapes.inside_out(cube(-2, -2, -2, 2)) + shapes.two_sided([fin])
  expect faults_of(faces).map(fault => (fault.kind, fault.triangle_numbers))
    == [(:inside_out, [13])]
}

test "an inside-out part is named though its fin's two sides have different triangles" {
  [a, b, c, d] = [point(0, 0, 0), point(9, 0, 0), point(2, 0, -3), point(0, 0, -3)]
  fin: List<Face> = [[a, b, c], [a, c, d], [b, a, d], [b, d, c]]
  expect_judged_apart(cube(0, 0, 0, 9) + fin, cube(0, 0, -5, 2))
}

test "an inside-out part is named though it meets the hull along a sliver" {
  var faces = shapes.cuboid(point(0, 0, 0), point(2, 9, 9))
  [from, far, to] = faces.remove(0)
  middle = point(1, 0, 0)
  faces += [[from, far, middle], [middle, far, to], [from, middle, to]]
  bulb = cube(0, -2, -2, 2)
  expect faults_of(faces + bulb).is_empty()
  expect faults_of(shapes.inside_out(faces + bulb)).is_empty()
  expect faults_of(faces + shapes.inside_out(bulb)).map(fault => (fault.kind, fault.from, fault.to))
    == [(:doubled_or_inside_out, from, middle), (:doubled_or_inside_out, middle, to)]
}

fn expect_judged_apart(body: [Face], bulb: [Face]) {
  expect faults_of(body + bulb).is_empty()
  expect faults_of(shapes.inside_out(body + bulb)).is_empty()
  faults = faults_of(body + shapes.inside_out(bulb))
  expect faults.map(fault => (fault.kind, fault.triangle_numbers))
    == [(:inside_out, [body.size + 1])]
}

test "an inside-out part is named though a sleeve with no thickness joins it to the hull" {
  body = shapes.cuboid(point(0, 0, 0), point(9, 2, 2)) + shapes.moved(shapes.sleeve(2), 9, 0, 0)
  expect faults_of(body + cube(11, 0, 0, 2)).is_empty()
  expect faults_of(body + shapes.inside_out(cube(11, 0, 0, 2))).map(fault => fault.kind)
    == [:inside_out]
}

test "an inside-out part is named though each edge that it shares has a sliver" {
  [a, b, c] = [point(0, 0, 0), point(0, 2, 0), point(0, 0, 2)]
  body = shapes.tetrahedron(a, b, c, point(9, 0, 0))
  mended = body[..1] + body[1..].flat_map(face => shapes.with_sliver(face))
  bulb = shapes.tetrahedron(a, c, b, point(-2, 0, 0))
  expect faults_of(mended + bulb).is_empty()
  faults = faults_of(mended + shapes.inside_out(bulb))
  expect faults.size == 6
  expect faults.all(
    fault => fault.kind == :doubled_or_inside_out and fault.from.x == 0 and fault.to.x == 0
  )
}

test "a doubled face is refused, even if a reverse face with other triangles cancels one copy" {
  [a, b, c, d] = [point(0, 0, 2), point(2, 0, 2), point(2, 2, 2), point(0, 2, 2)]
  mat: List<Face> = [[a, b, c], [a, c, d], [b, a, d], [b, d, c]]
  expect faults_of(cube(0, 0, 0, 2) + mat).map(fault => (fault.kind, fault.triangle_numbers))
    == [(:doubled_or_inside_out, [11, 12, 13, 14])]
}

test "sheets that cross at an edge that's on just one side of each are refused there" {
  [a, b, c, d] = [point(0, 0, 0), point(1, 1, 0), point(2, 0, 0), point(1, -1, 0)]
  level: List<Face> = [[a, b, c], [a, c, d], [b, a, d], [b, d, c]]
  upright = shapes.map_points(level, p => point(p.x, 0, p.y))
  expect faults_of(level + upright).map(fault => (fault.kind, fault.from, fault.to))
    == [(:doubled_or_inside_out, a, c)]
}
