// Finds which faces cover a given place, when they're seen along an axis.
import ./extent { Extent }
import ./geometry { Axis, Corners, Vertex }

// A place on a triangle that's too small for any edge to cross, so that there are no ties. It's in
// the first of `corners`, and right beside the edge to the second.
pub data Speck { triangle: u32, corners: Corners }

// Returns an axis that passes through the speck's plane.
pub fn Speck.axis(self) -> Axis {
  [x, y, _] = geometry.normal(@corners)
  if x != 0 { :x } else if y != 0 { :y } else { :z }
}

// Takes the side of a plane that a point is on, as -1, 0 or 1, and returns the speck's.
fn Speck.side(self, side_of: fn(Vertex) -> Int) -> Int {
  for corner in @corners {
    side = side_of(corner)
    if side != 0 { return side }
  }

  0
}

// This is 0 if the speck's axis misses the face, and otherwise 1 or -1, by the way that it faces.
pub fn Speck.crossing(self, face: Corners) -> Int {
  axis = @axis()
  [0, 1, 2].sum(i => @side(corner => turn([face[i], face[(i + 1) % 3], corner], axis))) / 3
}

// How many times a closed surface encloses the space on each side of the speck.
pub fn Speck.depths(self, faces: [Corners]) -> (Int, Int) {
  var behind = 0, ahead = 0
  for face in faces {
    crossing = @crossing(face)
    way = crossing * @side(corner => geometry.side(face, corner))
    if way > 0 { behind += crossing }
    if way < 0 { ahead += crossing }
  }

  (behind.abs(), ahead.abs())
}

// Which way three points turn when they're seen along `axis`, as -1, 0 or 1.
fn turn(points: Corners, axis: Axis) -> Int { geometry.normal(points)[Int(axis)].sign() }

// There has to be a speck.
pub fn box_of(specks: [Speck]) -> Extent {
  var box = Extent.at(specks[0].corners[0])
  for speck in specks { box = box.joined(Extent.at(speck.corners[0])) }
  box
}

// It's quickest to try this many specks or faces against each of the others.
const few = 16

// Returns the specks that pass `test`, which is given at least the faces that each one's axis
// crosses. There has to be a speck, and they all have to have the same axis.
pub fn select(
  specks: [Speck],
  faces: [Corners],
  test: fn(Speck, [Corners]) -> Bool,
) -> List<Speck> {
  (box, axis) = (box_of(specks), specks[0].axis())
  near = faces.filter(face => touches(face, box, axis))
  [one, other] = across(axis)
  widest = if box.length(one) > box.length(other) { one } else { other }
  if min(specks.size, near.size) <= few or box.length(widest) == 0 {
    return specks.filter(speck => test(speck, near))
  }

  middle = box.low.along(widest) + box.length(widest) / 2
  select(specks.filter(speck => speck.corners[0].along(widest) <= middle), near, test)
    + select(specks.filter(speck => speck.corners[0].along(widest) > middle), near, test)
}

table across(axis: Axis) -> [Axis; 2] {
  :x => [:y, :z]
  :y => [:z, :x]
  :z => [:x, :y]
}

// Whether the face touches the box, when they're seen along `axis`.
fn touches(face: Corners, box: Extent, axis: Axis) -> Bool {
  common = Extent.around(face).common(box)
  [one, other] = across(axis)
  if common.length(one) < 0 or common.length(other) < 0 { return false }

  // A long, slanted face has a large box, so its edges have to be tried too.
  outline = [
    box.low,
    box.high,
    extent.moved_to(box.low, one, box.high.along(one)),
    extent.moved_to(box.high, one, box.low.along(one)),
  ]

  [a, b, c] = face
  outside = -turn(face, axis)
  [(a, b), (b, c), (c, a)].all(((from, to)) => {
    outline.any(corner => turn([from, to, corner], axis) != outside)
  })
}
