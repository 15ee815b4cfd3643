import ./geometry { Vertex }
import ./support/model { Exact, whole }
import ./support/shapes { Face, point }

fn negative_slab(faces: [Face], height: Offset) -> Slab? {
  facets = faces.map(face => Facet(shapes.to_vertices(face)))

  find_fall(facets, height)
}

// Fits a cubic to the model's volumes at `z` and the next three heights, and looks for a negative
// slope at its ends and at its inflection.
fn falls_after(faces: [Face], z: Int) -> Bool {
  v = List.filled_by(4, i => model.solid_below(faces, z + i).volume)
  first = v[1].sub(v[0])
  second = v[2].sub(v[1]).sub(first)
  third = v[3].sub(v[0]).sub(v[2].sub(v[1]).mul(whole(3)))
  var places: List<Exact> = [whole(0), whole(3)]
  if third != whole(0) { places.push(whole(1).sub(second.div(third))) }
  places.any(t => {
    bend = t.mul(t).div(whole(2)).sub(t).add(whole(1).div(whole(3)))
    slope = first.add(second.mul(t.sub(whole(1).div(whole(2))))).add(third.mul(bend))
    t.top.sign() >= 0 and whole(3).sub(t).top.sign() >= 0 and slope.top.sign() < 0
  })
}

type Small = Int where 0 <= it <= 3
type Corners = [(Small, Small, Small); 4]

// Corners are only at every third height, so that four whole heights span each cubic.
fn solid(corners: Corners) -> List<Face> {
  points = corners.map(((x, y, z)) => point(x, y, 3 * z))
  shapes.tetrahedron(points[0], points[1], points[2], points[3])
}

test "a slab is found just when the model's volume falls somewhere" (solids: [Corners; 3]) {
  faces = solids.flat_map(corners => solid(corners))
  lowest_fall = [0, 3, 6].first_where(z => falls_after(faces, z))
  found = negative_slab(faces, 9)
  expect (found is none) == (lowest_fall is none)
  if found is some(slab) and lowest_fall is some(z) { expect slab.bottom <= z < slab.top }
}

// The wedge's area is z (100 - z), which peaks at 2,500, and the box's is `area` at every height.
fn box_less_wedge(area: Int) -> List<Face> {
  shapes.cuboid(point(0, 0, 0), point(area, 1, 100))
    + shapes.tetrahedron(point(0, 50, 0), point(100, 50, 0), point(50, 0, 100), point(50, 100, 100))
}

test "an area that dips below zero between two corners is found, and one that touches zero isn't" {
  expect negative_slab(box_less_wedge(2499), 100) == Slab { bottom: 0, top: 100 }
  expect negative_slab(box_less_wedge(2500), 100) is none
}

test "a slanted fin with no thickness is sound, though its area is only ever rounded" {
  fin: Face = [point(0, 0, 0), point(11, 3, 7), point(2, 13, 23)]
  expect negative_slab(shapes.two_sided([fin]), 23) is none
}

test "facets with the same heights all count, though their shadows are too large to add" {
  far = geometry.max_span
  floor: Face = [point(0, 0, 0), point(0, far, 0), point(far, 0, 1)]
  floors = List.filled(3, floor)
  expect negative_slab(floors + shapes.inside_out(floors), 1) is none
  expect negative_slab(floors + shapes.inside_out(floors + [floor]), 1) is not none
}
