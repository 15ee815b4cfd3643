import ./geometry { Vertex }
import ./sum { exact }
import ./support/model
import ./support/shapes { Face, point }

// The band is narrowed to the lowest and highest of the levels, and the water is at the other.
fn expect_model(corners: [Vertex], levels: [Offset; 3]) {
  points = corners.map(corner => point(corner.x, corner.y, corner.z))
  faces = shapes.tetrahedron(points[0], points[1], points[2], points[3])
  facets = faces.map(face => Facet(shapes.to_vertices(face)))

  [bottom, waterline, top] = levels.sorted() else panic("there are three levels")
  range = Band(facets, geometry.max_span).narrowed(bottom, top)
  moments = range.moments(waterline)
  expected = model.solid_below(faces, waterline)
  expect exact(range.volume(waterline), 6) == expected.volume
  expect exact(moments.volume, 6) == expected.volume
  expect [exact(moments.x, 24), exact(moments.y, 24), exact(moments.z, 24)] == expected.moments
}

test "any tetrahedron's moments are exactly the model's" (
  corners: [Vertex; 4],
  levels: [Offset; 3],
) {
  expect_model(corners, levels)
}

type Small = Offset where it <= 4

test "moments are the model's when corners and waterlines are often level" (
  corners: [(Small, Small, Small); 4],
  levels: [Small; 3],
) {
  expect_model(corners.map(((x, y, z)) => Vertex { x, y, z }), [levels[0], levels[1], levels[2]])
}

test "the largest tetrahedra fit the integers" {
  far: Offset = geometry.max_span
  ends: [Offset; 2] = [0, far]
  all = List.filled_by(8, i => Vertex { x: ends[i % 2], y: ends[i / 2 % 2], z: ends[i / 4] })
  waterline = each(1, far / 2, far - 1, far)
  expect_model([all[each(0..4)], all[each(3, 4)], all[5], all[6]], [0, waterline, far])
}
