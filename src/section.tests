import ./geometry { max_span }
import ./hull { Hull }
import ./sum { exact }
import ./support/model { whole }
import ./support/shapes { Face, point }

fn expect_model(found: Section, faces: [Face], draft: Int) {
  origin = shapes.to_mesh(faces).origin
  plane = model.waterplane_at(shapes.moved(faces, -origin.x, -origin.y, -origin.z), draft)
  center = plane.center else [whole(0), whole(0)]
  (x, y) = (plane.area.mul(center[0]), plane.area.mul(center[1]))
  expect [exact(found.area, 24), exact(found.x, 24), exact(found.y, 24)] == [plane.area, x, y]
  expect exact(found.xx, 24) == plane.il.add(x.mul(center[0]))
  expect exact(found.yy, 24) == plane.it.add(y.mul(center[1]))
  expect exact(found.xy, 24) == plane.ixy.add(x.mul(center[1]))
}

test "a section is the model's, from any range that holds its waterline" (
  seed: u64,
  is_tiny: Bool,
  depths: [u32; 3],
) {
  faces = shapes.lumpy_hull(seed, if is_tiny { 3 } else { 500_000_000 })
  ship = Hull(shapes.to_mesh(faces))
  levels = depths.map(depth => i32(Int(depth) % (Int(ship.height()) + 1))).sorted()
  expect_model(ship.slicer().narrowed(levels[0], levels[2]).section(levels[1]), faces, levels[1])
}

test "the largest tetrahedron's sections fit the integers" {
  faces = shapes.tetrahedron(
    point(max_span, max_span, 0),
    point(max_span, 0, max_span - 2),
    point(0, max_span, max_span - 1),
    point(0, 0, max_span),
  )

  ship = Hull(shapes.to_mesh(faces))
  draft = each(1, max_span - 3, max_span - 2, max_span - 1, max_span)
  expect_model(ship.slicer().section(i32(draft)), faces, draft)
}

test "a level face is dry until the water is over it" {
  ship = Hull(shapes.to_mesh(shapes.cube(0, 0, 0, 2) + shapes.cube(5, 0, 2, 3)))
  for draft, area in [0, 4, 4, 9, 9, 9] {
    slicer = ship.slicer().narrowed(i32(draft), 5)
    expect exact(slicer.section(i32(draft)).area, 24) == whole(area)
  }
}
