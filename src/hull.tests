import ./shapes { Face, cube, inside_out, point, to_mesh }

test "a hull that faces inward throughout is turned outward" {
  faces = cube(0, 0, 0, 4) + cube(9, 0, 1, 2)
  expect Hull(to_mesh(inside_out(faces))).facets.map(each => each.shadow)
    == Hull(to_mesh(faces)).facets.map(each => each.shadow)
}

test "a sheet with two sides is closed, but isn't a hull" {
  sheet: Face = [point(0, 0, 0), point(5, 0, 1), point(0, 5, 2)]
  expect Hull(to_mesh([sheet, shapes.flipped(sheet)])) fails Rejection.no_volume
}

// Returns a box whose first corner on deck has been moved to the height `z`.
fn dented_box(z: Int) -> List<Face> {
  corner = point(0, 0, 100)
  cube(0, 0, 0, 100)
    .map(face => shapes.map_corners(face, p => if p == corner { point(1, 1, z) } else { p }))
}

test "a hull whose edges are sound is rejected if its volume would fall" {
  expect Hull(to_mesh(dented_box(1))).height() == 100
  expect Hull(to_mesh(dented_box(-20))) fails Rejection.folded(-20, 0)
}
