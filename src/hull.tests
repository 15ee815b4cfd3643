import ./support/shapes { Face, cube, dented_cube, inside_out, point, to_mesh }

test "a hull that faces inward throughout is turned outward" {
  faces = cube(0, 0, 0, 4) + cube(9, 0, 1, 2)
  expect Hull(to_mesh(inside_out(faces))).facets.map(each => each.shadow)
    == Hull(to_mesh(faces)).facets.map(each => each.shadow)
}

test "a sheet with two sides is closed, but isn't a hull" {
  sheet: Face = [point(0, 0, 0), point(5, 0, 1), point(0, 5, 2)]
  expect Hull(to_mesh(shapes.two_sided([sheet]))) fails Rejection.no_volume
}

test "a hull whose edges are sound is rejected if its volume would fall" {
  expect Hull(to_mesh(dented_cube(1))).height() == 100
  expect Hull(to_mesh(dented_cube(-20))) fails Rejection.folded(-20, 0)
}
