// Meshes that can be read, but aren't sound hulls.
import server/scenarios { CommandResult, run_command }
import ../main { with_program }
import ../support/boats { Craft, barge, faces_from }
import ../support/output { refused }
import ../support/shapes { point, shuffled, to_obj }

test "faulty edges are named" with scenarios {
  var faces = shapes.cube(0, 0, 0, 5)
  faces[0] = shapes.flipped(faces[0])
  _ = faces.pop()
  message = """
    the mesh has 6 faulty edges:
      inconsistent facing at edge (0, 0, 0) to (5, 0, 0), in triangles 1, 3
      inconsistent facing at edge (0, 0, 0) to (5, 5, 0), in triangles 1, 2
      inconsistent facing at edge (5, 0, 0) to (5, 5, 0), in triangles 1, 5
      open edge (0, 0, 5) to (5, 5, 5), in triangle 11
      open edge (0, 0, 5) to (0, 5, 5), in triangle 10
      open edge (5, 5, 5) to (0, 5, 5), in triangle 8
    """
  with_program(() => {
    expect run_command("check -", input: to_obj(faces)) == refused(message)
  })
}

test "a table is refused for one flipped triangle, which is named with its neighbor"
    with scenarios {
  faces = faces_from("""
    v 0 0 0;v 10 0 2;v 10 0 0;v 0 0 2;v 10 4 0;v 10 4 2;v 0 4 0;v 0 4 2
    f 1 2 3;f 1 2 4;f 3 5 6;f 3 6 2;f 5 7 8;f 5 8 6;f 7 1 4;f 7 4 8;f 1 5 3;f 4 2 6;f 1 7 5
    f 4 6 8
    """)
  with_program(() => {
    expect run_command("table - --units m", input: to_obj(faces, :m)) == refused("""
      the mesh has 3 faulty edges:
        inconsistent facing at edge (0, 0, 0) to (10, 0, 2), in triangles 1, 2
        inconsistent facing at edge (0, 0, 0) to (10, 0, 0), in triangles 1, 9
        inconsistent facing at edge (10, 0, 2) to (10, 0, 0), in triangles 1, 4
      """)
  })
}

test "no command measures an open mesh" with scenarios {
  command = each("table -", "at - 1", "draft - 1")
  with_program(() => {
    expect run_command(command, input: to_obj(barge()[1..]))
      is CommandResult { exit_code: 1, stdout: "", .. }
  })
}

test "doubled and inside-out parts are named, and no command measures them" with scenarios {
  command = each("check -", "table -", "at - 1", "draft - 1")
  bulb = shapes.tetrahedron(point(0, 0, -9), point(4, 0, -9), point(0, 4, -9), point(0, 0, -5))
  with_program(() => {
    expect run_command(command, input: to_obj(barge() + shapes.inside_out(bulb))) == refused("""
      the mesh has 1 faulty edge:
        inside-out part with edge (0, 0, -9) to (4, 0, -9), in triangle 13
      """)
    expect run_command(command, input: to_obj(bulb + bulb + barge())) == refused("""
      the mesh has 6 faulty edges:
        doubled or inside-out part at edge (0, 0, -9) to (0, 4, -9), in triangles 1, 4, 5, 8
        doubled or inside-out part at edge (0, 0, -9) to (4, 0, -9), in triangles 1, 2, 5, 6
        doubled or inside-out part at edge (0, 0, -9) to (0, 0, -5), in triangles 2, 4, 6, 8
        doubled or inside-out part at edge (0, 4, -9) to (4, 0, -9), in triangles 1, 3, 5, 7
        doubled or inside-out part at edge (0, 4, -9) to (0, 0, -5), in triangles 3, 4, 7, 8
        doubled or inside-out part at edge (4, 0, -9) to (0, 0, -5), in triangles 2, 3, 6, 7
      """)
  })
}

test "a box that overlaps the hull at an edge of both gets no waterplane" with scenarios {
  bare = Craft { seed: 65535, scale: :tiny, float_at: none, has_sail: false }
  text = to_obj(shuffled(bare.faces() + shapes.cube(0, 0, 3, 3), bare.seed, false))
  with_program(() => {
    expect run_command("table - --waterplane", input: text) == refused("""
      the mesh has 1 faulty edge:
        doubled or inside-out part at edge (3, 0, 3) to (3, 3, 3), in triangles 5, 11, 22, 28
      """)
  })
}

test "a sheet and a folded hull are refused, each with its reason" with scenarios {
  sheet = barge()[0]
  with_program(() => {
    expect run_command("check -", input: to_obj(shapes.two_sided([sheet])))
      == refused("the mesh encloses no volume")
    expect run_command("check -", input: to_obj(shapes.dented_cube(-20)))
      == refused("the mesh passes through itself, and is inside out between z = -20 and z = 0")
  })
}
