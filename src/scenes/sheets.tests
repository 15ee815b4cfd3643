// Surfaces that have two sides and no thickness.
import server/scenarios { CommandResult, run_command, write_file }
import ../main { with_program }
import ../support/boats { faces_from, in_meters, pontoon, skiff_faces, stray_sliver }
import ../support/output { overlap_warning, printed, refused }
import ../support/shapes { Face, point, to_obj }

test "a centerboard with no thickness still sets the lowest point" with scenarios {
  board = shapes.two_sided([[point(20, 0, 1), point(30, 0, 1), point(20, 0, -5)]])
  text = to_obj(skiff_faces() + shapes.scaled(board, 100_000) + stray_sliver())
  row = printed("""
     draft_m  volume_m3  displacement_t  center_x_m  center_y_m      kb_m  waterplane_m2  flotation_x_m  flotation_y_m         tpc_t         kmt_m         kml_m         gmt_m         gml_m        mct_tm
    0.863433   1.170738        1.200006    2.073309    0.000000  0.753888       6.276411       2.064650       0.000000      0.064333      1.795663      8.023235      0.295663      6.523235      0.013047
    """)
  with_program(() => {
    expect run_command("draft - 1.2 --kg 1.5", input: text) == row
  })
}

test "a solid that's exported two-sided counts as nothing, with no warning" with scenarios {
  text = to_obj(pontoon() + in_meters(shapes.two_sided(shapes.cube(0, 6, 0, 1))), :m)
  with_program(() => {
    expect run_command("at - 1 --units m", input: text) == printed("""
       draft_m  volume_m3  displacement_t  center_x_m  center_y_m      kb_m
      1.000000  40.000000       41.000000    5.000000    2.000000  0.500000
      """)
  })
}

fn sponson_faces(statements: Str) -> List<Face> {
  faces_from("""
    v 0 0 0;v 9 0 0;v 0 4 0;v 9 4 0;v 0 0 2;v 9 0 2;v 0 4 2;v 9 4 2
    v 0 6 2;v 9 6 2;v 0 8 2;v 9 8 2;v 3 2 0
    {statements}
    """)
}

// The sponson's tip is pushed into the barge. They share no corner or edge.
fn barge_and_sponson() -> List<Face> {
  sponson_faces("""
    f 1 3 4;f 1 4 2;f 5 6 8;f 5 8 7;f 1 2 6;f 1 6 5;f 3 7 8;f 3 8 4;f 1 5 7;f 1 7 3;f 2 4 8;f 2 8 6
    f 10 9 13;f 12 10 13;f 11 12 13;f 9 11 13;f 9 10 12;f 9 12 11
    """)
}

// These are the two sides of a deck that lies on both.
fn deck_underside() -> List<Face> {
  sponson_faces("f 8 6 5;f 7 8 5;f 10 8 7;f 9 10 7;f 12 10 9;f 11 12 9")
}

fn deck_top() -> List<Face> {
  sponson_faces("f 5 6 7;f 6 9 7;f 6 8 9;f 8 11 9;f 8 10 11;f 10 12 11")
}

fn stuck_sheet(triangle_number: Int) -> CommandResult {
  refused(
    "a sheet lies on a solid's face at triangle {triangle_number}, and can't be told from it: "
      + "give the sheet's two sides the same triangles, or move it off the face"
  )
}

test "a deck whose sides have different triangles is refused, and joins no solids" with scenarios {
  float = in_meters(shapes.cube(1, 5, 0, 1))
  solids = each(barge_and_sponson(), barge_and_sponson()[..12] + float)
  with_program(() => {
    for command in ["check -", "table -", "at - 2", "draft - 1"] {
      expect run_command(command, input: to_obj(solids + deck_underside() + deck_top()))
        == stuck_sheet(4)
    }
  })
}

test "a deck with different sides is refused though the barge's ends have other diagonals"
    with scenarios {
  faces = faces_from("""
    v 0 0 0;v 0 4 0;v 9 4 0;v 9 0 0;v 0 0 2;v 9 0 2;v 9 4 2;v 0 4 2;v 0 6 2;v 9 6 2;v 9 8 2
    v 0 8 2;v 3 2 0
    f 1 2 3;f 1 3 4;f 5 6 7;f 5 7 8;f 1 4 6;f 1 6 5;f 2 8 7;f 2 7 3;f 1 5 8;f 1 8 2;f 4 3 7
    f 4 7 6;f 9 10 11;f 9 11 12;f 10 9 13;f 11 10 13;f 12 11 13;f 9 12 13;f 7 6 5;f 8 7 5;f 10 7 8
    f 9 10 8;f 11 10 9;f 12 11 9;f 5 6 8;f 6 9 8;f 6 7 9;f 7 12 9;f 7 10 12;f 10 11 12
    """)
  with_program(() => {
    expect run_command("at - 2 --units m", input: to_obj(faces, :m)) == stuck_sheet(4)
  })
}

test "a deck whose sides have the same triangles changes nothing" with scenarios {
  deck = shapes.two_sided(each(deck_underside(), deck_top()))
  floated = barge_and_sponson()[..12] + in_meters(shapes.cube(1, 5, 0, 1))
  with_program(() => {
    write_file("hull.obj", to_obj(barge_and_sponson() + deck, :m))
    expect run_command("at hull.obj 2 --units m").stderr == overlap_warning(2)
    expect run_command("check hull.obj --units m") == printed("""
      the mesh is closed, but 2 parts may overlap:
        part with triangle 1: 72.000000 m3, from (0, 0, 0) to (9, 4, 2)
        part with triangle 13: 12.000000 m3, from (0, 2, 0) to (9, 8, 2)
      """)
    expect run_command("check -", input: to_obj(floated + deck))
      == printed("the mesh is a sound hull")
  })
}
