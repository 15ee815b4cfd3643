// Triangles whose corners are in line.
import server/scenarios { CommandResult, run_command }
import ../gauge { Meters }
import ../main { with_program }
import ../mesh { Point }
import ../support/boats { Craft, barge, deep_barge, in_meters, skiff_faces, stray_sliver }
import ../support/output { printed, refused, unstable_at }
import ../support/shapes { point, to_obj }

test "a sliver below the keel doesn't make the skiff look stable" with scenarios {
  row = printed("""
     draft_m  volume_m3  displacement_t  center_x_m  center_y_m      kb_m  waterplane_m2  flotation_x_m  flotation_y_m         tpc_t         kmt_m         kml_m         gmt_m         gml_m        mct_tm
    0.363433   1.170738        1.200006    2.073309    0.000000  0.253888       6.276411       2.064650       0.000000      0.064333      1.295663      7.523235     -0.204337      6.023235      0.012047
    """)
  with_program(() => {
    expect run_command("draft - 1.2 --kg 1.5", input: to_obj(skiff_faces() + stray_sliver()))
      == CommandResult { ..row, stderr: unstable_at(0.363433) }
  })
}

test "a sliver sets neither the top nor the length, though it comes first" with scenarios {
  sliver = in_meters(shapes.two_sided([[point(-6, 0, -1), point(0, 0, 0), point(36, 0, 6)]]))
  with_program(() => {
    expect run_command("table - --step 1 --kg 3.5", input: to_obj(sliver + deep_barge()))
      == run_command("table - --step 1 --kg 3.5", input: to_obj(deep_barge()))
  })
}

test "a sliver's edges are still checked, and it counts toward the span" with scenarios {
  distant = shapes.moved(stray_sliver(), 0, 0, each(-2_144_483_648, 2_148_483_648))
  with_program(() => {
    expect run_command("check - --units m", input: to_obj(skiff_faces() + stray_sliver()[..1], :m))
      == refused("""
        the mesh has 3 faulty edges:
          open edge (0, 0, -1) to (1, 0, -1), in triangle 19
          open edge (0, 0, -1) to (2, 0, -1), in triangle 19
          open edge (1, 0, -1) to (2, 0, -1), in triangle 19
        """)
    expect run_command("check -", input: to_obj(stray_sliver()[..1])).stderr.count("open edge") == 3
    expect run_command("check -", input: to_obj(stray_sliver()))
      == refused("the mesh encloses no volume")
    expect run_command("check -", input: to_obj(barge() + distant))
      == refused("the mesh spans more than 2147.483647 m")
  })
}

// A sliver's corners are one and three steps on from its start, and within 300 m of the hull.
data Sliver { start: [Stride; 3], step: [Stride; 3] }
type Stride = Int where -(1 << 26) <= it <= 1 << 26

fn Sliver.corner(self, steps: Int) -> Point {
  point(@start[0] + steps * @step[0], @start[1] + steps * @step[1], @start[2] + steps * @step[2])
}

test "stray slivers change nothing that any command prints" (
  craft: Craft,
  slivers: List<Sliver>,
  kg: Meters,
) with scenarios {
  hull = Craft { ..craft, scale: :boat }.faces()
  strays = slivers.map(sliver => [sliver.corner(0), sliver.corner(1), sliver.corner(3)])
  with_program(() => {
    for command in ["check -", "table - --kg {kg}", "at - 1 --kg {kg}", "draft - 1"] {
      expect run_command(command, input: to_obj(hull + shapes.two_sided(strays)))
        == run_command(command, input: to_obj(hull))
    }
  })
}
