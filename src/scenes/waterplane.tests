// The columns that --waterplane adds.
import server/scenarios { CommandResult, run_command, write_file }
import ../gauge { Density, Meters }
import ../main { with_program }
import ../support/boats { Craft, Shift, barge, pontoon, post }
import ../support/model { whole }
import ../support/output { Places, expect_cell, overlap_warning, printed }
import ../support/shapes { Face, point, shuffled, to_obj }

test "a barge has no waterplane at draft 0, all of it at its deck, and none above" with scenarios {
  table = printed("""
     draft_m  volume_m3  displacement_t  center_x_m  center_y_m      kb_m  waterplane_m2  flotation_x_m  flotation_y_m         tpc_t         kmt_m         kml_m
    0.000000   0.000000        0.000000           -           -         -       0.000000              -              -      0.000000             -             -
    1.000000  40.000000       41.000000    5.000000    2.000000  0.500000      40.000000       5.000000       2.000000      0.410000      1.833333      8.833333
    2.000000  80.000000       82.000000    5.000000    2.000000  1.000000      40.000000       5.000000       2.000000      0.410000      1.666667      5.166667
    3.000000  80.000000       82.000000    5.000000    2.000000  1.000000       0.000000              -              -      0.000000      1.000000      1.000000
    """)
  with_program(() => {
    expect run_command("table - --step 1 --to 3 --waterplane", input: to_obj(pontoon())) == table
  })
}

test "area counts twice where parts overlap, with the same warning" with scenarios {
  table = printed("""
     draft_m  volume_m3  displacement_t  center_x_m  center_y_m    kb_m  waterplane_m2  flotation_x_m  flotation_y_m       tpc_t       kmt_m       kml_m
    1.000000     1.0000          1.0250      1.5000      1.5000  0.5000         1.0000         1.5000         1.5000      0.0103      0.5833      0.5833
    2.000000    42.0000         43.0500      4.8333      1.9762  1.4762        41.0000         4.9146         1.9878      0.4203      2.7538      9.6992
    3.000000    82.0000         84.0500      4.9146      1.9878  1.9756        40.0000         5.0000         2.0000      0.4100      2.6260      6.0407
    """)
  with_program(() => {
    write_file("hull.obj", to_obj(pontoon() + post()))
    expect run_command("table hull.obj --from 1 --step 1 --places 4 --waterplane")
      == CommandResult { ..table, stderr: overlap_warning(2) }
  })
}

test "a catamaran has one waterplane, and may have ballast below its keels" with scenarios {
  float = shapes.cuboid(
    point(-1_000_000_000, 7_000_000, -3_000_000),
    point(-988_000_000, 8_000_000, -1_000_000),
  )
  text = to_obj(shapes.inside_out(float + shapes.moved(float, 0, 5_000_000, 0)))
  row = printed("""
     draft_m        volume_m3   displacement_t          center_x_m       center_y_m            kb_m       waterplane_m2       flotation_x_m       flotation_y_m               tpc_t               kmt_m               kml_m               gmt_m               gml_m              mct_tm
    0.500000  12.000000000000  12.000000000000   -994.000000000000  10.000000000000  0.250000000000     24.000000000000   -994.000000000000     10.000000000000      0.240000000000     12.916666666667     24.250000000000     13.166666666667     24.500000000000      0.245000000000
    """)
  with_program(() => {
    expect run_command("at - 0.5 --density 1 --places 12 --kg -0.25", input: text) == row
  })
}

test "a waterplane whose halves only cancel has no center, and leaves the KMs at KB"
    with scenarios {
  bow_tie = shapes.map_points(shapes.cube(0, 0, 3_000_000, 1_000_000), p => {
    if p.x == 0 { p } else { point(p.x, 1_000_000 - p.y, p.z) }
  })

  with_program(() => {
    result = run_command("at - 3.5 --waterplane --places 3", input: to_obj(barge() + bow_tie))
    expect result.stdout.lines()[1].words().list()[5..]
      == ["1.000", "0.000", "-", "-", "0.000", "1.000", "1.000"]
  })
}

test "the largest hull's numbers are printed whole, and push their row along" with scenarios {
  faces = shapes.tetrahedron(
    point(2_147_483_647, 2_147_483_647, 0),
    point(2_147_483_647, 7, 2_147_483_645),
    point(11, 2_147_483_647, 2_147_483_629),
    point(0, 0, 2_147_483_647),
  )

  row = printed("""
        draft_m                        volume_m3                   displacement_t                 center_x_m                 center_y_m                       kb_m               waterplane_m2               flotation_x_m               flotation_y_m                       tpc_t                       kmt_m                       kml_m                       gmt_m                       gml_m                      mct_tm
    2000.000001  1333333335.33333334445255372888  1366666668.71666667806386757210  1147.48364487018547918812  1147.48364766415322047773  1500.00000075000000000000  2000000.00200000001567883059    814.15031082691397225082    814.15031455220429397030  20500.00002050000016070801   1833.33333347389785482185   1833.33333533654301741632    333.33333347389785482185    333.33333533654301741632  2121345.88132027250950522573
    """)
  with_program(() => {
    expect run_command("at - 2000.000001 --places 20 --kg 1500", input: to_obj(faces)) == row
  })
}

// Checks the columns that --waterplane adds, for a hull whose lowest point is at `keel`.
fn expect_model_waterplane(line: Str, faces: [Face], keel: Int, density: Density, places: Places) {
  cells = line.words().list()
  draft = cells[0].replace(".", "").to_int() else panic("a draft is a number")
  plane = model.waterplane_at(faces, keel + draft)
  expect_cell(cells[6], plane.area, 12, places)
  expect_cell(cells[9], plane.area.mul(whole(density.units)), 20, places)
  if plane.center is some(center) {
    for axis, value in center { expect_cell(cells[7 + axis], value, 6, places) }
  } else {
    expect cells[7..9] == ["-", "-"]
  }

  if model.afloat(faces, keel, draft) is some(afloat) {
    expect_cell(cells[10], afloat.kmt, 6, places)
    expect_cell(cells[11], afloat.kml, 6, places)
  } else {
    expect cells[10..].all(cell => cell == "-")
  }
}

test "the waterplane's digits are the model's, in any order and place, facing in or out" (
  craft: Craft,
  shift: [Shift; 3],
  is_inward: Bool,
  grams_per_liter: u16,
  places: Places,
) with scenarios {
  faces = shapes.moved(craft.faces(), shift[0], shift[1], shift[2])
  text = to_obj(shuffled(faces, craft.seed, is_inward))
  density: Density = Density.units(1000 * Int(grams_per_liter) + 1)
  step = Meters.units(craft.scale.size)
  with_program(() => {
    options = "--step {step} --to {step * 7} --density {density} --places {places}"
    result = run_command("table - {options} --waterplane", input: text)
    lines = result.stdout.lines()
    expect result.exit_code == 0 and lines.size == 9 and not result.stderr.contains("stable")
    for line in lines[1..] {
      expect_model_waterplane(line, faces, shift[2], density, places)
    }
  })
}
