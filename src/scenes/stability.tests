// The columns that --kg adds, and the warning about a hull that isn't stable.
import server/scenarios { CommandResult, run_command, write_file }
import ../gauge { Density, Length, Meters }
import ../main { with_barge, with_program }
import ../support/boats { Craft, Shift, deep_barge, pontoon, post, skiff }
import ../support/model { whole }
import ../support/output { Places, expect_cell, overlap_warning, printed, unstable_at }
import ../support/shapes { Face, point, shuffled, to_obj }

test "the README's skiff has its stability at the draft that's found" with scenarios {
  row = printed("""
     draft_m  volume_m3  displacement_t  center_x_m  center_y_m      kb_m  waterplane_m2  flotation_x_m  flotation_y_m         tpc_t         kmt_m         kml_m         gmt_m         gml_m        mct_tm
    0.363433   1.170738        1.200006    2.073309    0.000000  0.253888       6.276411       2.064650       0.000000      0.064333      1.295663      7.523235      0.695663      6.923235      0.015105
    """)
  with_program(() => {
    write_file("skiff.obj", skiff)
    expect run_command("draft skiff.obj 1.2 --kg 0.6 --length 5.5") == row
  })
}

test "the GMs and the moment to trim are the model's, for any loading" (
  craft: Craft,
  shift: [Shift; 3],
  is_inward: Bool,
  kg: Meters,
  length: Length?,
  density: Density,
  places: Places,
) with scenarios {
  faces = craft.faces()
  text = to_obj(shuffled(shapes.moved(faces, shift[0], shift[1], shift[2]), craft.seed, is_inward))
  xs = faces.flat_map(face => face.map(corner => corner.x)).sorted()
  span = whole(length?.units else (xs[xs.size - 1] - xs[0]))
  step = Meters.units(craft.scale.size)
  options = "--step {step} --to {step * 7} --density {density} --places {places} --kg {kg}"
    + if length is some(meters) { " --length {meters}" } else { "" }
  with_program(() => {
    lines = run_command("table - {options}", input: text).stdout.lines()
    expect lines.size == 9
    for index, line in lines[1..] {
      cells = line.words().list()
      afloat = model.afloat(faces, 0, index * step.units) else {
        expect cells[12..] == ["-", "-", "-"]
        continue
      }

      gml = afloat.kml.sub(whole(kg.units))
      expect_cell(cells[12], afloat.kmt.sub(whole(kg.units)), 6, places)
      expect_cell(cells[13], gml, 6, places)
      expect_cell(cells[14], afloat.volume.mul(whole(density.units)).mul(gml).div(span), 26, places)
    }
  })
}

test "a stability option that's out of range or out of place is named" with scenarios {
  cases = [
    ("at barge.obj 1 --waterplane --length 10", "--kg"),
    ("table barge.obj --length 10", "--kg"),
    ("at barge.obj 1 --kg 0.0000001", "--kg"),
    ("at barge.obj 1 --kg 1 --length 0", "--length"),
    ("at barge.obj 1 --kg 1 --length -1", "--length"),
    ("at barge.obj 1 --kg 1 --length 1.0000001", "--length"),
    ("check barge.obj --kg 1", "--kg"),
    ("check barge.obj --waterplane", "--waterplane"),
  ]
  with_barge(() => {
    for (command, option) in cases {
      result = run_command(command)
      expect result is CommandResult { exit_code: 2, stdout: "", .. }
      expect result.stderr.lines()[0].contains(option)
    }
  })
}

test "the first row that isn't stable is named, though it's only neutral" with scenarios {
  table = printed("""
     draft_m  volume_m3  displacement_t  center_x_m  center_y_m   kb_m  waterplane_m2  flotation_x_m  flotation_y_m      tpc_t      kmt_m      kml_m      gmt_m      gml_m     mct_tm
    0.000000      0.000           0.000           -           -      -          0.000              -              -      0.000          -          -          -          -          -
    0.500000     36.000          36.900       6.000       3.000  0.250         72.000          6.000          3.000      0.738      6.250     24.250      2.750     20.750      0.638
    1.000000     72.000          73.800       6.000       3.000  0.500         72.000          6.000          3.000      0.738      3.500     12.500      0.000      9.000      0.554
    1.500000    108.000         110.700       6.000       3.000  0.750         72.000          6.000          3.000      0.738      2.750      8.750     -0.750      5.250      0.484
    2.000000    144.000         147.600       6.000       3.000  1.000         72.000          6.000          3.000      0.738      2.500      7.000     -1.000      3.500      0.431
    """)
  with_program(() => {
    expect run_command("table - --step 0.5 --to 2 --places 3 --kg 3.5", input: to_obj(deep_barge()))
      == CommandResult {
        ..table,
        stderr: "hull: warning: not stable upright, first at a draft of 1.000000 m\n",
      }
  })
}

test "a long table warns once, though it's stable at both ends" with scenarios {
  with_program(() => {
    // KMt is 2.5 m at drafts of 2 m and 3 m, which are in the second and third batches of rows.
    result =
      run_command("table - --from 0.9 --to 3.1 --step 0.001 --kg 2.5", input: to_obj(deep_barge()))
    expect result.exit_code == 0 and result.stderr == unstable_at(2)
  })
}

// This is 10 m long, and its length runs 4 along x for each 3 along y.
fn slanted_barge(width: Int) -> List<Face> {
  shapes.map_points(shapes.cuboid(point(0, 0, 0), point(10_000_000, width, 2_000_000)), p => {
    point((4 * p.x - 3 * p.y) / 5, (3 * p.x + 4 * p.y) / 5, p.z)
  })
}

test "a hull that would roll about a slanted axis is warned of" with scenarios {
  row = printed("""
     draft_m  volume_m3  displacement_t  center_x_m  center_y_m      kb_m  waterplane_m2  flotation_x_m  flotation_y_m         tpc_t         kmt_m         kml_m         gmt_m         gml_m        mct_tm
    1.000000  20.000000       20.500000    3.400000    3.800000  0.500000      20.000000       3.400000       3.800000      0.205000      3.713333      5.953333      2.713333      4.953333      0.110373
    """)
  with_program(() => {
    expect run_command("at - 1 --kg 1", input: to_obj(slanted_barge(2_000_000)))
      == CommandResult { ..row, stderr: unstable_at(1) }
  })
}

test "a hull that's neutral about a slanted axis isn't stable, and a micrometer settles it"
    with scenarios {
  // About its own length, KM is 1.25 m at this draft.
  command = each("at - 1.5", "draft - 46.125", "table - --from 1.5 --to 1.5")
  places = each(0, 100)
  text = to_obj(slanted_barge(3_000_000))
  with_program(() => {
    expect run_command("{command} --places {places} --kg 1.25", input: text).stderr
      == unstable_at(1.5)
    expect run_command("{command} --places {places} --kg 1.249999", input: text).stderr == ""
  })
}

test "a neutral hull is told from fractions that only add up exactly" with scenarios {
  // Leaning the deep barge leaves its KMs as they were, and its sides then give them in sevenths.
  faces = shapes.map_points(
    shapes.cuboid(point(0, 0, 0), point(12_000_000, 6_000_000, 7_000_000)),
    p => {
      if p.z == 0 { p } else { point(p.x + 5, p.y + 3, p.z) }
    },
  )

  with_program(() => {
    expect run_command("at - 1 --kg 3.5", input: to_obj(faces)).stderr == unstable_at(1)
    expect run_command("at - 1 --kg 3.499999", input: to_obj(faces)).stderr == ""
  })
}

test "a submerged hull is stable only if KG is below KB, and a dry one isn't judged"
    with scenarios {
  with_barge(() => {
    expect run_command("at barge.obj 2 --kg 1").stderr == ""
    expect run_command("at barge.obj 2.000001 --kg 1").stderr == unstable_at(2.000001)
    expect run_command("at barge.obj 9 --kg 0.999999").stderr == ""
    expect run_command("at barge.obj 0 --kg 99").stderr == ""
  })
}

test "parts that may overlap are warned of first, and a hull that sinks isn't judged"
    with scenarios {
  with_barge(() => {
    expect run_command("at - 2 --kg 9", input: to_obj(pontoon() + post())).stderr
      == overlap_warning(2) + unstable_at(2)
    expect run_command("draft barge.obj 83 --kg 9") == run_command("draft barge.obj 83")
  })
}

// Returns the least KG, in micrometers, that the model finds isn't stable.
fn tipping_kg(afloat: model.Afloat) -> Int {
  var stable = -(1 << 50), unstable = 1 << 50
  while unstable - stable > 1 {
    middle = (stable + unstable) / 2
    if afloat.is_stable(middle) { stable = middle } else { unstable = middle }
  }

  unstable
}

test "the stability warning is the model's, on either side of the closest call" (
  craft: Craft,
  shift: [Shift; 3],
  is_inward: Bool,
  chosen: u8,
  places: Places,
) with scenarios {
  faces = craft.faces()
  text = to_obj(shuffled(shapes.moved(faces, shift[0], shift[1], shift[2]), craft.seed, is_inward))
  step = Meters.units(craft.scale.size)
  rows = List
    .filled_by(5, index => step * index)
    .filter_map(draft => (draft, try model.afloat(faces, 0, draft.units)))
  limit = tipping_kg(rows[Int(chosen) % rows.size].1)
  with_program(() => {
    for kg in [limit - 1, limit] {
      options = "--step {step} --to {step * 4} --places {places} --kg {Meters.units(kg)}"
      result = run_command("table - {options}", input: text)
      first = rows.first_where(((_, afloat)) => not afloat.is_stable(kg))
      expect result.exit_code == 0
      expect result.stderr.trim_prefix(overlap_warning(2))
        == if first is some((draft, _)) { unstable_at(draft) } else { "" }
    }
  })
}
