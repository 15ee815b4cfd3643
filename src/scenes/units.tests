// Meshes in millimeters and meters, and the points that messages name in them.
import server/scenarios { CommandResult, run_command, write_file }
import ../gauge { Meters }
import ../main { with_barge, with_program }
import ../support/boats { Craft, Shift, barge, deep_barge, pontoon, post, skiff, skiff_faces }
import ../support/output { Places, printed, refused, unstable_at }
import ../support/shapes { in_each_format, point, to_obj }
import ../units { Unit }

const metric_skiff: [u8] = embed "../../examples/skiff_m.obj"

test "the skiff in meters has the skiff's table" with scenarios {
  with_program(() => {
    write_file("skiff_m.obj", metric_skiff)
    expect run_command("table skiff_m.obj --units m --step 0.25") == printed("""
       draft_m  volume_m3  displacement_t  center_x_m  center_y_m      kb_m
      0.000000   0.000000        0.000000           -           -         -
      0.250000   0.503087        0.515664    2.138490    0.000000  0.181630
      0.500000   2.076208        2.128113    2.097331    0.000000  0.331965
      0.750000   3.965576        4.064716    2.184898    0.000000  0.473069
      1.000000   5.591650        5.731441    2.316741    0.000000  0.582588
      1.100000   5.626667        5.767333    2.334308    0.000000  0.585341
      """)
  })
}

test "the units are never guessed" with scenarios {
  with_program(() => {
    expect run_command("check -", input: metric_skiff.utf8_lossy())
      == refused("line 3: a coordinate isn't a whole number of micrometers")
    expect run_command("draft - 1.2", input: to_obj(barge(), :mm)) == refused(
      "the hull sinks under that load: it displaces about 0.000000 t when it's fully under"
    )
  })
}

test "loads, --kg and --length keep their units" with scenarios {
  text = shapes.to_text_stl(shapes.moved(skiff_faces(), -1_250_500, 125, -300_250), :mm)
  row = printed("""
     draft_m  volume_m3  displacement_t  center_x_m  center_y_m      kb_m  waterplane_m2  flotation_x_m  flotation_y_m         tpc_t         kmt_m         kml_m         gmt_m         gml_m        mct_tm
    0.363433   1.170738        1.200006    0.822809    0.000125  0.253888       6.276411       0.814150       0.000125      0.064333      1.295663      7.523235      0.695663      6.923235      0.015105
    """)
  with_program(() => {
    expect run_command("draft - 1.2 --kg 0.6 --length 5.5 --units mm", input: text) == row
  })
}

test "a hull in whole meters is exactly neutral" with scenarios {
  text = to_obj(deep_barge(), :m).replace(".000000", "")
  row = printed("""
     draft_m  volume_m3  displacement_t  center_x_m  center_y_m      kb_m  waterplane_m2  flotation_x_m  flotation_y_m         tpc_t         kmt_m         kml_m         gmt_m         gml_m        mct_tm
    1.000000  72.000000       73.800000    6.000000    3.000000  0.500000      72.000000       6.000000       3.000000      0.738000      3.500000     12.500000      0.000000      9.000000      0.553500
    """)
  with_program(() => {
    expect run_command("at - 1 --kg 3.5 --units m", input: text)
      == CommandResult { ..row, stderr: unstable_at(1) }
  })
}

test "each command reads each format in each unit" with scenarios {
  unit = each(Unit.all)

  // A float holds a 64th of a meter exactly in all three.
  faces = shapes.moved(pontoon() + post(), -15_625, 31_250, -46_875)
  with_program(() => {
    for command in ["table hull --from 0.5 --to 2 --step 0.7", "at hull 2 --kg 9", "draft hull 9"] {
      write_file("hull", to_obj(faces))
      expected = run_command(command)
      expect expected.exit_code == 0
      for contents in in_each_format(faces, unit) {
        write_file("hull", contents)
        expect run_command("{command} --units {unit.name}") == expected
      }
    }
  })
}

test "a hull gets the same rows, warnings and exit code in any unit" (
  craft: Craft,
  shift: [Shift; 3],
  kg: Meters,
  places: Places,
) with scenarios {
  faces = shapes.moved(craft.faces(), shift[0], shift[1], shift[2])
  step = Meters.units(craft.scale.size)
  with_program(() => {
    for command in ["table - --step {step} --kg {kg}", "draft - 20"] {
      expected = run_command("{command} --places {places}", input: to_obj(faces))
      for unit in Unit.all {
        for text in [to_obj(faces, unit), shapes.to_text_stl(faces, unit)] {
          expect run_command("{command} --places {places} --units {unit.name}", input: text)
            == expected
        }
      }
    }
  })
}

test "a coordinate in meters with a seventh decimal place isn't rounded" with scenarios {
  text = to_obj(barge(), :m).replace("10.000000", "10.0000001")
  with_program(() => {
    expect run_command("check - --units m", input: text)
      == refused("line 2: a coordinate isn't a whole number of micrometers")
  })
}

test "a binary STL's floats aren't rounded to micrometers" with scenarios {
  with_program(() => {
    write_file("skiff.obj", skiff)
    write_file("mm.stl", shapes.to_binary_stl(skiff_faces(), :mm))
    write_file("m.stl", shapes.to_binary_stl(skiff_faces(), :m))
    expect run_command("table mm.stl --units mm") == run_command("table skiff.obj")
    expect run_command("table m.stl --units m")
      == refused("triangle 1: a coordinate isn't a whole number of micrometers")
  })
}

test "the limit on a hull's span is the same length in any unit" with scenarios {
  unit = each(Unit.all)
  longest = to_obj(shapes.cuboid(point(0, 0, 0), point(2_147_483_647, 1, 1)), unit)
  too_long = to_obj(shapes.cuboid(point(0, 0, 0), point(2_147_483_648, 1, 1)), unit)
  with_program(() => {
    expect run_command("check - --units {unit.name}", input: longest)
      == printed("the mesh is a sound hull")
    expect run_command("check - --units {unit.name}", input: too_long)
      == refused("the mesh spans more than 2147.483647 m")
  })
}

test "a unit other than um, mm or m is a wrong option" with scenarios {
  command = each("check barge.obj", "table barge.obj", "at barge.obj 1", "draft barge.obj 1")
  with_barge(() => {
    for option in ["--units ft", "--units cm", "--units M", "--units 1", "--units=", "--units"] {
      result = run_command("{command} {option}")
      expect result is CommandResult { exit_code: 2, stdout: "", .. }
      expect result.stderr.lines()[0].contains("--units")
    }
  })
}

test "faulty edges are named in the file's units, whatever --places is" with scenarios {
  command = each("check -", "table - --places 0", "at - 1 --places 20", "draft - 1")
  open = skiff_faces()[..17]
  with_program(() => {
    expect run_command("{command} --units m", input: to_obj(open, :m)) == refused("""
      the mesh has 3 faulty edges:
        open edge (3.5, 0, 0) to (3.5, -0.8, 0.25), in triangle 13
        open edge (3.5, 0, 0) to (6, 0, 1.1), in triangle 14
        open edge (3.5, -0.8, 0.25) to (6, 0, 1.1), in triangle 17
      """)
    expect run_command("{command} --units mm", input: to_obj(open, :mm)) == refused("""
      the mesh has 3 faulty edges:
        open edge (3500, 0, 0) to (3500, -800, 250), in triangle 13
        open edge (3500, 0, 0) to (6000, 0, 1100), in triangle 14
        open edge (3500, -800, 250) to (6000, 0, 1100), in triangle 17
      """)
  })
}

test "a part's box is in the file's units, and its volume in m3" with scenarios {
  tank = shapes.cuboid(point(1_000_500, -250, 500_001), point(2_000_500, 999_750, 1_000_001))
  with_program(() => {
    for contents in [to_obj(barge() + tank, :mm), shapes.to_text_stl(barge() + tank, :mm)] {
      expect run_command("check - --units mm --places 2", input: contents) == printed("""
        the mesh is closed, but 2 parts may overlap:
          part with triangle 1: 80.00 m3, from (0, -2000, 0) to (10000, 2000, 2000)
          part with triangle 13: 0.50 m3, from (1000.5, -0.25, 500.001) to (2000.5, 999.75, 1000.001)
        """)
    }
  })
}

test "each format names a point alike" with scenarios {
  faces = shapes.moved(pontoon() + post(), -15_625, 31_250, -46_875)
  with_program(() => {
    write_file("hull", each(in_each_format(faces, :m)))
    expect run_command("check hull --units m --places 0") == printed("""
      the mesh is closed, but 2 parts may overlap:
        part with triangle 1: 80 m3, from (-0.015625, 0.03125, -0.046875) to (9.984375, 4.03125, 1.953125)
        part with triangle 13: 2 m3, from (0.984375, 1.03125, -1.046875) to (1.984375, 2.03125, 0.953125)
      """)
  })
}

test "a fold's heights are in the file's units" with scenarios {
  with_program(() => {
    expect run_command(
      "check - --units mm",
      input: to_obj(shapes.moved(shapes.dented_cube(-20), 0, 0, 5), :mm),
    )
      == refused(
        "the mesh passes through itself, and is inside out between z = -0.015 and z = 0.005"
      )
  })
}
