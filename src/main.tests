// These tests run the real main on a simulated machine, for each command's rows and exit codes.
// The other subjects each have a file in scenes/.
import server/scenarios { CommandResult, run_command, start_command, write_file }
import ./support/boats { barge, skiff }
import ./support/model { whole }
import ./support/output { expect_cell, printed, refused }
import ./support/shapes { Face, point, to_obj }

pub fn with_program(scene: fn()) { scenarios.run(main, autostart: false, scene) }

// The machine also has the barge, as barge.obj.
pub fn with_barge(scene: fn()) {
  scenarios.run(main, autostart: false, files: [("barge.obj", to_obj(barge()))], scene)
}

test "a closed mesh passes, from a file or a pipe" with scenarios {
  with_barge(() => {
    expect run_command("check barge.obj") == printed("the mesh is a sound hull")
    expect run_command("check -", input: to_obj(barge())) == printed("the mesh is a sound hull")
  })
}

test "one draft is measured" with scenarios {
  with_barge(() => {
    expect run_command("at barge.obj 1.5") == printed("""
       draft_m  volume_m3  displacement_t  center_x_m  center_y_m      kb_m
      1.500000  60.000000       61.500000    5.000000    0.000000  0.750000
      """)
    expect run_command("at barge.obj 99 --places 1 --density 0.9995") == printed("""
        draft_m  volume_m3  displacement_t  center_x_m  center_y_m  kb_m
      99.000000       80.0            80.0         5.0         0.0   1.0
      """)
  })
}

test "a center that's halfway between two digits is printed as the higher, even below zero"
    with scenarios {
  text = to_obj(shapes.cuboid(point(-3, -1, 0), point(0, 0, 1)))
  with_program(() => {
    expect run_command("at - 1 --places 0 --units m", input: text) == printed("""
       draft_m  volume_m3  displacement_t  center_x_m  center_y_m  kb_m
      1.000000          3               3          -1           0     1
      """)
  })
}

test "a table runs from the keel to the top" with scenarios {
  with_barge(() => {
    expect run_command("table barge.obj --step 0.75 --places 3") == printed("""
       draft_m  volume_m3  displacement_t  center_x_m  center_y_m   kb_m
      0.000000      0.000           0.000           -           -      -
      0.750000     30.000          30.750       5.000       0.000  0.375
      1.500000     60.000          61.500       5.000       0.000  0.750
      2.000000     80.000          82.000       5.000       0.000  1.000
      """)
    expect run_command("table barge.obj").stdout.lines().size == 22
  })
}

test "a table may have its own ends" with scenarios {
  with_barge(() => {
    expect run_command("table barge.obj --from 1.5 --to 1.5") == run_command("at barge.obj 1.5")
    expect run_command("table barge.obj --from 3") == run_command("at barge.obj 3")
    expect run_command("table barge.obj --to 9223372036854.775807").stdout.lines().size == 21
    expect run_command("table barge.obj --from 2 --to 1").exit_code == 2
    expect run_command("table barge.obj --step 0").exit_code == 2
  })
}

test "the draft is found for a load" with scenarios {
  with_barge(() => {
    expect run_command("draft barge.obj 61.5") == run_command("at barge.obj 1.5")
    expect run_command("draft barge.obj 61.500001") == run_command("at barge.obj 1.500001")
    expect run_command("draft barge.obj 0") == run_command("at barge.obj 0")
    expect run_command("draft barge.obj 60 --density 1")
      == run_command("at barge.obj 1.5 --density 1")
    expect run_command("draft barge.obj 9223372036854.775807") == refused(
      "the hull sinks under that load: it displaces about 82.000000 t when it's fully under"
    )
    expect run_command("draft barge.obj -1").exit_code == 2
  })
}

test "a load that just submerges the lower of two floats gets that float's depth" with scenarios {
  text = to_obj(shapes.cube(0, 0, 0, 1) + shapes.cube(0, 0, 5, 1))
  with_program(() => {
    expect run_command("draft - 1.025 --units m", input: text) == printed("""
       draft_m  volume_m3  displacement_t  center_x_m  center_y_m      kb_m
      1.000000   1.000000        1.025000    0.500000    0.500000  0.500000
      """)
  })
}

test "a hull sinks under a gram more than it displaces" with scenarios {
  with_program(() => {
    expect run_command("draft - 82.000001 --units m", input: to_obj(barge(), :m)) == refused(
      "the hull sinks under that load: it displaces about 82.000000 t when it's fully under"
    )
  })
}

test "the README's skiff floats at its draft" with scenarios {
  with_program(() => {
    write_file("skiff.obj", skiff)
    expect run_command("draft skiff.obj 1.2") == printed("""
       draft_m  volume_m3  displacement_t  center_x_m  center_y_m      kb_m
      0.363433   1.170738        1.200006    2.073309    0.000000  0.253888
      """)
  })
}

// Checks each printed cell against the model, for a hull whose lowest point is at `keel`.
fn expect_model_row(line: Str, faces: [Face], keel: Int, density: Density, places: Places) {
  cells = line.words().list()
  draft = cells[0].replace(".", "").to_int() else panic("a draft is a number")
  solid = model.solid_below(faces, keel + draft)
  expect_cell(cells[1], solid.volume, 18, places)
  expect_cell(cells[2], solid.volume.mul(whole(density.units)), 24, places)
  if solid.volume == whole(0) {
    expect cells[3..] == ["-", "-", "-"]
    return
  }

  for axis, zero in [0, 0, keel] {
    expect_cell(cells[3 + axis], solid.moments[axis].div(solid.volume).sub(whole(zero)), 6, places)
  }
}

test "each command prints the model's digits, for any options" (
  seed: u64,
  shift: [i32; 3],
  is_inward: Bool,
  grams_per_liter: u16,
  places: Places,
) with scenarios {
  faces = shapes.moved(shapes.lumpy_hull(seed, 2_000_000), shift[0], shift[1], shift[2])
  text = to_obj(if is_inward { shapes.inside_out(faces) } else { faces })
  density: Density = Density.units(1000 * Int(grams_per_liter) + 1)
  with_program(() => {
    for command in ["table - --step 1.700001", "at - 1.234567", "draft - {density}"] {
      result = run_command("{command} --density {density} --places {places}", input: text)
      lines = result.stdout.lines()
      expect result.exit_code == 0 and lines.size >= 2
      for line in lines[1..] { expect_model_row(line, faces, shift[2], density, places) }
    }
  })
}

test "a number that's out of range is a wrong option" with scenarios {
  options = each("-1", "0.0000001", "deep", "1 --density 0", "1 --places -1", "1 --places 101")
  with_barge(() => {
    expect run_command("at barge.obj {options}") is CommandResult { exit_code: 2, stdout: "", .. }
  })
}

test "each command exits with 3 if nobody is reading its output" with scenarios {
  command = each("check -", "table -", "at - 1", "draft - 1")
  with_program(() => {
    process = start_command(command)
    process.close_output()
    process.type_text(to_obj(barge()))
    process.close_input()
    expect process.wait_for_exit(10s) == 3
    expect process.stderr().starts_with("hull: the output is incomplete")
  })
}
