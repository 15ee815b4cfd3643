// Reading meshes: the formats, their line endings, and files that are damaged.
import server/scenarios { CommandResult, run_command, write_file }
import ../main { with_barge, with_program }
import ../support/boats { barge }
import ../support/output { refused }
import ../support/shapes { Face, in_each_format, point, to_obj }

fn barge_files() -> List<List<u8>> { in_each_format(barge(), :um) }

test "each format gives the same table" with scenarios {
  with_barge(() => {
    write_file("hull", each(barge_files()))
    expect run_command("table hull") == run_command("table barge.obj")
  })
}

test "a collapsed triangle or a byte-order mark changes no row" with scenarios {
  far = point(0, 0, -(1 << 50))
  text =
    each(to_obj(barge() + [[far, far, barge()[0][0]]]), "\u{feff}" + shapes.to_text_stl(barge()))
  with_barge(() => {
    expect run_command("table -", input: text) == run_command("table barge.obj")
  })
}

test "a file that isn't a mesh is refused" with scenarios {
  with_program(() => {
    expect run_command("check -", input: "") == refused("the mesh has no triangles")
    expect run_command("check -", input: "v 0 0 0\r\nv 0.5 0 0\r\n")
      == refused("line 2: a coordinate isn't a whole number of micrometers")
    expect run_command("check x")
      == CommandResult { exit_code: 2, stderr: "hull: \"x\": no such file or folder\n" }
  })
}

test "a damaged STL file is refused" with scenarios {
  binary = shapes.to_binary_stl(barge())
  text = shapes.to_text_stl(barge())
  var fractional = shapes.to_binary_stl(barge())
  fractional.store_le32(84 + 50 + 12, F32(0.25).bits())
  cases: List<(List<u8>, Str)> = [
    (copy binary[..83 + each(0, 1, 600)], "the STL file is cut short"),
    (binary + [0], "the STL file goes on after its last triangle"),
    (fractional, "triangle 2: a coordinate isn't a whole number of micrometers"),
    (copy text.cut_text("endsolid").0.bytes, "the STL file is cut short"),
    (
      text.replace("endloop", "vertex 1 1 1").into_bytes(),
      "line 8: a face doesn't have exactly three corners",
    ),
  ]
  with_program(() => {
    for (contents, message) in cases {
      write_file("hull", contents)
      expect run_command("check hull") == refused(message)
    }
  })
}

// Changes one byte of a sound file, or cuts the file there.
test "damaged input is measured or refused, and never panics" (position: u16, new_byte: u8?)
    with scenarios {
  with_program(() => {
    for original in barge_files() {
      var contents = copy original
      index = Int(position) % contents.size
      if new_byte is some(byte) { contents[index] = byte } else { contents.truncate(index) }
      write_file("hull", contents)
      result = run_command("at hull 1")
      expect result is CommandResult { exit_code: 0, stderr: "", .. }
        | CommandResult { exit_code: 1, stdout: "", .. }
    }
  })
}

fn twin_barge() -> List<Face> { shapes.moved(barge(), 0, 9_000_000, 0) }

test "a second hull is measured though its lines end with CR alone" with scenarios {
  text = each(
    to_obj(barge()) + to_obj(twin_barge()).replace("\n", "\r"),
    shapes.to_text_stl(twin_barge()).replace("\n", "\r") + shapes.to_text_stl(barge()),
  )

  with_program(() => {
    expect run_command("at - 1", input: text)
      == run_command("at - 1", input: to_obj(barge() + twin_barge()))
  })
}

test "a second hull with each facet on one line is refused, and not left out" with scenarios {
  text = shapes.to_text_stl(barge())
    + shapes.to_text_stl(twin_barge()).replace("\n   ", "").replace("\n  endfacet", " endfacet")
  with_program(() => {
    expect run_command("at - 1", input: text)
      == refused("line 88: each statement needs a line of its own")
  })
}

test "a second hull on the line of a normal is refused, and not left out" with scenarios {
  text = to_obj(barge())
    + "vn 0 0 1 v 0 6000000 0 v 2000000 6000000 0 v 0 8000000 0 v 0 6000000 2000000 "
    + "f -4 -2 -3 f -4 -3 -1 f -4 -1 -2 f -3 -2 -1\n"
  with_program(() => {
    expect run_command("at - 2", input: text)
      == refused("line 49: each statement needs a line of its own")
  })
}

table Gap | text: Str {
  lf      | "\n"
  cr_lf   | "\r\n"
  cr      | "\r"
  space   | " "
}

type Gaps = List<Gap> where 1 <= it.size <= 7

// Ends the lines of `text` with each of the gaps in turn.
fn laid_out(text: Str, gaps: Gaps) -> Text {
  var output = ""
  for index, line in text.lines() { output.add("{line}{gaps[index % gaps.size].text}") }
  output
}

test "however its lines end, a file is read in full, or refused for running them together" (
  first: Gaps,
  second: Gaps,
) with scenarios {
  files = [
    [to_obj(barge()), to_obj(twin_barge())],
    [shapes.to_text_stl(barge()), shapes.to_text_stl(twin_barge())],
  ]

  with_program(() => {
    for file in files {
      result = run_command("at - 1", input: laid_out(file[0], first) + laid_out(file[1], second))
      if result is CommandResult { exit_code: 1, stdout: "", .. } {
        expect first.has(:space) or second.has(:space)
      } else {
        expect result == run_command("at - 1", input: file[0] + file[1])
      }
    }
  })
}
