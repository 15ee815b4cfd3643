// These tests run the real main on a simulated machine.
import big
import random
import server/scenarios { CommandResult, run_command, start_command, write_file }
import ./mesh { Point }
import ./support/model { Exact, whole }
import ./obj
import ./support/shapes { Face, edges_of, point, shuffled, to_obj }

// This is 10 m long, 4 m wide and 2 m deep.
fn barge() -> List<Face> {
  shapes.cuboid(point(0, -2_000_000, 0), point(10_000_000, 2_000_000, 2_000_000))
}

fn with_program(scene: fn()) { scenarios.run(main, autostart: false, scene) }

// The machine also has the barge, as barge.obj.
fn with_barge(scene: fn()) {
  scenarios.run(main, autostart: false, files: [("barge.obj", to_obj(barge()))], scene)
}

fn printed(text: Str) -> CommandResult { CommandResult { stdout: "{text}\n" } }

fn refused(message: Str) -> CommandResult {
  CommandResult { exit_code: 1, stderr: "hull: {message}\n" }
}

test "a closed mesh passes, from a file or a pipe" with scenarios {
  with_barge(() => {
    expect run_command("check barge.obj") == printed("the mesh is a sound hull")
    expect run_command("check -", input: to_obj(barge())) == printed("the mesh is a sound hull")
  })
}

test "faulty edges are named" with scenarios {
  var faces = shapes.cube(0, 0, 0, 5)
  faces[0] = shapes.flipped(faces[0])
  _ = faces.pop()
  message = """
    the mesh has 6 faulty edges:
      inconsistent facing at edge (0, 0, 0) to (5, 0, 0), in triangles 1, 3
      inconsistent facing at edge (0, 0, 0) to (5, 5, 0), in triangles 1, 2
      inconsistent facing at edge (5, 0, 0) to (5, 5, 0), in triangles 1, 5
      open edge (0, 0, 5) to (5, 5, 5), in triangle 11
      open edge (0, 0, 5) to (0, 5, 5), in triangle 10
      open edge (5, 5, 5) to (0, 5, 5), in triangle 8
    """
  with_program(() => {
    expect run_command("check -", input: to_obj(faces)) == refused(message)
  })
}

test "a file that isn't a mesh is refused" with scenarios {
  with_program(() => {
    expect run_command("check -", input: "") == refused("the mesh has no triangles")
    expect run_command("check -", input: "v 0 0 0\r\nv 0.5 0 0\r\n")
      == refused("line 2: a coordinate isn't a whole number of micrometers")
    expect run_command("check x")
      == CommandResult { exit_code: 2, stderr: "hull: \"x\": no such file or folder\n" }
  })
}

test "one draft is measured" with scenarios {
  with_barge(() => {
    expect run_command("at barge.obj 1.5") == printed("""
       draft_m  volume_m3  displacement_t  center_x_m  center_y_m      kb_m
      1.500000  60.000000       61.500000    5.000000    0.000000  0.750000
      """)
    expect run_command("at barge.obj 99 --places 1 --density 0.9995") == printed("""
        draft_m  volume_m3  displacement_t  center_x_m  center_y_m  kb_m
      99.000000       80.0            80.0         5.0         0.0   1.0
      """)
  })
}

test "a number that's out of range is a wrong option" with scenarios {
  options = each("-1", "0.0000001", "deep", "1 --density 0", "1 --places -1", "1 --places 101")
  with_barge(() => {
    expect run_command("at barge.obj {options}") is CommandResult { exit_code: 2, stdout: "", .. }
  })
}

test "a table runs from the keel to the top" with scenarios {
  with_barge(() => {
    expect run_command("table barge.obj --step 0.75 --places 3") == printed("""
       draft_m  volume_m3  displacement_t  center_x_m  center_y_m   kb_m
      0.000000      0.000           0.000           -           -      -
      0.750000     30.000          30.750       5.000       0.000  0.375
      1.500000     60.000          61.500       5.000       0.000  0.750
      2.000000     80.000          82.000       5.000       0.000  1.000
      """)
    expect run_command("table barge.obj").stdout.lines().size == 22
  })
}

test "a table may have its own ends" with scenarios {
  with_barge(() => {
    expect run_command("table barge.obj --from 1.5 --to 1.5") == run_command("at barge.obj 1.5")
    expect run_command("table barge.obj --from 3") == run_command("at barge.obj 3")
    expect run_command("table barge.obj --to 9223372036854.775807").stdout.lines().size == 21
    expect run_command("table barge.obj --from 2 --to 1").exit_code == 2
    expect run_command("table barge.obj --step 0").exit_code == 2
  })
}

test "the draft is found for a load" with scenarios {
  with_barge(() => {
    expect run_command("draft barge.obj 61.5") == run_command("at barge.obj 1.5")
    expect run_command("draft barge.obj 61.500001") == run_command("at barge.obj 1.500001")
    expect run_command("draft barge.obj 0") == run_command("at barge.obj 0")
    expect run_command("draft barge.obj 60 --density 1")
      == run_command("at barge.obj 1.5 --density 1")
    expect run_command("draft barge.obj 9223372036854.775807") == refused(
      "the hull sinks under that load: it displaces about 82.000000 t when it's fully under"
    )
    expect run_command("draft barge.obj -1").exit_code == 2
  })
}

// Checks each printed cell against the model, for a hull whose lowest point is at `keel`.
fn expect_model_row(line: Str, faces: [Face], keel: Int, density: Density, places: Places) {
  cells = line.words().list()
  draft = cells[0].replace(".", "").to_int() else panic("a draft is a number")
  solid = model.solid_below(faces, keel + draft)
  expect_cell(cells[1], solid.volume, 18, places)
  expect_cell(cells[2], solid.volume.mul(whole(density.units)), 24, places)
  if solid.volume == whole(0) {
    expect cells[3..] == ["-", "-", "-"]
    return
  }

  for axis, zero in [0, 0, keel] {
    expect_cell(cells[3 + axis], solid.moments[axis].div(solid.volume).sub(whole(zero)), 6, places)
  }
}

fn expect_cell(cell: Str, value: Exact, shift: Size, places: Places) {
  expect cell.cut('.').1?.size == if places == 0 { none } else { places }
  expect big.Integer.parse_decimal(cell.replace(".", "")) == model.digits(value, shift, places)
}

test "each command prints the model's digits, for any options" (
  seed: u64,
  shift: [i32; 3],
  is_inward: Bool,
  grams_per_liter: u16,
  places: Places,
) with scenarios {
  faces = shapes.moved(shapes.lumpy_hull(seed, 2_000_000), shift[0], shift[1], shift[2])
  text = to_obj(if is_inward { shapes.inside_out(faces) } else { faces })
  density: Density = Density.units(1000 * Int(grams_per_liter) + 1)
  with_program(() => {
    for command in ["table - --step 1.700001", "at - 1.234567", "draft - {density}"] {
      result = run_command("{command} --density {density} --places {places}", input: text)
      lines = result.stdout.lines()
      expect result.exit_code == 0 and lines.size >= 2
      for line in lines[1..] { expect_model_row(line, faces, shift[2], density, places) }
    }
  })
}

test "doubled and inside-out parts are named, and no command measures them" with scenarios {
  command = each("check -", "table -", "at - 1", "draft - 1")
  bulb = shapes.tetrahedron(point(0, 0, -9), point(4, 0, -9), point(0, 4, -9), point(0, 0, -5))
  with_program(() => {
    expect run_command(command, input: to_obj(barge() + shapes.inside_out(bulb))) == refused("""
      the mesh has 1 faulty edge:
        inside-out part with edge (0, 0, -9) to (4, 0, -9), in triangle 13
      """)
    expect run_command(command, input: to_obj(bulb + bulb + barge())) == refused("""
      the mesh has 6 faulty edges:
        doubled or inside-out part at edge (0, 0, -9) to (0, 4, -9), in triangles 1, 4, 5, 8
        doubled or inside-out part at edge (0, 0, -9) to (4, 0, -9), in triangles 1, 2, 5, 6
        doubled or inside-out part at edge (0, 0, -9) to (0, 0, -5), in triangles 2, 4, 6, 8
        doubled or inside-out part at edge (0, 4, -9) to (4, 0, -9), in triangles 1, 3, 5, 7
        doubled or inside-out part at edge (0, 4, -9) to (0, 0, -5), in triangles 3, 4, 7, 8
        doubled or inside-out part at edge (4, 0, -9) to (0, 0, -5), in triangles 2, 3, 6, 7
      """)
  })
}

test "a sheet and a folded hull are refused, each with its reason" with scenarios {
  sheet = barge()[0]
  with_program(() => {
    expect run_command("check -", input: to_obj(shapes.two_sided([sheet])))
      == refused("the mesh encloses no volume")
    expect run_command("check -", input: to_obj(shapes.dented_cube(-20)))
      == refused("the mesh passes through itself, and is inside out between z = -20 and z = 0")
  })
}

test "a collapsed triangle or a byte-order mark changes no row" with scenarios {
  far = point(0, 0, -(1 << 50))
  text =
    each(to_obj(barge() + [[far, far, barge()[0][0]]]), "\u{feff}" + shapes.to_text_stl(barge()))
  with_barge(() => {
    expect run_command("table -", input: text) == run_command("table barge.obj")
  })
}

test "no command measures an open mesh" with scenarios {
  command = each("table -", "at - 1", "draft - 1")
  with_program(() => {
    expect run_command(command, input: to_obj(barge()[1..]))
      is CommandResult { exit_code: 1, stdout: "", .. }
  })
}

test "each command exits with 3 if nobody is reading its output" with scenarios {
  command = each("check -", "table -", "at - 1", "draft - 1")
  with_program(() => {
    process = start_command(command)
    process.close_output()
    process.type_text(to_obj(barge()))
    process.close_input()
    expect process.wait_for_exit(10s) == 3
    expect process.stderr().starts_with("hull: the output is incomplete")
  })
}

fn in_each_format(faces: [Face], unit: Unit) -> List<List<u8>> {
  [
    to_obj(faces, unit).into_bytes(),
    shapes.to_text_stl(faces, unit).into_bytes(),
    shapes.to_binary_stl(faces, unit),
  ]
}

fn barge_files() -> List<List<u8>> { in_each_format(barge(), :um) }

test "each format gives the same table" with scenarios {
  with_barge(() => {
    write_file("hull", each(barge_files()))
    expect run_command("table hull") == run_command("table barge.obj")
  })
}

fn twin_barge() -> List<Face> { shapes.moved(barge(), 0, 9_000_000, 0) }

test "a second hull is measured though its lines end with CR alone" with scenarios {
  text = each(
    to_obj(barge()) + to_obj(twin_barge()).replace("\n", "\r"),
    shapes.to_text_stl(twin_barge()).replace("\n", "\r") + shapes.to_text_stl(barge()),
  )

  with_program(() => {
    expect run_command("at - 1", input: text)
      == run_command("at - 1", input: to_obj(barge() + twin_barge()))
  })
}

test "a second hull with each facet on one line is refused, and not left out" with scenarios {
  text = shapes.to_text_stl(barge())
    + shapes.to_text_stl(twin_barge()).replace("\n   ", "").replace("\n  endfacet", " endfacet")
  with_program(() => {
    expect run_command("at - 1", input: text)
      == refused("line 88: each statement needs a line of its own")
  })
}

test "a second hull on the line of a normal is refused, and not left out" with scenarios {
  text = to_obj(barge())
    + "vn 0 0 1 v 0 6000000 0 v 2000000 6000000 0 v 0 8000000 0 v 0 6000000 2000000 "
    + "f -4 -2 -3 f -4 -3 -1 f -4 -1 -2 f -3 -2 -1\n"
  with_program(() => {
    expect run_command("at - 2", input: text)
      == refused("line 49: each statement needs a line of its own")
  })
}

table Gap | text: Str {
  lf      | "\n"
  cr_lf   | "\r\n"
  cr      | "\r"
  space   | " "
}

type Gaps = List<Gap> where 1 <= it.size <= 7

// Ends the lines of `text` with each of the gaps in turn.
fn laid_out(text: Str, gaps: Gaps) -> Text {
  var output = ""
  for index, line in text.lines() { output.add("{line}{gaps[index % gaps.size].text}") }
  output
}

test "however its lines end, a file is read in full, or refused for running them together" (
  first: Gaps,
  second: Gaps,
) with scenarios {
  files = [
    [to_obj(barge()), to_obj(twin_barge())],
    [shapes.to_text_stl(barge()), shapes.to_text_stl(twin_barge())],
  ]

  with_program(() => {
    for file in files {
      result = run_command("at - 1", input: laid_out(file[0], first) + laid_out(file[1], second))
      if result is CommandResult { exit_code: 1, stdout: "", .. } {
        expect first.has(:space) or second.has(:space)
      } else {
        expect result == run_command("at - 1", input: file[0] + file[1])
      }
    }
  })
}

test "a damaged STL file is refused" with scenarios {
  binary = shapes.to_binary_stl(barge())
  text = shapes.to_text_stl(barge())
  var fractional = shapes.to_binary_stl(barge())
  fractional.store_le32(84 + 50 + 12, F32(0.25).bits())
  cases: List<(List<u8>, Str)> = [
    (copy binary[..83 + each(0, 1, 600)], "the STL file is cut short"),
    (binary + [0], "the STL file goes on after its last triangle"),
    (fractional, "triangle 2: a coordinate isn't a whole number of micrometers"),
    (copy text.cut_text("endsolid").0.bytes, "the STL file is cut short"),
    (
      text.replace("endloop", "vertex 1 1 1").into_bytes(),
      "line 8: a face doesn't have exactly three corners",
    ),
  ]
  with_program(() => {
    for (contents, message) in cases {
      write_file("hull", contents)
      expect run_command("check hull") == refused(message)
    }
  })
}

// Changes one byte of a sound file, or cuts the file there.
test "damaged input is measured or refused, and never panics" (position: u16, new_byte: u8?)
    with scenarios {
  with_program(() => {
    for original in barge_files() {
      var contents = copy original
      index = Int(position) % contents.size
      if new_byte is some(byte) { contents[index] = byte } else { contents.truncate(index) }
      write_file("hull", contents)
      result = run_command("at hull 1")
      expect result is CommandResult { exit_code: 0, stderr: "", .. }
        | CommandResult { exit_code: 1, stdout: "", .. }
    }
  })
}

const skiff: [u8] = embed "../examples/skiff.obj"

test "the README's skiff floats at its draft" with scenarios {
  with_program(() => {
    write_file("skiff.obj", skiff)
    expect run_command("draft skiff.obj 1.2") == printed("""
       draft_m  volume_m3  displacement_t  center_x_m  center_y_m      kb_m
      0.363433   1.170738        1.200006    2.073309    0.000000  0.253888
      """)
  })
}

fn warning(part_count: Int) -> Text {
  "hull: warning: {part_count} parts may overlap, and any space that they share counts twice "
    + "(see check)\n"
}

test "a tank inside the skiff is warned of" with scenarios {
  tank = shapes.cuboid(point(2_000_000, -300_000, 150_000), point(3_000_000, 300_000, 450_000))
  with_program(() => {
    write_file("skiff.obj", concat([skiff, to_obj(tank)]))
    result = run_command("draft skiff.obj 1.2")
    expect result.exit_code == 0 and result.stdout.lines()[1].starts_with("0.344673")
    expect result.stderr == warning(2)
    expect run_command("check skiff.obj") == printed("""
      the mesh is closed, but 2 parts may overlap:
        part with triangle 1: 5.626667 m3, from (0, -1000000, 0) to (6000000, 1000000, 1100000)
        part with triangle 19: 0.180000 m3, from (2000000, -300000, 150000) to (3000000, 300000, 450000)
      """)
  })
}

// This is the barge, with its starboard side at y = 0.
fn pontoon() -> List<Face> { shapes.moved(barge(), 0, 2_000_000, 0) }

fn keel(top: Int) -> List<Face> {
  shapes.cuboid(point(4_000_000, 1_000_000, -1_000_000), point(6_000_000, 2_000_000, top))
}

test "check lists a tank, and a keel that's pushed in by a hair" with scenarios {
  tank = shapes.cuboid(point(1_000_000, 1_000_000, 500_000), point(2_000_000, 2_000_000, 1_000_000))
  with_program(() => {
    expect run_command("check -", input: to_obj(pontoon() + tank)) == printed("""
      the mesh is closed, but 2 parts may overlap:
        part with triangle 1: 80.000000 m3, from (0, 0, 0) to (10000000, 4000000, 2000000)
        part with triangle 13: 0.500000 m3, from (1000000, 1000000, 500000) to (2000000, 2000000, 1000000)
      """)
    expect run_command("check -", input: to_obj(pontoon() + keel(1))) == printed("""
      the mesh is closed, but 2 parts may overlap:
        part with triangle 1: 80.000000 m3, from (0, 0, 0) to (10000000, 4000000, 2000000)
        part with triangle 13: 2.000002 m3, from (4000000, 1000000, -1000000) to (6000000, 2000000, 1)
      """)
  })
}

test "check lists only the parts that may overlap, with positive volumes" with scenarios {
  rudder = shapes.cuboid(point(9_000_000, -250_000, -500_000), point(9_250_000, 250_000, 500_000))
  faces = shapes.inside_out(shapes.cube(-5_000_000, 0, 0, 1_000_000) + barge() + rudder)
  with_program(() => {
    expect run_command("check - --places 2", input: to_obj(faces)) == printed("""
      the mesh is closed, but 2 parts may overlap:
        part with triangle 13: 80.00 m3, from (0, -2000000, 0) to (10000000, 2000000, 2000000)
        part with triangle 25: 0.13 m3, from (9000000, -250000, -500000) to (9250000, 250000, 500000)
      """)
  })
}

test "parts may overlap if only their boxes do" with scenarios {
  wedge = shapes.tetrahedron(
    point(0, 0, 0),
    point(3_000_000, 0, 0),
    point(0, 3_000_000, 0),
    point(0, 0, 3_000_000),
  )

  block = shapes.cube(2_000_000, 2_000_000, 2_000_000, 2_000_000)
  with_program(() => {
    expect run_command("check -", input: to_obj(wedge + block)) == printed("""
      the mesh is closed, but 2 parts may overlap:
        part with triangle 1: 4.500000 m3, from (0, 0, 0) to (3000000, 3000000, 3000000)
        part with triangle 5: 8.000000 m3, from (2000000, 2000000, 2000000) to (4000000, 4000000, 4000000)
      """)
  })
}

test "a keel that only touches, a second hull and a sail overlap nothing" with scenarios {
  sail: Face = [
    point(2_000_000, 1_000_000, 1_000_000),
    point(6_000_000, 2_000_000, 1_000_000),
    point(4_000_000, 3_000_000, 8_000_000),
  ]

  extra = each(keel(0) + shapes.moved(pontoon(), 0, 6_000_000, 0), shapes.two_sided([sail]))
  with_program(() => {
    expect run_command("check -", input: to_obj(pontoon() + extra))
      == printed("the mesh is a sound hull")
  })
}

fn post() -> List<Face> {
  shapes.cuboid(point(1_000_000, 1_000_000, -1_000_000), point(2_000_000, 2_000_000, 1_000_000))
}

test "parts that overlap still get their row, and a warning comes before a sinking" with scenarios {
  row = printed("""
     draft_m  volume_m3  displacement_t  center_x_m  center_y_m      kb_m
    3.000000  82.000000       84.050000    4.914634    1.987805  1.975610
    """)
  with_program(() => {
    write_file("hull.obj", to_obj(pontoon() + post()))
    for command in ["at hull.obj 3", "table hull.obj --from 3", "draft hull.obj 84.05"] {
      expect run_command(command) == CommandResult { ..row, stderr: warning(2) }
    }

    sinking = refused(
      "the hull sinks under that load: it displaces about 84.050000 t when it's fully under"
    )

    expect run_command("draft hull.obj 85")
      == CommandResult { ..sinking, stderr: warning(2) + sinking.stderr }
  })
}

test "a mesh that's refused gets no warning" with scenarios {
  command = each("check -", "table -", "at - 1", "draft - 1")
  with_program(() => {
    expect run_command(
      command,
      input: to_obj(shapes.dented_cube(-20) + shapes.cube(50, 50, 50, 10)),
    ) == refused("the mesh passes through itself, and is inside out between z = -20 and z = 0")
  })
}

// A shape that fills a box on a coarse grid, so that boxes often touch, nest or just miss.
data Piece { shape: Shape, low: [GridLine; 3], size: [GridSize; 3] }
type GridLine = Int where 0 <= it < 5
type GridSize = Int where 1 <= it <= 3

// A shape encloses this many sixths of its box.
table Shape | sixths: Int {
  block     | 6
  wedge     | 1
  sail      | 0
  sleeve    | 0
}

// The grid's lines are a meter apart, and its zero is at `shift`.
fn Piece.place(self, unit: Point, shift: [i32; 3]) -> Point {
  point(
    shift[0] + 1_000_000 * (@low[0] + unit.x * @size[0]),
    shift[1] + 1_000_000 * (@low[1] + unit.y * @size[1]),
    shift[2] + 1_000_000 * (@low[2] + unit.z * @size[2]),
  )
}

fn Piece.faces(self, shift: [i32; 3]) -> List<Face> {
  slope: Face = [point(1, 0, 0), point(0, 1, 0), point(0, 0, 1)]
  unit_faces: List<Face> = match @shape {
    :block => shapes.cube(0, 0, 0, 1)
    :wedge => shapes.tetrahedron(point(0, 0, 0), slope[0], slope[1], slope[2])
    :sail => shapes.two_sided([slope])
    :sleeve => shapes.sleeve(1)
  }

  unit_faces.map(face => shapes.map_corners(face, unit => @place(unit, shift)))
}

fn Piece.corners(self) -> Set<Point> { Set.of(@faces([0, 0, 0]).flat_map(face => copy face[..])) }

// The grid's cubes that are in the box of a piece that encloses anything.
fn Piece.cubes(self) -> Set<[Int; 3]> {
  [long, wide, high] = @size
  Set.of(List.filled_by(if @shape.sixths == 0 { 0 } else { long * wide * high }, i => {
    [@low[0] + i % long, @low[1] + i / long % wide, @low[2] + i / long / wide]
  }))
}

// Pieces with an edge in common could be one part, or be refused. shells.tests has those.
fn with_no_edge_in_common(pieces: [Piece]) -> List<Piece> {
  var kept = List<Piece>()
  for piece in pieces {
    if kept.all(other => other.corners().intersection(piece.corners()).size < 2) {
      kept.push(piece)
    }
  }

  kept
}

type Pieces = List<Piece> where 1 <= it.size <= 12

fn named(corner: Point) -> Text { "({corner.x}, {corner.y}, {corner.z})" }

test "every command tells of just the parts whose boxes share space, in any order and place" (
  drawn: Pieces,
  seed: u64,
  shift: [i32; 3],
  is_inward: Bool,
) with scenarios {
  pieces = with_no_edge_in_common([Piece { ..drawn[0], shape: :block }] + drawn[1..])
  var rng = random.new(seed), owned = List<(Int, Face)>(), lines = List<Text>(), seen = Set<Int>()
  for owner, piece in pieces { owned.extend(piece.faces(shift).map(face => (owner, face))) }
  rng.shuffle(edit owned)
  for index, (owner, _) in owned {
    piece = pieces[owner]
    if not seen.has(owner) and pieces.count(other => other.cubes().has_any(piece.cubes())) > 1 {
      volume = (piece.cubes().size * piece.shape.sixths + 3) / 6
      (low, high) = (piece.place(point(0, 0, 0), shift), piece.place(point(1, 1, 1), shift))
      lines.push(
        "\n  part with triangle {index + 1}: {volume} m3, from {named(low)} to {named(high)}"
      )
    }

    seen.add(owner)
  }

  text = to_obj(owned.map(((_, face)) => if is_inward { shapes.flipped(face) } else { face }))
  with_program(() => {
    expect run_command("check - --places 0", input: text)
      == if lines.is_empty() {
        printed("the mesh is a sound hull")
      } else {
        printed("the mesh is closed, but {lines.size} parts may overlap:{lines.join("")}")
      }

    for command in ["table - --step 9", "at - 1", "draft - 1"] {
      result = run_command(command, input: text)
      expect result.exit_code == 0
      expect result.stderr == if lines.is_empty() { "" } else { warning(lines.size) }
    }
  })
}

test "a twisted part whose halves cancel still encloses space, and is warned of" with scenarios {
  twisted = shapes.moved(shapes.twisted_cube(1_000_000), 1_000_000, 1_000_000, 500_000)
  with_program(() => {
    expect run_command("check -", input: to_obj(pontoon() + twisted)) == printed("""
      the mesh is closed, but 2 parts may overlap:
        part with triangle 1: 80.000000 m3, from (0, 0, 0) to (10000000, 4000000, 2000000)
        part with triangle 13: 0.000000 m3, from (1000000, 1000000, 500000) to (2000000, 2000000, 1500000)
      """)
    result = run_command("at - 1", input: to_obj(pontoon() + twisted))
    expect result.stdout.contains("40.250000") and result.stderr == warning(2)
  })
}

test "solids that share a face are one part, with one box and one volume" with scenarios {
  faces = shapes.cube(0, 0, 0, 2_000_000)
    + shapes.cube(2_000_000, 0, 0, 2_000_000)
    + shapes.cube(1_500_000, 500_000, 500_000, 1_000_000)
  with_program(() => {
    expect run_command("check - --places 0", input: to_obj(faces)) == printed("""
      the mesh is closed, but 2 parts may overlap:
        part with triangle 1: 16 m3, from (0, 0, 0) to (4000000, 2000000, 2000000)
        part with triangle 25: 1 m3, from (1500000, 500000, 500000) to (2500000, 1500000, 1500000)
      """)
  })
}

test "a barge has no waterplane at draft 0, all of it at its deck, and none above" with scenarios {
  table = printed("""
     draft_m  volume_m3  displacement_t  center_x_m  center_y_m      kb_m  waterplane_m2  flotation_x_m  flotation_y_m         tpc_t         kmt_m         kml_m
    0.000000   0.000000        0.000000           -           -         -       0.000000              -              -      0.000000             -             -
    1.000000  40.000000       41.000000    5.000000    2.000000  0.500000      40.000000       5.000000       2.000000      0.410000      1.833333      8.833333
    2.000000  80.000000       82.000000    5.000000    2.000000  1.000000      40.000000       5.000000       2.000000      0.410000      1.666667      5.166667
    3.000000  80.000000       82.000000    5.000000    2.000000  1.000000       0.000000              -              -      0.000000      1.000000      1.000000
    """)
  with_program(() => {
    expect run_command("table - --step 1 --to 3 --waterplane", input: to_obj(pontoon())) == table
  })
}

test "area counts twice where parts overlap, with the same warning" with scenarios {
  table = printed("""
     draft_m  volume_m3  displacement_t  center_x_m  center_y_m    kb_m  waterplane_m2  flotation_x_m  flotation_y_m       tpc_t       kmt_m       kml_m
    1.000000     1.0000          1.0250      1.5000      1.5000  0.5000         1.0000         1.5000         1.5000      0.0103      0.5833      0.5833
    2.000000    42.0000         43.0500      4.8333      1.9762  1.4762        41.0000         4.9146         1.9878      0.4203      2.7538      9.6992
    3.000000    82.0000         84.0500      4.9146      1.9878  1.9756        40.0000         5.0000         2.0000      0.4100      2.6260      6.0407
    """)
  with_program(() => {
    write_file("hull.obj", to_obj(pontoon() + post()))
    expect run_command("table hull.obj --from 1 --step 1 --places 4 --waterplane")
      == CommandResult { ..table, stderr: warning(2) }
  })
}

test "the README's skiff has its stability at the draft that's found" with scenarios {
  row = printed("""
     draft_m  volume_m3  displacement_t  center_x_m  center_y_m      kb_m  waterplane_m2  flotation_x_m  flotation_y_m         tpc_t         kmt_m         kml_m         gmt_m         gml_m        mct_tm
    0.363433   1.170738        1.200006    2.073309    0.000000  0.253888       6.276411       2.064650       0.000000      0.064333      1.295663      7.523235      0.695663      6.923235      0.015105
    """)
  with_program(() => {
    write_file("skiff.obj", skiff)
    expect run_command("draft skiff.obj 1.2 --kg 0.6 --length 5.5") == row
  })
}

test "a catamaran has one waterplane, and may have ballast below its keels" with scenarios {
  float = shapes.cuboid(
    point(-1_000_000_000, 7_000_000, -3_000_000),
    point(-988_000_000, 8_000_000, -1_000_000),
  )
  text = to_obj(shapes.inside_out(float + shapes.moved(float, 0, 5_000_000, 0)))
  row = printed("""
     draft_m        volume_m3   displacement_t          center_x_m       center_y_m            kb_m       waterplane_m2       flotation_x_m       flotation_y_m               tpc_t               kmt_m               kml_m               gmt_m               gml_m              mct_tm
    0.500000  12.000000000000  12.000000000000   -994.000000000000  10.000000000000  0.250000000000     24.000000000000   -994.000000000000     10.000000000000      0.240000000000     12.916666666667     24.250000000000     13.166666666667     24.500000000000      0.245000000000
    """)
  with_program(() => {
    expect run_command("at - 0.5 --density 1 --places 12 --kg -0.25", input: text) == row
  })
}

test "the largest hull's numbers are printed whole, and push their row along" with scenarios {
  faces = shapes.tetrahedron(
    point(2_147_483_647, 2_147_483_647, 0),
    point(2_147_483_647, 7, 2_147_483_645),
    point(11, 2_147_483_647, 2_147_483_629),
    point(0, 0, 2_147_483_647),
  )

  row = printed("""
        draft_m                        volume_m3                   displacement_t                 center_x_m                 center_y_m                       kb_m               waterplane_m2               flotation_x_m               flotation_y_m                       tpc_t                       kmt_m                       kml_m                       gmt_m                       gml_m                      mct_tm
    2000.000001  1333333335.33333334445255372888  1366666668.71666667806386757210  1147.48364487018547918812  1147.48364766415322047773  1500.00000075000000000000  2000000.00200000001567883059    814.15031082691397225082    814.15031455220429397030  20500.00002050000016070801   1833.33333347389785482185   1833.33333533654301741632    333.33333347389785482185    333.33333533654301741632  2121345.88132027250950522573
    """)
  with_program(() => {
    expect run_command("at - 2000.000001 --places 20 --kg 1500", input: to_obj(faces)) == row
  })
}

test "a stability option that's out of range or out of place is named" with scenarios {
  cases = [
    ("at barge.obj 1 --waterplane --length 10", "--kg"),
    ("table barge.obj --length 10", "--kg"),
    ("at barge.obj 1 --kg 0.0000001", "--kg"),
    ("at barge.obj 1 --kg 1 --length 0", "--length"),
    ("at barge.obj 1 --kg 1 --length -1", "--length"),
    ("at barge.obj 1 --kg 1 --length 1.0000001", "--length"),
    ("check barge.obj --kg 1", "--kg"),
    ("check barge.obj --waterplane", "--waterplane"),
  ]
  with_barge(() => {
    for (command, option) in cases {
      result = run_command(command)
      expect result is CommandResult { exit_code: 2, stdout: "", .. }
      expect result.stderr.lines()[0].contains(option)
    }
  })
}

// A lumpy hull that lies askew, which may have a box beside it or in it, and a sail through both.
data Craft { seed: u64, scale: Scale, float_at: GridLine?, has_sail: Bool }

// Tiny hulls have many ties, and the largest nearly fill the integers.
table Scale | size: Int {
  tiny      | 3
  boat      | 2_000_000
  largest   | 300_000_000
}

// Its lowest point is at z = 0.
fn Craft.faces(self) -> List<Face> {
  size = @scale.size
  var faces = shapes.map_points(shapes.lumpy_hull(@seed, size), p => point(p.x + p.y, p.y, p.z))
  if @float_at is some(y) {
    // A box that has an edge in common with the hull, and overlaps it there, would be refused.
    float = shapes.cube(0, y * size, size, size)
    if not Set.of(edges_of(faces)).has_any(Set.of(edges_of(float))) { faces += float }
  }

  if not @has_sail { return faces }

  sail: Face = [point(0, 1, 0), point(size, 4 * size, 3 * size + 1), point(-size, 2, 6 * size)]
  shapes.moved(faces, 0, 0, size) + shapes.two_sided([sail])
}

test "a box that overlaps the hull at an edge of both gets no waterplane" with scenarios {
  bare = Craft { seed: 65535, scale: :tiny, float_at: none, has_sail: false }
  text = to_obj(shuffled(bare.faces() + shapes.cube(0, 0, 3, 3), bare.seed, false))
  with_program(() => {
    expect run_command("table - --waterplane", input: text) == refused("""
      the mesh has 1 faulty edge:
        doubled or inside-out part at edge (3, 0, 3) to (3, 3, 3), in triangles 5, 11, 22, 28
      """)
  })
}

// Checks the columns that --waterplane adds, for a hull whose lowest point is at `keel`.
fn expect_model_waterplane(line: Str, faces: [Face], keel: Int, density: Density, places: Places) {
  cells = line.words().list()
  draft = cells[0].replace(".", "").to_int() else panic("a draft is a number")
  plane = model.waterplane_at(faces, keel + draft)
  expect_cell(cells[6], plane.area, 12, places)
  expect_cell(cells[9], plane.area.mul(whole(density.units)), 20, places)
  if plane.center is some(center) {
    for axis, value in center { expect_cell(cells[7 + axis], value, 6, places) }
  } else {
    expect cells[7..9] == ["-", "-"]
  }

  if model.afloat(faces, keel, draft) is some(afloat) {
    expect_cell(cells[10], afloat.kmt, 6, places)
    expect_cell(cells[11], afloat.kml, 6, places)
  } else {
    expect cells[10..].all(cell => cell == "-")
  }
}

type Shift = Int where -(1 << 62) <= it <= 1 << 62

test "the waterplane's digits are the model's, in any order and place, facing in or out" (
  craft: Craft,
  shift: [Shift; 3],
  is_inward: Bool,
  grams_per_liter: u16,
  places: Places,
) with scenarios {
  faces = shapes.moved(craft.faces(), shift[0], shift[1], shift[2])
  text = to_obj(shuffled(faces, craft.seed, is_inward))
  density: Density = Density.units(1000 * Int(grams_per_liter) + 1)
  step = Meters.units(craft.scale.size)
  with_program(() => {
    options = "--step {step} --to {step * 7} --density {density} --places {places}"
    result = run_command("table - {options} --waterplane", input: text)
    lines = result.stdout.lines()
    expect result.exit_code == 0 and lines.size == 9 and not result.stderr.contains("stable")
    for line in lines[1..] {
      expect_model_waterplane(line, faces, shift[2], density, places)
    }
  })
}

test "the GMs and the moment to trim are the model's, for any loading" (
  craft: Craft,
  shift: [Shift; 3],
  is_inward: Bool,
  kg: Meters,
  length: Length?,
  density: Density,
  places: Places,
) with scenarios {
  faces = craft.faces()
  text = to_obj(shuffled(shapes.moved(faces, shift[0], shift[1], shift[2]), craft.seed, is_inward))
  xs = faces.flat_map(face => face.map(corner => corner.x)).sorted()
  span = whole(length?.units else (xs[xs.size - 1] - xs[0]))
  step = Meters.units(craft.scale.size)
  options = "--step {step} --to {step * 7} --density {density} --places {places} --kg {kg}"
    + if length is some(meters) { " --length {meters}" } else { "" }
  with_program(() => {
    lines = run_command("table - {options}", input: text).stdout.lines()
    expect lines.size == 9
    for index, line in lines[1..] {
      cells = line.words().list()
      afloat = model.afloat(faces, 0, index * step.units) else {
        expect cells[12..] == ["-", "-", "-"]
        continue
      }

      gml = afloat.kml.sub(whole(kg.units))
      expect_cell(cells[12], afloat.kmt.sub(whole(kg.units)), 6, places)
      expect_cell(cells[13], gml, 6, places)
      expect_cell(cells[14], afloat.volume.mul(whole(density.units)).mul(gml).div(span), 26, places)
    }
  })
}

fn unstable_at(draft: Meters) -> Text {
  "hull: warning: not stable upright, first at a draft of {draft} m\n"
}

fn deep_barge() -> List<Face> {
  shapes.cuboid(point(0, 0, 0), point(12_000_000, 6_000_000, 4_000_000))
}

test "the first row that isn't stable is named, though it's only neutral" with scenarios {
  table = printed("""
     draft_m  volume_m3  displacement_t  center_x_m  center_y_m   kb_m  waterplane_m2  flotation_x_m  flotation_y_m      tpc_t      kmt_m      kml_m      gmt_m      gml_m     mct_tm
    0.000000      0.000           0.000           -           -      -          0.000              -              -      0.000          -          -          -          -          -
    0.500000     36.000          36.900       6.000       3.000  0.250         72.000          6.000          3.000      0.738      6.250     24.250      2.750     20.750      0.638
    1.000000     72.000          73.800       6.000       3.000  0.500         72.000          6.000          3.000      0.738      3.500     12.500      0.000      9.000      0.554
    1.500000    108.000         110.700       6.000       3.000  0.750         72.000          6.000          3.000      0.738      2.750      8.750     -0.750      5.250      0.484
    2.000000    144.000         147.600       6.000       3.000  1.000         72.000          6.000          3.000      0.738      2.500      7.000     -1.000      3.500      0.431
    """)
  with_program(() => {
    expect run_command("table - --step 0.5 --to 2 --places 3 --kg 3.5", input: to_obj(deep_barge()))
      == CommandResult {
        ..table,
        stderr: "hull: warning: not stable upright, first at a draft of 1.000000 m\n",
      }
  })
}

test "a long table warns once, though it's stable at both ends" with scenarios {
  with_program(() => {
    // KMt is 2.5 m at drafts of 2 m and 3 m, which are in the second and third batches of rows.
    result =
      run_command("table - --from 0.9 --to 3.1 --step 0.001 --kg 2.5", input: to_obj(deep_barge()))
    expect result.exit_code == 0 and result.stderr == unstable_at(2)
  })
}

// This is 10 m long, and its length runs 4 along x for each 3 along y.
fn slanted_barge(width: Int) -> List<Face> {
  shapes.map_points(shapes.cuboid(point(0, 0, 0), point(10_000_000, width, 2_000_000)), p => {
    point((4 * p.x - 3 * p.y) / 5, (3 * p.x + 4 * p.y) / 5, p.z)
  })
}

test "a hull that would roll about a slanted axis is warned of" with scenarios {
  row = printed("""
     draft_m  volume_m3  displacement_t  center_x_m  center_y_m      kb_m  waterplane_m2  flotation_x_m  flotation_y_m         tpc_t         kmt_m         kml_m         gmt_m         gml_m        mct_tm
    1.000000  20.000000       20.500000    3.400000    3.800000  0.500000      20.000000       3.400000       3.800000      0.205000      3.713333      5.953333      2.713333      4.953333      0.110373
    """)
  with_program(() => {
    expect run_command("at - 1 --kg 1", input: to_obj(slanted_barge(2_000_000)))
      == CommandResult { ..row, stderr: unstable_at(1) }
  })
}

test "a hull that's neutral about a slanted axis isn't stable, and a micrometer settles it"
    with scenarios {
  // About its own length, KM is 1.25 m at this draft.
  command = each("at - 1.5", "draft - 46.125", "table - --from 1.5 --to 1.5")
  places = each(0, 100)
  text = to_obj(slanted_barge(3_000_000))
  with_program(() => {
    expect run_command("{command} --places {places} --kg 1.25", input: text).stderr
      == unstable_at(1.5)
    expect run_command("{command} --places {places} --kg 1.249999", input: text).stderr == ""
  })
}

test "a neutral hull is told from fractions that only add up exactly" with scenarios {
  // Leaning the deep barge leaves its KMs as they were, and its sides then give them in sevenths.
  faces = shapes.map_points(
    shapes.cuboid(point(0, 0, 0), point(12_000_000, 6_000_000, 7_000_000)),
    p => {
      if p.z == 0 { p } else { point(p.x + 5, p.y + 3, p.z) }
    },
  )

  with_program(() => {
    expect run_command("at - 1 --kg 3.5", input: to_obj(faces)).stderr == unstable_at(1)
    expect run_command("at - 1 --kg 3.499999", input: to_obj(faces)).stderr == ""
  })
}

test "a submerged hull is stable only if KG is below KB, and a dry one isn't judged"
    with scenarios {
  with_barge(() => {
    expect run_command("at barge.obj 2 --kg 1").stderr == ""
    expect run_command("at barge.obj 2.000001 --kg 1").stderr == unstable_at(2.000001)
    expect run_command("at barge.obj 9 --kg 0.999999").stderr == ""
    expect run_command("at barge.obj 0 --kg 99").stderr == ""
  })
}

test "parts that may overlap are warned of first, and a hull that sinks isn't judged"
    with scenarios {
  with_barge(() => {
    expect run_command("at - 2 --kg 9", input: to_obj(pontoon() + post())).stderr
      == warning(2) + unstable_at(2)
    expect run_command("draft barge.obj 83 --kg 9") == run_command("draft barge.obj 83")
  })
}

// Returns the least KG, in micrometers, that the model finds isn't stable.
fn tipping_kg(afloat: model.Afloat) -> Int {
  var stable = -(1 << 50), unstable = 1 << 50
  while unstable - stable > 1 {
    middle = (stable + unstable) / 2
    if afloat.is_stable(middle) { stable = middle } else { unstable = middle }
  }

  unstable
}

test "the stability warning is the model's, on either side of the closest call" (
  craft: Craft,
  shift: [Shift; 3],
  is_inward: Bool,
  chosen: u8,
  places: Places,
) with scenarios {
  faces = craft.faces()
  text = to_obj(shuffled(shapes.moved(faces, shift[0], shift[1], shift[2]), craft.seed, is_inward))
  step = Meters.units(craft.scale.size)
  rows = List
    .filled_by(5, index => step * index)
    .filter_map(draft => (draft, try model.afloat(faces, 0, draft.units)))
  limit = tipping_kg(rows[Int(chosen) % rows.size].1)
  with_program(() => {
    for kg in [limit - 1, limit] {
      options = "--step {step} --to {step * 4} --places {places} --kg {Meters.units(kg)}"
      result = run_command("table - {options}", input: text)
      first = rows.first_where(((_, afloat)) => not afloat.is_stable(kg))
      expect result.exit_code == 0
      expect result.stderr.trim_prefix(warning(2))
        == if first is some((draft, _)) { unstable_at(draft) } else { "" }
    }
  })
}

test "a waterplane whose halves only cancel has no center, and leaves the KMs at KB"
    with scenarios {
  bow_tie = shapes.map_points(shapes.cube(0, 0, 3_000_000, 1_000_000), p => {
    if p.x == 0 { p } else { point(p.x, 1_000_000 - p.y, p.z) }
  })

  with_program(() => {
    result = run_command("at - 3.5 --waterplane --places 3", input: to_obj(barge() + bow_tie))
    expect result.stdout.lines()[1].words().list()[5..]
      == ["1.000", "0.000", "-", "-", "0.000", "1.000", "1.000"]
  })
}

const metric_skiff: [u8] = embed "../examples/skiff_m.obj"

test "the skiff in meters has the skiff's table" with scenarios {
  with_program(() => {
    write_file("skiff_m.obj", metric_skiff)
    expect run_command("table skiff_m.obj --units m --step 0.25") == printed("""
       draft_m  volume_m3  displacement_t  center_x_m  center_y_m      kb_m
      0.000000   0.000000        0.000000           -           -         -
      0.250000   0.503087        0.515664    2.138490    0.000000  0.181630
      0.500000   2.076208        2.128113    2.097331    0.000000  0.331965
      0.750000   3.965576        4.064716    2.184898    0.000000  0.473069
      1.000000   5.591650        5.731441    2.316741    0.000000  0.582588
      1.100000   5.626667        5.767333    2.334308    0.000000  0.585341
      """)
  })
}

test "the units are never guessed" with scenarios {
  with_program(() => {
    expect run_command("check -", input: metric_skiff.utf8_lossy())
      == refused("line 3: a coordinate isn't a whole number of micrometers")
    expect run_command("draft - 1.2", input: to_obj(barge(), :mm)) == refused(
      "the hull sinks under that load: it displaces about 0.000000 t when it's fully under"
    )
  })
}

fn skiff_faces() -> List<Face> { obj_faces(skiff) }

fn obj_faces(text: [u8]) -> List<Face> {
  var parser = obj.Parser(:um)
  for line in text.split('\n') { parser.read_line(line) }
  surface = parser.finish()
  surface.triangles.map(([a, b, c]) => [surface.points[a], surface.points[b], surface.points[c]])
}

test "loads, --kg and --length keep their units" with scenarios {
  text = shapes.to_text_stl(shapes.moved(skiff_faces(), -1_250_500, 125, -300_250), :mm)
  row = printed("""
     draft_m  volume_m3  displacement_t  center_x_m  center_y_m      kb_m  waterplane_m2  flotation_x_m  flotation_y_m         tpc_t         kmt_m         kml_m         gmt_m         gml_m        mct_tm
    0.363433   1.170738        1.200006    0.822809    0.000125  0.253888       6.276411       0.814150       0.000125      0.064333      1.295663      7.523235      0.695663      6.923235      0.015105
    """)
  with_program(() => {
    expect run_command("draft - 1.2 --kg 0.6 --length 5.5 --units mm", input: text) == row
  })
}

test "a hull in whole meters is exactly neutral" with scenarios {
  text = to_obj(deep_barge(), :m).replace(".000000", "")
  row = printed("""
     draft_m  volume_m3  displacement_t  center_x_m  center_y_m      kb_m  waterplane_m2  flotation_x_m  flotation_y_m         tpc_t         kmt_m         kml_m         gmt_m         gml_m        mct_tm
    1.000000  72.000000       73.800000    6.000000    3.000000  0.500000      72.000000       6.000000       3.000000      0.738000      3.500000     12.500000      0.000000      9.000000      0.553500
    """)
  with_program(() => {
    expect run_command("at - 1 --kg 3.5 --units m", input: text)
      == CommandResult { ..row, stderr: unstable_at(1) }
  })
}

test "each command reads each format in each unit" with scenarios {
  unit = each(Unit.all)

  // A float holds a 64th of a meter exactly in all three.
  faces = shapes.moved(pontoon() + post(), -15_625, 31_250, -46_875)
  with_program(() => {
    for command in ["table hull --from 0.5 --to 2 --step 0.7", "at hull 2 --kg 9", "draft hull 9"] {
      write_file("hull", to_obj(faces))
      expected = run_command(command)
      expect expected.exit_code == 0
      for contents in in_each_format(faces, unit) {
        write_file("hull", contents)
        expect run_command("{command} --units {unit.name}") == expected
      }
    }
  })
}

test "a hull gets the same rows, warnings and exit code in any unit" (
  craft: Craft,
  shift: [Shift; 3],
  kg: Meters,
  places: Places,
) with scenarios {
  faces = shapes.moved(craft.faces(), shift[0], shift[1], shift[2])
  step = Meters.units(craft.scale.size)
  with_program(() => {
    for command in ["table - --step {step} --kg {kg}", "draft - 20"] {
      expected = run_command("{command} --places {places}", input: to_obj(faces))
      for unit in Unit.all {
        for text in [to_obj(faces, unit), shapes.to_text_stl(faces, unit)] {
          expect run_command("{command} --places {places} --units {unit.name}", input: text)
            == expected
        }
      }
    }
  })
}

test "a binary STL's floats aren't rounded to micrometers" with scenarios {
  with_program(() => {
    write_file("skiff.obj", skiff)
    write_file("mm.stl", shapes.to_binary_stl(skiff_faces(), :mm))
    write_file("m.stl", shapes.to_binary_stl(skiff_faces(), :m))
    expect run_command("table mm.stl --units mm") == run_command("table skiff.obj")
    expect run_command("table m.stl --units m")
      == refused("triangle 1: a coordinate isn't a whole number of micrometers")
  })
}

test "the limit on a hull's span is the same length in any unit" with scenarios {
  unit = each(Unit.all)
  longest = to_obj(shapes.cuboid(point(0, 0, 0), point(2_147_483_647, 1, 1)), unit)
  too_long = to_obj(shapes.cuboid(point(0, 0, 0), point(2_147_483_648, 1, 1)), unit)
  with_program(() => {
    expect run_command("check - --units {unit.name}", input: longest)
      == printed("the mesh is a sound hull")
    expect run_command("check - --units {unit.name}", input: too_long)
      == refused("the mesh spans more than 2147.483647 m")
  })
}

test "a unit other than um, mm or m is a wrong option" with scenarios {
  command = each("check barge.obj", "table barge.obj", "at barge.obj 1", "draft barge.obj 1")
  with_barge(() => {
    for option in ["--units ft", "--units cm", "--units M", "--units 1", "--units=", "--units"] {
      result = run_command("{command} {option}")
      expect result is CommandResult { exit_code: 2, stdout: "", .. }
      expect result.stderr.lines()[0].contains("--units")
    }
  })
}

test "faulty edges are named in the file's units, whatever --places is" with scenarios {
  command = each("check -", "table - --places 0", "at - 1 --places 20", "draft - 1")
  open = skiff_faces()[..17]
  with_program(() => {
    expect run_command("{command} --units m", input: to_obj(open, :m)) == refused("""
      the mesh has 3 faulty edges:
        open edge (3.5, 0, 0) to (3.5, -0.8, 0.25), in triangle 13
        open edge (3.5, 0, 0) to (6, 0, 1.1), in triangle 14
        open edge (3.5, -0.8, 0.25) to (6, 0, 1.1), in triangle 17
      """)
    expect run_command("{command} --units mm", input: to_obj(open, :mm)) == refused("""
      the mesh has 3 faulty edges:
        open edge (3500, 0, 0) to (3500, -800, 250), in triangle 13
        open edge (3500, 0, 0) to (6000, 0, 1100), in triangle 14
        open edge (3500, -800, 250) to (6000, 0, 1100), in triangle 17
      """)
  })
}

test "a part's box is in the file's units, and its volume in m3" with scenarios {
  tank = shapes.cuboid(point(1_000_500, -250, 500_001), point(2_000_500, 999_750, 1_000_001))
  with_program(() => {
    for contents in [to_obj(barge() + tank, :mm), shapes.to_text_stl(barge() + tank, :mm)] {
      expect run_command("check - --units mm --places 2", input: contents) == printed("""
        the mesh is closed, but 2 parts may overlap:
          part with triangle 1: 80.00 m3, from (0, -2000, 0) to (10000, 2000, 2000)
          part with triangle 13: 0.50 m3, from (1000.5, -0.25, 500.001) to (2000.5, 999.75, 1000.001)
        """)
    }
  })
}

test "each format names a point alike" with scenarios {
  faces = shapes.moved(pontoon() + post(), -15_625, 31_250, -46_875)
  with_program(() => {
    write_file("hull", each(in_each_format(faces, :m)))
    expect run_command("check hull --units m --places 0") == printed("""
      the mesh is closed, but 2 parts may overlap:
        part with triangle 1: 80 m3, from (-0.015625, 0.03125, -0.046875) to (9.984375, 4.03125, 1.953125)
        part with triangle 13: 2 m3, from (0.984375, 1.03125, -1.046875) to (1.984375, 2.03125, 0.953125)
      """)
  })
}

test "a fold's heights are in the file's units" with scenarios {
  with_program(() => {
    expect run_command(
      "check - --units mm",
      input: to_obj(shapes.moved(shapes.dented_cube(-20), 0, 0, 5), :mm),
    )
      == refused(
        "the mesh passes through itself, and is inside out between z = -0.015 and z = 0.005"
      )
  })
}

fn in_meters(faces: [Face]) -> List<Face> { shapes.scaled(faces, 1_000_000) }

fn stray_sliver() -> List<Face> {
  in_meters(shapes.two_sided([[point(0, 0, -1), point(1, 0, -1), point(2, 0, -1)]]))
}

test "a sliver below the keel doesn't make the skiff look stable" with scenarios {
  row = printed("""
     draft_m  volume_m3  displacement_t  center_x_m  center_y_m      kb_m  waterplane_m2  flotation_x_m  flotation_y_m         tpc_t         kmt_m         kml_m         gmt_m         gml_m        mct_tm
    0.363433   1.170738        1.200006    2.073309    0.000000  0.253888       6.276411       2.064650       0.000000      0.064333      1.295663      7.523235     -0.204337      6.023235      0.012047
    """)
  with_program(() => {
    expect run_command("draft - 1.2 --kg 1.5", input: to_obj(skiff_faces() + stray_sliver()))
      == CommandResult { ..row, stderr: unstable_at(0.363433) }
  })
}

test "a centerboard with no thickness still sets the lowest point" with scenarios {
  board = shapes.two_sided([[point(20, 0, 1), point(30, 0, 1), point(20, 0, -5)]])
  text = to_obj(skiff_faces() + shapes.scaled(board, 100_000) + stray_sliver())
  row = printed("""
     draft_m  volume_m3  displacement_t  center_x_m  center_y_m      kb_m  waterplane_m2  flotation_x_m  flotation_y_m         tpc_t         kmt_m         kml_m         gmt_m         gml_m        mct_tm
    0.863433   1.170738        1.200006    2.073309    0.000000  0.753888       6.276411       2.064650       0.000000      0.064333      1.795663      8.023235      0.295663      6.523235      0.013047
    """)
  with_program(() => {
    expect run_command("draft - 1.2 --kg 1.5", input: text) == row
  })
}

// A sliver's corners are one and three steps on from its start, and within 300 m of the hull.
data Sliver { start: [Stride; 3], step: [Stride; 3] }
type Stride = Int where -(1 << 26) <= it <= 1 << 26

fn Sliver.corner(self, steps: Int) -> Point {
  point(@start[0] + steps * @step[0], @start[1] + steps * @step[1], @start[2] + steps * @step[2])
}

test "stray slivers change nothing that any command prints" (
  craft: Craft,
  slivers: List<Sliver>,
  kg: Meters,
) with scenarios {
  hull = Craft { ..craft, scale: :boat }.faces()
  strays = slivers.map(sliver => [sliver.corner(0), sliver.corner(1), sliver.corner(3)])
  with_program(() => {
    for command in ["check -", "table - --kg {kg}", "at - 1 --kg {kg}", "draft - 1"] {
      expect run_command(command, input: to_obj(hull + shapes.two_sided(strays)))
        == run_command(command, input: to_obj(hull))
    }
  })
}

test "a sliver sets neither the top nor the length, though it comes first" with scenarios {
  sliver = in_meters(shapes.two_sided([[point(-6, 0, -1), point(0, 0, 0), point(36, 0, 6)]]))
  with_program(() => {
    expect run_command("table - --step 1 --kg 3.5", input: to_obj(sliver + deep_barge()))
      == run_command("table - --step 1 --kg 3.5", input: to_obj(deep_barge()))
  })
}

test "a sliver's edges are still checked, and it counts toward the span" with scenarios {
  distant = shapes.moved(stray_sliver(), 0, 0, each(-2_144_483_648, 2_148_483_648))
  with_program(() => {
    expect run_command("check - --units m", input: to_obj(skiff_faces() + stray_sliver()[..1], :m))
      == refused("""
        the mesh has 3 faulty edges:
          open edge (0, 0, -1) to (1, 0, -1), in triangle 19
          open edge (0, 0, -1) to (2, 0, -1), in triangle 19
          open edge (1, 0, -1) to (2, 0, -1), in triangle 19
        """)
    expect run_command("check -", input: to_obj(stray_sliver()[..1])).stderr.count("open edge") == 3
    expect run_command("check -", input: to_obj(stray_sliver()))
      == refused("the mesh encloses no volume")
    expect run_command("check -", input: to_obj(barge() + distant))
      == refused("the mesh spans more than 2147.483647 m")
  })
}

// Takes OBJ statements in meters, each of which ends with a semicolon or its line.
fn faces_from(text: Str) -> List<Face> { in_meters(obj_faces(text.replace(";", "\n"))) }

// The hull has a hollow deck. A cover rests on its rim, and has a post that goes down into it.
fn covered_hull() -> List<Face> {
  faces_from("""
    v 0 0 3;v 12 0 3;v 0 12 3;v 3 3 0;v 3 3 2;v 3 3 4;v 2 2 3;v 5 2 3;v 2 5 3;v 3 3 1
    f 2 1 4;f 3 2 4;f 1 3 4;f 1 2 5;f 2 3 5;f 3 1 5
    f 1 2 6;f 2 3 6;f 3 1 6;f 2 1 7;f 2 7 8;f 3 2 8;f 3 8 9;f 1 3 9;f 1 9 7
    f 8 7 10;f 9 8 10;f 7 9 10
    """)
}

test "a ring of shared edges doesn't hide an overlap" (seed: u64, is_inward: Bool) with scenarios {
  row = printed("""
     draft_m  volume_m3  displacement_t  center_x_m  center_y_m      kb_m
    2.000000  21.708333       22.251042    3.491363    3.491363  1.504319
    """)
  with_program(() => {
    expect run_command("at - 2", input: to_obj(shuffled(covered_hull(), seed, is_inward)))
      == CommandResult { ..row, stderr: warning(2) }
    expect run_command("check - --units m", input: to_obj(covered_hull(), :m)) == printed("""
      the mesh is closed, but 2 parts may overlap:
        part with triangle 1: 48.000000 m3, from (0, 0, 0) to (12, 12, 3)
        part with triangle 7: 27.000000 m3, from (0, 0, 1) to (12, 12, 4)
      """)
  })
}

test "14 cubes that only touch along edges are a sound hull" with scenarios {
  cubes = List.filled_by(14, i => shapes.cube(2 * i / 9, 2 * i / 3 % 3, 2 * i % 3, 1))
  with_program(() => {
    expect run_command("check - --units m", input: to_obj(cubes.flatten()))
      == printed("the mesh is a sound hull")
  })
}

fn sponson_faces(statements: Str) -> List<Face> {
  faces_from("""
    v 0 0 0;v 9 0 0;v 0 4 0;v 9 4 0;v 0 0 2;v 9 0 2;v 0 4 2;v 9 4 2
    v 0 6 2;v 9 6 2;v 0 8 2;v 9 8 2;v 3 2 0
    {statements}
    """)
}

// The sponson's tip is pushed into the barge. They share no corner or edge.
fn barge_and_sponson() -> List<Face> {
  sponson_faces("""
    f 1 3 4;f 1 4 2;f 5 6 8;f 5 8 7;f 1 2 6;f 1 6 5;f 3 7 8;f 3 8 4;f 1 5 7;f 1 7 3;f 2 4 8;f 2 8 6
    f 10 9 13;f 12 10 13;f 11 12 13;f 9 11 13;f 9 10 12;f 9 12 11
    """)
}

// These are the two sides of a deck that lies on both.
fn deck_underside() -> List<Face> {
  sponson_faces("f 8 6 5;f 7 8 5;f 10 8 7;f 9 10 7;f 12 10 9;f 11 12 9")
}

fn deck_top() -> List<Face> {
  sponson_faces("f 5 6 7;f 6 9 7;f 6 8 9;f 8 11 9;f 8 10 11;f 10 12 11")
}

fn stuck_sheet(triangle_number: Int) -> CommandResult {
  refused(
    "a sheet lies on a solid's face at triangle {triangle_number}, and can't be told from it: "
      + "give the sheet's two sides the same triangles, or move it off the face"
  )
}

test "a deck whose sides have different triangles is refused, and joins no solids" with scenarios {
  float = in_meters(shapes.cube(1, 5, 0, 1))
  solids = each(barge_and_sponson(), barge_and_sponson()[..12] + float)
  with_program(() => {
    for command in ["check -", "table -", "at - 2", "draft - 1"] {
      expect run_command(command, input: to_obj(solids + deck_underside() + deck_top()))
        == stuck_sheet(4)
    }
  })
}

test "a deck whose sides have the same triangles changes nothing" with scenarios {
  deck = shapes.two_sided(each(deck_underside(), deck_top()))
  floated = barge_and_sponson()[..12] + in_meters(shapes.cube(1, 5, 0, 1))
  with_program(() => {
    write_file("hull.obj", to_obj(barge_and_sponson() + deck, :m))
    expect run_command("at hull.obj 2 --units m").stderr == warning(2)
    expect run_command("check hull.obj --units m") == printed("""
      the mesh is closed, but 2 parts may overlap:
        part with triangle 1: 72.000000 m3, from (0, 0, 0) to (9, 4, 2)
        part with triangle 13: 12.000000 m3, from (0, 2, 0) to (9, 8, 2)
      """)
    expect run_command("check -", input: to_obj(floated + deck))
      == printed("the mesh is a sound hull")
  })
}
