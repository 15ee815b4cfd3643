// The warning about parts that may overlap, and `check`'s list of them.
import random
import server/scenarios { CommandResult, run_command, write_file }
import ../main { with_program }
import ../mesh { Point }
import ../support/boats { barge, faces_from, pontoon, post, skiff }
import ../support/output { overlap_warning, printed, refused }
import ../support/shapes { Face, point, shuffled, to_obj }

test "a tank inside the skiff is warned of" with scenarios {
  tank = shapes.cuboid(point(2_000_000, -300_000, 150_000), point(3_000_000, 300_000, 450_000))
  with_program(() => {
    write_file("skiff.obj", concat([skiff, to_obj(tank)]))
    result = run_command("draft skiff.obj 1.2")
    expect result.exit_code == 0 and result.stdout.lines()[1].starts_with("0.344673")
    expect result.stderr == overlap_warning(2)
    expect run_command("check skiff.obj") == printed("""
      the mesh is closed, but 2 parts may overlap:
        part with triangle 1: 5.626667 m3, from (0, -1000000, 0) to (6000000, 1000000, 1100000)
        part with triangle 19: 0.180000 m3, from (2000000, -300000, 150000) to (3000000, 300000, 450000)
      """)
  })
}

fn keel(top: Int) -> List<Face> {
  shapes.cuboid(point(4_000_000, 1_000_000, -1_000_000), point(6_000_000, 2_000_000, top))
}

test "check lists a tank, and a keel that's pushed in by a hair" with scenarios {
  tank = shapes.cuboid(point(1_000_000, 1_000_000, 500_000), point(2_000_000, 2_000_000, 1_000_000))
  with_program(() => {
    expect run_command("check -", input: to_obj(pontoon() + tank)) == printed("""
      the mesh is closed, but 2 parts may overlap:
        part with triangle 1: 80.000000 m3, from (0, 0, 0) to (10000000, 4000000, 2000000)
        part with triangle 13: 0.500000 m3, from (1000000, 1000000, 500000) to (2000000, 2000000, 1000000)
      """)
    expect run_command("check -", input: to_obj(pontoon() + keel(1))) == printed("""
      the mesh is closed, but 2 parts may overlap:
        part with triangle 1: 80.000000 m3, from (0, 0, 0) to (10000000, 4000000, 2000000)
        part with triangle 13: 2.000002 m3, from (4000000, 1000000, -1000000) to (6000000, 2000000, 1)
      """)
  })
}

test "check lists only the parts that may overlap, with positive volumes" with scenarios {
  rudder = shapes.cuboid(point(9_000_000, -250_000, -500_000), point(9_250_000, 250_000, 500_000))
  faces = shapes.inside_out(shapes.cube(-5_000_000, 0, 0, 1_000_000) + barge() + rudder)
  with_program(() => {
    expect run_command("check - --places 2", input: to_obj(faces)) == printed("""
      the mesh is closed, but 2 parts may overlap:
        part with triangle 13: 80.00 m3, from (0, -2000000, 0) to (10000000, 2000000, 2000000)
        part with triangle 25: 0.13 m3, from (9000000, -250000, -500000) to (9250000, 250000, 500000)
      """)
  })
}

test "parts may overlap if only their boxes do" with scenarios {
  wedge = shapes.tetrahedron(
    point(0, 0, 0),
    point(3_000_000, 0, 0),
    point(0, 3_000_000, 0),
    point(0, 0, 3_000_000),
  )

  block = shapes.cube(2_000_000, 2_000_000, 2_000_000, 2_000_000)
  with_program(() => {
    expect run_command("check -", input: to_obj(wedge + block)) == printed("""
      the mesh is closed, but 2 parts may overlap:
        part with triangle 1: 4.500000 m3, from (0, 0, 0) to (3000000, 3000000, 3000000)
        part with triangle 5: 8.000000 m3, from (2000000, 2000000, 2000000) to (4000000, 4000000, 4000000)
      """)
  })
}

test "a keel that only touches, a second hull and a sail overlap nothing" with scenarios {
  sail: Face = [
    point(2_000_000, 1_000_000, 1_000_000),
    point(6_000_000, 2_000_000, 1_000_000),
    point(4_000_000, 3_000_000, 8_000_000),
  ]

  extra = each(keel(0) + shapes.moved(pontoon(), 0, 6_000_000, 0), shapes.two_sided([sail]))
  with_program(() => {
    expect run_command("check -", input: to_obj(pontoon() + extra))
      == printed("the mesh is a sound hull")
  })
}

test "a twisted part whose halves cancel still encloses space, and is warned of" with scenarios {
  twisted = shapes.moved(shapes.twisted_cube(1_000_000), 1_000_000, 1_000_000, 500_000)
  with_program(() => {
    expect run_command("check -", input: to_obj(pontoon() + twisted)) == printed("""
      the mesh is closed, but 2 parts may overlap:
        part with triangle 1: 80.000000 m3, from (0, 0, 0) to (10000000, 4000000, 2000000)
        part with triangle 13: 0.000000 m3, from (1000000, 1000000, 500000) to (2000000, 2000000, 1500000)
      """)
    result = run_command("at - 1", input: to_obj(pontoon() + twisted))
    expect result.stdout.contains("40.250000") and result.stderr == overlap_warning(2)
  })
}

test "parts that overlap still get their row, and a warning comes before a sinking" with scenarios {
  row = printed("""
     draft_m  volume_m3  displacement_t  center_x_m  center_y_m      kb_m
    3.000000  82.000000       84.050000    4.914634    1.987805  1.975610
    """)
  with_program(() => {
    write_file("hull.obj", to_obj(pontoon() + post()))
    for command in ["at hull.obj 3", "table hull.obj --from 3", "draft hull.obj 84.05"] {
      expect run_command(command) == CommandResult { ..row, stderr: overlap_warning(2) }
    }

    sinking = refused(
      "the hull sinks under that load: it displaces about 84.050000 t when it's fully under"
    )

    expect run_command("draft hull.obj 85")
      == CommandResult { ..sinking, stderr: overlap_warning(2) + sinking.stderr }
  })
}

test "a mesh that's refused gets no warning" with scenarios {
  command = each("check -", "table -", "at - 1", "draft - 1")
  with_program(() => {
    expect run_command(
      command,
      input: to_obj(shapes.dented_cube(-20) + shapes.cube(50, 50, 50, 10)),
    ) == refused("the mesh passes through itself, and is inside out between z = -20 and z = 0")
  })
}

test "solids that share a face are one part, with one box and one volume" with scenarios {
  faces = shapes.cube(0, 0, 0, 2_000_000)
    + shapes.cube(2_000_000, 0, 0, 2_000_000)
    + shapes.cube(1_500_000, 500_000, 500_000, 1_000_000)
  with_program(() => {
    expect run_command("check - --places 0", input: to_obj(faces)) == printed("""
      the mesh is closed, but 2 parts may overlap:
        part with triangle 1: 16 m3, from (0, 0, 0) to (4000000, 2000000, 2000000)
        part with triangle 25: 1 m3, from (1500000, 500000, 500000) to (2500000, 1500000, 1500000)
      """)
  })
}

test "14 cubes that only touch along edges are a sound hull" with scenarios {
  cubes = List.filled_by(14, i => shapes.cube(2 * i / 9, 2 * i / 3 % 3, 2 * i % 3, 1))
  with_program(() => {
    expect run_command("check - --units m", input: to_obj(cubes.flatten()))
      == printed("the mesh is a sound hull")
  })
}

// The hull has a hollow deck. A cover rests on its rim, and has a post that goes down into it.
fn covered_hull() -> List<Face> {
  faces_from("""
    v 0 0 3;v 12 0 3;v 0 12 3;v 3 3 0;v 3 3 2;v 3 3 4;v 2 2 3;v 5 2 3;v 2 5 3;v 3 3 1
    f 2 1 4;f 3 2 4;f 1 3 4;f 1 2 5;f 2 3 5;f 3 1 5
    f 1 2 6;f 2 3 6;f 3 1 6;f 2 1 7;f 2 7 8;f 3 2 8;f 3 8 9;f 1 3 9;f 1 9 7
    f 8 7 10;f 9 8 10;f 7 9 10
    """)
}

test "a ring of shared edges doesn't hide an overlap" (seed: u64, is_inward: Bool) with scenarios {
  row = printed("""
     draft_m  volume_m3  displacement_t  center_x_m  center_y_m      kb_m
    2.000000  21.708333       22.251042    3.491363    3.491363  1.504319
    """)
  with_program(() => {
    expect run_command("at - 2", input: to_obj(shuffled(covered_hull(), seed, is_inward)))
      == CommandResult { ..row, stderr: overlap_warning(2) }
    expect run_command("check - --units m", input: to_obj(covered_hull(), :m)) == printed("""
      the mesh is closed, but 2 parts may overlap:
        part with triangle 1: 48.000000 m3, from (0, 0, 0) to (12, 12, 3)
        part with triangle 7: 27.000000 m3, from (0, 0, 1) to (12, 12, 4)
      """)
  })
}

test "L shapes that overlap all around their inner corner are told apart by their other edges"
    with scenarios {
  faces = faces_from("""
    v 0 0 0;v 0 5 0;v 0 5 4;v 0 0 4;v -5 5 0;v -5 5 4;v -5 -5 0;v -5 -5 4;v 5 -5 0;v 5 -5 4
    v 5 0 0;v 5 0 4;v 0 -9 0;v 0 -9 4;v 9 -9 0;v 9 -9 4;v 9 9 0;v 9 9 4;v -9 9 0;v -9 9 4;v -9 0 0
    v -9 0 4
    f 1 2 3;f 1 3 4;f 2 5 6;f 2 6 3;f 5 7 8;f 5 8 6;f 7 9 10;f 7 10 8;f 9 11 12;f 9 12 10;f 11 1 4
    f 11 4 12;f 1 5 2;f 4 3 6;f 1 7 5;f 4 6 8;f 1 9 7;f 4 8 10;f 1 11 9;f 4 10 12;f 1 13 14
    f 1 14 4;f 13 15 16;f 13 16 14;f 15 17 18;f 15 18 16;f 17 19 20;f 17 20 18;f 19 21 22
    f 19 22 20;f 21 1 4;f 21 4 22;f 1 15 13;f 4 14 16;f 1 17 15;f 4 16 18;f 1 19 17;f 4 18 20
    f 1 21 19;f 4 20 22
    """)
  with_program(() => {
    expect run_command("check - --places 0 --units m", input: to_obj(faces, :m)) == printed("""
      the mesh is closed, but 2 parts may overlap:
        part with triangle 1: 300 m3, from (-5, -5, 0) to (5, 5, 4)
        part with triangle 21: 972 m3, from (-9, -9, 0) to (9, 9, 4)
      """)
  })
}

// A shape that fills a box on a coarse grid, so that boxes often touch, nest or just miss.
data GridPart { shape: Shape, low: [GridLine; 3], size: [GridSize; 3] }
type GridLine = Int where 0 <= it < 5
type GridSize = Int where 1 <= it <= 3

// A shape encloses this many sixths of its box.
table Shape | sixths: Int {
  block     | 6
  wedge     | 1
  sail      | 0
  sleeve    | 0
}

// The grid's lines are a meter apart, and its zero is at `shift`.
fn GridPart.place(self, unit: Point, shift: [i32; 3]) -> Point {
  point(
    shift[0] + 1_000_000 * (@low[0] + unit.x * @size[0]),
    shift[1] + 1_000_000 * (@low[1] + unit.y * @size[1]),
    shift[2] + 1_000_000 * (@low[2] + unit.z * @size[2]),
  )
}

fn GridPart.faces(self, shift: [i32; 3]) -> List<Face> {
  slope: Face = [point(1, 0, 0), point(0, 1, 0), point(0, 0, 1)]
  unit_faces: List<Face> = match @shape {
    :block => shapes.cube(0, 0, 0, 1)
    :wedge => shapes.tetrahedron(point(0, 0, 0), slope[0], slope[1], slope[2])
    :sail => shapes.two_sided([slope])
    :sleeve => shapes.sleeve(1)
  }

  shapes.map_points(unit_faces, unit => @place(unit, shift))
}

fn GridPart.corners(self) -> Set<Point> {
  Set.of(@faces([0, 0, 0]).flat_map(face => copy face[..]))
}

// The grid's cubes that are in the box of a part that encloses anything.
fn GridPart.cubes(self) -> Set<[Int; 3]> {
  [long, wide, high] = @size
  Set.of(List.filled_by(if @shape.sixths == 0 { 0 } else { long * wide * high }, i => {
    [@low[0] + i % long, @low[1] + i / long % wide, @low[2] + i / long / wide]
  }))
}

// Shapes with an edge in common could be one part, or be refused. junctions.tests has those.
fn with_no_edge_in_common(parts: [GridPart]) -> List<GridPart> {
  var kept = List<GridPart>()
  for part in parts {
    if kept.all(other => other.corners().intersection(part.corners()).size < 2) { kept.push(part) }
  }

  kept
}

type GridParts = List<GridPart> where 1 <= it.size <= 12

fn named(corner: Point) -> Text { "({corner.x}, {corner.y}, {corner.z})" }

test "every command tells of just the parts whose boxes share space, in any order and place" (
  drawn: GridParts,
  seed: u64,
  shift: [i32; 3],
  is_inward: Bool,
) with scenarios {
  parts = with_no_edge_in_common([GridPart { ..drawn[0], shape: :block }] + drawn[1..])
  var rng = random.new(seed)
  var numbered = List<(Int, Face)>()
  var lines = List<Text>()
  var seen = Set<Int>()
  for number, part in parts {
    numbered.extend(part.faces(shift).map(face => (number, face)))
  }

  rng.shuffle(edit numbered)
  for index, (number, _) in numbered {
    part = parts[number]
    if not seen.has(number) and parts.count(other => other.cubes().has_any(part.cubes())) > 1 {
      volume = (part.cubes().size * part.shape.sixths + 3) / 6
      (low, high) = (part.place(point(0, 0, 0), shift), part.place(point(1, 1, 1), shift))
      lines.push(
        "\n  part with triangle {index + 1}: {volume} m3, from {named(low)} to {named(high)}"
      )
    }

    seen.add(number)
  }

  text = to_obj(numbered.map(((_, face)) => if is_inward { shapes.flipped(face) } else { face }))
  with_program(() => {
    expect run_command("check - --places 0", input: text)
      == if lines.is_empty() {
        printed("the mesh is a sound hull")
      } else {
        printed("the mesh is closed, but {lines.size} parts may overlap:{lines.join("")}")
      }

    for command in ["table - --step 9", "at - 1", "draft - 1"] {
      result = run_command(command, input: text)
      expect result.exit_code == 0
      expect result.stderr == if lines.is_empty() { "" } else { overlap_warning(lines.size) }
    }
  })
}
