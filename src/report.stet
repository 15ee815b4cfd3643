// The text that the program prints.
import big { Integer }
import ./drafts { Draft, Row }
import ./gauge { Columns, Gauge }
import ./hull { Hull, Rejection }
import ./parts { Part }
import ./stability { Stability }
import ./units { Unit }

part proofs/report

// `unit` is the file's, so that a place can be found in the model.
pub fn rejection_text(rejection: Rejection, unit: Unit) -> Text {
  match rejection {
    :faulty_edges(faults) => {
      listed = faults.map(fault => "\n  {fault.text(unit)}").join("")
      "the mesh has {faults.size.with_noun("faulty edge", "faulty edges")}:{listed}"
    }
    :sheet_on_face(number) => "a sheet lies on a solid's face at triangle {number}, and can't be "
      + "told from it: give the sheet's two sides the same triangles, or move it off the face"
    :no_volume => "the mesh encloses no volume"
    :folded(bottom, top) => "the mesh passes through itself, and is inside out "
      + "between z = {unit.spell(bottom)} and z = {unit.spell(top)}"
  }
}

// What `check` says of a mesh that's accepted.
pub fn verdict_text(ship: Hull, gauge: Gauge, unit: Unit) -> Text {
  if ship.overlapping.is_empty() { return "the mesh is a sound hull\n" }
  listed = ship.overlapping.map(part => "  {part_text(part, gauge, unit)}\n").join("")
  "the mesh is closed, but {ship.overlapping.size} parts may overlap:\n{listed}"
}

fn part_text(part: Part, gauge: Gauge, unit: Unit) -> Text {
  volume = fixed_point(gauge.read_volume(part.volume.abs()), gauge.places)
  low = gauge.origin.plus(part.extent.low).text(unit)
  high = gauge.origin.plus(part.extent.high).text(unit)
  "part with triangle {part.first_triangle + 1}: {volume} m3, from {low} to {high}"
}

pub fn overlap_warning(part_count: Size) -> Text {
  "warning: {part_count} parts may overlap, and any space that they share counts twice (see check)"
}

pub fn stability_warning(draft: Draft) -> Text {
  "warning: not stable upright, first at a draft of {draft} m"
}

// `submerged` is the row for the hull's full height.
pub fn sinking_text(submerged: Row, places: Size) -> Text {
  capacity = fixed_point(submerged.reading.displacement, places)
  "the hull sinks under that load: it displaces about {capacity} t when it's fully under"
}

const headings = ["draft_m", "volume_m3", "displacement_t", "center_x_m", "center_y_m", "kb_m"]

const waterplane_headings: List<Text> = [
  "waterplane_m2", "flotation_x_m", "flotation_y_m", "tpc_t", "kmt_m", "kml_m",
]

fn added_headings(columns: Columns) -> List<Text> {
  match columns {
    :basic => []
    :waterplane => waterplane_headings
    :loaded(_) => waterplane_headings + ["gmt_m", "gml_m", "mct_tm"]
  }
}

// A table's column widths. They're chosen first, so that rows can be printed as they're worked out.
pub type Layout { pub readonly places: Size, columns: Columns, widths: List<Int> }

// No row has a longer draft, volume or displacement than the deepest, and centers lie in the
// hull's bounding box.
pub fn Layout.new(ship: Hull, gauge: Gauge, deepest: Row) -> Layout {
  places = gauge.places
  sizes = [
    deepest.draft.text().size,
    fixed_point(deepest.reading.volume, places).size,
    fixed_point(deepest.reading.displacement, places).size,
    coordinate_width(ship.origin.x, ship.span.x, places),
    coordinate_width(ship.origin.y, ship.span.y, places),
    coordinate_width(0, ship.span.z, places),
  ]

  widths = List.filled_by(headings.size, i => max(headings[i].size, sizes[i]))

  // The deepest row sets no limit on the added columns, so a long number pushes its row along.
  added = added_headings(gauge.columns).map(heading => max(heading.size, places + 6))
  Layout { places, columns: gauge.columns, widths: widths + added }
}

pub spec fn Layout.is_for(self, gauge: Gauge) -> Bool {
  @places == gauge.places and @columns == gauge.columns
}

// The ends are rounded outward to whole meters.
fn coordinate_width(low: Int, span: Int, places: Size) -> Int {
  ends = [low.floor_div(1_000_000), (low + span).ceil_div(1_000_000)]
  max("{ends[0]}".size, "{ends[1]}".size) + 1 + places
}

pub fn Layout.heading(self) -> Text {
  @line(headings.map(heading => Text(heading)) + added_headings(@columns))
}

pub fn Layout.row(self, row: Row) -> Text {
  claim result == @spaced(cells_of(row, @places) + @added_cells(row))

  cells = cells_of(row, @places)
  if row.stability is none { @line(cells) } else { @line(cells + @added_cells(row)) }
}

fn cells_of(row: Row, places: Size) -> List<Text> {
  // Each number is written in full, in the column that its heading names.
  claim result.size == 6 and result[0] == fixed_point_text(row.draft.units, 6)
  claim result[1] == fixed_point_text(row.reading.volume.value(), places)
  claim result[2] == fixed_point_text(row.reading.displacement.value(), places)
  claim if row.reading.center is some(center) {
    result[3] == fixed_point_text(center.x.value(), places)
      and result[4] == fixed_point_text(center.y.value(), places)
      and result[5] == fixed_point_text(center.above_keel.value(), places)
  } else {
    every cell in result[3..] { cell == "-" }
  }

  var cells: List<Text> = [
    row.draft.text(),
    fixed_point(row.reading.volume, places),
    fixed_point(row.reading.displacement, places),
  ]

  if row.reading.center is some(center) {
    for value in [center.x, center.y, center.above_keel] { cells.push(fixed_point(value, places)) }
  } else {
    cells.grow_to(headings.size, "-")
  }

  cells
}

fn Layout.added_cells(self, row: Row) -> List<Text> {
  // Each number is written in full, in the column that its heading names.
  claim if row.stability is some(Stability { plane, metacenters }) {
    result.size == (if @columns is :loaded(_) { 9 } else { 6 })
      and @spells(result[0], plane.area)
      and @spells(result[1], plane.flotation?.x)
      and @spells(result[2], plane.flotation?.y)
      and @spells(result[3], plane.tpc)
      and @spells(result[4], metacenters?.kmt)
      and @spells(result[5], metacenters?.kml)
      and if @columns is :loaded(_) {
        @spells(result[6], metacenters?.margins?.gmt)
          and @spells(result[7], metacenters?.margins?.gml)
          and @spells(result[8], metacenters?.margins?.mct)
      }
  } else {
    result.is_empty()
  }

  some(Stability { plane, metacenters }) = row.stability else return []
  cells: List<Text> = [
    @cell(plane.area),
    @cell(plane.flotation?.x),
    @cell(plane.flotation?.y),
    @cell(plane.tpc),
    @cell(metacenters?.kmt),
    @cell(metacenters?.kml),
  ]

  if @columns is not :loaded(_) { return cells }

  margins = metacenters?.margins
  cells + [@cell(margins?.gmt), @cell(margins?.gml), @cell(margins?.mct)]
}

spec fn Layout.spells(self, cell: Text, number: Integer?) -> Bool {
  if number is some(units) { cell == fixed_point_text(units.value(), @places) } else { cell == "-" }
}

fn Layout.cell(self, number: Integer?) -> Text {
  claim @spells(result, number)

  if number is some(units) { fixed_point(units, @places) } else { "-" }
}

spec fn Layout.spaced(self, cells: [Text]) -> [u8] {
  range_list(0, cells.size).map(i => cells[i].pad_start(@widths.get(i) else 0, ' ')).join("  ")
    + "\n"
}

fn Layout.line(self, cells: [Text]) -> Text {
  claim result == @spaced(cells)

  List.filled_by(cells.size, i => cells[i].pad_start(@widths[i])).join("  ") + "\n"
}

// Writes a count of units of the last place as a decimal number.
fn fixed_point(units: Integer, places: Size) -> Text {
  claim result == fixed_point_text(units.value(), places)

  proof point_splits_digits(units.magnitude.value(), places)
  var text = units.magnitude.decimal().pad_start(places + 1, '0')
  if places > 0 { text.insert(text.size - places, ".") }
  if units.negative { "-{text}" } else { text }
}

expect fixed_point(Integer.from_int(-5), 3) == "-0.005"
expect fixed_point(Integer.from_int(12345), 2) == "123.45"
expect fixed_point(Integer.from_int(0), 0) == "0"
