// The command line. It exits with 1 if the mesh is refused or the hull sinks, 2 for a wrong option
// or a file that can't be read, and 3 if output or a warning was lost.
import cli
import io
import ./drafts { Draft, Step }
import ./gauge { Columns, Density, Gauge, Length, Loading, Meters, Tonnes }
import ./hull { Hull }
import ./input
import ./mesh { Mesh }
import ./report
import ./stl
import ./syntax
import ./units { Unit }

// Computes exact hull volumes from a closed OBJ or STL mesh, with z up.
data Options {
  units: Unit = :um,  // of the mesh's coordinates alone, which have to come to whole micrometers
  density: Density = 1.025,  // of the water, in tonnes per cubic meter
  places: Places = 6,  // how many decimal places to print
  waterplane: Bool,  // add the waterplane, tonnes per centimeter and the KMs to each row
  kg: Meters?,  // add those, the GMs and MCT, for a center of gravity this far above the keel
  length: Length?,  // for MCT, in meters (the hull's span along x by default)
  command: Command,
}
  where length is none or kg is not none, "--length needs --kg",
    command is not :check(_) or (not waterplane and kg is none),
    "check takes neither --waterplane nor --kg"

fn Options.columns(self, ship: Hull) -> Columns {
  some(kg) = @kg else return if @waterplane { :waterplane } else { :basic }
  :loaded(Loading { kg, length: @length else Meters.units(ship.span.x) })
}

type Command =
  | check(mesh: cli.FileOrDash)  // say whether the mesh is sound, and which parts may overlap
  | table(mesh: cli.FileOrDash, Range)  // print the volume and center of buoyancy by draft
  | at(mesh: cli.FileOrDash, draft: Draft)  // print the volume and center at one draft, in meters
  | draft(mesh: cli.FileOrDash, load: Tonnes)  // find the draft for a total weight, in tonnes

data Range {
  from: Draft = 0,  // the first draft, in meters
  to: Draft?,       // the last draft (the hull's height by default)
  step: Step?,      // meters between rows (by default, a round step that gives about 20)
} where if to is some(last) { from <= last }, "--from is above --to"

type Places = Int where 0 <= it <= 100

Options is cli.Cli { units as "--units", command as "COMMAND" }

// Why a run ended early. The message may have several lines.
type Stop { exit_code: u8, message: Text } where exit_code != 0

fn refusal(message: Str) -> Stop { Stop { exit_code: 1, message } }

fn read_mesh(file: cli.FileOrDash, unit: Unit) -> Mesh {
  input.read_mesh(io.reader_or_stdin(file.path()), unit) catch e {
    fail match e {
      io.Error(error) => Stop { exit_code: 2, message: "{error}" }
      syntax.LineError(error) => refusal("line {error.line_number}: {error.problem.message}")
      input.RecordError(error) =>
        refusal("triangle {error.triangle_number}: {error.problem.message}")
      stl.LengthError(error) => refusal(error.message)
      mesh.ShapeError(error) => refusal(error.message)
    }
  }
}

fn read_hull(file: cli.FileOrDash, unit: Unit) -> Hull {
  surface = read_mesh(file, unit)
  Hull(surface) catch rejection { fail refusal(report.rejection_text(rejection, unit)) }
}

// Silence means that all is well, so a warning that's lost has to fail the run.
fn warn(message: Str) {
  if Stderr.write("hull: {message}\n") is :failed(reason) {
    fail io.Error { path: "standard error", reason }
  }
}

fn warn_unstable(draft: Draft) {
  claim if succeeds { Stderr.write returned :done }

  warn(report.stability_warning(draft))
}

// Whether `unstable` names a row so far that isn't stable, or is none because there's no such row.
spec fn sums_up_rows(unstable: Draft?, ship: Hull, gauge: Gauge) -> Bool {
  if unstable is some(draft) {
    drafts.tips_over(ship, gauge, draft)
      and any report.Layout.row(_, row) returned _ { row.draft == draft }
  } else {
    every report.Layout.row(_, row) returned _ { not drafts.tips_over(ship, gauge, row.draft) }
  }
}

fn print_row(ship: Hull, gauge: Gauge, draft: Draft) {
  proved require gauge.origin == ship.origin
  claim before report.Layout.row(layout, row) {
    row.draft == draft and row.is_right(ship, gauge) and layout.is_for(gauge)
  }

  // There's a warning if and only if some row isn't stable, and it comes last.
  claim before warn_unstable(named) { sums_up_rows(named, ship, gauge) }
  claim if succeeds { warn_unstable called or sums_up_rows(none, ship, gauge) }
  claim warn_unstable.calls.size <= 1
  claim before io.write_stdout(_) { warn_unstable never called }

  row = drafts.measure(ship, gauge, draft)
  layout = report.Layout(ship, gauge, row)
  io.write_stdout(layout.heading() + layout.row(row))
  if row.is_unstable() { warn_unstable(draft) }
}

fn print_table(ship: Hull, gauge: Gauge, range: Range) {
  proved require gauge.origin == ship.origin
  claim before report.Layout.row(layout, row) { row.is_right(ship, gauge) and layout.is_for(gauge) }

  // There's a warning if and only if some row isn't stable, and it comes last.
  claim before warn_unstable(named) { sums_up_rows(named, ship, gauge) }
  claim if succeeds { warn_unstable called or sums_up_rows(none, ship, gauge) }
  claim warn_unstable.calls.size <= 1
  claim before io.write_stdout(_) { warn_unstable never called }

  last = range.to else max(range.from, Meters.units(ship.height()))
  step = range.step else drafts.round_step(last - range.from)
  series = drafts.Series { first: range.from, last, step }
  layout = report.Layout(ship, gauge, drafts.measure(ship, gauge, last))

  // With `io.with_stdout`, a closed pipe would end the program before it could exit with 3.
  io.write_stdout(layout.heading())
  var first_unstable: Draft? = none
  sweep = drafts.Sweep(ship, gauge, series)
  for index in 0..sweep.batch_count() {
    invariant sums_up_rows(first_unstable, ship, gauge)

    var text = ""
    for row in sweep.batch(index) {
      text.add(layout.row(row))
      if first_unstable is none and row.is_unstable() { first_unstable = row.draft }
    }

    io.write_stdout(text)
  }

  if first_unstable is some(draft) { warn_unstable(draft) }
}

fn run(options: Options) {
  // A run that succeeds has lost nothing that it sent to standard error.
  claim if succeeds {
    every Stderr.write(_) returned outcome { outcome is :done }
  }

  // No row is printed for parts that may overlap until the warning has been.
  claim before print_row(ship, _, _) { ship.overlapping.is_empty() or Stderr.write returned :done }
  claim before print_table(ship, _, _) {
    ship.overlapping.is_empty() or Stderr.write returned :done
  }

  file = match options.command {
    :check(file) | :table(file, _) | :at(file, _) | :draft(file, _) => file
  }

  ship = read_hull(file, options.units)
  if options.command is not :check(_) and not ship.overlapping.is_empty() {
    warn(report.overlap_warning(ship.overlapping.size))
  }

  gauge = Gauge(ship.origin, options.density, options.places, options.columns(ship))
  match options.command {
    :check(_) => io.write_stdout(report.verdict_text(ship, gauge, options.units))
    :table(_, range) => print_table(ship, gauge, range)
    :at(_, draft) => print_row(ship, gauge, draft)
    :draft(_, load) => {
      draft = drafts.for_load(ship, load, options.density) else {
        submerged = drafts.measure(ship, gauge, Meters.units(ship.height()))
        fail refusal(report.sinking_text(submerged, options.places))
      }

      print_row(ship, gauge, draft)
    }
  }
}

// Reports any failure of `work`, and returns the exit code.
fn run_to_exit(work: fn() fails Stop | io.Error) -> u8 {
  work() catch e {
    stop = match e {
      Stop(stop) => stop
      io.Error(error) => Stop { exit_code: 3, message: "the output is incomplete: {error}" }
    }

    io.print_error("hull: {stop.message}")
    return stop.exit_code
  }

  0
}

fn main() -> u8 {
  claim if result == 0 { run never failed }

  options = cli.read<Options>("hull", prints_help: false) catch e {
    if e.reason is not :help { return cli.report(e) }
    return run_to_exit(() => io.write_stdout(e.help.map(line => "{line}\n").join("")))
  }

  run_to_exit(() => run(options))
}
