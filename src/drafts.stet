// Measures a hull at drafts, which are heights of the waterline above its lowest point.
import parallel
import ./band { Band }
import ./bounds { Ratio }
import ./column { Place }
import ./gauge {
  Columns, Density, Gauge, Meters, Reading, Tonnes, rounding_keeps_order, volume_to_carry,
}
import ./geometry { Offset }
import ./grains { one }
import ./hull { Hull }
import ./hydrostatics { Afloat }
import ./mesh { Mesh }
import ./proofs/moving
import ./section { Section, Slicer }
import ./stability { Stability }
import ./sum

part promises

pub type Draft = Meters where it >= 0, "can't be negative"

pub data Row {
  draft: Draft,
  reading: Reading,

  // This is none unless the gauge's columns call for it. Held in place, it would slow basic tables.
  stability: Frozen<Stability>?,
}

// Only a row with volume and a loading is judged.
pub fn Row.is_unstable(self) -> Bool {
  @stability?.metacenters?.margins is some(margins) and not margins.is_stable
}

// Once the hull is under, deeper water changes no volume.
fn waterline(ship: Hull, draft: Draft) -> Offset { i32(min(draft.units, Int(ship.height()))) }

// Whether each number in the row is the hull's exact one at that draft, rounded once.
pub spec fn Row.is_right(self, ship: Hull, gauge: Gauge) -> Bool {
  gauge.is_right(@reading, ship.solid(min(@draft.units, Int(ship.span.z))))
    and (@stability is none) == (gauge.columns is :basic)
    and if @stability is some(added) { added.is_right(gauge, afloat(ship, @draft)) }
    and @is_unstable() == tips_over(ship, gauge, @draft)
}

// The hull's exact sums at a draft. Above its top, it has no section.
pub spec fn afloat(ship: Hull, draft: Draft) -> Afloat {
  opaque

  level = draft.units
  if level > ship.span.z { return Afloat { solid: ship.solid(ship.span.z) } }
  Afloat {
    solid: ship.solid(level),
    area: ship.integral(:area, level),
    x: ship.integral(:x, level),
    y: ship.integral(:y, level),
    xx: ship.integral(:xx, level),
    yy: ship.integral(:yy, level),
    xy: ship.integral(:xy, level),
  }
}

// Whether there's a loading, and the hull has volume at this draft but isn't stable there.
pub spec fn tips_over(ship: Hull, gauge: Gauge, draft: Draft) -> Bool {
  opaque

  exact = afloat(ship, draft)
  gauge.columns is :loaded(loading)
    and exact.volume().is_positive()
    and not exact.is_stable(loading.kg)
}

pub fn measure(ship: Hull, gauge: Gauge, draft: Draft) -> Row {
  // With another origin, a row would be right for its gauge, but its center wouldn't be the hull's.
  proved require gauge.origin == ship.origin
  claim result.draft == draft and result.is_right(ship, gauge)

  row_at(ship, gauge, ship.band(), slicer_for(ship, gauge), draft)
}

// The basic columns need no slicer, and don't pay for one.
fn slicer_for(ship: Hull, gauge: Gauge) -> Slicer? {
  claim is_slicer_for(result, ship, gauge)

  if gauge.columns is :basic { none } else { ship.slicer() }
}

spec fn is_slicer_for(slicer: Slicer?, ship: Hull, gauge: Gauge) -> Bool {
  (slicer is none) == (gauge.columns is :basic)
    and if slicer is some(facets) { ship.has_slicer(facets) }
}

fn row_at(ship: Hull, gauge: Gauge, range: Band, slicer: Slicer?, draft: Draft) -> Row {
  proved require ship.has_band(range), is_slicer_for(slicer, ship, gauge)
  claim result.draft == draft and result.is_right(ship, gauge)

  level = waterline(ship, draft)
  moments = range.moments(level)
  reading = gauge.read(moments)
  some(facets) = slicer else return Row { draft, reading, stability: none }

  // A deck is still the waterplane at its own height, but not above that.
  cut = if draft.units > ship.height() { Section {} } else { facets.section(level) }
  Row { draft, reading, stability: Frozen.of(Stability(gauge, moments, cut)) }
}

pub type Step = Meters where it > 0, "has to be more than 0"

// Drafts at even steps from `first`. They always end with `last`, so the last step may be short.
pub data Series { first: Draft, last: Draft, step: Step } where first <= last

fn Series.last_index(self) -> Int { (@last - @first).units.ceil_div(@step.units) }

fn Series.draft(self, index: Int) -> Draft {
  if index == @last_index() { @last } else { @first + @step * index }
}

// Returns the least step of 1, 2 or 5 times a power of ten that covers `length` in 20 steps.
pub fn round_step(length: Draft) -> Step {
  least = length.units.ceil_div(20)
  var power = 1
  loop {
    for step in [power, 2 * power, 5 * power] {
      if step >= least { return Meters.units(step) }
    }

    power *= 10
  }
}

// Gives a series' rows in batches, from the shallowest draft to the deepest.
pub type Sweep {
  pub readonly ship: read Hull,
  pub readonly gauge: read Gauge,
  series: Series,
  whole: Band,
  slicer: Slicer?,
}
  claim @ship.has_band(@whole) and is_slicer_for(@slicer, @ship, @gauge)

pub fn Sweep.new(ship: Hull, gauge: Gauge, series: Series) -> Sweep {
  proved require gauge.origin == ship.origin

  Sweep { ship, gauge, series, whole: ship.band(), slicer: slicer_for(ship, gauge) }
}

pub fn Sweep.batch_count(self) -> Int { @series.last_index() / batch_size + 1 }

// Without `inline`, the prover can't follow this call from a claim about what's printed.
pub inline fn Sweep.batch(self, index: Int) -> List<Row> {
  claim every row in result { row.is_right(@ship, @gauge) }

  first = index * batch_size
  @rows(@whole, @slicer, first, first + min(@series.last_index() - first, batch_size - 1))
}

fn Sweep.waterline(self, index: Int) -> Offset { waterline(@ship, @series.draft(index)) }

// A batch of rows is worked out on all cores, and a long table is never in memory all at once.
const batch_size = 1024

fn Sweep.rows(self, outer: Band, slicer: Slicer?, first: Int, last: Int) -> List<Row> {
  proved require @ship.has_band(outer), is_slicer_for(slicer, @ship, @gauge)
  claim every row in result { row.is_right(@ship, @gauge) }

  if first == last {
    return [row_at(@ship, @gauge, outer, slicer, @series.draft(first))]
  }

  inner = outer.narrowed(@waterline(first), @waterline(last))
  finer = slicer.map(wider => wider.narrowed(inner.bottom, inner.top))
  middle = first + (last - first) / 2
  (shallow, deep) = parallel.both_complete(
    () => @rows(inner, finer, first, middle),
    () => @rows(inner, finer, middle + 1, last),
  )

  shallow + deep
}

// Whether the water that the hull displaces at this waterline weighs at least `load`.
pub spec fn carries(ship: Hull, level: Int, load: Tonnes, density: Density) -> Bool {
  opaque

  ship.solid(level).volume * density.units >= load.units * 6_000_000_000_000_000_000 * one()
}

// Returns the least whole number of micrometers at which the hull displaces `load`, or none if it
// sinks. Bisection finds it because a Hull's volume never falls.
pub fn for_load(ship: Hull, load: Tonnes, density: Density) -> Draft? {
  // The draft that's found carries the load, and a micrometer less doesn't.
  claim if result is some(draft) {
    draft.units <= ship.span.z
      and carries(ship, draft.units, load, density)
      and (draft == 0 or not carries(ship, draft.units - 1, load, density))
  }

  // The hull only sinks if it can't carry the load when it's fully under.
  claim if result is none { not carries(ship, ship.span.z, load, density) }

  if load == 0 { return Meters.units(0) }

  needed = volume_to_carry(load, density)
  var range = ship.band()
  if not displaces(range, range.top, needed) { return none }

  while range.top - range.bottom > 1 {
    // The hull displaces too little at the bottom of the range, and enough at its top.
    invariant not carries(ship, range.bottom, load, density)
      and carries(ship, range.top, load, density)
    invariant range.bottom <= range.top <= ship.height() and ship.has_band(range)

    middle = range.bottom + (range.top - range.bottom) / 2
    if displaces(range, middle, needed) {
      range = range.narrowed(range.bottom, middle)
    } else {
      range = range.narrowed(middle, range.top)
    }
  }

  Meters.units(range.top)
}

fn displaces(range: Band, level: Offset, needed: Ratio) -> Bool {
  claim result == needed.is_at_most(range.solid(level).volume, one())

  volume = range.volume(level)
  sum.settle(precision => {
    proof bounds.comparison_is_certain(volume.bounds(precision), needed, volume.value(), one())
    volume.bounds(precision).is_at_least(needed)
  })
}
