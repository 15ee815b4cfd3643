// Measures a hull at drafts, which are heights of the waterline above its lowest point.
import ./band { Band }
import ./gauge { Gauge, Meters, Reading }
import ./hull { Hull }
import ./mesh { Offset }

pub type Draft = Meters where it >= 0, "can't be negative"

pub data Row { draft: Draft, reading: Reading }

// Once the hull is under, deeper water changes nothing.
fn waterline(ship: Hull, draft: Draft) -> Offset { i32(min(draft.units, Int(ship.height()))) }

pub fn measure(ship: Hull, scale: Gauge, draft: Draft) -> Row {
  Row { draft, reading: scale.read(ship.band().moments(waterline(ship, draft))) }
}

pub type Step = Meters where it > 0, "has to be more than 0"

// Drafts at even steps from `first`. They always end with `last`, so the last step may be short.
pub data Series { first: Draft, last: Draft, step: Step } where first <= last

fn Series.last_index(self) -> Int { (@last - @first).units.ceil_div(@step.units) }

fn Series.draft(self, index: Int) -> Draft {
  if index == @last_index() { @last } else { @first + @step * index }
}

// Returns the least step of 1, 2 or 5 times a power of ten that covers `length` in 20 steps.
pub fn round_step(length: Draft) -> Step {
  least = length.units.ceil_div(20)
  var power = 1
  loop {
    for step in [power, 2 * power, 5 * power] {
      if step >= least { return Meters.units(step) }
    }

    power *= 10
  }
}

// Passes each row to `visit`, from the shallowest draft to the deepest.
pub fn each_row<E>(ship: Hull, scale: Gauge, series: Series, visit: fn(Row) fails E) {
  Sweep { ship, scale, series }.visit_rows(ship.band(), 0, series.last_index(), visit)
}

type Sweep { ship: read Hull, scale: read Gauge, series: Series }

fn Sweep.waterline(self, index: Int) -> Offset { waterline(@ship, @series.draft(index)) }

fn Sweep.visit_rows<E>(self, outer: Band, first: Int, last: Int, visit: fn(Row) fails E) fails E {
  if first == last {
    reading = @scale.read(outer.moments(@waterline(first)))
    return visit(Row { draft: @series.draft(first), reading })
  }

  inner = outer.narrowed(@waterline(first), @waterline(last))
  middle = first + (last - first) / 2
  @visit_rows(inner, first, middle, visit)
  @visit_rows(inner, middle + 1, last, visit)
}
