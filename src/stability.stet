// Turns a waterline's sums into the digits of its waterplane and initial stability.
import big { Integer }
import ./bounds { Ratio }
import ./estimate { Estimate }
import ./facet { Moments }
import ./gauge { Gauge, Loading, million, sum_per_cubic_meter }
import ./hydrostatics { Afloat, in_units, is_stiff }
import ./rational { Rational }
import ./section { Section }
import ./sum { Precision, Sum }

// Each number is rounded to the gauge's decimal places, and counts units of the last one. Lengths
// are in meters, and weights in tonnes.
pub data Stability {
  plane: Plane,
  metacenters: Metacenters?,  // This is none if nothing is under water.
}

pub data Plane {
  area: Integer,
  tpc: Integer,
  flotation: Flotation?,  // This is none if there's no area.
}

// This is in the mesh's own coordinates.
pub data Flotation { x: Integer, y: Integer }

pub data Metacenters {
  kmt: Integer,
  kml: Integer,
  margins: Margins?,  // This is none unless the gauge has a loading.
}

pub data Margins {
  gmt: Integer,
  gml: Integer,
  mct: Integer,
  is_stable: Bool,  // This is judged before any rounding.
}

// Whether each number is the exact one, rounded once, and the verdict is that of the exact values.
pub spec fn Stability.is_right(self, gauge: Gauge, exact: Afloat) -> Bool {
  opaque

  @plane.is_right(gauge, exact)
    and (@metacenters is not none) == exact.volume().is_positive()
    and if @metacenters is some(metacenters) { metacenters.is_right(gauge, exact) }
}

spec fn Plane.is_right(self, gauge: Gauge, exact: Afloat) -> Bool {
  exact.waterplane_area().has_digits(@area, gauge.places)
    and exact.tpc(gauge.density).has_digits(@tpc, gauge.places)
    and (@flotation is not none) == exact.waterplane_area().is_positive()
    and if @flotation is some(center) {
      exact.flotation_x(gauge.origin).has_digits(center.x, gauge.places)
        and exact.flotation_y(gauge.origin).has_digits(center.y, gauge.places)
    }
}

spec fn Metacenters.is_right(self, gauge: Gauge, exact: Afloat) -> Bool {
  exact.kmt().has_digits(@kmt, gauge.places)
    and exact.kml().has_digits(@kml, gauge.places)
    and if gauge.columns is :loaded(loading) {
      @margins is some(margins)
        and exact.gmt(loading.kg).has_digits(margins.gmt, gauge.places)
        and exact.gml(loading.kg).has_digits(margins.gml, gauge.places)
        and exact.mct(loading, gauge.density).has_digits(margins.mct, gauge.places)
        and margins.is_stable == exact.is_stable(loading.kg)
    } else {
      @margins is none
    }
}

pub spec fn afloat(solid: Moments, cut: Section) -> Afloat {
  Afloat {
    solid: solid.solid(),
    area: cut.integral(:area),
    x: cut.integral(:x),
    y: cut.integral(:y),
    xx: cut.integral(:xx),
    yy: cut.integral(:yy),
    xy: cut.integral(:xy),
  }
}

pub fn Stability.new(gauge: Gauge, solid: Moments, cut: Section) -> Stability {
  claim result.is_right(gauge, afloat(solid, cut))

  // These are settled apart, so that a tie in one doesn't call for the other's exact sums.
  plane = sum.settle(precision => try_plane(gauge, cut, precision))
  has_volume = sum.settle(precision => volume_of(solid, precision).is_positive())
  if not has_volume { return Stability { plane, metacenters: none } }

  metacenters = sum.settle(precision => try_metacenters(gauge, solid, cut, precision))
  Stability { plane, metacenters }
}

// This and the functions below return none if anything is uncertain at this precision.
fn try_plane(gauge: Gauge, cut: Section, precision: Precision) -> Plane? {
  claim if result is some(found) {
    every solid: Moments { found.is_right(gauge, afloat(solid, cut)) }
  }

  area = area_of(cut, precision)
  tpc = try area.times(millionths(gauge.density.units)).over(Estimate(Ratio(100)))
  var plane = Plane { area: try gauge.digits(area), tpc: try gauge.digits(tpc), flotation: none }

  if try area.is_positive() {
    x = (try in_m3(cut.x, precision).over(area)).plus(millionths(gauge.origin.x))
    y = (try in_m3(cut.y, precision).over(area)).plus(millionths(gauge.origin.y))
    plane.flotation = Flotation { x: try gauge.digits(x), y: try gauge.digits(y) }
  }

  plane
}

fn try_metacenters(
  gauge: Gauge,
  solid: Moments,
  cut: Section,
  precision: Precision,
) -> Metacenters? {
  claim if result is some(found) { found.is_right(gauge, afloat(solid, cut)) }

  upright = try try_upright(solid, cut, precision)
  var metacenters = Metacenters {
    kmt: try gauge.digits(upright.kmt),
    kml: try gauge.digits(upright.kml),
    margins: none,
  }

  if gauge.columns is :loaded(loading) {
    metacenters.margins = try try_margins(gauge, upright, loading)
  }

  metacenters
}

fn try_margins(gauge: Gauge, upright: Upright, loading: Loading) -> Margins? {
  kg = millionths(loading.kg.units)
  (gmt, gml) = (upright.kmt.minus(kg), upright.kml.minus(kg))
  displacement = upright.volume.times(millionths(gauge.density.units))
  mct = try displacement.times(gml)
    .over(Estimate(Ratio(100)).times(millionths(loading.length.units)))
  Margins {
    gmt: try gauge.digits(gmt),
    gml: try gauge.digits(gml),
    mct: try gauge.digits(mct),
    is_stable: try try_is_stable(gmt, gml, upright.coupling),
  }
}

// With both GMs positive, a hull that lies askew may still roll about a slanted axis.
fn try_is_stable(gmt: Estimate, gml: Estimate, coupling: Estimate) -> Bool? {
  claim if result is some(verdict) { verdict == is_stiff(gmt.exact, gml.exact, coupling.exact) }

  (try gmt.is_positive()) and (try gmt.times(gml).minus(coupling.times(coupling)).is_positive())
}

data Upright {
  volume: Estimate,
  kmt: Estimate,
  kml: Estimate,
  coupling: Estimate,  // This is Ixy / volume.
}

fn try_upright(solid: Moments, cut: Section, precision: Precision) -> Upright? {
  spec exact = afloat(solid, cut)

  claim if result is some(found) {
    found.volume.exact == exact.volume()
      and found.kmt.exact == exact.kmt()
      and found.kml.exact == exact.kml()
      and found.coupling.exact == exact.coupling()
  }

  volume = volume_of(solid, precision)
  kb = try in_m4(solid.z, precision).over(volume)
  inertia = try try_inertia(cut, precision)
  Upright {
    volume,
    kmt: kb.plus(try inertia.yy.over(volume)),
    kml: kb.plus(try inertia.xx.over(volume)),
    coupling: try inertia.xy.over(volume),
  }
}

// The waterplane's second moments about its center.
data Inertia { xx: Estimate, yy: Estimate, xy: Estimate }

fn try_inertia(cut: Section, precision: Precision) -> Inertia? {
  area = area_of(cut, precision)
  if not (try area.is_positive()) {
    zero = Estimate(Ratio(0))
    return Inertia { xx: zero, yy: zero, xy: zero }
  }

  (x, y) = (in_m3(cut.x, precision), in_m3(cut.y, precision))
  Inertia {
    xx: in_m4(cut.xx, precision).minus(try x.times(x).over(area)),
    yy: in_m4(cut.yy, precision).minus(try y.times(y).over(area)),
    xy: in_m4(cut.xy, precision).minus(try x.times(y).over(area)),
  }
}

fn millionths(count: Int) -> Estimate {
  claim result.exact == Rational { n: count, d: 1_000_000 }

  Estimate(Ratio(count, million))
}

// These convert the sums to meters, from 6 or 24 times as many micrometers.
fn volume_of(solid: Moments, precision: Precision) -> Estimate {
  divided(solid.volume, sum_per_cubic_meter, precision)
}

fn area_of(cut: Section, precision: Precision) -> Estimate {
  divided(cut.area, 24 * million * million, precision)
}

fn in_m3(moment: Sum, precision: Precision) -> Estimate {
  divided(moment, 24 * million * million * million, precision)
}

fn in_m4(moment: Sum, precision: Precision) -> Estimate {
  divided(moment, 24 * million * million * million * million, precision)
}

fn divided(total: Sum, divisor: i128, precision: Precision) -> Estimate {
  claim result.exact == in_units(total.value(), divisor)

  Estimate.of(total, precision).times_ratio(Ratio(1, divisor))
}
