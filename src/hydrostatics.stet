// What the waterplane and stability columns mean, in exact fractions of meters and tonnes. None of
// this runs. The units are written out again here, so that a slip in the code's constants can't
// hide.
import ./column { Solid }
import ./gauge { Density, Loading, Meters }
import ./grains { one }
import ./mesh { Point }
import ./rational { Rational }

// The exact sums at one waterline, in grains: the solid below it, and the section's six integrals.
pub spec data Afloat {
  solid: Solid,
  area: Int = 0,
  x: Int = 0,
  y: Int = 0,
  xx: Int = 0,
  yy: Int = 0,
  xy: Int = 0,
}

pub spec fn in_units(grains: Int, per_unit: Int) -> Rational {
  opaque

  Rational { n: grains, d: one() * per_unit }
}

spec fn in_m3(grains: Int) -> Rational { in_units(grains, 24 * 1_000_000_000_000_000_000) }

spec fn in_m4(grains: Int) -> Rational { in_units(grains, 24_000_000 * 1_000_000_000_000_000_000) }

spec fn millionths(count: Int) -> Rational { Rational { n: count, d: 1_000_000 } }

pub spec fn Afloat.volume(self) -> Rational { in_units(@solid.volume, 6_000_000_000_000_000_000) }

pub spec fn Afloat.waterplane_area(self) -> Rational { in_units(@area, 24_000_000_000_000) }

pub spec fn Afloat.flotation_x(self, origin: Point) -> Rational {
  in_m3(@x).over(@waterplane_area()).plus(millionths(origin.x))
}

pub spec fn Afloat.flotation_y(self, origin: Point) -> Rational {
  in_m3(@y).over(@waterplane_area()).plus(millionths(origin.y))
}

pub spec fn Afloat.tpc(self, density: Density) -> Rational {
  @waterplane_area().times(millionths(density.units)).over(Rational { n: 100 })
}

// The integral of u * v, with both measured from the center of flotation. By the parallel axis
// theorem, it follows from the integrals of u * v, u and v.
spec fn Afloat.inertia(self, uv: Int, u: Int, v: Int) -> Rational {
  if not @waterplane_area().is_positive() { return Rational { n: 0 } }
  in_m4(uv).minus(in_m3(u).times(in_m3(v)).over(@waterplane_area()))
}

pub spec fn Afloat.i_t(self) -> Rational { @inertia(@yy, @y, @y) }
pub spec fn Afloat.i_l(self) -> Rational { @inertia(@xx, @x, @x) }
pub spec fn Afloat.i_xy(self) -> Rational { @inertia(@xy, @x, @y) }

spec fn Afloat.kb(self) -> Rational { in_m4(@solid.z).over(@volume()) }

pub spec fn Afloat.kmt(self) -> Rational { @kb().plus(@i_t().over(@volume())) }
pub spec fn Afloat.kml(self) -> Rational { @kb().plus(@i_l().over(@volume())) }
pub spec fn Afloat.coupling(self) -> Rational { @i_xy().over(@volume()) }

pub spec fn Afloat.gmt(self, kg: Meters) -> Rational { @kmt().minus(millionths(kg.units)) }
pub spec fn Afloat.gml(self, kg: Meters) -> Rational { @kml().minus(millionths(kg.units)) }

pub spec fn Afloat.mct(self, loading: Loading, density: Density) -> Rational {
  displacement = @volume().times(millionths(density.units))
  displacement.times(@gml(loading.kg))
    .over(Rational { n: 100 }.times(millionths(loading.length.units)))
}

pub spec fn Afloat.is_stable(self, kg: Meters) -> Bool { is_stiff(@gmt(kg), @gml(kg), @coupling()) }

// GMt > 0, and GMt * GMl > (Ixy / volume)².
pub spec fn is_stiff(gmt: Rational, gml: Rational, coupling: Rational) -> Bool {
  gmt.is_positive() and gmt.times(gml).minus(coupling.times(coupling)).is_positive()
}

// This has the sign of the work that it takes to tilt a hull slightly, by any mix of roll and
// pitch. It's GMt roll² - 2 coupling roll pitch + GMl pitch², times the three denominators.
spec fn tilting_work(
  gmt: Rational,
  gml: Rational,
  coupling: Rational,
  roll: Int,
  pitch: Int,
) -> Int {
  quadratic(
    gmt.n * gml.d * coupling.d,
    coupling.n * gmt.d * gml.d,
    gml.n * gmt.d * coupling.d,
    roll,
    pitch,
  )
}

spec fn quadratic(a: Int, b: Int, c: Int, x: Int, y: Int) -> Int {
  opaque

  a * x * x - 2 * b * x * y + c * y * y
}

// A hull that passes the rule rights itself, whichever way it's tilted.
pub proof fn stable_hull_resists_every_tilt(
  gmt: Rational,
  gml: Rational,
  coupling: Rational,
  roll: Int,
  pitch: Int,
) {
  require gmt.d > 0, gml.d > 0, coupling.d > 0
  require is_stiff(gmt, gml, coupling), roll != 0 or pitch != 0
  claim tilting_work(gmt, gml, coupling, roll, pitch) > 0

  margin = gmt.times(gml).minus(coupling.times(coupling))
  (a, b, c) = (gmt.n * gml.d * coupling.d, coupling.n * gmt.d * gml.d, gml.n * gmt.d * coupling.d)
  prove margin.n
    == gmt.n * gml.n * (coupling.d * coupling.d) - coupling.n * coupling.n * (gmt.d * gml.d)
  quadratic_is_positive(a, b, c, roll, pitch)
}

proof fn quadratic_is_positive(a: Int, b: Int, c: Int, x: Int, y: Int) {
  require a > 0, a * c - b * b > 0, x != 0 or y != 0
  claim quadratic(a, b, c, x, y) > 0

  // This completes the square.
  prove a * quadratic(a, b, c, x, y)
    == (a * x - b * y) * (a * x - b * y) + (a * c - b * b) * (y * y)

  squares_are_positive(a * x - b * y, a * c - b * b, y)
}

proof fn squares_are_positive(u: Int, weight: Int, v: Int) {
  require weight > 0, u != 0 or v != 0
  claim u * u + weight * (v * v) > 0
}
