// What the waterplane and stability columns mean, in exact fractions of meters and tonnes. None of
// this runs. The units are written out again here, so that a slip in the code's constants can't
// hide.
import ./column { Solid }
import ./gauge { Density, Loading, Meters }
import ./grains { one }
import ./mesh { Point }
import ./rational { Rational }

// The exact sums at one waterline, in grains: the solid below it, and the section's six integrals.
pub spec data Afloat {
  solid: Solid,
  unit: Int = 0,
  x: Int = 0,
  y: Int = 0,
  xx: Int = 0,
  yy: Int = 0,
  xy: Int = 0,
}

pub spec fn in_units(grains: Int, per_unit: Int) -> Rational {
  opaque

  Rational { n: grains, d: one() * per_unit }
}

spec fn in_m3(grains: Int) -> Rational { in_units(grains, 24 * 1_000_000_000_000_000_000) }

spec fn in_m4(grains: Int) -> Rational { in_units(grains, 24_000_000 * 1_000_000_000_000_000_000) }

spec fn millionths(count: Int) -> Rational { Rational { n: count, d: 1_000_000 } }

pub spec fn Afloat.volume(self) -> Rational { in_units(@solid.volume, 6_000_000_000_000_000_000) }

pub spec fn Afloat.area(self) -> Rational { in_units(@unit, 24_000_000_000_000) }

pub spec fn Afloat.flotation_x(self, origin: Point) -> Rational {
  in_m3(@x).over(@area()).plus(millionths(origin.x))
}

pub spec fn Afloat.flotation_y(self, origin: Point) -> Rational {
  in_m3(@y).over(@area()).plus(millionths(origin.y))
}

pub spec fn Afloat.tpc(self, density: Density) -> Rational {
  @area().times(millionths(density.units)).over(Rational { n: 100 })
}

// The integral of u * v, with both measured from the center of flotation. By the parallel axis
// theorem, it follows from the integrals of u * v, u and v.
spec fn Afloat.inertia(self, uv: Int, u: Int, v: Int) -> Rational {
  if not @area().is_positive() { return Rational { n: 0 } }
  in_m4(uv).minus(in_m3(u).times(in_m3(v)).over(@area()))
}

pub spec fn Afloat.i_t(self) -> Rational { @inertia(@yy, @y, @y) }
pub spec fn Afloat.i_l(self) -> Rational { @inertia(@xx, @x, @x) }
pub spec fn Afloat.i_xy(self) -> Rational { @inertia(@xy, @x, @y) }

spec fn Afloat.kb(self) -> Rational { in_m4(@solid.z).over(@volume()) }

pub spec fn Afloat.kmt(self) -> Rational { @kb().plus(@i_t().over(@volume())) }
pub spec fn Afloat.kml(self) -> Rational { @kb().plus(@i_l().over(@volume())) }
pub spec fn Afloat.coupling(self) -> Rational { @i_xy().over(@volume()) }

pub spec fn Afloat.gmt(self, kg: Meters) -> Rational { @kmt().minus(millionths(kg.units)) }
pub spec fn Afloat.gml(self, kg: Meters) -> Rational { @kml().minus(millionths(kg.units)) }

pub spec fn Afloat.mct(self, loading: Loading, density: Density) -> Rational {
  displacement = @volume().times(millionths(density.units))
  displacement.times(@gml(loading.kg))
    .over(Rational { n: 100 }.times(millionths(loading.length.units)))
}

pub spec fn Afloat.is_stable(self, kg: Meters) -> Bool { is_stiff(@gmt(kg), @gml(kg), @coupling()) }

// GMt > 0, and GMt * GMl > (Ixy / volume)².
pub spec fn is_stiff(gmt: Rational, gml: Rational, coupling: Rational) -> Bool {
  gmt.is_positive() and gmt.times(gml).minus(coupling.times(coupling)).is_positive()
}
