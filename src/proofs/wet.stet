// A face's wet column is its shadow times something that doesn't depend on the corners' order.
// That's what lets a Facet sort its corners by height.
import ./prism { is_apex, shadow_of, unit_prism, unit_tip }
import ../column { Face, Place, Solid, all_wet, one_wet, two_wet }
import ../grains { one, one_over }

// The wet column for each unit of shadow, in grains.
pub spec fn unit_column(a: Place, b: Place, c: Place, level: Int) -> Solid {
  opaque

  match (a.z < level, b.z < level, c.z < level) {
    (false, false, false) => Solid {}
    (true, false, false) => unit_tip(a, b, c, level)
    (false, true, false) => unit_tip(b, c, a, level)
    (false, false, true) => unit_tip(c, a, b, level)
    (true, true, false) => without_tip(a, b, c, level)
    (false, true, true) => without_tip(b, c, a, level)
    (true, false, true) => without_tip(c, a, b, level)
    (true, true, true) => unit_prism(a, b, c, level).times(one())
  }
}

pub spec fn without_tip(a: Place, b: Place, c: Place, level: Int) -> Solid {
  unit_prism(a, b, c, level).times(one()).plus(unit_tip(c, a, b, level).times(-1))
}

pub proof fn wet_column_formula(a: Place, b: Place, c: Place, level: Int) {
  require 0 <= a.z < 1 << 31, 0 <= b.z < 1 << 31, 0 <= c.z < 1 << 31
  claim Face { a, b, c }.wet_column(level)
    == unit_column(a, b, c, level).times(shadow_of(a, b, c)).in_cubic_grains()

  cut_at_corner(a, b, c, level)
  cut_at_corner(b, c, a, level)
  cut_at_corner(c, a, b, level)
  prism.all_wet_formula(a, b, c, level)
  ends_convert(unit_prism(a, b, c, level), shadow_of(a, b, c))
}

proof fn ends_convert(whole: Solid, shadow: Int) {
  claim Solid {}.times(shadow).in_cubic_grains() == Solid {}
  claim whole.times(shadow).times(one()) == whole.times(one()).times(shadow)
}

proof fn cut_at_corner(a: Place, b: Place, c: Place, level: Int) {
  require 0 <= a.z < 1 << 31, 0 <= b.z < 1 << 31, 0 <= c.z < 1 << 31
  claim if a.z < level and b.z >= level and c.z >= level {
    one_wet(a, b, c, level) == unit_tip(a, b, c, level).times(shadow_of(a, b, c)).in_cubic_grains()
  }

  claim if a.z >= level and b.z < level and c.z < level {
    two_wet(b, c, a, level)
      == without_tip(b, c, a, level).times(shadow_of(a, b, c)).in_cubic_grains()
  }

  if (a.z < b.z and a.z < c.z) or (a.z > b.z and a.z > c.z) {
    prism.one_wet_formula(a, b, c, level)
    prism.two_wet_formula(b, c, a, level)
    prism.all_wet_formula(b, c, a, level)
    difference_converts(unit_prism(b, c, a, level), unit_tip(a, b, c, level), shadow_of(a, b, c))
  }
}

proof fn difference_converts(whole: Solid, tip: Solid, shadow: Int) {
  claim whole.times(one())
      .plus(tip.times(-1))
      .times(shadow)
      .in_cubic_grains()
      .plus(tip.times(shadow).in_cubic_grains())
    == whole.times(shadow).times(one()).in_cubic_grains()
}

pub proof fn corners_commute(a: Place, b: Place, c: Place, level: Int) {
  claim unit_column(a, b, c, level) == unit_column(b, a, c, level)
  claim unit_column(a, b, c, level) == unit_column(a, c, b, level)

  formulas_commute(a, b, c, level)
  formulas_commute(b, c, a, level)
  formulas_commute(c, a, b, level)
}

proof fn formulas_commute(a: Place, b: Place, c: Place, level: Int) {
  claim unit_tip(a, b, c, level) == unit_tip(a, c, b, level)
  claim unit_prism(a, b, c, level) == unit_prism(a, c, b, level)
  claim unit_prism(a, b, c, level) == unit_prism(b, c, a, level)
}

// A triangle is whole as soon as the water reaches its highest corner.
pub proof fn awash_is_whole(a: Place, b: Place, c: Place, level: Int) {
  require 0 <= a.z <= b.z <= c.z < 1 << 31, c.z <= level
  claim unit_column(a, b, c, level) == unit_prism(a, b, c, level).times(one())

  if a.z < level and b.z == level {
    whole_tip(level - a.z, a.x, b.x - a.x, c.x - a.x)
    whole_tip(level - a.z, a.y, b.y - a.y, c.y - a.y)
  }

  if b.z == level { prism.level_edge(a, b, c) }
  prove if c.z == level { unit_tip(c, a, b, level) == Solid {} }
}

proof fn whole_tip(d: Int, x: Int, e: Int, f: Int) {
  require 0 < d <= 1 << 31
  claim prism.tip_volume(d, d, d) == d * one()
  claim prism.tip_moment(d, d, d, x, e, f) == (4 * x + e + f) * d * one()

  product_grows(d * d, d * d, 1 << 62, 1 << 62)
}
