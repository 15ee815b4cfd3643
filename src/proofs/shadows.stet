// Short formulas for the integrals that plan.stet defines.
//
// Each is the triangle's shadow times something that only depends on the integrand's two factors.
// So most of this is about corners whose x and y have been replaced by those factors.
import ./prism { cancel, is_apex, shadow_of }
import ../column { Face, Place, cut, in_grains, is_rise, part_way }
import ../grains { one, one_over }
import ../plan { all_wet, in_quartic_grains, one_wet, triangle, two_wet, wet_shadow }
import ../section { Factor, Integrand }
import ../wide

pub spec fn factor_at(factor: Factor, p: Place, unit: Int) -> Int {
  match factor {
    :unit => unit
    :x => p.x
    :y => p.y
  }
}

pub spec fn factored(p: Place, integrand: Integrand, unit: Int) -> Place {
  opaque

  claim result.z == p.z

  Place { x: factor_at(integrand.u, p, unit), y: factor_at(integrand.v, p, unit), z: p.z }
}

// 12 times the mean of x * y over a triangle.
pub spec fn mean(a: Place, b: Place, c: Place) -> Int {
  opaque

  (a.x + b.x + c.x) * (a.y + b.y + c.y) + a.x * a.y + b.x * b.y + c.x * c.y
}

// The integral of x * y over the tip around `a`, in grains for each unit of shadow.
pub spec fn unit_tip(a: Place, b: Place, c: Place, level: Int) -> Int {
  opaque

  (d, e, f) = (level - a.z, b.minus(a), c.minus(a))
  unit_term(both_edges(a, e, f, d), d, e.z * f.z, e.z * f.z)
    + unit_term(one_edge(a, e, d), d, e.z * f.z, e.z * e.z)
    + unit_term(one_edge(a, f, d), d, e.z * f.z, f.z * f.z)
}

pub spec fn unit_term(n: Int, d: Int, rises: Int, divisor: Int) -> Int {
  opaque

  n * (d * d) * one_over(rises * divisor)
}

// The apex `a` is at depth d, and e and f are the edges from it.
pub spec fn both_edges(a: Place, e: Place, f: Place, d: Int) -> Int {
  opaque

  12 * (e.z * f.z) * (a.x * a.y) + (e.x * f.y + f.x * e.y) * (d * d)
}

pub spec fn one_edge(a: Place, e: Place, d: Int) -> Int {
  opaque

  (4 * (a.x * e.y + a.y * e.x) * e.z + 2 * (e.x * e.y) * d) * d
}

// The same over all that's wet.
pub spec fn unit_wet(a: Place, b: Place, c: Place, level: Int) -> Int {
  opaque

  whole = mean(a, b, c) * one()
  match (a.z < level, b.z < level, c.z < level) {
    (false, false, false) => 0
    (true, false, false) => unit_tip(a, b, c, level)
    (false, true, false) => unit_tip(b, c, a, level)
    (false, false, true) => unit_tip(c, a, b, level)
    (true, true, false) => whole - unit_tip(c, a, b, level)
    (false, true, true) => whole - unit_tip(a, b, c, level)
    (true, false, true) => whole - unit_tip(b, c, a, level)
    (true, true, true) => whole
  }
}

pub proof fn wet_shadow_formula(a: Place, b: Place, c: Place, k: Integrand, level: Int) {
  require 0 <= a.z < 1 << 31, 0 <= b.z < 1 << 31, 0 <= c.z < 1 << 31
  claim wet_shadow(Face { a, b, c }, k, level) == in_quartic_grains(
    unit_wet(factored(a, k, 1), factored(b, k, 1), factored(c, k, 1), level) * shadow_of(a, b, c)
  )

  if is_apex(a, b, c) { cut_at_corner(a, b, c, k, level) }
  if is_apex(b, c, a) { cut_at_corner(b, c, a, k, level) }
  if is_apex(c, a, b) { cut_at_corner(c, a, b, k, level) }
  all_wet_formula(a, b, c, k)
  all_wet_turns(a, b, c, k)
  all_wet_turns(b, c, a, k)
}

proof fn all_wet_turns(a: Place, b: Place, c: Place, k: Integrand) {
  claim all_wet(a, b, c, k) == all_wet(b, c, a, k) and shadow_of(a, b, c) == shadow_of(b, c, a)

  all_wet_formula(a, b, c, k)
  all_wet_formula(b, c, a, k)
}

proof fn triangle_formula(a: Place, b: Place, c: Place, k: Integrand) {
  claim triangle(a, b, c, k)
      == shadow_of(a, b, c)
        * mean(factored(a, k, one()), factored(b, k, one()), factored(c, k, one())) by {
    cases k
  }
}

proof fn factors_are_linear(a: Place, b: Place, k: Integrand, level: Int) {
  claim factored(in_grains(a), k, one()) == in_grains(factored(a, k, 1))
  claim factored(cut(a, b, level), k, one()) == cut(factored(a, k, 1), factored(b, k, 1), level)
}

proof fn all_wet_formula(a: Place, b: Place, c: Place, k: Integrand) {
  claim all_wet(a, b, c, k) == in_quartic_grains(
    mean(factored(a, k, 1), factored(b, k, 1), factored(c, k, 1)) * one() * shadow_of(a, b, c)
  )

  (p, q, r) = (factored(a, k, 1), factored(b, k, 1), factored(c, k, 1))
  triangle_formula(in_grains(a), in_grains(b), in_grains(c), k)
  factors_are_linear(a, a, k, 0)
  factors_are_linear(b, b, k, 0)
  factors_are_linear(c, c, k, 0)
  grains_scale(a, b, c)
  grains_scale(p, q, r)
}

proof fn grains_scale(a: Place, b: Place, c: Place) {
  claim shadow_of(in_grains(a), in_grains(b), in_grains(c)) == shadow_of(a, b, c) * one() * one()
  claim mean(in_grains(a), in_grains(b), in_grains(c)) == mean(a, b, c) * one() * one()
}

// The tip and the rest make up the whole triangle.
proof fn cut_at_corner(a: Place, b: Place, c: Place, k: Integrand, level: Int) {
  require is_apex(a, b, c)
  claim one_wet(a, b, c, k, level) == in_quartic_grains(
    unit_tip(factored(a, k, 1), factored(b, k, 1), factored(c, k, 1), level) * shadow_of(a, b, c)
  )
  claim two_wet(b, c, a, k, level) + one_wet(a, b, c, k, level) == all_wet(a, b, c, k)

  (p, q, r) = (factored(a, k, 1), factored(b, k, 1), factored(c, k, 1))
  one_wet_by_shares(a, b, c, k, level)
  two_wet_by_shares(a, b, c, k, level)
  all_wet_formula(a, b, c, k)
  shares_by_rises(p, q, r, level)
  shares_add_up(p, q, r, level)
}

// The tip's integral for each unit of shadow, from its shares of the two edges.
spec fn shared_tip(a: Place, b: Place, c: Place, level: Int) -> Int {
  opaque

  part_way(a, b, level) * part_way(a, c, level)
    * mean(in_grains(a), cut(a, b, level), cut(a, c, level))
}

spec fn shared_rest(a: Place, b: Place, c: Place, level: Int) -> Int {
  opaque

  (s, t) = (part_way(a, b, level), part_way(a, c, level))
  one() * (one() - t) * mean(in_grains(b), in_grains(c), cut(a, c, level))
    + t * (one() - s) * mean(in_grains(b), cut(a, c, level), cut(a, b, level))
}

proof fn shadows_by_shares(a: Place, b: Place, c: Place, level: Int) {
  spec s = part_way(a, b, level)
  spec t = part_way(a, c, level)

  claim shadow_of(in_grains(a), cut(a, b, level), cut(a, c, level)) == shadow_of(a, b, c) * s * t
  claim shadow_of(in_grains(b), in_grains(c), cut(a, c, level))
    == shadow_of(a, b, c) * one() * (one() - t)
  claim shadow_of(in_grains(b), cut(a, c, level), cut(a, b, level))
    == shadow_of(a, b, c) * t * (one() - s)
}

proof fn one_wet_by_shares(a: Place, b: Place, c: Place, k: Integrand, level: Int) {
  claim one_wet(a, b, c, k, level)
    == shared_tip(factored(a, k, 1), factored(b, k, 1), factored(c, k, 1), level)
      * shadow_of(a, b, c)

  triangle_formula(in_grains(a), cut(a, b, level), cut(a, c, level), k)
  factors_are_linear(a, b, k, level)
  factors_are_linear(a, c, k, level)
  shadows_by_shares(a, b, c, level)
  shares_stay(a, b, k, level)
  shares_stay(a, c, k, level)
}

proof fn two_wet_by_shares(a: Place, b: Place, c: Place, k: Integrand, level: Int) {
  claim two_wet(b, c, a, k, level)
    == shared_rest(factored(a, k, 1), factored(b, k, 1), factored(c, k, 1), level)
      * shadow_of(a, b, c)

  triangle_formula(in_grains(b), in_grains(c), cut(a, c, level), k)
  triangle_formula(in_grains(b), cut(a, c, level), cut(a, b, level), k)
  factors_are_linear(a, b, k, level)
  factors_are_linear(a, c, k, level)
  factors_are_linear(b, b, k, level)
  factors_are_linear(c, c, k, level)
  shadows_by_shares(a, b, c, level)
  shares_stay(a, b, k, level)
  shares_stay(a, c, k, level)
}

proof fn shares_stay(a: Place, b: Place, k: Integrand, level: Int) {
  claim part_way(factored(a, k, 1), factored(b, k, 1), level) == part_way(a, b, level)
}

proof fn shares_add_up(a: Place, b: Place, c: Place, level: Int) {
  claim shared_tip(a, b, c, level) + shared_rest(a, b, c, level)
    == in_quartic_grains(mean(a, b, c) * one())

  unfold mean(in_grains(a), cut(a, b, level), cut(a, c, level))
  unfold mean(in_grains(b), in_grains(c), cut(a, c, level))
  unfold mean(in_grains(b), cut(a, c, level), cut(a, b, level))
}

proof fn shares_by_rises(a: Place, b: Place, c: Place, level: Int) {
  require is_apex(a, b, c)
  claim shared_tip(a, b, c, level) == in_quartic_grains(unit_tip(a, b, c, level))

  (s, t) = (part_way(a, b, level), part_way(a, c, level))
  (d, e, f) = (level - a.z, b.minus(a), c.minus(a))
  tip_has_three_terms(a, b, c, level)
  both_edges_by_rises(a, e, f, d, s, t)
  one_edge_by_rises(a, e, f.z, d, s, t)
  one_edge_by_rises(a, f, e.z, d, t, s)
}

spec fn shared_both(a: Place, e: Place, f: Place, s: Int, t: Int) -> Int {
  opaque

  s * t * (12 * (a.x * a.y) * one() * one() + (e.x * f.y + f.x * e.y) * s * t)
}

spec fn shared_one(a: Place, e: Place, s: Int, t: Int) -> Int {
  opaque

  s * t * s * (4 * (a.x * e.y + a.y * e.x) * one() + 2 * (e.x * e.y) * s)
}

proof fn tip_has_three_terms(a: Place, b: Place, c: Place, level: Int) {
  spec s = part_way(a, b, level)
  spec t = part_way(a, c, level)

  claim shared_tip(a, b, c, level)
    == shared_both(a, b.minus(a), c.minus(a), s, t)
      + shared_one(a, b.minus(a), s, t)
      + shared_one(a, c.minus(a), t, s)

  unfold shared_tip(a, b, c, level)
  unfold mean(in_grains(a), cut(a, b, level), cut(a, c, level))
  unfold shared_both(a, b.minus(a), c.minus(a), s, t)
  unfold shared_one(a, b.minus(a), s, t)
  unfold shared_one(a, c.minus(a), t, s)
}

proof fn both_edges_by_rises(a: Place, e: Place, f: Place, d: Int, s: Int, t: Int) {
  spec divisor = (e.z * f.z) * (e.z * f.z)

  require e.z * f.z > 0, is_rise(e.z), is_rise(f.z)
  require s * e.z == d * one(), t * f.z == d * one()

  claim shared_both(a, e, f, s, t)
    == in_quartic_grains(unit_term(both_edges(a, e, f, d), d, e.z * f.z, e.z * f.z))

  substitute(
    12 * (a.x * a.y) * (e.z * f.z) * one() * one(),
    e.x * f.y + f.x * e.y,
    s * e.z,
    t * f.z,
    d * one(),
  )
  unfold shared_both(a, e, f, s, t)
  unfold both_edges(a, e, f, d)
  prove shared_both(a, e, f, s, t) * divisor
    == in_quartic_grains(both_edges(a, e, f, d) * (d * d) * one())
  divide(shared_both(a, e, f, s, t), both_edges(a, e, f, d) * (d * d), e.z * f.z, e.z * f.z)
}

proof fn one_edge_by_rises(a: Place, e: Place, q: Int, d: Int, s: Int, t: Int) {
  spec divisor = (e.z * q) * (e.z * e.z)

  require e.z * q > 0, is_rise(e.z), is_rise(q)
  require s * e.z == d * one(), t * q == d * one()

  claim shared_one(a, e, s, t)
    == in_quartic_grains(unit_term(one_edge(a, e, d), d, e.z * q, e.z * e.z))

  substitute(4 * (a.x * e.y + a.y * e.x) * e.z * one(), 2 * (e.x * e.y), s * e.z, t * q, d * one())
  unfold shared_one(a, e, s, t)
  unfold one_edge(a, e, d)
  prove shared_one(a, e, s, t) * divisor == in_quartic_grains(one_edge(a, e, d) * (d * d) * one())
  divide(shared_one(a, e, s, t), one_edge(a, e, d) * (d * d), e.z * q, e.z * e.z)
}

proof fn substitute(i: Int, j: Int, s: Int, t: Int, d: Int) {
  require s == d, t == d
  claim s * t * (i + j * s * t) == d * d * (i + j * d * d)
  claim s * t * s * (i + j * s) == d * d * d * (i + j * d)
}

proof fn divide(fine: Int, n: Int, first: Int, second: Int) {
  require 0 < first <= 1 << 62, 0 < second <= 1 << 62
  require fine * (first * second) == in_quartic_grains(n * one())
  claim fine == in_quartic_grains(n * one_over(first * second))

  wide.product_is_within(first, second, 1 << 62, 1 << 62)
  cancel(fine, in_quartic_grains(n * one_over(first * second)), first * second)
}

pub proof fn corners_commute(a: Place, b: Place, c: Place, level: Int) {
  claim unit_wet(a, b, c, level) == unit_wet(b, a, c, level)
  claim unit_wet(a, b, c, level) == unit_wet(a, c, b, level)

  formulas_commute(a, b, c, level)
  formulas_commute(b, c, a, level)
}

proof fn formulas_commute(a: Place, b: Place, c: Place, level: Int) {
  claim unit_tip(a, b, c, level) == unit_tip(a, c, b, level)
  claim mean(a, b, c) == mean(a, c, b) and mean(a, b, c) == mean(b, c, a)
}
