// Short formulas for the columns that column.stet builds from tetrahedra.
import ../column {
  Place, Solid, all_wet, cut, determinant, in_grains, is_rise, one_wet, part_way, prism, two_wet,
}
import ../grains { one, one_over }
import ../wide

// Twice a triangle's area as seen from below.
pub spec fn shadow_of(a: Place, b: Place, c: Place) -> Int {
  opaque

  (c.x - a.x) * (b.y - a.y) - (b.x - a.x) * (c.y - a.y)
}

// A whole triangle's column, for each unit of its shadow.
pub spec fn unit_prism(a: Place, b: Place, c: Place, level: Int) -> Solid {
  opaque

  (x, y, z) = (a.x + b.x + c.x, a.y + b.y + c.y, a.z + b.z + c.z)
  Solid {
    volume: 3 * level - z,
    x: 4 * level * x - (x * z + a.x * a.z + b.x * b.z + c.x * c.z),
    y: 4 * level * y - (y * z + a.y * a.z + b.y * b.z + c.y * c.z),
    z: 6 * level * level - (z * z - a.z * b.z - b.z * c.z - c.z * a.z),
  }
}

// The same for the tip that's cut off around `a`, in grains.
pub spec fn unit_tip(a: Place, b: Place, c: Place, level: Int) -> Solid {
  opaque

  (d, p, q) = (level - a.z, b.z - a.z, c.z - a.z)
  Solid {
    volume: tip_volume(d, p, q),
    x: tip_moment(d, p, q, a.x, b.x - a.x, c.x - a.x),
    y: tip_moment(d, p, q, a.y, b.y - a.y, c.y - a.y),
    z: tip_volume(d, p, q) * (a.z + 3 * level),
  }
}

// The apex is at depth d, and the edges from it rise by p and q.
pub spec fn tip_volume(d: Int, p: Int, q: Int) -> Int {
  opaque

  d * d * d * one_over(p * q)
}

// Along one level axis, the apex is at x, and those edges run by e and f.
pub spec fn tip_moment(d: Int, p: Int, q: Int, x: Int, e: Int, f: Int) -> Int {
  opaque

  d * d * d * (4 * x * (p * q) + (e * q + f * p) * d) * one_over((p * q) * (p * q))
}

// Whether `b` and `c` are both above `a` or both below it, by no more than a hull's height.
pub spec fn is_apex(a: Place, b: Place, c: Place) -> Bool {
  (b.z - a.z) * (c.z - a.z) > 0 and is_rise(b.z - a.z) and is_rise(c.z - a.z)
}

pub proof fn prism_formula(a: Place, b: Place, c: Place, level: Int) {
  claim prism(a, b, c, level) == unit_prism(a, b, c, level).times(shadow_of(a, b, c))

  (p, q, r) = (Place { ..a, z: level }, Place { ..b, z: level }, Place { ..c, z: level })
  shadow = shadow_of(a, b, c)
  prove determinant(c.minus(a), b.minus(a), p.minus(a)) == shadow * (level - a.z)
  prove determinant(b.minus(c), p.minus(c), r.minus(c)) == shadow * (level - c.z)
  prove determinant(p.minus(b), r.minus(b), q.minus(b)) == shadow * (level - b.z)
  unfold prism(a, b, c, level)
  unfold unit_prism(a, b, c, level)
}

pub proof fn all_wet_formula(a: Place, b: Place, c: Place, level: Int) {
  claim all_wet(a, b, c, level)
    == unit_prism(a, b, c, level).times(shadow_of(a, b, c)).times(one()).in_cubic_grains()

  (p, q, r) = (in_grains(a), in_grains(b), in_grains(c))
  (fine, coarse) = (unit_prism(p, q, r, level * one()), unit_prism(a, b, c, level))
  prove shadow_of(p, q, r) == shadow_of(a, b, c) * one() * one()
  prove fine == Solid { ..coarse.times(one() * one()), volume: coarse.volume * one() }
  prism_formula(p, q, r, level * one())
}

pub proof fn one_wet_formula(a: Place, b: Place, c: Place, level: Int) {
  require is_apex(a, b, c)
  claim one_wet(a, b, c, level)
    == unit_tip(a, b, c, level).times(shadow_of(a, b, c)).in_cubic_grains()

  tip_by_shares(a, b, c, level)
  shares_by_rises(a, b, c, level)
}

// The tip's column for each unit of shadow, where s and t are its shares of the two edges.
spec fn shared_tip(a: Place, b: Place, c: Place, level: Int, s: Int, t: Int) -> Solid {
  opaque

  Solid {
    volume: shared_volume(level - a.z, s, t),
    x: shared_moment(level - a.z, s, t, a.x, b.x - a.x, c.x - a.x),
    y: shared_moment(level - a.z, s, t, a.y, b.y - a.y, c.y - a.y),
    z: shared_volume(level - a.z, s, t) * (a.z + 3 * level) * one(),
  }
}

spec fn shared_volume(d: Int, s: Int, t: Int) -> Int {
  opaque

  s * t * d * one()
}

spec fn shared_moment(d: Int, s: Int, t: Int, x: Int, e: Int, f: Int) -> Int {
  opaque

  s * t * d * one() * (4 * x * one() + e * s + f * t)
}

proof fn tip_by_shares(a: Place, b: Place, c: Place, level: Int) {
  claim one_wet(a, b, c, level)
    == shared_tip(a, b, c, level, part_way(a, b, level), part_way(a, c, level))
      .times(shadow_of(a, b, c))

  (p, q, r) = (in_grains(a), cut(a, b, level), cut(a, c, level))
  (s, t) = (part_way(a, b, level), part_way(a, c, level))
  prove shadow_of(p, q, r) == shadow_of(a, b, c) * s * t
  level_edge(p, q, r)
  prism_formula(p, q, r, level * one())
  unfold one_wet(a, b, c, level)
  unfold shared_tip(a, b, c, level, s, t)
  unfold shared_volume(level - a.z, s, t)
  unfold shared_moment(level - a.z, s, t, a.x, b.x - a.x, c.x - a.x)
  unfold shared_moment(level - a.z, s, t, a.y, b.y - a.y, c.y - a.y)
}

pub proof fn level_edge(a: Place, b: Place, c: Place) {
  require b.z == c.z
  claim unit_prism(a, b, c, b.z)
    == Solid { volume: 1, x: 2 * a.x + b.x + c.x, y: 2 * a.y + b.y + c.y, z: a.z + 3 * b.z }.times(
      b.z - a.z
    )
}

proof fn shares_by_rises(a: Place, b: Place, c: Place, level: Int) {
  require is_apex(a, b, c)
  claim shared_tip(a, b, c, level, part_way(a, b, level), part_way(a, c, level))
    == unit_tip(a, b, c, level).in_cubic_grains()

  (s, t) = (part_way(a, b, level), part_way(a, c, level))
  tip_algebra(level - a.z, b.z - a.z, c.z - a.z, s, t, a.x, b.x - a.x, c.x - a.x)
  tip_algebra(level - a.z, b.z - a.z, c.z - a.z, s, t, a.y, b.y - a.y, c.y - a.y)
}

proof fn tip_algebra(d: Int, p: Int, q: Int, s: Int, t: Int, x: Int, e: Int, f: Int) {
  require p * q > 0, is_rise(p), is_rise(q)
  require s * p == d * one(), t * q == d * one()
  claim shared_volume(d, s, t) == tip_volume(d, p, q) * (one() * one())
  claim shared_moment(d, s, t, x, e, f) == tip_moment(d, p, q, x, e, f) * (one() * one() * one())

  (share, square) = (one_over(p * q), one_over((p * q) * (p * q)))
  prove one() == share * (p * q)
  one_over_square(p * q)
  cancel(s, d * q * share, p)
  cancel(t, d * p * share, q)
  prove s * t == d * d * share * one()
  prove 4 * x * one() + e * s + f * t == (4 * x * (p * q) + (e * q + f * p) * d) * share
  prove share * share == square * one()
}

proof fn one_over_square(d: Int) {
  require 0 < d <= 1 << 62
  claim one_over(d) == one_over(d * d) * d
}

pub proof fn cancel(a: Int, b: Int, factor: Int) {
  require factor != 0, a * factor == b * factor
  claim a == b
}

// The wet part and the dry tip make up the whole triangle.
pub proof fn two_wet_formula(a: Place, b: Place, c: Place, level: Int) {
  require is_apex(c, a, b)
  claim two_wet(a, b, c, level).plus(one_wet(c, a, b, level)) == all_wet(a, b, c, level)

  (p, q, r, top) = (in_grains(a), in_grains(b), in_grains(c), level * one())
  (m, n) = (cut(c, b, level), cut(c, a, level))

  // The triangle is split at one cut, and its dry corner's half is split again at the other.
  cut_is_on_edge(c, b, level)
  cut_is_on_edge(c, a, level)  // This is the second cut.
  prism_splits(p, q, r, m, part_way(c, b, level), top)
  prism_splits(m, r, p, n, one() - part_way(c, a, level), top)
  prism_turns(p, m, n, top)
}

// Whether `m` is `along` grains of the way from `from` to `to`.
spec fn is_between(m: Place, from: Place, to: Place, along: Int) -> Bool {
  (m.x - from.x) * one() == (to.x - from.x) * along
    and (m.y - from.y) * one() == (to.y - from.y) * along
    and (m.z - from.z) * one() == (to.z - from.z) * along
}

proof fn cut_is_on_edge(from: Place, to: Place, level: Int) {
  require is_rise(to.z - from.z)
  claim is_between(cut(from, to, level), in_grains(from), in_grains(to), part_way(from, to, level))
}

proof fn prism_splits(a: Place, b: Place, c: Place, m: Place, along: Int, level: Int) {
  require is_between(m, c, b, along)
  claim prism(a, b, m, level).plus(prism(a, m, c, level)) == prism(a, b, c, level)

  shadow_splits(a, b, c, m, along)
  unit_prism_splits(a, b, c, m, along, level)
  prism_formula(a, b, m, level)
  weighted_mean(
    unit_prism(a, b, m, level),
    unit_prism(a, m, c, level),
    unit_prism(a, b, c, level),
    shadow_of(a, b, m),
    shadow_of(a, m, c),
    along,
  )
}

proof fn weighted_mean(p: Solid, q: Solid, whole: Solid, a: Int, b: Int, along: Int) {
  require b * one() == (a + b) * along
  require p.times(one() - along).plus(q.times(along)) == whole.times(one())
  claim p.times(a).plus(q.times(b)) == whole.times(a + b)

  cancel(p.volume * a + q.volume * b, whole.volume * (a + b), one())
  cancel(p.x * a + q.x * b, whole.x * (a + b), one())
  cancel(p.y * a + q.y * b, whole.y * (a + b), one())
  cancel(p.z * a + q.z * b, whole.z * (a + b), one())
}

proof fn shadow_splits(a: Place, b: Place, c: Place, m: Place, along: Int) {
  require is_between(m, c, b, along)
  claim shadow_of(a, m, c) * one() == shadow_of(a, b, c) * along
  claim shadow_of(a, b, m) * one() == shadow_of(a, b, c) * (one() - along)
  claim shadow_of(a, b, m) + shadow_of(a, m, c) == shadow_of(a, b, c)
}

proof fn unit_prism_splits(a: Place, b: Place, c: Place, m: Place, along: Int, level: Int) {
  require is_between(m, c, b, along)
  claim unit_prism(a, b, m, level)
      .times(one() - along)
      .plus(unit_prism(a, m, c, level).times(along))
    == unit_prism(a, b, c, level).times(one())
}

pub proof fn prism_turns(a: Place, b: Place, c: Place, level: Int) {
  claim prism(a, b, c, level) == prism(b, c, a, level)

  prove shadow_of(a, b, c) == shadow_of(b, c, a)
  prove unit_prism(a, b, c, level) == unit_prism(b, c, a, level)

  prism_formula(a, b, c, level)
}
