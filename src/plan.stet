// What a section's sums mean, in plain geometry. Like column.stet, this never runs, and shares none
// of the code's formulas.
//
// A triangle is clipped at the waterline, and what's left is seen from below. The mean of a
// quadratic over a triangle is its mean at the middles of the edges.
import ./column { Face, Place, cut, determinant, in_grains }
import ./grains { one }
import ./section { Integrand }

// 24 times the integral over the shadows of the faces' wet parts, with lengths in grains. If the
// faces are closed, that's the integral over the section that the water reaches from below.
pub spec fn wet_shadows(faces: [Face], origin: Place, integrand: Integrand, waterline: Int) -> Int {
  opaque

  faces.map(face => wet_shadow(face.seen_from(origin), integrand, waterline)).sum()
}

// The code's sums are in grains. Here an integral is a product of four lengths, and each of them
// is.
pub spec fn in_quartic_grains(sum: Int) -> Int { sum * (one() * one() * one()) }

// It's negative if the face looks up. A corner at the waterline is dry.
pub spec fn wet_shadow(face: Face, integrand: Integrand, waterline: Int) -> Int {
  opaque

  Face { a, b, c } = face
  match (a.z < waterline, b.z < waterline, c.z < waterline) {
    (false, false, false) => 0
    (true, false, false) => one_wet(a, b, c, integrand, waterline)
    (false, true, false) => one_wet(b, c, a, integrand, waterline)
    (false, false, true) => one_wet(c, a, b, integrand, waterline)
    (true, true, false) => two_wet(a, b, c, integrand, waterline)
    (false, true, true) => two_wet(b, c, a, integrand, waterline)
    (true, false, true) => two_wet(c, a, b, integrand, waterline)
    (true, true, true) => all_wet(a, b, c, integrand)
  }
}

// Only `a` is under water.
pub spec fn one_wet(a: Place, b: Place, c: Place, integrand: Integrand, waterline: Int) -> Int {
  opaque

  triangle(in_grains(a), cut(a, b, waterline), cut(a, c, waterline), integrand)
}

// Only `c` is dry, so the wet part has four corners.
pub spec fn two_wet(a: Place, b: Place, c: Place, integrand: Integrand, waterline: Int) -> Int {
  opaque

  (after_b, before_a) = (cut(c, b, waterline), cut(c, a, waterline))
  triangle(in_grains(a), in_grains(b), after_b, integrand)
    + triangle(in_grains(a), after_b, before_a, integrand)
}

pub spec fn all_wet(a: Place, b: Place, c: Place, integrand: Integrand) -> Int {
  opaque

  triangle(in_grains(a), in_grains(b), in_grains(c), integrand)
}

pub spec fn triangle(a: Place, b: Place, c: Place, integrand: Integrand) -> Int {
  opaque

  twice_area = determinant(c.minus(a), b.minus(a), Place { x: 0, y: 0, z: 1 })
  twice_area * (midway(a, b, integrand) + midway(b, c, integrand) + midway(c, a, integrand))
}

// Four times the integrand, halfway between `a` and `b`.
spec fn midway(a: Place, b: Place, integrand: Integrand) -> Int {
  (x, y, unit) = (a.x + b.x, a.y + b.y, 2 * one())
  match integrand {
    :area => unit * unit
    :x => x * unit
    :y => y * unit
    :xx => x * x
    :yy => y * y
    :xy => x * y
  }
}
