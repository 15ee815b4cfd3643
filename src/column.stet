// What the program's sums mean, in plain geometry. None of this runs: it's what the claims compare
// the code with, so it shares none of the code's formulas.
//
// A triangle is clipped at the waterline. The column between what's left and the waterline is split
// into tetrahedra, and each is measured by its determinant.
import ./grains { one, one_over }

// A position, in micrometers or in grains of one.
pub spec data Place { x: Int, y: Int, z: Int }

// The corners are in micrometers, and run counterclockwise when seen from the water.
pub spec data Face { a: Place, b: Place, c: Place }

// Six times a volume, and 24 times its first moment along each axis.
pub spec data Solid { volume: Int = 0, x: Int = 0, y: Int = 0, z: Int = 0 }

pub spec fn Solid.plus(self, other: Solid) -> Solid {
  Solid { volume: @volume + other.volume, x: @x + other.x, y: @y + other.y, z: @z + other.z }
}

pub spec fn Solid.times(self, n: Int) -> Solid {
  Solid { volume: @volume * n, x: @x * n, y: @y * n, z: @z * n }
}

// The code's sums are in grains. Here each length is, so a volume is in cubic grains, and a moment
// has one more factor. This converts from the first to the second.
pub spec fn Solid.in_cubic_grains(self) -> Solid {
  opaque

  Solid { ..@times(one() * one() * one()), volume: @volume * (one() * one()) }
}

// The columns of all the faces, with positions and the waterline measured from `origin`. If the
// faces are closed, that's the solid below the waterline.
pub spec fn wet_columns(faces: [Face], origin: Place, waterline: Int) -> Solid {
  opaque

  columns = faces.map(face => face.seen_from(origin).wet_column(waterline))
  Solid {
    volume: columns.sum(each => each.volume),
    x: columns.sum(each => each.x),
    y: columns.sum(each => each.y),
    z: columns.sum(each => each.z),
  }
}

pub spec fn Face.seen_from(self, origin: Place) -> Face {
  Face { a: @a.minus(origin), b: @b.minus(origin), c: @c.minus(origin) }
}

// The column over the face's wet part, in cubic grains. It's negative if the face looks up.
pub spec fn Face.wet_column(self, waterline: Int) -> Solid {
  opaque

  Face { a, b, c } = self
  match (a.z < waterline, b.z < waterline, c.z < waterline) {
    (false, false, false) => Solid {}
    (true, false, false) => one_wet(a, b, c, waterline)
    (false, true, false) => one_wet(b, c, a, waterline)
    (false, false, true) => one_wet(c, a, b, waterline)
    (true, true, false) => two_wet(a, b, c, waterline)
    (false, true, true) => two_wet(b, c, a, waterline)
    (true, false, true) => two_wet(c, a, b, waterline)
    (true, true, true) => all_wet(a, b, c, waterline)
  }
}

// Only `a` is under water.
pub spec fn one_wet(a: Place, b: Place, c: Place, waterline: Int) -> Solid {
  opaque

  prism(in_grains(a), cut(a, b, waterline), cut(a, c, waterline), waterline * one())
}

// Only `c` is dry, so the wet part has four corners.
pub spec fn two_wet(a: Place, b: Place, c: Place, waterline: Int) -> Solid {
  opaque

  (after_b, before_a) = (cut(c, b, waterline), cut(c, a, waterline))
  prism(in_grains(a), in_grains(b), after_b, waterline * one())
    .plus(prism(in_grains(a), after_b, before_a, waterline * one()))
}

pub spec fn all_wet(a: Place, b: Place, c: Place, waterline: Int) -> Solid {
  opaque

  prism(in_grains(a), in_grains(b), in_grains(c), waterline * one())
}

pub spec fn in_grains(p: Place) -> Place {
  Place { x: p.x * one(), y: p.y * one(), z: p.z * one() }
}

// Where an edge meets the waterline, in grains.
pub spec fn cut(from: Place, to: Place, waterline: Int) -> Place {
  along = part_way(from, to, waterline)
  Place {
    x: from.x * one() + (to.x - from.x) * along,
    y: from.y * one() + (to.y - from.y) * along,
    z: waterline * one(),
  }
}

// How far along the edge that is, as a fraction in grains.
pub spec fn part_way(from: Place, to: Place, waterline: Int) -> Int {
  opaque

  claim if is_rise(to.z - from.z) { result * (to.z - from.z) == (waterline - from.z) * one() }

  if from.z < to.z {
    (waterline - from.z) * one_over(to.z - from.z)
  } else {
    (from.z - waterline) * one_over(from.z - to.z)
  }
}

// Whether an edge that isn't level can rise or fall by this much, within the limit on a hull.
pub spec fn is_rise(n: Int) -> Bool { n != 0 and -(1 << 31) <= n <= 1 << 31 }

// The upright prism between a triangle and the plane z = level.
pub spec fn prism(a: Place, b: Place, c: Place, level: Int) -> Solid {
  opaque

  (over_a, over_b, over_c) =
    (Place { ..a, z: level }, Place { ..b, z: level }, Place { ..c, z: level })
  tetrahedron(a, c, b, over_a)
    .plus(tetrahedron(c, b, over_a, over_c))
    .plus(tetrahedron(b, over_a, over_c, over_b))
}

// Its volume is a sixth of the determinant, and its center is the mean of its corners.
spec fn tetrahedron(a: Place, b: Place, c: Place, d: Place) -> Solid {
  volume = determinant(b.minus(a), c.minus(a), d.minus(a))
  Solid {
    volume,
    x: volume * (a.x + b.x + c.x + d.x),
    y: volume * (a.y + b.y + c.y + d.y),
    z: volume * (a.z + b.z + c.z + d.z),
  }
}

pub spec fn determinant(u: Place, v: Place, w: Place) -> Int {
  opaque

  u.x * (v.y * w.z - v.z * w.y) + u.y * (v.z * w.x - v.x * w.z) + u.z * (v.x * w.y - v.y * w.x)
}

pub spec fn Place.minus(self, other: Place) -> Place {
  Place { x: @x - other.x, y: @y - other.y, z: @z - other.z }
}

pub spec fn Place.least(self, other: Place) -> Place {
  Place { x: min(@x, other.x), y: min(@y, other.y), z: min(@z, other.z) }
}

pub spec fn Place.most(self, other: Place) -> Place {
  Place { x: max(@x, other.x), y: max(@y, other.y), z: max(@z, other.z) }
}

// A face has area if it casts a shadow along some axis.
pub spec fn Face.has_area(self) -> Bool {
  opaque

  (u, v) = (@b.minus(@a), @c.minus(@a))
  determinant(u, v, Place { x: 1, y: 0, z: 0 }) != 0
    or determinant(u, v, Place { x: 0, y: 1, z: 0 }) != 0
    or determinant(u, v, Place { x: 0, y: 0, z: 1 }) != 0
}

// The corners of the face's bounding box.
pub spec fn Face.low(self) -> Place { @a.least(@b).least(@c) }
pub spec fn Face.high(self) -> Place { @a.most(@b).most(@c) }
