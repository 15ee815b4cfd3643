// What one triangle adds to a hull's volume and moments.
//
// Each triangle stands for the column of water between its wet part and the waterline. A column
// counts as positive over a triangle that faces down, and negative over one that faces up, so
// what's left is the inside of the hull. The waterplane has no column, and so never has to be
// built.
//
// Volumes are kept times 6 and moments times 24, which makes them integers for a whole triangle.
import ./column { Face, Solid }
import ./geometry { Corners, Offset, Vertex }
import ./grains { one, one_over }
import ./plan
import ./proofs/prism { shadow_of, tip_moment, unit_prism, unit_tip }
import ./proofs/wet { unit_column }
import ./section { Integrand }
import ./sum { Divisor, Sum }
import ./wide { Wide }

part proofs/facet

// Twice a triangle's area as seen from below, which is negative if it faces up.
pub type Shadow = Int where -(1 << 62) <= it <= 1 << 62

pub data Facet { low: Vertex, middle: Vertex, high: Vertex, shadow: Shadow }
  where low.z <= middle.z <= high.z

// What the facet adds to a hull's volume and moments, in grains.
pub spec fn Facet.solid(self, waterline: Int) -> Solid {
  opaque

  claim if waterline <= @low.z { result == Solid {} }

  unit_column(@low.place(), @middle.place(), @high.place(), waterline).times(@shadow)
}

// What it would add if it weren't clipped.
pub spec fn Facet.whole(self, waterline: Int) -> Solid {
  opaque

  unit_prism(@low.place(), @middle.place(), @high.place(), waterline).times(@shadow).times(one())
}

pub spec fn face_of(corners: Corners) -> Face {
  Face { a: corners[0].place(), b: corners[1].place(), c: corners[2].place() }
}

// The corners run counterclockwise when seen from the water.
pub fn Facet.new(corners: Corners) -> Facet {
  // A triangle adds the exact volume and moments of the column over its wet part.
  claim every waterline: Offset {
    result.solid(waterline).in_cubic_grains() == face_of(corners).wet_column(waterline)
  } by {
    sorting_keeps_column(corners, result.low, result.middle, result.high, waterline)
  }

  // It adds the exact integrals over that part's shadow to a section.
  claim every k: Integrand {
    every w: Offset {
      plan.in_quartic_grains(section.wet_integral(result, k, w))
        == plan.wet_shadow(face_of(corners), k, w)
    }
  } by {
    section.sorting_keeps_shadow(corners, result, k, w)
  }

  var [low, middle, high] = corners
  if low.z > middle.z { swap(edit low, edit middle) }
  if middle.z > high.z { swap(edit middle, edit high) }
  if low.z > middle.z { swap(edit low, edit middle) }
  Facet { low, middle, high, shadow: shadow(corners[0], corners[1], corners[2]) }
}

fn shadow(a: Vertex, b: Vertex, c: Vertex) -> Shadow {
  claim never panics
  claim result == shadow_of(a.place(), b.place(), c.place())

  Int(c.x - a.x) * (b.y - a.y) - Int(b.x - a.x) * (c.y - a.y)
}

// Returns six times the whole facet's column, in which any part above the waterline is negative.
// Over a closed surface, these add up to six times its volume, wherever the waterline is.
pub fn Facet.column(self, waterline: Offset) -> i128 {
  claim result * one() == @whole(waterline).volume

  i128(@shadow) * (3 * Int(waterline) - @low.z - @middle.z - @high.z)
}

// The small triangle that a waterline cuts from one corner of a facet. `shadow` is the facet's, and
// is negated if the tip is to be taken away.
pub data Tip { apex: Vertex, left: Vertex, right: Vertex, shadow: Shadow }

pub spec fn Tip.solid(self, waterline: Int) -> Solid {
  opaque

  unit_tip(@apex.place(), @left.place(), @right.place(), waterline).times(@shadow)
}

pub fn Facet.low_tip(self) -> Tip {
  Tip { apex: @low, left: @middle, right: @high, shadow: @shadow }
}

pub fn Facet.high_tip(self) -> Tip {
  Tip { apex: @high, left: @low, right: @middle, shadow: -@shadow }
}

pub type Wetting = dry | only(Tip) | all_but(Tip) | sunk

pub fn Facet.wetting(self, waterline: Offset) -> Wetting {
  claim if result is :only(tip) | :all_but(tip) { tip.is_pointed() }

  if waterline <= @low.z {
    :dry
  } else if waterline >= @high.z {
    :sunk
  } else if waterline <= @middle.z {
    :only(@low_tip())
  } else {
    :all_but(@high_tip())
  }
}

// Whether the other corners are both above the apex, or both below it.
pub spec fn Tip.is_pointed(self) -> Bool { (@left.z - @apex.z) * (@right.z - @apex.z) > 0 }

// A tip covers depth² / rise_product of its facet, where depth is that of its apex.
pub fn Tip.rise_product(self) -> Divisor { Int(@left.z - @apex.z) * (@right.z - @apex.z) }

// Returns six times the tip's column, times its rise product.
pub fn Tip.weight(self, waterline: Offset) -> Wide {
  claim never panics
  claim result.value() * one_over((@left.z - @apex.z) * (@right.z - @apex.z))
    == @solid(waterline).volume

  depth: Int = waterline - @apex.z
  Wide(i128(@shadow) * (depth * depth)).times(depth)
}

// Six times a volume, and 24 times its first moment along each axis.
pub data Moments { volume: Sum, x: Sum, y: Sum, z: Sum }

// The exact values of those four, in grains.
pub spec fn Moments.solid(self) -> Solid {
  Solid { volume: @volume.value(), x: @x.value(), y: @y.value(), z: @z.value() }
}

// A tip's column is a tetrahedron, so its moments are its volume times the sums of its corners. The
// largest numerator has 62 + 3 * 31 bits from the volume, and 96 from the corners.
pub fn Moments.add_tip(edit self, tip: Tip, waterline: Offset) {
  proved require tip.is_pointed()
  claim @solid() == (old self).solid().plus(tip.solid(waterline))

  Tip { apex, left, right, .. } = tip
  depth: Int = waterline - apex.z
  rises = tip.rise_product()
  weight = tip.weight(waterline)
  @volume.add(weight, rises)
  @z.add(weight.times(4 * Int(apex.z) + 3 * depth), rises)
  @x.add_over_square(tip.sideways_moment(apex.x, left.x, right.x, waterline), rises)
  @y.add_over_square(tip.sideways_moment(apex.y, left.y, right.y, waterline), rises)
}

// Takes the corners' positions along one level axis, and returns the moment times rise_product².
fn Tip.sideways_moment(self, apex: Offset, left: Offset, right: Offset, waterline: Offset) -> Wide {
  spec p = @left.z - @apex.z
  spec q = @right.z - @apex.z

  // This is the program's widest number. It fits for any corners within the limit: the products
  // because `Wide.times` requires it, and the rest by this claim.
  proved require @is_pointed()
  claim never panics except [Wide.times]
  claim result.value() * one_over((p * q) * (p * q))
    == tip_moment(waterline - @apex.z, p, q, apex, left - apex, right - apex) * @shadow

  depth: Int = waterline - @apex.z
  lean = Int(left - apex) * (@right.z - @apex.z) + Int(right - apex) * (@left.z - @apex.z)
  corner_sum = i128(4 * Int(apex)) * @rise_product() + i128(lean) * depth

  // These count the bits of each product, which come to at most 252.
  proof {
    wide.product_is_within(depth, depth, 1 << 31, 1 << 31)
    wide.product_is_within(4 * apex, @rise_product(), 1 << 33, 1 << 63)
    wide.product_is_within(lean, depth, 1 << 63, 1 << 31)
    wide.product_is_within(corner_sum, @shadow, 1 << 97, 1 << 62)
    wide.product_is_within(corner_sum * @shadow, depth * depth, 1 << 159, 1 << 62)
    wide.product_is_within(corner_sum * @shadow * (depth * depth), depth, 1 << 221, 1 << 31)
  }

  Wide(corner_sum).times(@shadow).times(depth * depth).times(depth)
}

// Totals over whole facets, from which their moments follow for any waterline. Each is a sum of
// shadows, weighted by the corners' coordinates that its name lists.
pub type Sunk {
  pub readonly shadow: i128 = 0,
  x: i128 = 0,
  y: i128 = 0,
  z: i128 = 0,
  xz: Wide = Wide(0),
  yz: Wide = Wide(0),
  zz: Wide = Wide(0),
}

pub spec fn Sunk.solid(self, waterline: Int) -> Solid {
  opaque

  @whole_units(waterline).times(one())
}

spec fn Sunk.whole_units(self, waterline: Int) -> Solid {
  Solid {
    volume: 3 * waterline * @shadow - @z,
    x: 4 * waterline * @x - @xz.value(),
    y: 4 * waterline * @y - @yz.value(),
    z: 6 * waterline * waterline * @shadow - @zz.value(),
  }
}

pub fn Sunk.new() -> Sunk {
  claim every waterline: Offset { result.solid(waterline) == Solid {} }

  Sunk {}
}

pub fn Sunk.add(edit self, facet: Facet) {
  claim every waterline: Offset {
    @solid(waterline) == (old self).solid(waterline).plus(facet.whole(waterline))
  } by {
    unit = unit_prism(facet.low.place(), facet.middle.place(), facet.high.place(), waterline)
    prove @whole_units(waterline)
      == (old self).whole_units(waterline).plus(unit.times(facet.shadow))
    sunk_gains(old self, self, facet, waterline)
  }

  xs = [Int(facet.low.x), facet.middle.x, facet.high.x]
  ys = [Int(facet.low.y), facet.middle.y, facet.high.y]
  zs = [Int(facet.low.z), facet.middle.z, facet.high.z]
  @shadow += facet.shadow
  @x += i128(facet.shadow) * total(xs)
  @y += i128(facet.shadow) * total(ys)
  @z += i128(facet.shadow) * total(zs)
  @xz = @xz.plus(Wide(mean_product(xs, zs)).times(facet.shadow))
  @yz = @yz.plus(Wide(mean_product(ys, zs)).times(facet.shadow))
  @zz = @zz.plus(Wide(mean_product(zs, zs) / 2).times(facet.shadow))
}

fn total(values: [Int; 3]) -> Int { values[0] + values[1] + values[2] }

// Returns 12 times the mean of u * v over a triangle, given their values at its corners. It's even
// if u and v are the same.
pub fn mean_product(u: [Int; 3], v: [Int; 3]) -> i128 {
  i128(total(u)) * total(v) + u[0] * v[0] + u[1] * v[1] + u[2] * v[2]
}

// Returns six times the whole facets' columns.
pub fn Sunk.volume(self, waterline: Offset) -> Wide {
  claim result.value() * one() == @solid(waterline).volume

  Wide(@shadow).times(3 * Int(waterline)).minus(Wide(@z))
}

// Adds the whole facets' columns to `moments`.
pub fn Moments.add_sunk(edit self, sunk: Sunk, waterline: Offset) {
  claim @solid() == (old self).solid().plus(sunk.solid(waterline))

  height: Int = waterline
  @volume.add_whole(sunk.volume(waterline))
  @x.add_whole(Wide(sunk.x).times(4 * height).minus(sunk.xz))
  @y.add_whole(Wide(sunk.y).times(4 * height).minus(sunk.yz))
  @z.add_whole(Wide(sunk.shadow).times(6 * height).times(height).minus(sunk.zz))
}
