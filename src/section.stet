// The area and moments of a hull's section at the waterline.
//
// The section closes the wet surface. So seen from below, it's what is left of the wet facets'
// shadows when those that face up are taken from those that face down.
import ./facet { Facet, Tip, mean_product }
import ./mesh { Offset, Vertex }
import ./sum { Sum }
import ./wide { Wide }

// 24 times the integrals of 1, x, y, x², y² and xy, which makes them integers for a whole facet.
pub data Section {
  area: Sum = Sum(),
  x: Sum = Sum(),
  y: Sum = Sum(),
  xx: Sum = Sum(),
  yy: Sum = Sum(),
  xy: Sum = Sum(),
}

pub type Factor = unit | x | y

// Each of the six is a product of two factors, so one formula does for all.
pub table Integrand | u: Factor | v: Factor {
  area              | :unit     | :unit
  x                 | :x        | :unit
  y                 | :y        | :unit
  xx                | :x        | :x
  yy                | :y        | :y
  xy                | :x        | :y
}

fn Factor.at(self, corner: Vertex) -> Offset {
  match self {
    :unit => 1
    :x => corner.x
    :y => corner.y
  }
}

// A hull's facets, sorted out for a range of waterlines, as a Band's are. A Band won't do, since
// it counts a level facet at its bottom as sunk, and here that's dry until the water is over it.
pub type Slicer {
  pub readonly bottom: Offset,
  pub readonly top: Offset,
  sunk: [Wide; 6],  // This has a total for each integrand.
  crossing: List<read Facet>,
}

pub fn Slicer.new(facets: [Facet], top: Offset) -> Slicer {
  var slicer = Slicer { bottom: 0, top, sunk: [Wide(0); 6], crossing: [] }
  for facet in facets { slicer.sort_in(facet) }

  slicer
}

pub fn Slicer.narrowed(self, bottom: Offset, top: Offset) -> Slicer {
  require @bottom <= bottom <= top <= @top

  var slicer = Slicer { bottom, top, sunk: @sunk, crossing: [] }
  for facet in @crossing { slicer.sort_in(facet) }

  slicer
}

fn Slicer.sort_in(edit self, facet: read Facet) {
  if facet.high.z < @bottom {
    for index, edit total in @sunk {
      total = total.plus(whole_integral(facet, Integrand.all[index]))
    }
  } else if facet.low.z < @top {
    @crossing.push(facet)
  }
}

pub fn Slicer.section(self, waterline: Offset) -> Section {
  require @bottom <= waterline <= @top

  cut = @narrowed(waterline, waterline)
  Section {
    area: cut.integrate(:area),
    x: cut.integrate(:x),
    y: cut.integrate(:y),
    xx: cut.integrate(:xx),
    yy: cut.integrate(:yy),
    xy: cut.integrate(:xy),
  }
}

fn Slicer.integrate(self, integrand: Integrand) -> Sum {
  require @bottom == @top

  var sum = Sum()
  sum.add_whole(@sunk[Int(integrand)])
  for facet in @crossing {
    if @top <= facet.middle.z {
      add_tip(edit sum, facet.low_tip(), integrand, @top)
    } else {
      sum.add_whole(whole_integral(facet, integrand))
      add_tip(edit sum, facet.high_tip(), integrand, @top)
    }
  }

  sum
}

fn whole_integral(facet: Facet, integrand: Integrand) -> Wide {
  Facet { low, middle, high, shadow } = facet
  (u, v) = (integrand.u, integrand.v)
  mean = mean_product([u.at(low), u.at(middle), u.at(high)], [v.at(low), v.at(middle), v.at(high)])
  Wide(mean).times(shadow)
}

// A factor's value at a tip's apex, and how much it grows along one of the facet's edges.
data Run { start: Offset, growth: i32 }

fn Factor.run(self, from: Vertex, to: Vertex) -> Run {
  Run { start: @at(from), growth: @at(to) - @at(from) }
}

// As one fraction, a tip's integral would need over 300 bits. So it's added as three, over p²q²,
// p³q and pq³, where its edges rise by p and q. Each numerator has at most 252 bits.
fn add_tip(edit sum: Sum, tip: Tip, integrand: Integrand, waterline: Offset) {
  Tip { apex, left, right, shadow } = tip
  (depth, p, q) = (waterline - apex.z, left.z - apex.z, right.z - apex.z)
  (u_left, u_right) = (integrand.u.run(apex, left), integrand.u.run(apex, right))
  (v_left, v_right) = (integrand.v.run(apex, left), integrand.v.run(apex, right))
  rises = tip.rise_product()

  mixed = Int(u_left.growth) * v_right.growth + Int(u_right.growth) * v_left.growth
  both = Wide(12 * i128(rises))
    .times(Int(u_left.start) * v_left.start)
    .plus(Wide(i128(mixed) * (Int(depth) * depth)))
  sum.add_over_product(weighted(both, shadow, depth), rises, rises)
  sum.add_over_product(
    weighted(edge_term(u_left, v_left, p, depth), shadow, depth),
    rises,
    Int(p) * p,
  )
  sum.add_over_product(
    weighted(edge_term(u_right, v_right, q, depth), shadow, depth),
    rises,
    Int(q) * q,
  )
}

// What one edge alone adds to 12 times the tip's mean of u * v, times rise².
fn edge_term(u: Run, v: Run, rise: i32, depth: i32) -> Wide {
  linear = Int(u.start) * v.growth + Int(v.start) * u.growth
  Wide(4 * i128(linear) * rise + 2 * i128(Int(u.growth) * v.growth) * depth).times(depth)
}

fn weighted(term: Wide, shadow: facet.Shadow, depth: i32) -> Wide {
  term.times(shadow).times(Int(depth) * depth)
}
