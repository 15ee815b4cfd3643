// The area and moments of a hull's section at the waterline.
//
// The section closes the wet surface. So seen from below, it's what is left of the wet facets'
// shadows when those that face up are taken from those that face down.
import ./column { Place }
import ./facet { Facet, Tip, mean_product }
import ./geometry { Corners, Offset, Vertex, max_span }
import ./grains { one, one_over }
import ./plan
import ./proofs/prism
import ./proofs/shadows
import ./sum { Divisor, Sum }
import ./wide { Wide }

part proofs/section

// 24 times the integrals of 1, x, y, x², y² and xy, which makes them integers for a whole facet.
pub data Section {
  area: Sum = Sum(),
  x: Sum = Sum(),
  y: Sum = Sum(),
  xx: Sum = Sum(),
  yy: Sum = Sum(),
  xy: Sum = Sum(),
}

// The exact value of one of them, in grains.
pub spec fn Section.integral(self, integrand: Integrand) -> Int {
  match integrand {
    :area => @area.value()
    :x => @x.value()
    :y => @y.value()
    :xx => @xx.value()
    :yy => @yy.value()
    :xy => @xy.value()
  }
}

pub type Factor = unit | x | y

// Each of the six is a product of two factors, so one formula does for all.
pub table Integrand | u: Factor | v: Factor {
  area              | :unit     | :unit
  x                 | :x        | :unit
  y                 | :y        | :unit
  xx                | :x        | :x
  yy                | :y        | :y
  xy                | :x        | :y
}

fn Factor.at(self, corner: Vertex) -> Offset {
  match self {
    :unit => 1
    :x => corner.x
    :y => corner.y
  }
}

// Returns the corner with the two factors in place of its x and y.
fn Integrand.factors(self, corner: Vertex) -> Vertex {
  claim result.place() == @place(corner)

  Vertex { x: @u.at(corner), y: @v.at(corner), z: corner.z }
}

spec fn Integrand.place(self, corner: Vertex) -> Place { shadows.factored(corner.place(), self, 1) }

// What a facet adds to a section, in grains.
pub spec fn wet_integral(facet: Facet, integrand: Integrand, waterline: Int) -> Int {
  opaque

  claim if facet.shadow == 0 { result == 0 }

  Facet { low, middle, high, shadow } = facet
  shadows.unit_wet(integrand.place(low), integrand.place(middle), integrand.place(high), waterline)
    * shadow
}

pub spec fn total(facets: [Facet], integrand: Integrand, waterline: Int) -> Int {
  opaque

  last = facets.last() else return 0
  total(facets[..facets.size - 1], integrand, waterline) + wet_integral(last, integrand, waterline)
}

// A hull's facets, sorted out for a range of waterlines, as a Band's are. A Band won't do, since
// it counts a level facet at its bottom as sunk, and here that's dry until the water is over it.
pub type Slicer {
  pub readonly bottom: Offset,
  pub readonly top: Offset,
  sunk: [Wide; 6],  // This has a total for each integrand.
  crossing: List<read Facet>,
}
  claim every facet in @crossing { facet.low.z < @top and facet.high.z >= @bottom }

// The exact integral at a waterline in the range, in grains.
pub spec fn Slicer.integral(self, integrand: Integrand, waterline: Int) -> Int {
  opaque

  @sunk[Int(integrand)].value() * one() + total(@crossing, integrand, waterline)
}

pub fn Slicer.new(facets: [Facet], top: Offset) -> Slicer {
  claim result.bottom == 0 and result.top == top
  claim every k: Integrand {
    every w in 0..=top { result.integral(k, w) == total(facets, k, w) }
  }

  var slicer = Slicer { bottom: 0, top, sunk: [Wide(0); 6], crossing: [] }
  for facet in facets { slicer.sort_in(facet) }

  slicer
}

pub fn Slicer.narrowed(self, bottom: Offset, top: Offset) -> Slicer {
  require @bottom <= bottom <= top <= @top
  claim result.bottom == bottom and result.top == top
  claim every k: Integrand {
    every w in bottom..=top { result.integral(k, w) == @integral(k, w) }
  }

  var slicer = Slicer { bottom, top, sunk: @sunk, crossing: [] }
  for done, facet in @crossing {
    invariant every k: Integrand {
      every w in bottom..=top {
        slicer.integral(k, w) == @sunk[Int(k)].value() * one() + total(@crossing[..done], k, w)
      }
    }

    slicer.sort_in(facet)
  }

  slicer
}

fn Slicer.sort_in(edit self, facet: read Facet) {
  claim @bottom == old @bottom and @top == old @top
  claim every k: Integrand {
    every w in @bottom..=@top {
      @integral(k, w) == (old self).integral(k, w) + wet_integral(facet, k, w)
    }
  } by {
    integral_by_heights(facet, k, w)
  }

  if facet.high.z < @bottom {
    add_whole(edit @sunk, facet)
  } else if facet.low.z < @top {
    @crossing.push(facet)
  }
}

fn add_whole(edit totals: [Wide; 6], facet: Facet) {
  claim every k: Integrand {
    totals[Int(k)].value() == (old totals)[Int(k)].value() + whole_value(facet, k)
  }

  for index, edit each in totals {
    each = each.plus(whole_integral(facet, Integrand.all[index]))
  }
}

pub fn Slicer.section(self, waterline: Offset) -> Section {
  require @bottom <= waterline <= @top
  claim every k: Integrand { result.integral(k) == @integral(k, waterline) }

  cut = @narrowed(waterline, waterline)
  Section {
    area: cut.integrate(:area),
    x: cut.integrate(:x),
    y: cut.integrate(:y),
    xx: cut.integrate(:xx),
    yy: cut.integrate(:yy),
    xy: cut.integrate(:xy),
  }
}

fn Slicer.integrate(self, integrand: Integrand) -> Sum {
  require @bottom == @top
  claim result.value() == @integral(integrand, @top)

  var sum = Sum()
  sum.add_whole(@sunk[Int(integrand)])
  for facet in @crossing {
    proof integral_by_heights(facet, integrand, @top)
    if @top <= facet.middle.z {
      add_tip(edit sum, facet.low_tip(), integrand, @top)
    } else {
      sum.add_whole(whole_integral(facet, integrand))
      add_tip(edit sum, facet.high_tip(), integrand, @top)
    }
  }

  sum
}

spec fn whole_value(facet: Facet, k: Integrand) -> Int {
  opaque

  shadows.mean(k.place(facet.low), k.place(facet.middle), k.place(facet.high)) * facet.shadow
}

fn whole_integral(facet: Facet, integrand: Integrand) -> Wide {
  claim result.value() == whole_value(facet, integrand)

  (a, b, c) =
    (integrand.factors(facet.low), integrand.factors(facet.middle), integrand.factors(facet.high))
  Wide(mean_product([a.x, b.x, c.x], [a.y, b.y, c.y])).times(facet.shadow)
}

spec fn tip_value(tip: Tip, k: Integrand, waterline: Int) -> Int {
  opaque

  shadows.unit_tip(k.place(tip.apex), k.place(tip.left), k.place(tip.right), waterline) * tip.shadow
}

type Difference = Int where -max_span <= it <= max_span

// The way from a tip's apex to another corner of its facet.
data Edge { x: Difference, y: Difference, z: Difference }

spec fn Edge.place(self) -> Place { Place { x: @x, y: @y, z: @z } }

fn Edge.new(from: Vertex, to: Vertex) -> Edge {
  Edge { x: to.x - from.x, y: to.y - from.y, z: to.z - from.z }
}

// As one fraction, a tip's integral would need over 300 bits. So it's added as three, over p²q²,
// p³q and pq³, where its edges rise by p and q. Each numerator has at most 252 bits.
fn add_tip(edit sum: Sum, tip: Tip, integrand: Integrand, waterline: Offset) {
  proved require tip.is_pointed()
  claim sum.value() == (old sum).value() + tip_value(tip, integrand, waterline)

  apex = integrand.factors(tip.apex)
  (left, right) =
    (Edge(apex, integrand.factors(tip.left)), Edge(apex, integrand.factors(tip.right)))
  (depth, rises) = (Int(waterline - apex.z), left.z * right.z)
  add_term(edit sum, both_edges(apex, left, right, depth), tip, depth, rises)
  add_term(edit sum, one_edge(apex, left, depth), tip, depth, left.z * left.z)
  add_term(edit sum, one_edge(apex, right, depth), tip, depth, right.z * right.z)
  proof tip_by_terms(tip, integrand, waterline, left.place(), right.place())
}

// 12 times the tip's mean of x * y is this over pq, plus `one_edge` over p², and the other's over
// q².
fn both_edges(apex: Vertex, left: Edge, right: Edge, depth: Difference) -> Wide {
  claim result.value() == shadows.both_edges(apex.place(), left.place(), right.place(), depth)
  claim -(1 << 128) <= result.value() <= 1 << 128

  mixed = left.x * right.y + right.x * left.y
  Wide(12 * i128(left.z * right.z))
    .times(Int(apex.x) * apex.y)
    .plus(Wide(i128(mixed) * (depth * depth)))
}

fn one_edge(apex: Vertex, edge: Edge, depth: Difference) -> Wide {
  claim result.value() == shadows.one_edge(apex.place(), edge.place(), depth)
  claim -(1 << 128) <= result.value() <= 1 << 128

  linear = apex.x * edge.y + apex.y * edge.x
  Wide(4 * i128(linear) * edge.z + 2 * i128(edge.x * edge.y) * depth).times(depth)
}

// Adds term / divisor, times the tip's share of its facet's shadow.
fn add_term(edit sum: Sum, term: Wide, tip: Tip, depth: Difference, divisor: Divisor) {
  proved require -(1 << 128) <= term.value() <= 1 << 128
  claim sum.value()
    == (old sum).value()
      + shadows.unit_term(
        term.value(),
        depth,
        (tip.left.z - tip.apex.z) * (tip.right.z - tip.apex.z),
        divisor,
      ) * tip.shadow

  // These count the bits of each product.
  proof {
    wide.product_is_within(depth, depth, 1 << 31, 1 << 31)
    wide.product_is_within(term.value(), tip.shadow, 1 << 128, 1 << 62)
    wide.product_is_within(term.value() * tip.shadow, depth * depth, 1 << 190, 1 << 62)
  }

  sum.add_over_product(term.times(tip.shadow).times(depth * depth), tip.rise_product(), divisor)
}
