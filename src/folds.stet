// Looks for folds, where a hull's volume would fall as the waterline rises.
//
// Sound edges don't prevent one, since a surface that passes through itself can turn inside out on
// the way. Volume grows at the rate of the waterplane's area, so this looks at every height for a
// negative area. Areas here are doubled, as shadows are.
import ./band { Band, total }
import ./bounds { Ratio }
import ./facet { Facet, Shadow, Tip }
import ./geometry { Offset }
import ./grains { one, one_over }
import ./proofs/curve { blend, is_safe_curve }
import ./proofs/wetness { Heights }
import ./sum { Sum }
import ./wide { Wide }

part proofs/folds

// Two heights above the keel, with no corner of the hull between them.
pub data Slab { bottom: Offset, top: Offset }

pub spec fn never_falls(band: Band) -> Bool {
  every w in band.bottom..band.top { band.solid(w).volume <= band.solid(w + 1).volume }
}

// Returns the lowest slab in which the area is negative anywhere.
pub fn find_fall(facets: [Facet], top: Offset) -> Slab? {
  claim if result is none {
    every w in 0..top { total(facets, w).volume <= total(facets, w + 1).volume }
  }

  fewer = merged(facets)
  proof volumes_rise_alike(fewer, facets)
  find_negative(Band(fewer, top))
}

// A facet's area depends only on its shadow and its corners' heights, so one can stand for all that
// have those heights. A sheet's two sides then cancel once, and not in each slab that they cross.
fn merged(facets: [Facet]) -> List<Facet> {
  claim gain_alike(result, facets)

  var kept = List<Facet>(), indexes = Map<(Offset, Offset, Offset), Int>()
  for done, facet in facets {
    invariant gain_alike(kept, facets[..done])
    invariant every key, index in indexes { 0 <= index < kept.size and levels(kept[index]) == key }

    if indexes.get(levels(facet)) is some(index)
        and Shadow.of(i128(kept[index].shadow) + facet.shadow) is some(both) {
      proof shadows_add(kept[index], facet, both)
      kept[index].shadow = both
    } else {
      indexes[levels(facet)] = kept.size
      kept.push(facet)
    }
  }

  proof shadowless_gain_nothing(kept)
  kept.retain(facet => facet.shadow != 0)
  kept
}

fn levels(facet: Facet) -> (Offset, Offset, Offset) { (facet.low.z, facet.middle.z, facet.high.z) }

fn find_negative(band: Band) -> Slab? {
  claim if result is none { never_falls(band) }

  proof gains_are_rises(band)
  if band.bottom == band.top or area_floor(band) >= 0 { return none }

  if central_corner(band) is some(height) {
    return find_negative(band.narrowed(band.bottom, height))
      else find_negative(band.narrowed(height, band.top))
  }

  if is_sound_slab(band) { none } else { Slab { bottom: band.bottom, top: band.top } }
}

// Returns a quick lower bound on the area throughout the band, which clears most of a real hull.
// A facet only gets wetter as the water rises, so each adds least at one end or the other.
fn area_floor(band: Band) -> i128 {
  claim every w in band.bottom..band.top { 3 * result * one() <= gain(band, band.crossing.size, w) }

  var area = band.sunk.shadow
  for facet in band.crossing {
    least = facet_floor(facet, if facet.shadow > 0 { band.bottom } else { band.top })
    prove every w in band.bottom..band.top { 3 * least * one() <= facet_gain(facet, w) } by {
      least_gain(facet, least, band.bottom, w, band.top)
    }

    area += least
  }

  area
}

fn facet_floor(facet: Facet, waterline: Offset) -> i128 {
  claim result * one() <= facet.shadow * heights(facet).wet_share(waterline)

  match facet.wetting(waterline) {
    :dry => 0
    :only(tip) => tip_floor(tip, waterline)
    :all_but(tip) => facet.shadow + tip_floor(tip, waterline)
    :sunk => facet.shadow
  }
}

// The tip's area in grains, with its two factors at their own heights.
spec fn tip_area(tip: Tip, first: Int, second: Int) -> Int {
  tip.shadow * ((first - tip.apex.z) * (second - tip.apex.z))
    * one_over((tip.left.z - tip.apex.z) * (tip.right.z - tip.apex.z))
}

fn tip_floor(tip: Tip, waterline: Offset) -> i128 {
  claim result * one() <= tip_area(tip, waterline, waterline)

  tip_numerator(tip, waterline, waterline).floor_div(tip.rise_product())
}

// With both heights at the waterline, this is the tip's area times its rise product.
fn tip_numerator(tip: Tip, first: Offset, second: Offset) -> i128 {
  i128(tip.shadow) * (Int(first - tip.apex.z) * (second - tip.apex.z))
}

// Returns the height of the corner that's nearest the band's middle, of those strictly inside it.
fn central_corner(band: Band) -> Offset? {
  claim if result is none { is_slab(band) }

  middle = band.bottom + (band.top - band.bottom) / 2
  var best: Offset? = none
  for facet in band.crossing {
    for height in [facet.low.z, facet.middle.z, facet.high.z] {
      if not band.bottom < height < band.top { continue }
      if best is some(known) and (known - middle).abs() <= (height - middle).abs() { continue }
      best = height
    }
  }

  best
}

// With no corner inside the band, the area is one quadratic in the waterline's height.
fn is_sound_slab(band: Band) -> Bool {
  proved require is_slab(band)
  claim if result { never_loses(band) }

  start = coefficient(band, band.bottom, band.bottom)
  control = coefficient(band, band.bottom, band.top)
  end = coefficient(band, band.top, band.top)
  sum.settle(precision => {
    (a, b, c) = (start.bounds(precision), control.bounds(precision), end.bounds(precision))
    if is_never_negative(a.low, b.low, c.low) {
      proof slab_never_loses(band, a.low, b.low, c.low)
      return true
    }

    if not is_never_negative(a.high, b.high, c.high) { return false }
    none
  })
}

// Returns one of the three coefficients of the slab's area, written as a Bézier curve.
fn coefficient(band: Band, first: Offset, second: Offset) -> Sum {
  claim result.value() == slab_area(band, band.crossing.size, first, second)

  var area = Sum()
  area.add_whole(Wide(band.sunk.shadow))
  for facet in band.crossing { add_area(edit area, facet, band.top, first, second) }

  area
}

fn add_area(edit area: Sum, facet: Facet, top: Offset, first: Offset, second: Offset) {
  claim area.value() == (old area).value() + facet_area(facet, top, first, second)

  proof facet_area_by_tips(facet, top, first, second)
  is_past_middle = facet.middle.z < top
  if is_past_middle { area.add_whole(Wide(facet.shadow)) }
  tip = if is_past_middle { facet.high_tip() } else { facet.low_tip() }
  area.add(Wide(tip_numerator(tip, first, second)), tip.rise_product())
}

// Whether start (1 - t)² + 2 control t (1 - t) + end t² is at least 0 for every t from 0 to 1.
fn is_never_negative(start: Ratio, control: Ratio, end: Ratio) -> Bool {
  claim result == is_safe_curve(start, control, end)

  if start.sign() < 0 or end.sign() < 0 { return false }
  control.sign() >= 0 or control.times(control).compare(start.times(end)) <= 0
}
