// Where the waterplane's area isn't negative, the next micrometer takes no volume away.
part of folds

spec fn heights(facet: Facet) -> Heights {
  Heights { low: facet.low.z, middle: facet.middle.z, high: facet.high.z }
}

spec fn facet_gain(facet: Facet, w: Int) -> Int {
  opaque

  facet.shadow * heights(facet).gain(w)
}

proof fn volume_by_heights(facet: Facet, w: Int) {
  claim facet.solid(w).volume == facet.shadow * heights(facet).volume(w)

  facet.solid_when_sunk(w)
  facet.solid_when_cut(w)
  pieces_by_heights(facet, w)
}

proof fn pieces_by_heights(facet: Facet, w: Int) {
  claim facet.whole(w).volume
    == facet.shadow * ((3 * w - facet.low.z - facet.middle.z - facet.high.z) * one())
  claim facet.low_tip().solid(w).volume == facet.shadow * heights(facet).cubic(false, w)
  claim facet.whole(w).volume + facet.high_tip().solid(w).volume
    == facet.shadow * heights(facet).cubic(true, w)

  d = w - facet.high.z
  prove facet.high_tip().solid(w).volume
    == -facet.shadow * (d * d * d * heights(facet).high_scale())
}

proof fn total_gains(facets: [Facet], w: Int) {
  claim total(facets, w + 1).volume - total(facets, w).volume
    == facets.sum(facet => facet_gain(facet, w))

  if facets.last() is some(last) {
    total_gains(facets[..facets.size - 1], w)
    volume_by_heights(last, w)
  }
}

spec fn gain_alike(a: [Facet], b: [Facet]) -> Bool {
  every w: Offset {
    a.sum(facet => facet_gain(facet, w)) == b.sum(facet => facet_gain(facet, w))
  }
}

proof fn volumes_rise_alike(a: [Facet], b: [Facet]) {
  require gain_alike(a, b)
  claim every w: Offset {
    total(a, w + 1).volume - total(a, w).volume == total(b, w + 1).volume - total(b, w).volume
  } by {
    // Each side is the sum of its facets' gains.
    total_gains(a, w)
    total_gains(b, w)
  }
}

proof fn shadows_add(first: Facet, second: Facet, both: Shadow) {
  require heights(first) == heights(second), both == first.shadow + second.shadow
  claim every w: Offset {
    facet_gain(Facet { ..first, shadow: both }, w) == facet_gain(first, w) + facet_gain(second, w)
  }
}

proof fn shadowless_gain_nothing(facets: [Facet]) {
  claim gain_alike(facets.filter(facet => facet.shadow != 0), facets)
}

// What the sunk facets and the first `count` others add in the micrometer above w.
spec fn gain(band: Band, count: Int, w: Int) -> Int {
  require 0 <= count <= band.crossing.size

  3 * band.sunk.shadow * one() + band.crossing[..count].sum(facet => facet_gain(facet, w))
}

proof fn band_gains(band: Band, w: Int) {
  claim band.solid(w + 1).volume - band.solid(w).volume == gain(band, band.crossing.size, w)

  total_gains(band.crossing, w)
}

proof fn least_gain(facet: Facet, floor: Int, bottom: Int, w: Int, top: Int) {
  require bottom <= w < top
  require floor * one()
    <= facet.shadow * heights(facet).wet_share(if facet.shadow > 0 { bottom } else { top })
  claim 3 * floor * one() <= facet_gain(facet, w)

  heights(facet).gain_is_between_ends(bottom, w, top)
}

spec fn never_loses(band: Band) -> Bool {
  every w in band.bottom..band.top { gain(band, band.crossing.size, w) >= 0 }
}

proof fn gains_are_rises(band: Band) {
  claim if never_loses(band) { never_falls(band) }

  prove every w in band.bottom..band.top {
    band.solid(w + 1).volume - band.solid(w).volume == gain(band, band.crossing.size, w)
  } by {
    band_gains(band, w)
  }
}

spec fn has_no_corner_in(facet: Facet, band: Band) -> Bool {
  not band.bottom < facet.low.z < band.top
    and not band.bottom < facet.middle.z < band.top
    and not band.bottom < facet.high.z < band.top
}

spec fn is_slab(band: Band) -> Bool {
  every facet in band.crossing { has_no_corner_in(facet, band) }
}

spec fn facet_area(facet: Facet, top: Int, u: Int, v: Int) -> Int {
  opaque

  facet.shadow * heights(facet).quadratic(facet.middle.z < top, u, v)
}

proof fn facet_area_by_tips(facet: Facet, top: Int, u: Int, v: Int) {
  claim facet_area(facet, top, u, v)
    == if facet.middle.z < top {
      facet.shadow * one() + tip_area(facet.high_tip(), u, v)
    } else {
      tip_area(facet.low_tip(), u, v)
    }
}

// The area of the sunk facets and the first `count` others. It's linear in each of u and v, and is
// the waterplane's area where they're equal.
spec fn slab_area(band: Band, count: Int, u: Int, v: Int) -> Int {
  opaque

  require 0 <= count <= band.crossing.size

  if count == 0 { return band.sunk.shadow * one() }
  slab_area(band, count - 1, u, v) + facet_area(band.crossing[count - 1], band.top, u, v)
}

proof fn gain_by_areas(band: Band, count: Int, w: Int) {
  require 0 <= count <= band.crossing.size, is_slab(band), band.bottom <= w < band.top
  claim gain(band, count, w)
    == slab_area(band, count, w, w)
      + slab_area(band, count, w, w + 1)
      + slab_area(band, count, w + 1, w + 1)

  if count > 0 {
    last = band.crossing[count - 1]
    gain_by_areas(band, count - 1, w)
    heights(last).gain_when_cut(w)
    prove facet_gain(last, w)
      == facet_area(last, band.top, w, w)
        + facet_area(last, band.top, w, w + 1)
        + facet_area(last, band.top, w + 1, w + 1)
  }
}

proof fn area_by_coefficients(band: Band, count: Int, u: Int, v: Int) {
  spec b = Int(band.bottom)
  spec t = Int(band.top)

  require 0 <= count <= band.crossing.size

  claim slab_area(band, count, u, v) * ((t - b) * (t - b)) == blend(
    slab_area(band, count, b, b),
    slab_area(band, count, b, t),
    slab_area(band, count, t, t),
    b,
    t,
    u,
    v,
  )

  if count > 0 {
    area_by_coefficients(band, count - 1, u, v)
    facet_by_coefficients(band.crossing[count - 1], b, t, u, v)
  }
}

proof fn facet_by_coefficients(facet: Facet, b: Int, t: Int, u: Int, v: Int) {
  claim facet_area(facet, t, u, v) * ((t - b) * (t - b)) == blend(
    facet_area(facet, t, b, b),
    facet_area(facet, t, b, t),
    facet_area(facet, t, t, t),
    b,
    t,
    u,
    v,
  )
}

// It's enough for lower bounds on the three coefficients to make a curve that's never negative.
proof fn slab_never_loses(band: Band, a: Ratio, b: Ratio, c: Ratio) {
  spec count = band.crossing.size
  spec start = slab_area(band, count, band.bottom, band.bottom)
  spec control = slab_area(band, count, band.bottom, band.top)
  spec end = slab_area(band, count, band.top, band.top)

  require is_slab(band), is_safe_curve(a, b, c)
  require a.is_at_most(start, one()), b.is_at_most(control, one()), c.is_at_most(end, one())

  claim never_loses(band)

  curve.lower_bounds_suffice(a, b, c, start, control, end, one())
  prove every w in band.bottom..band.top { gain(band, count, w) >= 0 } by {
    gain_by_areas(band, count, w)
    area_by_coefficients(band, count, w, w)
    area_by_coefficients(band, count, w, w + 1)
    area_by_coefficients(band, count, w + 1, w + 1)
    curve.step_is_not_negative(start, control, end, band.bottom, band.top, w, gain(band, count, w))
  }
}
