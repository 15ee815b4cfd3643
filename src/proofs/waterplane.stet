// Where the waterplane's area isn't negative, the next micrometer takes no volume away.
part of waterplane

spec fn heights(facet: Facet) -> Heights {
  Heights { low: facet.low.z, middle: facet.middle.z, high: facet.high.z }
}

spec fn facet_gain(facet: Facet, w: Int) -> Int {
  opaque

  facet.shadow * heights(facet).gain(w)
}

proof fn volume_by_heights(facet: Facet, w: Int) {
  claim facet.solid(w).volume == facet.shadow * heights(facet).volume(w)

  facet.solid_when_sunk(w)
  facet.solid_when_cut(w)
  pieces_by_heights(facet, w)
}

proof fn pieces_by_heights(facet: Facet, w: Int) {
  claim facet.whole(w).volume
    == facet.shadow * ((3 * w - facet.low.z - facet.middle.z - facet.high.z) * one())
  claim facet.low_tip().solid(w).volume == facet.shadow * heights(facet).cubic(false, w)
  claim facet.whole(w).volume + facet.high_tip().solid(w).volume
    == facet.shadow * heights(facet).cubic(true, w)

  d = w - facet.high.z
  prove facet.high_tip().solid(w).volume
    == -facet.shadow * (d * d * d * heights(facet).high_scale())
  unfold heights(facet).cubic(true, w)
}

proof fn total_gains(facets: [Facet], w: Int) {
  claim total(facets, w + 1).volume - total(facets, w).volume
    == facets.sum(facet => facet_gain(facet, w))

  if facets.last() is some(last) {
    total_gains(facets[..facets.size - 1], w)
    volume_by_heights(last, w)
    volume_by_heights(last, w + 1)
    prove last.solid(w + 1).volume - last.solid(w).volume == facet_gain(last, w)
  }
}

// What the sunk facets and the first `count` others add in the micrometer above w.
spec fn gain(band: Band, count: Int, w: Int) -> Int {
  require 0 <= count <= band.crossing.size

  3 * band.sunk.shadow * one() + band.crossing[..count].sum(facet => facet_gain(facet, w))
}

pub proof fn band_gains(band: Band, w: Int) {
  claim band.solid(w + 1).volume - band.solid(w).volume == gain(band, band.crossing.size, w)

  total_gains(band.crossing, w)
  prove band.sunk.solid(w + 1).volume - band.sunk.solid(w).volume == 3 * band.sunk.shadow * one()
}

proof fn least_gain(facet: Facet, floor: Int, bottom: Int, w: Int, top: Int) {
  require bottom <= w < top
  require floor * one()
    <= facet.shadow * heights(facet).wet_share(if facet.shadow > 0 { bottom } else { top })
  claim 3 * floor * one() <= facet_gain(facet, w)

  heights(facet).gain_is_between_ends(bottom, w, top)
  if facet.shadow > 0 {
    mul_monotonic(3 * heights(facet).wet_share(bottom), heights(facet).gain(w), facet.shadow)
  } else {
    mul_monotonic(heights(facet).gain(w), 3 * heights(facet).wet_share(top), -facet.shadow)
  }
}
