// A hull's facets, sorted out for a range of waterlines.
//
// Facets below the range are folded into a few totals, and those above it are dropped. So halving
// a range halves the work that's left, and a single waterline costs only the facets that it cuts.
import ./column { Solid }
import ./facet { Facet, Moments, Sunk }
import ./geometry { Offset }
import ./sum { Sum }
import ./wide { Wide }

pub type Band {
  pub readonly bottom: Offset,
  pub readonly top: Offset,
  pub readonly sunk: Sunk,
  pub readonly crossing: List<read Facet>,
}
  claim every facet in @crossing { facet.low.z < @top and facet.high.z > @bottom }

pub spec fn total(facets: [Facet], waterline: Int) -> Solid {
  opaque

  claim if waterline <= 0 { result == Solid {} }

  last = facets.last() else return Solid {}
  total(facets[..facets.size - 1], waterline).plus(last.solid(waterline))
}

// The exact volume and moments below a waterline in the band, in grains.
pub spec fn Band.solid(self, waterline: Int) -> Solid {
  opaque

  @sunk.solid(waterline).plus(total(@crossing, waterline))
}

pub fn Band.new(facets: [Facet], top: Offset) -> Band {
  claim result.bottom == 0 and result.top == top
  claim every waterline in 0..=top { result.solid(waterline) == total(facets, waterline) }

  var band = Band { bottom: 0, top, sunk: Sunk(), crossing: [] }
  for facet in facets { band.sort_in(facet) }

  band
}

pub fn Band.narrowed(self, bottom: Offset, top: Offset) -> Band {
  require @bottom <= bottom <= top <= @top
  claim result.bottom == bottom and result.top == top
  claim every waterline in bottom..=top { result.solid(waterline) == @solid(waterline) }

  var band = Band { bottom, top, sunk: @sunk, crossing: [] }
  for facet in @crossing { band.sort_in(facet) }

  band
}

fn Band.sort_in(edit self, facet: read Facet) {
  claim @bottom == old @bottom and @top == old @top
  claim every waterline in @bottom..=@top {
    @solid(waterline) == (old self).solid(waterline).plus(facet.solid(waterline))
  } by {
    facet.solid_when_sunk(waterline)
  }

  if facet.high.z <= @bottom {
    @sunk.add(facet)
  } else if facet.low.z < @top {
    @crossing.push(facet)
  }
}

pub fn Band.moments(self, waterline: Offset) -> Moments {
  require @bottom <= waterline <= @top
  claim result.solid() == @solid(waterline)

  var moments = Moments { volume: Sum(), x: Sum(), y: Sum(), z: Sum() }, sunk = @sunk
  for done, facet in @crossing {
    invariant moments.solid().plus(sunk.solid(waterline))
      == @sunk.solid(waterline).plus(total(@crossing[..done], waterline))

    proof facet.solid_by_wetting(waterline)
    match facet.wetting(waterline) {
      :dry => {}
      :only(tip) => moments.add_tip(tip, waterline)
      :all_but(tip) => {
        sunk.add(facet)
        moments.add_tip(tip, waterline)
      }
      :sunk => sunk.add(facet)
    }
  }

  moments.add_sunk(sunk, waterline)
  moments
}

// This is the same as the volume that `moments` gives, for a quarter of the work.
pub fn Band.volume(self, waterline: Offset) -> Sum {
  require @bottom <= waterline <= @top
  claim result.value() == @solid(waterline).volume

  var volume = Sum()
  volume.add_whole(@sunk.volume(waterline))
  for done, facet in @crossing {
    invariant volume.value()
      == @sunk.solid(waterline).plus(total(@crossing[..done], waterline)).volume

    proof facet.solid_by_wetting(waterline)
    wetting = facet.wetting(waterline)
    if wetting is :sunk | :all_but(_) { volume.add_whole(Wide(facet.column(waterline))) }
    if wetting is :only(tip) | :all_but(tip) {
      volume.add(tip.weight(waterline), tip.rise_product())
    }
  }

  volume
}
