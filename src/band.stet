// A hull's facets, sorted out for a range of waterlines.
//
// Facets below the range are folded into a few totals, and those above it are dropped. So halving
// a range halves the work that's left, and a single waterline costs only the facets that it cuts.
import ./facet { Facet, Moments, Sunk }
import ./mesh { Offset }
import ./sum { Sum }
import ./wide { Wide }

pub type Band {
  pub readonly bottom: Offset,
  pub readonly top: Offset,
  pub readonly sunk: Sunk,
  pub readonly crossing: List<read Facet>,
}

pub fn Band.new(facets: [Facet], top: Offset) -> Band {
  var band = Band { bottom: 0, top, sunk: Sunk(), crossing: [] }
  for facet in facets { band.sort_in(facet) }
  band
}

pub fn Band.narrowed(self, bottom: Offset, top: Offset) -> Band {
  require @bottom <= bottom <= top <= @top

  var band = Band { bottom, top, sunk: @sunk, crossing: [] }
  for facet in @crossing { band.sort_in(facet) }
  band
}

fn Band.sort_in(edit self, facet: read Facet) {
  if facet.high.z <= @bottom {
    @sunk.add(facet)
  } else if facet.low.z < @top {
    @crossing.push(facet)
  }
}

pub fn Band.moments(self, waterline: Offset) -> Moments {
  require @bottom <= waterline <= @top

  var moments = Moments { volume: Sum(), x: Sum(), y: Sum(), z: Sum() }, sunk = @sunk
  for facet in @crossing {
    match facet.wetting(waterline) {
      :dry => {}
      :only(tip) => moments.add_tip(tip, waterline)
      :all_but(tip) => {
        sunk.add(facet)
        moments.add_tip(tip, waterline)
      }
      :sunk => sunk.add(facet)
    }
  }

  moments.add_sunk(sunk, waterline)
  moments
}

// This is the same as the volume that `moments` gives, for a quarter of the work.
pub fn Band.volume(self, waterline: Offset) -> Sum {
  require @bottom <= waterline <= @top

  var volume = Sum()
  volume.add_whole(@sunk.volume(waterline))
  for facet in @crossing {
    wetting = facet.wetting(waterline)
    if wetting is :sunk | :all_but(_) { volume.add_whole(Wide(facet.column(waterline))) }
    if wetting is :only(tip) | :all_but(tip) {
      volume.add(tip.weight(waterline), tip.rise_product())
    }
  }

  volume
}
