// A Facet's formulas give the column that column.stet defines.
part of facet

proof fn sorting_keeps_column(
  corners: Corners,
  low: Vertex,
  middle: Vertex,
  high: Vertex,
  waterline: Int,
) {
  spec a = corners[0]
  spec b = corners[1]
  spec c = corners[2]
  spec sorted = (low, middle, high)

  require sorted == (a, b, c)
    or sorted == (a, c, b)
    or sorted == (b, a, c)
    or sorted == (b, c, a)
    or sorted == (c, a, b)
    or sorted == (c, b, a)

  claim unit_column(low.place(), middle.place(), high.place(), waterline)
      .times(shadow_of(a.place(), b.place(), c.place()))
      .in_cubic_grains()
    == face_of(corners).wet_column(waterline)

  wet.wet_column_formula(a.place(), b.place(), c.place(), waterline)
  wet.corners_commute(a.place(), b.place(), c.place(), waterline)
  wet.corners_commute(b.place(), c.place(), a.place(), waterline)
  wet.corners_commute(c.place(), a.place(), b.place(), waterline)
}

// What a facet adds, for each way that it can be wet.
pub proof fn Facet.solid_by_wetting(self, waterline: Offset) {
  claim @solid(waterline) == match @wetting(waterline) {
    :dry => Solid {}
    :only(tip) => tip.solid(waterline)
    :all_but(tip) => @whole(waterline).plus(tip.solid(waterline))
    :sunk => @whole(waterline)
  }

  @solid_when_sunk(waterline)
  @solid_when_cut(waterline)
}

pub proof fn Facet.solid_when_cut(self, waterline: Int) {
  claim if @low.z < waterline <= @middle.z { @solid(waterline) == @low_tip().solid(waterline) }
  claim if @middle.z < waterline <= @high.z {
    @solid(waterline) == @whole(waterline).plus(@high_tip().solid(waterline))
  }

  (a, b, c) = (@low.place(), @middle.place(), @high.place())

  prove if b.z < waterline <= c.z {
    unit_column(a, b, c, waterline) == wet.without_tip(a, b, c, waterline)
  }
}

pub proof fn Facet.solid_when_sunk(self, waterline: Int) {
  claim if waterline >= @high.z { @solid(waterline) == @whole(waterline) }

  if waterline >= @high.z {
    wet.awash_is_whole(@low.place(), @middle.place(), @high.place(), waterline)
  }
}

proof fn sunk_gains(before: Sunk, after: Sunk, facet: Facet, waterline: Int) {
  spec unit = unit_prism(facet.low.place(), facet.middle.place(), facet.high.place(), waterline)

  require after.whole_units(waterline)
    == before.whole_units(waterline).plus(unit.times(facet.shadow))

  claim after.solid(waterline) == before.solid(waterline).plus(facet.whole(waterline))
}
