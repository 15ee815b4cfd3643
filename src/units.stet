// The units that a mesh's file may be in. Once it has been read, a mesh is in micrometers.

// `places` is how many of a coordinate's decimal places it takes to reach micrometers.
pub table Unit | micrometers: Int | places: Size {
  um           | 1                | 0
  mm           | 1000             | 3
  m            | 1_000_000        | 6
}

// A coordinate is scaled by one column or the other, depending on how it's written.
claim every unit: Unit { unit.micrometers == pow10(unit.places) }

type Millimeters = Decimal(3)
type Meters = Decimal(6)

// Writes a length in micrometers as a plain decimal in this unit, exactly and as briefly as it can.
pub fn Unit.spell(self, length: Int) -> Text {
  match self {
    :um => "{length}"
    :mm => Millimeters.units(length).text().without_trailing_zeros()
    :m => Meters.units(length).text().without_trailing_zeros()
  }
}

expect Unit.m.spell(-800_000) == "-0.8"
expect Unit.m.spell(-1) == "-0.000001"
expect Unit.m.spell(100_000_000) == "100"
expect Unit.mm.spell(500_001) == "500.001"
expect Unit.mm.spell(Int.min_value()) == "-9223372036854775.808"
expect each(Unit.all).spell(0) == "0"
