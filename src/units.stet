// The units that a mesh's file may be in. Once it has been read, a mesh is in micrometers.

// `places` is how many of a coordinate's decimal places it takes to reach micrometers.
pub table Unit | micrometers: Int | places: Size {
  um           | 1                | 0
  mm           | 1000             | 3
  m            | 1_000_000        | 6
}

// A coordinate is scaled by one column or the other, depending on how it's written.
claim every unit: Unit { unit.micrometers == pow10(unit.places) }
