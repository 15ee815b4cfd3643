// The spec's promises that compare two measurements.
part of drafts

// Reordering the triangles and shifting the hull, in any direction, never change a volume's digits.
// - This is about two meshes that are both accepted.
pub proof fn moving_changes_no_volume(
  original: Mesh,
  moved: Mesh,
  shift: Place,
  draft: Draft,
  density: Density,
  places: Size,
  columns: Columns,
) {
  require moving.is_moved(moved.faces(), original.faces(), shift)
  claim if Hull(original) returns a
      and Hull(moved) returns b
      and Gauge(a.origin, density, places, columns) returns gauge_a
      and Gauge(b.origin, density, places, columns) returns gauge_b
      and measure(a, gauge_a, draft) returns row_a
      and measure(b, gauge_b, draft) returns row_b {
    row_a.reading.volume.value() == row_b.reading.volume.value()
  }

  if Hull(original) returns a
      and Hull(moved) returns b
      and Gauge(a.origin, density, places, columns) returns gauge_a
      and Gauge(b.origin, density, places, columns) returns gauge_b
      and measure(a, gauge_a, draft) returns row_a
      and measure(b, gauge_b, draft) returns row_b {
    level = min(draft.units, Int(a.height()))
    moving.sums_stay(a, original, b, moved, shift, level)
    rounding_keeps_order(
      gauge_a,
      row_a.reading,
      a.solid(level),
      gauge_b,
      row_b.reading,
      b.solid(level),
    )
    rounding_keeps_order(
      gauge_b,
      row_b.reading,
      b.solid(level),
      gauge_a,
      row_a.reading,
      a.solid(level),
    )
  }
}

// Nor do they change the exact sums behind the waterplane and stability of a row that has volume,
// or the default length. Only the origin moves, and the center of flotation with it.
pub proof fn moving_changes_no_stability(original: Mesh, moved: Mesh, shift: Place, draft: Draft) {
  require moving.is_moved(moved.faces(), original.faces(), shift)
  claim if Hull(original) returns a
      and Hull(moved) returns b
      and afloat(a, draft).solid.volume > 0 {
    afloat(a, draft) == afloat(b, draft)
      and a.span == b.span
      and b.origin.place().minus(shift) == a.origin.place()
  }

  if Hull(original) returns a and Hull(moved) returns b and afloat(a, draft).solid.volume > 0 {
    moving.sums_stay(a, original, b, moved, shift, min(draft.units, Int(a.height())))
  }
}

// The volume that's printed never falls as the waterline rises.
pub proof fn volume_never_falls(ship: Hull, gauge: Gauge, shallow: Row, deep: Row) {
  require shallow.is_right(ship, gauge), deep.is_right(ship, gauge), shallow.draft <= deep.draft
  claim shallow.reading.volume.value() <= deep.reading.volume.value()

  (low, high) = (waterline(ship, shallow.draft), waterline(ship, deep.draft))
  ship.volume_never_falls(low, high)
  rounding_keeps_order(
    gauge,
    shallow.reading,
    ship.solid(low),
    gauge,
    deep.reading,
    ship.solid(high),
  )
}

// No lesser draft carries the load than the one that's found, and none does if the hull sinks.
pub proof fn draft_is_the_least(ship: Hull, load: Tonnes, density: Density, level: Offset) {
  require level <= ship.span.z, carries(ship, level, load, density)
  claim if for_load(ship, load, density) returns found {
    found is some(draft) and draft.units <= level
  }

  if for_load(ship, load, density) returns found {
    too_low = if found is some(draft) { draft.units - 1 } else { Int(ship.height()) }
    if level <= too_low { ship.volume_never_falls(level, too_low) }
  }
}
