// Reordering a mesh's triangles and shifting it leave its sums as they were.
import ../column { Face, Place, Solid, wet_columns }
import ../hull { Hull }
import ../mesh { Mesh, is_bounding_box }
import ../plan { in_quartic_grains, wet_shadow, wet_shadows }
import ../section { Integrand }

// Whether `moved` has the same faces as `original`, in any order, with `shift` added to each
// corner.
pub spec fn is_moved(moved: [Face], original: [Face], shift: Place) -> Bool {
  is_permutation(moved.map(face => face.seen_from(shift)), original)
}

// With no volume, nothing shows that the two hulls were turned alike, so only the volume is known.
pub proof fn sums_stay(a: Hull, from_a: Mesh, b: Hull, from_b: Mesh, shift: Place, w: Int) {
  require a.is_made_of(from_a), b.is_made_of(from_b)
  require is_moved(from_b.faces(), from_a.faces(), shift), 0 <= w <= a.span.z
  claim a.span == b.span and a.solid(w).volume == b.solid(w).volume
  claim if a.solid(w).volume > 0 {
    b.origin.place().minus(shift) == a.origin.place()
      and a.solid(w) == b.solid(w)
      and every k: Integrand { a.integral(k, w) == b.integral(k, w) }
  }

  box_moves(from_a, from_b, shift)
  if w == 0 { return }

  sign_a = if a.has_sums_of(from_a, 1) { 1 } else { -1 }
  sign_b = if b.has_sums_of(from_b, 1) { 1 } else { -1 }
  columns_stay(from_b.faces(), from_a.faces(), shift, from_b.origin.place(), w)
  a.volume_never_falls(0, w)
  b.volume_never_falls(0, w)
  facings_agree(a.solid(w), sign_a, b.solid(w), sign_b)
  if a.solid(w).volume == 0 { return }

  prove every k: Integrand { a.integral(k, w) == b.integral(k, w) } by {
    shadows_stay(from_b.faces(), from_a.faces(), shift, from_b.origin.place(), k, w)
    quartic_grains_cancel(a.integral(k, w), b.integral(k, w), sign_a)
  }
}

proof fn box_moves(original: Mesh, moved: Mesh, shift: Place) {
  require is_moved(moved.faces(), original.faces(), shift)
  claim moved.span == original.span
  claim if original.span.z > 0 { moved.origin.place().minus(shift) == original.origin.place() }

  if original.faces().size == 0 { return }
  (low, high) = (moved.origin.place(), moved.far_corner())
  back = moved.faces().map(face => face.seen_from(shift))
  box_shifts(moved.faces(), low, high, shift)
  box_is_unique(
    back,
    low.minus(shift),
    high.minus(shift),
    original.faces(),
    original.origin.place(),
    original.far_corner(),
  )
}

proof fn box_shifts(faces: [Face], low: Place, high: Place, shift: Place) {
  require is_bounding_box(low, high, faces)
  claim is_bounding_box(
    low.minus(shift),
    high.minus(shift),
    faces.map(face => face.seen_from(shift)),
  )
}

proof fn box_is_unique(
  a: [Face],
  low_a: Place,
  high_a: Place,
  b: [Face],
  low_b: Place,
  high_b: Place,
) {
  require is_permutation(a, b), is_bounding_box(low_a, high_a, a), is_bounding_box(low_b, high_b, b)
  claim low_a == low_b and high_a == high_b
}

proof fn columns_stay(moved: [Face], original: [Face], shift: Place, origin: Place, w: Int) {
  require is_moved(moved, original, shift)
  claim wet_columns(moved, origin, w) == wet_columns(original, origin.minus(shift), w)

  back = moved.map(face => face.seen_from(shift))
  prove moved.map(face => face.seen_from(origin).wet_column(w))
    == back.map(face => face.seen_from(origin.minus(shift)).wet_column(w))
  permutation_map(back, original, face => face.seen_from(origin.minus(shift)).wet_column(w))
}

proof fn shadows_stay(
  moved: [Face],
  original: [Face],
  shift: Place,
  origin: Place,
  k: Integrand,
  w: Int,
) {
  require is_moved(moved, original, shift)
  claim wet_shadows(moved, origin, k, w) == wet_shadows(original, origin.minus(shift), k, w)

  back = moved.map(face => face.seen_from(shift))
  prove moved.map(face => wet_shadow(face.seen_from(origin), k, w))
    == back.map(face => wet_shadow(face.seen_from(origin.minus(shift)), k, w))
  permutation_map(back, original, face => wet_shadow(face.seen_from(origin.minus(shift)), k, w))
}

// A hull's sums are its mesh's or their opposites, and its volume isn't negative.
proof fn facings_agree(a: Solid, sign_a: Int, b: Solid, sign_b: Int) {
  require a.volume >= 0, b.volume >= 0, sign_a == 1 or sign_a == -1, sign_b == 1 or sign_b == -1
  require a.times(sign_a).in_cubic_grains() == b.times(sign_b).in_cubic_grains()
  claim a.volume == b.volume
  claim if a.volume > 0 { sign_a == sign_b and a == b }

  if sign_a == sign_b { cubic_grains_cancel(a.times(sign_a), b.times(sign_b)) }
}

proof fn cubic_grains_cancel(a: Solid, b: Solid) {
  require a.in_cubic_grains() == b.in_cubic_grains()
  claim a == b
}

proof fn quartic_grains_cancel(a: Int, b: Int, sign: Int) {
  require sign == 1 or sign == -1, in_quartic_grains(a * sign) == in_quartic_grains(b * sign)
  claim a == b
}
