// A Hull's facets add up to its mesh's columns and shadows.
part of hull

spec fn adds_up_to(facets: [Facet], faces: [column.Face], origin: Point) -> Bool {
  opaque

  every w: Offset {
    band.total(facets, w).in_cubic_grains() == wet_columns(faces, origin.place(), w)
  }
}

proof fn one_more_adds_up(
  facets: [Facet],
  faces: [column.Face],
  origin: Point,
  next: Facet,
  face: column.Face,
) {
  require adds_up_to(facets, faces, origin)
  require every w: Offset {
    next.solid(w).in_cubic_grains() == face.seen_from(origin.place()).wet_column(w)
  }

  claim adds_up_to(facets + [next], faces + [face], origin)
  claim if next.shadow == 0 { adds_up_to(facets, faces + [face], origin) }

  unfold adds_up_to(facets, faces, origin)
  prove every w: Offset {
    band.total(facets + [next], w).in_cubic_grains()
      == wet_columns(faces + [face], origin.place(), w)
  } by {
    sum_converts(band.total(facets, w), next.solid(w))
  }

  prove if next.shadow == 0 {
    every w: Offset { band.total(facets + [next], w) == band.total(facets, w) }
  }
}

proof fn sum_converts(a: Solid, b: Solid) {
  claim a.plus(b).in_cubic_grains() == a.in_cubic_grains().plus(b.in_cubic_grains())
}

proof fn turning_negates(before: [Facet], after: [Facet], w: Int) {
  require after.size == before.size
  require every i, each in before { after[i] == Facet { ..each, shadow: -each.shadow } }
  claim band.total(after, w).times(-1) == band.total(before, w)

  if before.size > 0 {
    last = before.size - 1
    turning_negates(before[..last], after[..last], w)
  }
}

pub proof fn Hull.volume_never_falls(self, low: Int, high: Int) {
  require 0 <= low <= high <= @span.z
  decreases high - low
  claim @solid(low).volume <= @solid(high).volume

  if low < high { @volume_never_falls(low + 1, high) }
}

spec fn shadows_add_up_to(facets: [Facet], faces: [column.Face], origin: Point) -> Bool {
  opaque

  every k: Integrand {
    every w: Offset {
      in_quartic_grains(section.total(facets, k, w)) == wet_shadows(faces, origin.place(), k, w)
    }
  }
}

proof fn one_more_shadow(
  facets: [Facet],
  faces: [column.Face],
  origin: Point,
  next: Facet,
  face: column.Face,
) {
  require shadows_add_up_to(facets, faces, origin)
  require every k: Integrand {
    every w: Offset {
      in_quartic_grains(section.wet_integral(next, k, w))
        == plan.wet_shadow(face.seen_from(origin.place()), k, w)
    }
  }

  claim shadows_add_up_to(facets + [next], faces + [face], origin)
  claim if next.shadow == 0 { shadows_add_up_to(facets, faces + [face], origin) }

  unfold shadows_add_up_to(facets, faces, origin)
  prove every k: Integrand {
    every w: Offset {
      in_quartic_grains(section.total(facets + [next], k, w))
        == wet_shadows(faces + [face], origin.place(), k, w)
    }
  }

  prove if next.shadow == 0 {
    every k: Integrand {
      every w: Offset {
        section.total(facets + [next], k, w) == section.total(facets, k, w)
      }
    }
  }
}

proof fn turning_negates_shadows(before: [Facet], after: [Facet], k: Integrand, w: Int) {
  require after.size == before.size
  require every i, each in before { after[i] == Facet { ..each, shadow: -each.shadow } }
  claim section.total(after, k, w) == -section.total(before, k, w)

  if before.size > 0 {
    last = before.size - 1
    turning_negates_shadows(before[..last], after[..last], k, w)
  }
}
