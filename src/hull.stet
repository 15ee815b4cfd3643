// A mesh that has passed every check. Only a Hull can be measured.
import ./band { Band }
import ./column { Solid, wet_columns }
import ./division { Division }
import ./edges { Fault }
import ./facet { Facet }
import ./folds
import ./geometry { Offset, Vertex }
import ./mesh { Mesh, Point }
import ./overlap
import ./parts { Part }
import ./plan { in_quartic_grains, wet_shadows }
import ./section { Integrand, Slicer }

part proofs/hull

pub type Hull {
  facets: List<Facet>,  // These face outward. Upright ones add nothing, and are left out.
  pub readonly origin: Point,
  pub readonly span: Vertex,
  pub readonly overlapping: List<Part>,  // Any space that these parts share counts twice.
}
  // The volume never falls as the waterline rises.
  claim every w in 0..@span.z {
    band.total(@facets, w).volume <= band.total(@facets, w + 1).volume
  }

// The exact volume and moments below a waterline, in grains.
pub spec fn Hull.solid(self, waterline: Int) -> Solid { band.total(@facets, waterline) }

// An exact integral over the section at a waterline, in grains.
pub spec fn Hull.integral(self, integrand: Integrand, waterline: Int) -> Int {
  section.total(@facets, integrand, waterline)
}

pub type Rejection =
  | faulty_edges(List<Fault>)
  | sheet_on_face(triangle_number: Int)  // The file doesn't settle whose triangles are whose there.
  | no_volume
  | folded(bottom: Int, top: Int)  // The volume would fall somewhere between these values of z.

// Whether the hull has the mesh's box and sums, or the opposite sums if the mesh faces inward.
pub spec fn Hull.is_made_of(self, surface: Mesh) -> Bool {
  @origin == surface.origin
    and @span == surface.span
    and (@has_sums_of(surface, 1) or @has_sums_of(surface, -1))
}

pub spec fn Hull.has_sums_of(self, surface: Mesh, sign: Int) -> Bool {
  sums_match(@facets, surface, sign)
}

// Whether the facets' solids and sections, times `sign`, are the mesh's columns and shadows.
spec fn sums_match(facets: [Facet], surface: Mesh, sign: Int) -> Bool {
  opaque

  (faces, origin) = (surface.faces(), surface.origin.place())
  (every w: Offset {
    band.total(facets, w).times(sign).in_cubic_grains() == wet_columns(faces, origin, w)
  })
    and every k: Integrand {
      every w: Offset {
        in_quartic_grains(section.total(facets, k, w) * sign) == wet_shadows(faces, origin, k, w)
      }
    }
}

pub fn Hull.new(surface: Mesh) -> Hull {
  claim if succeeds { result.is_made_of(surface) }
  claim if succeeds and Division(surface) returns divided {
    if overlap.find(divided.parts) returns listed { result.overlapping == listed }
  }

  Division { parts, facing, unsettled } = Division(surface) catch unsound {
    fail Rejection.faulty_edges(unsound.faults)
  }

  if parts.all(part => part.volume == 0) { fail Rejection.no_volume }

  var facets = facets_of(surface)
  if facing is :inward { turn_over(edit facets) }
  prove if facing is :inward {
    sums_match(facets, surface, -1)
  } else {
    sums_match(facets, surface, 1)
  }

  if folds.find_fall(facets, surface.span.z) is some(slab) {
    fail Rejection.folded(surface.origin.z + slab.bottom, surface.origin.z + slab.top)
  }

  if unsettled is some(triangle) { fail Rejection.sheet_on_face(Int(triangle) + 1) }

  Hull { facets, origin: surface.origin, span: surface.span, overlapping: overlap.find(parts) }
}

fn facets_of(surface: Mesh) -> List<Facet> {
  claim adds_up_to(result, surface.faces(), surface.origin)
  claim shadows_add_up_to(result, surface.faces(), surface.origin)

  var facets = List<Facet>()
  for done, triangle in surface.triangles {
    spec seen = mesh.faces_of(surface.points, surface.triangles[..done])

    // The facets so far stand for the faces so far, though upright ones are left out.
    invariant adds_up_to(facets, seen, surface.origin)
    invariant shadows_add_up_to(facets, seen, surface.origin)  // So do their shadows.

    if surface.kinds[done] is not :proper { continue }
    next = Facet(surface.corners(triangle))
    proof one_more_adds_up(
      facets,
      seen,
      surface.origin,
      next,
      mesh.face_at(surface.points, triangle),
    )
    proof one_more_shadow(
      facets,
      seen,
      surface.origin,
      next,
      mesh.face_at(surface.points, triangle),
    )
    if next.shadow != 0 { facets.push(next) }
  }

  facets
}

fn turn_over(edit facets: List<Facet>) {
  claim every w: Offset { band.total(facets, w).times(-1) == band.total(old facets, w) } by {
    turning_negates(old facets, facets, w)
  }

  claim every k: Integrand {
    every w: Offset {
      section.total(facets, k, w) == -section.total(old facets, k, w)
    }
  } by {
    turning_negates_shadows(old facets, facets, k, w)
  }

  for edit inward in facets { inward.shadow = -inward.shadow }
}

// This is the draft at which the hull goes under.
pub fn Hull.height(self) -> Offset { @span.z }

// Returns the band that reaches from the keel to the top.
pub fn Hull.band(self) -> Band {
  claim result.bottom == 0 and result.top == @height() and @has_band(result)

  Band(@facets, @height())
}

pub spec fn Hull.has_band(self, range: Band) -> Bool {
  every waterline in range.bottom..=range.top { range.solid(waterline) == @solid(waterline) }
}

// Returns the slicer that reaches from the keel to the top.
pub fn Hull.slicer(self) -> Slicer {
  claim @has_slicer(result)

  Slicer(@facets, @height())
}

pub spec fn Hull.has_slicer(self, slicer: Slicer) -> Bool {
  every k: Integrand {
    every w in slicer.bottom..=slicer.top { slicer.integral(k, w) == @integral(k, w) }
  }
}
