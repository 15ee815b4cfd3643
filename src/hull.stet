// A mesh that has passed every check. Only a Hull can be measured.
import ./band { Band }
import ./column { Solid }
import ./edges { Fault }
import ./facet { Facet }
import ./mesh { Mesh, Offset, Point, Vertex }
import ./waterplane

pub type Hull {
  facets: List<Facet>,  // These face outward. Upright ones add nothing, and are left out.
  pub readonly origin: Point,
  pub readonly span: Vertex,
}
  // The volume never falls as the waterline rises.
  claim every w in 0..@span.z {
    band.total(@facets, w).volume <= band.total(@facets, w + 1).volume
  }

// The exact volume and moments below a waterline, in grains.
pub spec fn Hull.solid(self, waterline: Int) -> Solid { band.total(@facets, waterline) }

pub type Rejection =
  | faulty_edges(List<Fault>)
  | no_volume
  | folded(bottom: Int, top: Int)  // The volume would fall somewhere between these values of z.

pub fn Hull.new(surface: Mesh) -> Hull {
  faults = edges.find_faults(surface)
  if not faults.is_empty() { fail Rejection.faulty_edges(faults) }

  var facets = List<Facet>(), volume: i128 = 0
  for triangle in surface.triangles {
    if mesh.is_collapsed(triangle) { continue }
    next = Facet(surface.corners(triangle))
    volume += next.column(0)
    if next.shadow != 0 { facets.push(next) }
  }

  if volume == 0 { fail Rejection.no_volume }

  // Some programs list corners clockwise. That's still a consistent facing.
  if volume < 0 {
    for edit inward in facets { inward.shadow = -inward.shadow }
  }

  if waterplane.find_negative(Band(facets, surface.span.z)) is some(slab) {
    fail Rejection.folded(surface.origin.z + slab.bottom, surface.origin.z + slab.top)
  }

  Hull { facets, origin: surface.origin, span: surface.span }
}

// This is the draft at which the hull goes under.
pub fn Hull.height(self) -> Offset { @span.z }

// Returns the band that reaches from the keel to the top.
pub fn Hull.band(self) -> Band {
  claim result.bottom == 0 and result.top == @height() and @has_band(result)

  Band(@facets, @height())
}

pub spec fn Hull.has_band(self, range: Band) -> Bool {
  every waterline in range.bottom..=range.top { range.solid(waterline) == @solid(waterline) }
}
