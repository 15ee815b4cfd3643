// The edges that have slivers, which are triangles with their corners in line.
//
// A sliver has no direction around an edge. It only stitches one long edge to two short ones, so
// the triangles that really meet along a seam belong to several edges. This finds them.
import graph { UnionFind }
import ./fan { Blade, Fan }
import ./mesh { Mesh }

// Takes every edge that has a sliver. Visits each stretch between two neighboring points of a seam,
// with all the triangles along it that aren't slivers, if there are any.
pub fn each_stretch(surface: Mesh, edges: [Fan], visit: fn(Fan)) {
  var seams = UnionFind(), first_edges = Map<Int, Int>(), unstitched = List<Fan>()
  for index, edge in edges {
    var blades = List<Blade>()
    for blade in edge.blades {
      if surface.is_sliver(blade.triangle) {
        _ = seams.union(index, first_edges.get_or_insert(blade.triangle, index))
      } else {
        blades.push(blade)
      }
    }

    unstitched.push(Fan { from: edge.from, to: edge.to, blades })
  }

  var by_seam = Map<Int, List<Fan>>()
  for index, edge in take unstitched { by_seam.get_or_insert(seams.find(index), []).push(edge) }
  for _, seam in by_seam { walk(surface, seam, visit) }
}

// The edges are all on one line.
fn walk(surface: Mesh, edges: [Fan], visit: fn(Fan)) {
  onward = edges.map(edge => {
    if position(surface, edge.from) < position(surface, edge.to) { edge } else { edge.reversed() }
  })

  by_start = onward.group_by(edge => edge.from)
  var stops = List<u32>(), passing = List<Fan>()
  for edge in edges { stops.extend([edge.from, edge.to]) }
  stops.sort_by(stop => position(surface, stop))
  stops.dedup()
  for i in 1..stops.size {
    (from, to) = (stops[i - 1], stops[i])
    if by_start.get(from) is some(starting) { passing.extend(starting) }
    passing.retain(edge => edge.to != from and not edge.blades.is_empty())
    blades = passing.flat_map(edge => edge.blades).sorted_by(blade => blade.triangle)
    if not blades.is_empty() { visit(Fan { from, to, blades }) }
  }
}

// This puts the points of any line in order along it.
fn position(surface: Mesh, index: u32) -> (Int, Int, Int) {
  point = surface.points[index]
  (point.x, point.y, point.z)
}
