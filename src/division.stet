// Divides a mesh into its parts. `Division.new` has the steps in order, and these are their terms:
// - A part is a surface that's closed by itself. A sheet is a part that encloses nothing.
// - A piece is a group of triangles that are known so far to be in the same part.
// - A fan is the triangles around one edge, which are its blades.
// - A junction is an edge where solids or sheets may touch, so its fan alone doesn't settle which
//   blades belong together.
// - A joint is two faces that lie back to back and share their outline. It makes one part of the
//   solids on either side, and each edge of that outline is a junction.
import ./edges { Fault }
import ./fan { Fan }
import ./joints
import ./junctions { Junctions, pair_off }
import ./mesh { Mesh }
import ./parts { Facing, Part }
import ./pieces { Pieces }

pub data Division {
  parts: List<Part>,
  facing: Facing,   // No part faces the other way.
  unsettled: u32?,  // At this triangle, a sheet can't be told from the face that it lies on.
}

pub data Unsound { faults: List<Fault> }

pub fn Division.new(surface: Mesh) -> Division {
  // 1. Check the edges, and join the triangles that plainly belong together at each.
  var pieces = Pieces(surface), undecided = List<Fan>()
  faults = edges.check(surface, meeting => match take meeting {
    :pair(one, other) => pieces.join(one, other)
    :fan(around) => if pair_off(edit pieces, surface, around) is :junction {
      undecided.push(around)
    }
  })

  if not faults.is_empty() { fail Unsound { faults } }

  // 2. The mesh is closed, so its volume says which way it faces.
  facing = Facing.of(surface)

  // 3. Join the pieces that close each other at the junctions. They're then the parts.
  junctions = Junctions(undecided, facing)
  piled = junctions.join_loose_ends(edit pieces)
  parts = pieces.measure()

  // 4. Refuse any part that faces the other way from the whole.
  inside_out = parts.filter(part => part.is_inside_out(facing))
  if not inside_out.is_empty() {
    fail Unsound { faults: inside_out.map(part => inside_out_fault(surface, part)) }
  }

  // 5. Look for three faces that coincide in a solid part, since one of them may be a sheet's.
  if junctions.fans.is_empty() { return Division { parts, facing, unsettled: none } }
  part_of = pieces.solid_roots(parts)
  three_deep = piled.filter(triangle => part_of[triangle] is not none)
    + joints.find_covered(surface, junctions, part_of)
  Division { parts, facing, unsettled: three_deep.min() }
}

// All of the part's edges are sound, so this just names its first.
fn inside_out_fault(surface: Mesh, part: Part) -> Fault {
  [from, to, _] = surface.triangles[part.first_triangle]
  Fault {
    kind: :inside_out,
    from: surface.points[from],
    to: surface.points[to],
    triangle_numbers: [Int(part.first_triangle) + 1],
  }
}
