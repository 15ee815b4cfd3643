// Finds the sheets that have been mistaken for solids.
//
// Two faces that lie back to back and share their outline are taken for a joint, which makes one
// part of what's on either side. But one of them may be the side of a sheet. The sheet's other side
// is then left in that part, as a third face that lies on the joint.
import ./extent { Extent }
import ./fan { Blade, Fan }
import ./geometry { Axis, Corners, Plane }
import ./junctions { Junctions }
import ./mesh { Mesh }
import ./specks { Speck }

// Returns triangles of the joints that have a third face on them. `part_of` has the root of each
// triangle's part, unless that's a sheet.
pub fn find_covered(surface: Mesh, junctions: Junctions, part_of: [u32?]) -> List<u32> {
  joints = joints_by_part(surface, junctions, part_of)
  if joints.is_empty() { return [] }

  faces = faces_by_part(surface, part_of, part => joints.has(part))
  joints.map((part, places) => covered(places, faces[part])).flatten().map(speck => speck.triangle)
}

// Returns specks on the joints of each part that could hold a sheet.
fn joints_by_part(surface: Mesh, junctions: Junctions, part_of: [u32?]) -> Map<u32, List<Speck>> {
  var joints = Map<u32, List<Speck>>()
  suspects = parts_with_stacks(junctions, part_of)
  if suspects.is_empty() { return joints }

  with_free_rim = parts_with_free_rims(junctions, part_of)
  for junction in junctions.fans {
    for around in [copy junction, junction.reversed()] {
      each_joint(around, part_of, (part, blade, is_inside) => {
        // Any other pair looks like a sheet of its own. A third face that lacks this edge can make
        // a joint look so too, but a part that's only made of solids has no free rim.
        if suspects.has(part) and (is_inside or with_free_rim.has(part)) {
          corners = surface.corners([around.from, around.to, blade.corner])
          joints.get_or_insert(part, []).push(Speck { triangle: blade.triangle, corners })
        }
      })
    }
  }

  joints
}

// A sheet's sides lie on each other at its rim, so only a part with such an edge can hold one.
fn parts_with_stacks(junctions: Junctions, part_of: [u32?]) -> Set<u32> {
  var parts = Set<u32>()
  for around in junctions.fans {
    for stack in around.stacks() {
      if stack.size > 1 {
        parts.extend(stack.filter_map(blade => part_of[blade.triangle]))
      }
    }
  }

  parts
}

// A junction with just two blades is a rim that touches nothing else.
fn parts_with_free_rims(junctions: Junctions, part_of: [u32?]) -> Set<u32> {
  var parts = Set<u32>()
  for around in junctions.fans {
    if around.blades is [blade, _] and part_of[blade.triangle] is some(part) { parts.add(part) }
  }

  parts
}

fn faces_by_part(
  surface: Mesh,
  part_of: [u32?],
  is_wanted: fn(u32) -> Bool,
) -> Map<u32, List<Corners>> {
  var faces = Map<u32, List<Corners>>()
  for index, root in part_of {
    if root is some(part) and is_wanted(part) {
      faces.get_or_insert(part, []).push(surface.corners_at(index))
    }
  }

  faces
}

// Visits one blade of each back-to-back pair, with the part that comes before it around the edge,
// and whether the pair has just that part's inside on both sides.
fn each_joint(around: Fan, part_of: [u32?], visit: fn(u32, Blade, Bool)) {
  stacks = around.stacks()
  var last: Blade? = none

  // The first lap only finds the blade that the second begins after.
  for lap in 0..2 {
    for stack in stacks {
      if lap == 1 and last is some(before) and part_of[before.triangle] is some(part) {
        others = stack.filter(blade => part_of[blade.triangle] != part)
        if not others.is_empty() and fan.balance(others) == 0 and fan.balance(stack) == 0 {
          visit(part, others[0], before.is_forward and others.size == stack.size)
        }
      }

      solid = stack.filter(blade => part_of[blade.triangle] is not none)
      if solid.max_by(blade => blade.sign()) is some(blade) { last = blade }
    }
  }
}

// Takes one part's joints and faces, and returns the joints that a sheet lies on.
fn covered(joints: [Speck], faces: [Corners]) -> List<Speck> {
  by_plane = joints.group_by(speck => geometry.plane(speck.corners))
  var in_plane = Map<Plane, List<Corners>>()
  reach = specks.box_of(joints)
  for face in faces {
    // Finding a plane is slow, and a large hull may have just one small joint.
    common = Extent.around(face).common(reach)
    if Axis.all.any(axis => common.length(axis) < 0) { continue }
    plane = geometry.plane(face)
    if by_plane.has(plane) { in_plane.get_or_insert(plane, []).push(face) }
  }

  found = in_plane.map((plane, flush) => specks.select(by_plane[plane], flush, is_crossed))
  by_axis = found.flatten().group_by(speck => speck.axis())
  by_axis.map((_, group) => specks.select(group, faces, needs_sheet)).flatten()
}

fn is_crossed(speck: Speck, faces: [Corners]) -> Bool {
  faces.any(face => speck.crossing(face) != 0)
}

// A part that passes through itself can have a face on a true joint. It's then on both sides of
// that, and twice on one. Only a sheet explains any other third face.
fn needs_sheet(speck: Speck, faces: [Corners]) -> Bool {
  (one, other) = speck.depths(faces)
  min(one, other) == 0 or max(one, other) == 1
}
