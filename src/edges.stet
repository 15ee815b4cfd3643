// Checks that a mesh is closed and consistently faced, which the volume formulas depend on.
import sorted/numbers
import ./fan { Blade, Fan }
import ./mesh { Mesh, Point }
import ./seams
import ./units { Unit }

pub table FaultKind     | label: Str {
  open                  | "open edge"
  facing                | "inconsistent facing at edge"
  doubled_or_inside_out | "doubled or inside-out part at edge"
  inside_out            | "inside-out part with edge"
}

// Triangles are numbered from 1, in the file's order.
pub data Fault { kind: FaultKind, from: Point, to: Point, triangle_numbers: List<Int> }

fn Fault.at(around: Fan, kind: FaultKind, surface: Mesh) -> Fault {
  Fault {
    kind,
    from: surface.points[around.from],
    to: surface.points[around.to],
    triangle_numbers: around.blades.map(blade => Int(blade.triangle) + 1),
  }
}

pub fn Fault.text(self, unit: Unit) -> Text {
  noun = if @triangle_numbers.size == 1 { "triangle" } else { "triangles" }
  listed = @triangle_numbers.map(number => "{number}").join(", ")
  "{@kind.label} {@from.text(unit)} to {@to.text(unit)}, in {noun} {listed}"
}

// The proper triangles along a sound edge.
pub type Meeting =
  | pair(Size, Size)  // Nearly every edge has just two, which are quickly seen not to coincide.
  | fan(Fan)          // This is sorted.

// Returns every faulty edge, in the order that the file gives their points, and then any faulty
// stretches of seams. Finding the edges is slow, so the sound ones go to `visit` on the way.
pub fn check(surface: Mesh, visit: fn(take Meeting)) -> List<Fault> {
  var faults = List<Fault>(), stitched = List<Fan>()
  headings = rough_headings(surface)
  each_edge(surface, edge => {
    forward = edge.sides.count(side => is_forward(side))
    if imbalance(forward, edge.sides.size - forward) is some(kind) {
      faults.push(Fault.at(edge.fan(surface), kind, surface))
    } else if edge.sides.any(side => surface.is_sliver(triangle_index(side))) {
      stitched.push(edge.fan(surface))
    } else if edge.sides is [one, other]
        and headings[triangle_index(one)] != -headings[triangle_index(other)] {
      visit(:pair(triangle_index(one), triangle_index(other)))
    } else {
      check_fan(surface, edge.fan(surface), edit faults, visit)
    }
  })

  // A seam's triangles only balance if each of its edges does.
  if faults.all(fault => fault.kind is :doubled_or_inside_out) {
    seams.each_stretch(surface, stitched, around => check_fan(surface, around, edit faults, visit))
  }

  faults
}

// As many of the blades have to run each way.
fn check_fan(surface: Mesh, listed: Fan, edit faults: List<Fault>, visit: fn(take Meeting)) {
  around = listed.sorted(surface)
  if around.alternates() {
    visit(:fan(around))
  } else {
    faults.push(Fault.at(listed, :doubled_or_inside_out, surface))
  }
}

// Packs the signs of each proper triangle's normal. Two that lie back to back get opposite numbers.
fn rough_headings(surface: Mesh) -> List<i8> {
  var headings = List.filled(surface.triangles.size, i8(0))
  surface.each_proper(index => {
    [x, y, z] = surface.normal_at(index)
    headings[index] = i8(9 * x.sign() + 3 * y.sign() + z.sign())
  })

  headings
}

// Judges an edge by how many triangles run along it each way. Usually that's one each, but there
// are more where two solids touch, or where a mirrored hull thins to nothing at its stem.
fn imbalance(forward: Size, backward: Size) -> FaultKind? {
  if forward == backward { none } else if (forward + backward) % 2 == 1 { :open } else { :facing }
}

// One triangle's use of an edge, packed so that sorting brings an edge's sides together. From the
// top, it has 32 bits for the edge's higher point, 31 for the triangle, and one that's set if the
// triangle runs from the lower point to the higher.
type Side = u64

fn pack_side(high: u32, triangle: Int, forward: Bool) -> Side {
  require 0 <= triangle < 1 << 31
  claim high_point(result) == high and triangle_index(result) == triangle
  claim is_forward(result) == forward

  (u64(high) << 32) | (u64(triangle) << 1) | u64(Int(forward))
}

fn high_point(side: Side) -> u32 { u32(side >> 32) }
fn triangle_index(side: Side) -> Int { Int((side & 0xffff_ffff) >> 1) }
fn is_forward(side: Side) -> Bool { (side & 1) == 1 }

type Edge { low: u32, high: u32, sides: [Side] }

fn Edge.fan(self, surface: Mesh) -> Fan {
  blades = @sides.map(side => {
    triangle = triangle_index(side)
    corner = surface.triangles[triangle].first_where(index => index != @low and index != @high)
      else panic("a collapsed triangle has no sides")
    Blade { triangle: u32(triangle), corner, is_forward: is_forward(side) }
  })

  Fan { from: @low, to: @high, blades }
}

// A counting sort groups the sides by their lower point, which leaves only a few to sort for each.
fn each_edge(surface: Mesh, visit: fn(Edge)) {
  var cursors = List.filled(surface.points.size, 0)
  each_side(surface, (low, _) => { cursors[low] += 1 })
  var total = 0
  for edit cursor in cursors { total += replace(edit cursor, total) }

  var sides = List.filled(total, u64(0))
  each_side(surface, (low, side) => {
    sides[cursors[low]] = side
    cursors[low] += 1
  })

  // Each cursor is now at the end of its point's sides.
  var start = 0
  for low, end in cursors {
    numbers.sort_u64s(edit sides[start..end])
    while start < end {
      high = high_point(sides[start])
      var next = start + 1
      while next < end and high_point(sides[next]) == high { next += 1 }
      visit(Edge { low: u32(low), high, sides: sides[start..next] })
      start = next
    }
  }
}

// Passes each side to `visit`, after its edge's lower point.
fn each_side(surface: Mesh, visit: fn(u32, Side)) {
  for index, triangle in surface.triangles {
    if surface.kinds[index] is :collapsed { continue }
    for corner in 0..3 {
      from = triangle[corner]
      to = triangle[(corner + 1) % 3]
      visit(min(from, to), pack_side(max(from, to), index, from < to))
    }
  }
}
