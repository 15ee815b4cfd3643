// Checks that a mesh is closed and consistently faced, which the volume formulas depend on.
import sorted/numbers
import ./fan
import ./mesh { Mesh, Point }
import ./shells { Shells }

pub table FaultKind | label: Str {
  open              | "open edge"
  facing            | "inconsistent facing at edge"
  overlap           | "doubled or inside-out part at edge"
  inside_out        | "inside-out part with edge"
}

// Triangles are numbered from 1, in the file's order.
pub data Fault { kind: FaultKind, from: Point, to: Point, triangle_numbers: List<Int> }

pub Fault is Shown {
  fn text(self) -> Text {
    noun = if @triangle_numbers.size == 1 { "triangle" } else { "triangles" }
    listed = @triangle_numbers.map(number => "{number}").join(", ")
    "{@kind.label} {@from} to {@to}, in {noun} {listed}"
  }
}

// Returns every faulty edge, in the order that the file gives their points. If the edges are
// all sound but the mesh's parts face different ways, returns one edge of each part that's wrong.
pub fn find_faults(surface: Mesh) -> List<Fault> {
  var faults = List<Fault>(), parts = Shells(surface.triangles.size), junctions = List<List<Side>>()
  each_edge(surface, edge => {
    if edge.fault_kind(surface) is some(kind) { faults.push(edge.fault(kind, surface)) }
    if edge.sides is [one, other] {
      join(edit parts, one, other)
    } else {
      rest = edge.pair_off_sheets(surface, edit parts)
      if rest is [one, other] { join(edit parts, one, other) }
      if rest.size > 2 { junctions.push(rest) }
    }
  })

  if not faults.is_empty() { return faults }

  // All of these are found before any is joined, so that the order of the edges can't matter.
  for ends in junctions.map(sides => loose_ends(edit parts, sides)) {
    for side in ends { join(edit parts, ends[0], side) }
  }

  parts.find_inside_out(surface).map(index => {
    [from, to, _] = surface.triangles[index]
    Fault {
      kind: :inside_out,
      from: surface.points[from],
      to: surface.points[to],
      triangle_numbers: [index + 1],
    }
  })
}

fn join(edit parts: Shells, one: Side, other: Side) {
  parts.join(triangle_index(one), triangle_index(other))
}

// Of the sides at one edge, returns those whose surface isn't closed there without the others. One
// that is closed only touches them, and may be a part of its own.
fn loose_ends(edit parts: Shells, sides: [Side]) -> List<Side> {
  var balances = Map<u32, Int>()
  for side in sides {
    root = parts.root(triangle_index(side))
    balances.get_or_insert(root, 0) += if is_forward(side) { 1 } else { -1 }
  }

  sides.filter(side => balances[parts.root(triangle_index(side))] != 0)
}

// Judges an edge by how many triangles run along it each way. Usually that's one each, but there
// are more where two solids touch, or where a mirrored hull thins to nothing at its stem.
fn imbalance(forward: Size, backward: Size) -> FaultKind? {
  if forward == backward { none } else if (forward + backward) % 2 == 1 { :open } else { :facing }
}

// One triangle's use of an edge, packed so that sorting brings an edge's sides together. From the
// top, it has 32 bits for the edge's higher point, 31 for the triangle, and one that's set if the
// triangle runs from the lower point to the higher.
type Side = u64

fn pack_side(high: u32, triangle: Int, forward: Bool) -> Side {
  require 0 <= triangle < 1 << 31
  claim high_point(result) == high and triangle_index(result) == triangle
  claim is_forward(result) == forward

  (u64(high) << 32) | (u64(triangle) << 1) | u64(Int(forward))
}

fn high_point(side: Side) -> u32 { u32(side >> 32) }
fn triangle_index(side: Side) -> Int { Int((side & 0xffff_ffff) >> 1) }
fn is_forward(side: Side) -> Bool { (side & 1) == 1 }

type Edge { low: u32, high: u32, sides: [Side] }

fn Edge.fault_kind(self, surface: Mesh) -> FaultKind? {
  forward = @sides.count(side => is_forward(side))
  if imbalance(forward, @sides.size - forward) is some(kind) { return kind }
  if @sides.size == 2 { return none }

  blades = @sides.map(side => {
    fan.Blade { corner: surface.vertex(@third_point(side, surface)), is_forward: is_forward(side) }
  })

  if fan.alternates(surface.vertex(@low), surface.vertex(@high), blades) { none } else { :overlap }
}

fn Edge.third_point(self, side: Side, surface: Mesh) -> u32 {
  surface.triangles[triangle_index(side)].first_where(index => index != @low and index != @high)
    else panic("a collapsed triangle has no sides")
}

// A triangle and its reverse are a closed sheet, which mustn't make one part of those that it
// touches. This joins each such pair, and returns the sides that are left. Sides are in the order
// of their triangles, so all three edges choose the same pairs.
fn Edge.pair_off_sheets(self, surface: Mesh, edit parts: Shells) -> List<Side> {
  var unpaired = Map<u32, List<Side>>()
  for side in @sides {
    edit copies = unpaired.get_or_insert(@third_point(side, surface), [])
    if copies.last() is some(twin) and is_forward(twin) != is_forward(side) {
      join(edit parts, twin, side)
      _ = copies.pop()
    } else {
      copies.push(side)
    }
  }

  unpaired.values().flatten()
}

fn Edge.fault(self, kind: FaultKind, surface: Mesh) -> Fault {
  Fault {
    kind,
    from: surface.points[@low],
    to: surface.points[@high],
    triangle_numbers: @sides.map(side => triangle_index(side) + 1),
  }
}

// A counting sort groups the sides by their lower point, which leaves only a few to sort for each.
fn each_edge(surface: Mesh, visit: fn(Edge)) {
  var cursors = List.filled(surface.points.size, 0)
  each_side(surface, (low, _) => { cursors[low] += 1 })
  var total = 0
  for edit cursor in cursors { total += replace(edit cursor, total) }

  var sides = List.filled(total, u64(0))
  each_side(surface, (low, side) => {
    sides[cursors[low]] = side
    cursors[low] += 1
  })

  // Each cursor is now at the end of its point's sides.
  var start = 0
  for low, end in cursors {
    numbers.sort_u64s(edit sides[start..end])
    while start < end {
      high = high_point(sides[start])
      var next = start + 1
      while next < end and high_point(sides[next]) == high { next += 1 }
      visit(Edge { low: u32(low), high, sides: sides[start..next] })
      start = next
    }
  }
}

// Passes each side to `visit`, after its edge's lower point.
fn each_side(surface: Mesh, visit: fn(u32, Side)) {
  for index, triangle in surface.triangles {
    if mesh.is_collapsed(triangle) { continue }
    for corner in 0..3 {
      from = triangle[corner]
      to = triangle[(corner + 1) % 3]
      visit(min(from, to), pack_side(max(from, to), index, from < to))
    }
  }
}
