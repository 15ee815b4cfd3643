// The triangles around an edge that has more than two, or two that may lie back to back.
//
// Going around such an edge should lead into the hull and out again by turns. If it leads in twice,
// a part was doubled, or is inside out, and some volume would be counted wrongly.
import ./geometry { Vertex }
import ./mesh { Mesh }

// `from` and `to` are the indexes of the edge's points.
pub data Fan { from: u32, to: u32, blades: List<Blade> }

// A triangle, its third corner, and whether it runs forward along the edge.
pub data Blade {
  triangle: u32,
  corner: u32,
  is_forward: Bool,
  stack: u32 = 0,  // In a sorted fan, blades that lie on one another have the same number.
}

// These add up to 0 over the blades of a closed surface.
pub fn Blade.sign(self) -> Int {
  if @is_forward { 1 } else { -1 }
}

pub fn balance(blades: [Blade]) -> Int { blades.sum(blade => blade.sign()) }

// Returns the same triangles, around the edge from `to` to `from`. A sorted fan stays sorted.
pub fn Fan.reversed(self) -> Fan {
  blades = @blades.reversed().map(blade => Blade { ..blade, is_forward: not blade.is_forward })
  Fan { from: @to, to: @from, blades }
}

// Puts the blades in order around the edge, so that a forward one leads into a solid that faces
// outward. None may be a sliver. The functions below need a sorted fan.
pub fn Fan.sorted(self, surface: Mesh) -> Fan {
  (from, to) = (surface.vertex(@from), surface.vertex(@to))
  var around = @blades.map(blade => (direction(from, to, surface.vertex(blade.corner)), blade))
  around.sort_with((a, b) => a.0.precedes(b.0))
  for i in 1..around.size {
    is_apart = around[i - 1].0.precedes(around[i].0)
    around[i].1.stack = around[i - 1].1.stack + u32(Int(is_apart))
  }

  Fan { from: @from, to: @to, blades: around.map(((_, blade)) => blade) }
}

// Groups the blades that lie on one another.
pub fn Fan.stacks(self) -> List<[Blade]> { @blades.chunks_by(blade => blade.stack) }

pub fn Fan.is_stacked(self) -> Bool { @stacks().size < @blades.size }

pub fn Fan.alternates(self) -> Bool {
  (least, most) = depth_range(@stacks())
  most - least <= 1
}

// A space's depth is how many more solids it's in than the space before the first stack.
fn depth_range(stacks: [[Blade]]) -> (Int, Int) {
  var depth = 0, least = 0, most = 0
  for stack in stacks {
    depth += balance(stack)
    least = min(least, depth)
    most = max(most, depth)
  }

  (least, most)
}

// Pairs the blades that have one solid between them. Pairing them across a gap would make one part
// of solids that only touch. So of two that lie back to back, each goes with its own side if that's
// solid, and they close each other if it isn't. No stack may have more than two.
pub fn Fan.wedges(self) -> List<[Blade; 2]> {
  stacks = @stacks()
  var wedges = List<[Blade; 2]>(), entered = List<Blade>(), left = List<Blade>()
  (_, deepest) = depth_range(stacks)
  for stack in stacks {
    is_inside = entered.size - left.size == deepest
    for blade in stack.sorted_by(blade => blade.is_forward == is_inside) {
      if blade.is_forward {
        entered.push(blade)
      } else if entered.pop() is some(entry) {
        wedges.push([entry, blade])
      } else {
        left.push(blade)
      }
    }
  }

  // These solids reach past the place where the turn began.
  for i, entry in entered.reversed() { wedges.push([entry, left[i]]) }
  wedges
}

type Direction { u: Int, v: Int }

// Returns the triangle's normal, without an axis along which the edge runs. That flattens the
// normals of all the edge's triangles onto a plane, and keeps their order, clockwise as seen from
// `to`.
fn direction(from: Vertex, to: Vertex, corner: Vertex) -> Direction {
  (edge, normal) = (geometry.between(from, to), geometry.normal([from, to, corner]))
  along = edge.find_where(length => length != 0) else panic("an edge joins two different points")
  (next, last) = (normal[(along + 1) % 3], normal[(along + 2) % 3])
  if edge[along] < 0 { Direction { u: next, v: last } } else { Direction { u: -last, v: -next } }
}

// Compares angles, which run counterclockwise from the u axis.
fn Direction.precedes(self, other: Direction) -> Bool {
  if @is_in_first_half() != other.is_in_first_half() { return @is_in_first_half() }
  i128(@u) * other.v > i128(@v) * other.u
}

fn Direction.is_in_first_half(self) -> Bool { @v > 0 or (@v == 0 and @u > 0) }
