import random
import ./extent { Extent }
import ./geometry { Offset, Vertex }

// Returns boxes up to `size` long on each axis, some of which are flat. They start below `room`.
fn scattered(seed: u64, count: Int, size: [Length; 3], room: Int) -> List<Part> {
  var rng = random.new(seed)
  List.filled_by(count, index => {
    low = List.filled_by(3, _ => rng.below(room))
    high = List.filled_by(3, axis => low[axis] + rng.below(size[axis] + 1))
    Part { first_triangle: u32(index), volume: 1, extent: Extent { low: at(low), high: at(high) } }
  })
}

fn at(place: [Int]) -> Vertex {
  Vertex { x: i32(place[0]), y: i32(place[1]), z: i32(place[2]) }
}

fn has_common_length(a: Extent, b: Extent, along: fn(Vertex) -> Offset) -> Bool {
  [a, b].all(one => [a, b].all(other => along(one.low) < along(other.high)))
}

type Length = Int where 1 <= it <= 40

test "the parts found are those that comparing every pair finds" (
  seed: u64,
  size: [Length; 3],
  room: Length,
) {
  parts = scattered(seed, 10 * few, size, 3 * room)
  expect find(parts) == parts.filter(a => parts.any(b => {
    a != b
      and has_common_length(a.extent, b.extent, corner => corner.x)
      and has_common_length(a.extent, b.extent, corner => corner.y)
      and has_common_length(a.extent, b.extent, corner => corner.z)
  }))
}
