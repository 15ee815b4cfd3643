// Boxes whose edges run along the axes.
import ./mesh { Vertex }

pub data Extent { low: Vertex, high: Vertex }

pub fn Extent.at(corner: Vertex) -> Extent { Extent { low: corner, high: corner } }

// Returns the smallest box that holds both.
pub fn Extent.joined(self, other: Extent) -> Extent {
  Extent { low: least(@low, other.low), high: most(@high, other.high) }
}

// Boxes that only touch share none.
pub fn Extent.shares_volume(self, other: Extent) -> Bool {
  (low, high) = (most(@low, other.low), least(@high, other.high))
  low.x < high.x and low.y < high.y and low.z < high.z
}

fn least(a: Vertex, b: Vertex) -> Vertex {
  Vertex { x: min(a.x, b.x), y: min(a.y, b.y), z: min(a.z, b.z) }
}

fn most(a: Vertex, b: Vertex) -> Vertex {
  Vertex { x: max(a.x, b.x), y: max(a.y, b.y), z: max(a.z, b.z) }
}
