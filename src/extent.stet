// Boxes whose edges run along the axes.
import ./column { Place }
import ./geometry { Axis, Corners, Offset, Vertex, max_span }

// A box is empty if its ends are the wrong way around on any axis.
pub data Extent { low: Vertex, high: Vertex }

pub const everywhere = Extent {
  low: Vertex { x: 0, y: 0, z: 0 },
  high: Vertex { x: max_span, y: max_span, z: max_span },
}

pub spec fn Extent.holds(self, corner: Place) -> Bool {
  @low.x <= corner.x <= @high.x and @low.y <= corner.y <= @high.y and @low.z <= corner.z <= @high.z
}

// Whether the box holds the cubic micrometer whose lowest corner is `cube`.
pub spec fn Extent.holds_cube(self, cube: Vertex) -> Bool {
  @low.x <= cube.x < @high.x and @low.y <= cube.y < @high.y and @low.z <= cube.z < @high.z
}

// Whether all three boxes hold the same cubic micrometer. If any is in all, the lowest is.
pub spec fn meet(a: Extent, b: Extent, c: Extent) -> Bool {
  cube = Vertex {
    x: max(a.low.x, max(b.low.x, c.low.x)),
    y: max(a.low.y, max(b.low.y, c.low.y)),
    z: max(a.low.z, max(b.low.z, c.low.z)),
  }

  a.holds_cube(cube) and b.holds_cube(cube) and c.holds_cube(cube)
}

pub fn Extent.at(corner: Vertex) -> Extent { Extent { low: corner, high: corner } }

pub fn Extent.around(corners: Corners) -> Extent {
  Extent.at(corners[0]).joined(Extent.at(corners[1])).joined(Extent.at(corners[2]))
}

pub fn Extent.length(self, axis: Axis) -> Int { @high.along(axis) - @low.along(axis) }

// Returns the smallest box that holds both.
pub fn Extent.joined(self, other: Extent) -> Extent {
  Extent { low: least(@low, other.low), high: most(@high, other.high) }
}

pub fn Extent.common(self, other: Extent) -> Extent {
  Extent { low: most(@low, other.low), high: least(@high, other.high) }
}

pub fn Extent.has_volume(self) -> Bool {
  @low.x < @high.x and @low.y < @high.y and @low.z < @high.z
}

// Boxes that only touch share none.
pub fn Extent.shares_volume(self, other: Extent) -> Bool { @common(other).has_volume() }

pub fn Extent.spans(self, other: Extent, axis: Axis) -> Bool {
  @low.along(axis) <= other.low.along(axis) and other.high.along(axis) <= @high.along(axis)
}

pub fn Extent.cut(self, axis: Axis, middle: Offset) -> [Extent; 2] {
  [
    Extent { low: @low, high: moved_to(@high, axis, middle) },
    Extent { low: moved_to(@low, axis, middle), high: @high },
  ]
}

pub fn moved_to(corner: Vertex, axis: Axis, position: Offset) -> Vertex {
  match axis {
    :x => Vertex { ..corner, x: position }
    :y => Vertex { ..corner, y: position }
    :z => Vertex { ..corner, z: position }
  }
}

fn least(a: Vertex, b: Vertex) -> Vertex {
  Vertex { x: min(a.x, b.x), y: min(a.y, b.y), z: min(a.z, b.z) }
}

fn most(a: Vertex, b: Vertex) -> Vertex {
  Vertex { x: max(a.x, b.x), y: max(a.y, b.y), z: max(a.z, b.z) }
}
