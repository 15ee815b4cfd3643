// Positions, vectors and planes in whole micrometers. Nothing here is rounded.
import ./column { Place }

// With 31 bits for a length, every product that the program forms fits in a Wide.
pub const max_span = (1 << 31) - 1

pub type Offset = i32 where 0 <= it

// A position relative to the low corner of the mesh's bounding box. All arithmetic uses these, so
// it's the same wherever the hull lies.
pub data Vertex { x: Offset, y: Offset, z: Offset }

pub spec fn Vertex.place(self) -> Place { Place { x: @x, y: @y, z: @z } }

pub type Axis = x | y | z

pub fn Vertex.along(self, axis: Axis) -> Offset {
  match axis {
    :x => @x
    :y => @y
    :z => @z
  }
}

pub type Vector = [Int; 3]

pub fn between(from: Vertex, to: Vertex) -> Vector {
  [Int(to.x - from.x), to.y - from.y, to.z - from.z]
}

fn dot(u: Vector, v: Vector) -> i128 { i128(u[0]) * v[0] + i128(u[1]) * v[1] + i128(u[2]) * v[2] }

// Without `inline`, each product is tested for overflow, even where the caller knows that it fits.
pub inline fn cross(u: Vector, v: Vector) -> Vector {
  [u[1] * v[2] - u[2] * v[1], u[2] * v[0] - u[0] * v[2], u[0] * v[1] - u[1] * v[0]]
}

// This is the same for all parallel vectors, whichever way they point.
pub fn simplest(vector: Vector) -> Vector {
  [x, y, z] = vector
  leading = vector.first_where(length => length != 0) else panic("only a sliver has no normal")
  divisor = x.gcd(y).gcd(z) * leading.sign()
  [x / divisor, y / divisor, z / divisor]
}

// A triangle's corners, which run counterclockwise when seen from in front.
pub type Corners = [Vertex; 3]

pub fn normal(face: Corners) -> Vector {
  cross(between(face[0], face[1]), between(face[0], face[2]))
}

// This is 1 in front of the face, -1 behind it and 0 in its plane.
pub fn side(face: Corners, point: Vertex) -> Int {
  Int(dot(normal(face), between(face[0], point)).sign())
}

pub type Plane = (Vector, i128)

// This is the same for all triangles in a plane, whichever way they face.
pub fn plane(face: Corners) -> Plane {
  heading = simplest(normal(face))
  (heading, dot(heading, [face[0].x, face[0].y, face[0].z]))
}
