// Ways to disguise a mesh, which shouldn't change what the program finds in it.
import random
import ./shapes { Face, point }
import ../mesh { Mesh, Point }

// Skews a point by a map that the seed chooses, which never flattens or mirrors. With a `size` of
// 2^26, the four cubes nearly reach the limit on a hull's span.
pub fn skewed(p: Point, seed: u64, size: Int) -> Point {
  var rng = random.new(seed)
  slant = List.filled_by(6, _ => rng.below(6 * size + 1) - 3 * size)
  point(
    10 * size * p.x + slant[0] * p.y + slant[1] * p.z,
    10 * size * p.y + slant[2] * p.z + slant[3] * p.x,
    10 * size * p.z + slant[4] * p.x + slant[5] * p.y,
  )
}

pub fn skewed_faces(faces: [Face], seed: u64, size: Int) -> List<Face> {
  shapes.map_points(faces, p => skewed(p, seed, size))
}

pub fn scrambled(faces: [Face], seed: u64, size: Int, is_inward: Bool = false) -> Mesh {
  shapes.to_mesh(shapes.shuffled(skewed_faces(faces, seed, size), seed, is_inward))
}

// Cuts some of the triangles into three, which changes no surface. Their corners have to be
// multiples of 3.
pub fn recut(faces: [Face], seed: u64) -> List<Face> {
  var rng = random.new(seed), pieces = List<Face>()
  for [a, b, c] in faces {
    center = point((a.x + b.x + c.x) / 3, (a.y + b.y + c.y) / 3, (a.z + b.z + c.z) / 3)
    if rng.below(2) == 0 {
      pieces.push([a, b, c])
    } else {
      pieces.extend([[a, b, center], [b, c, center], [c, a, center]])
    }
  }

  pieces
}

// Adds slivers along some of the edges, and along those of some slivers. The corners have to be
// multiples of 4.
pub fn slivered(faces: [Face], seed: u64) -> List<Face> {
  var rng = random.new(seed), pieces = copy faces
  for _ in 0..2 {
    pieces = pieces.flat_map(face => {
      first = rng.below(4)
      if first == 3 { return [face] }
      shapes.with_sliver([face[first], face[(first + 1) % 3], face[(first + 2) % 3]])
    })
  }

  pieces
}
