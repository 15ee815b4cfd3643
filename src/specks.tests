import random

fn level_triangles(edit rng: random.Rng, count: Int, size: Int) -> List<Corners> {
  var drawn = List<Corners>()
  while drawn.size < count {
    (x, y) = (rng.below(40), rng.below(40))
    [a, b, c] = List.filled_by(3, _ => Vertex {
      x: i32(x + rng.below(size)),
      y: i32(y + rng.below(size)),
      z: 0,
    }) else panic("three corners were drawn")

    if turn([a, b, c], :z) != 0 { drawn.push([a, b, c]) }
  }

  drawn
}

fn is_crossed_oddly(speck: Speck, faces: [Corners]) -> Bool {
  faces.count(face => speck.crossing(face) != 0) % 2 == 1
}

type Width = Int where 2 <= it <= 30

test "the specks selected are those that trying every face selects" (seed: u64, size: Width) {
  var rng = random.new(seed)
  faces = level_triangles(edit rng, 8 * few, size)
  places = level_triangles(edit rng, 8 * few, size).map(corners => Speck { triangle: 0, corners })
  expect Set.of(select(places, faces, is_crossed_oddly))
    == Set.of(places.filter(speck => is_crossed_oddly(speck, faces)))
}
