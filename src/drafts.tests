import random
import ./gauge { Center }
import ./support/model { digits, whole }
import ./support/shapes { Face, lumpy_hull, moved, point, to_mesh }

// Tiny hulls have many ties, and the largest nearly fill the integers.
table Scale | size: Int {
  tiny      | 3
  model     | 40_000
  ship      | 9_000_000
  largest   | 500_000_000
}

type Places = Int where 0 <= it <= 60

fn reading_of(faces: [Face], draft: Int, places: Places) -> Reading {
  ship = Hull(to_mesh(faces))
  measure(ship, Gauge(ship.origin, 1.025, places), Meters.units(draft)).reading
}

fn model_reading(faces: [Face], keel: Int, draft: Int, places: Places) -> Reading {
  solid = model.solid_below(faces, keel + draft)
  volume = digits(solid.volume, 18, places)
  displacement = digits(solid.volume.mul(whole(1025)), 21, places)
  if solid.volume == whole(0) { return Reading { volume, displacement, center: none } }

  at = solid.moments.map(moment => moment.div(solid.volume))
  center = Center {
    x: digits(at[0], 6, places),
    y: digits(at[1], 6, places),
    above_keel: digits(at[2].sub(whole(keel)), 6, places),
  }

  Reading { volume, displacement, center }
}

test "every digit of a volume, a displacement and a center is the model's" (
  seed: u64,
  scale: Scale,
  depth: u32,
  shift: [i32; 3],
  places: Places,
) {
  faces = moved(lumpy_hull(seed, scale.size), shift[0], shift[1], shift[2])
  draft = Int(depth) % (4 * scale.size)
  expect reading_of(faces, draft, places) == model_reading(faces, shift[2], draft, places)
}

test "a center that's exactly halfway between two digits rounds up" {
  // The center is at (-1.5, 1.5, 0.5) micrometers, and the slanted sides give it in sevenths.
  faces = shapes.map_points(shapes.cuboid(point(0, 0, 0), point(2, 3, 7)), p => {
    point(p.x - 3 + p.z, p.y, p.z)
  })

  center = reading_of(faces, 1, 6).center else panic("the hull is in the water")
  expect [center.x, center.y, center.above_keel].map(n => "{n}") == ["-1", "2", "1"]
}

type Shift = Int where -(1 << 62) <= it <= 1 << 62

test "reordering and shifting change no digit, but for the center's shift" (
  seed: u64,
  scale: Scale,
  depth: u32,
  x: Shift,
  y: Shift,
) {
  faces = lumpy_hull(seed, scale.size)
  var rng = random.new(seed), changed = moved(faces, x, y, 0)
  rng.shuffle(edit changed)
  for edit face in changed {
    if rng.below(2) == 0 { face = [face[1], face[2], face[0]] }
  }

  draft = Int(depth) % (4 * scale.size)
  expect reading_of(changed, draft, 40).volume == reading_of(faces, draft, 40).volume
  expect reading_of(changed, draft, 6).center == reading_of(faces, draft, 6).center.map(center => {
    Center { ..center, x: center.x.add_int(x), y: center.y.add_int(y) }
  })
}

test "a micrometer more never gives less volume" (
  seed: u64,
  scale: Scale,
  depth: u32,
  places: Places,
) {
  faces = lumpy_hull(seed, scale.size)
  draft = Int(depth) % (4 * scale.size)
  lower = reading_of(faces, draft, places).volume
  expect lower.compare(reading_of(faces, draft + 1, places).volume) <= 0
}

fn each_batch(ship: Hull, gauge: Gauge, series: Series, visit: fn([Row])) {
  sweep = Sweep(ship, gauge, series)
  for index in 0..sweep.batch_count() { visit(sweep.batch(index)) }
}

test "a table's rows are those of its drafts, one by one" (
  seed: u64,
  scale: Scale,
  start: u8,
  length: u8,
  stride: u8,
) {
  ship = Hull(to_mesh(lumpy_hull(seed, scale.size)))
  unit = scale.size.ceil_div(64)
  (first, last, step) = (start * unit, (Int(start) + length) * unit, (Int(stride) + 8) * unit - 7)
  series = Series { first: Meters.units(first), last: Meters.units(last), step: Meters.units(step) }
  gauge = Gauge(ship.origin, 1.025, 24)
  var rows = List<Row>(), expected = List<Row>(), draft = first
  each_batch(ship, gauge, series, batch => rows.extend(batch))
  while draft < last {
    expected.push(measure(ship, gauge, Meters.units(draft)))
    draft += step
  }

  expect rows == expected + [measure(ship, gauge, series.last)]
}

test "the usual step is a round one" {
  expect round_step(0) == 0.000001
  expect round_step(2) == 0.1
  expect round_step(2.000001) == 0.2
  expect round_step(6.25) == 0.5
  expect round_step(Meters.units(Int.max_value())) == 500_000_000_000
}

type Share = Int where 0 <= it <= 1100

test "the draft for a load carries it, and a micrometer less doesn't" (
  seed: u64,
  scale: Scale,
  thousandths: Share,
  density: u16,
) {
  faces = lumpy_hull(seed, scale.size)
  grams_per_cubic_meter = 1000 * Int(density) + 1
  grams_per_unit = whole(grams_per_cubic_meter).div(whole(1_000_000_000_000_000_000))
  capacity = model.solid_below(faces, 4 * scale.size).volume.mul(grams_per_unit)
  grams = digits(capacity.mul(whole(thousandths)), 3, 0).to_int() else panic("the load fits")
  found = for_load(Hull(to_mesh(faces)), Tonnes.units(grams), Density.units(grams_per_cubic_meter))
  expect (found is none) == capacity.sub(whole(grams)).top.negative
  if found is some(draft) {
    carried = model.solid_below(faces, draft.units).volume.mul(grams_per_unit)
    shallower = model.solid_below(faces, draft.units - 1).volume.mul(grams_per_unit)
    expect not carried.sub(whole(grams)).top.negative
    expect draft == 0 or shallower.sub(whole(grams)).top.negative
  }
}

test "where several drafts carry a load exactly, the least is found" {
  ship = Hull(to_mesh(shapes.cube(0, 0, 0, 1_000_000) + shapes.cube(0, 0, 5_000_000, 1_000_000)))
  expect for_load(ship, 1.025, 1.025) == 1
  expect for_load(ship, 1.025001, 1.025) == 5.000001
  expect for_load(ship, 2.05, 1.025) == 6
  expect for_load(ship, 2.050001, 1.025) is none
}

test "a table of several batches has every row, in order" {
  ship = Hull(to_mesh(lumpy_hull(1, 2000)))
  gauge = Gauge(ship.origin, 1.025, 18)
  var count = 0
  each_batch(ship, gauge, Series { first: 0, last: 0.0025, step: 0.000001 }, batch => {
    for row in batch {
      expect row == measure(ship, gauge, Meters.units(count))
      count += 1
    }
  })

  expect count == 2501
}
