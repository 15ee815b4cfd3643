// The fractions that a gauge rounds are the ones that `is_right` defines, and a larger volume never
// rounds to less.
part of gauge

proof fn grains_cancel(n: Int, d: Int, nearest: Int) {
  claim rounds_to(n * one(), d * one(), nearest) == rounds_to(n, d, nearest)
}

proof fn bulk_is_right(gauge: Gauge, bulk: Rational, volume: Integer, displacement: Integer) {
  spec space = bulk.times(estimate.value_of(gauge.volume_factor))
  spec weight = bulk.times(estimate.value_of(gauge.displacement_factor))

  require bulk.d == one()
  require rounds_to(space.n, space.d, volume.value())
  require rounds_to(weight.n, weight.d, displacement.value())

  claim gauge.is_volume(volume, bulk.n) and gauge.is_displacement(displacement, bulk.n)
}

proof fn center_is_right(
  gauge: Gauge,
  center: Rational,
  moment: Rational,
  volume: Rational,
  origin: Int,
  digits: Integer,
) {
  spec factor = Rational { n: big.power(10, gauge.places), d: 4_000_000 }

  require moment.d == one(), volume.d == one(), rounds_to(center.n, center.d, digits.value())
  require center == moment.over(volume).plus(Rational { n: 4 * origin }).times(factor)

  claim gauge.is_center(digits, moment.n, volume.n, origin)

  grains_cancel((moment.n + 4 * volume.n * origin) * factor.n, volume.n * factor.d, digits.value())
}

pub proof fn rounding_keeps_order(
  a: Gauge,
  less: Reading,
  small: Solid,
  b: Gauge,
  more: Reading,
  large: Solid,
) {
  require a.is_right(less, small), b.is_right(more, large), a.places == b.places
  require small.volume <= large.volume
  claim less.volume.value() <= more.volume.value()

  unit = big.power(10, a.places)
  rounds_in_order(
    small.volume * unit,
    large.volume * unit,
    one() * 6_000_000_000_000_000_000,
    less.volume.value(),
    more.volume.value(),
  )
}

proof fn rounds_in_order(m: Int, n: Int, d: Int, i: Int, j: Int) {
  require d > 0, m <= n, rounds_to(m, d, i), rounds_to(n, d, j)
  claim i <= j
}
