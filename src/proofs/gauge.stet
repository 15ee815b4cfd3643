// Digits that are taken from bounds on the sums are those of the exact sums.
part of gauge

proof fn bulk_is_certain(gauge: Gauge, bulk: Bounds, v: Int) {
  require bulk.encloses(v, one())
  claim if bulk.times(gauge.volume_factor).rounded() is some(digits) { gauge.is_volume(digits, v) }
  claim if bulk.times(gauge.displacement_factor).rounded() is some(digits) {
    gauge.is_displacement(digits, v)
  }

  bounds.scaled_digits_are_certain(bulk, gauge.volume_factor, v, one())
  bounds.scaled_digits_are_certain(bulk, gauge.displacement_factor, v, one())
}

proof fn center_is_certain(
  gauge: Gauge,
  moment: Bounds,
  volume: Bounds,
  origin: Int,
  m: Int,
  v: Int,
) {
  require moment.encloses(m, one()), volume.encloses(v, one())
  claim if gauge.coordinate(moment, volume, origin) is some(digits) {
    v > 0 and gauge.is_center(digits, m, v, origin)
  }

  bounds.quotient_is_enclosed(moment, volume, m, one(), v, one())
  if moment.over(volume) is some(quotient) {
    bounds.common_factor_cancels(quotient, m, v, one())
    bounds.product_is_enclosed(quotient, Ratio(1, 4), m, v)
    offset = quotient.times(Ratio(1, 4))
    prove offset.encloses(m, 4 * v)
    bounds.sum_is_enclosed(offset, Ratio(origin), m, 4 * v)
    center = offset.plus(Ratio(origin))
    bounds.scaled_digits_are_certain(center, gauge.length_factor, m + 4 * v * origin, 4 * v)
    prove gauge.coordinate(moment, volume, origin) == center.times(gauge.length_factor).rounded()
    prove if center.times(gauge.length_factor).rounded() is some(digits) {
      gauge.is_center(digits, m, v, origin)
    }
  }
}

pub proof fn rounding_keeps_order(
  a: Gauge,
  less: Reading,
  small: Solid,
  b: Gauge,
  more: Reading,
  large: Solid,
) {
  require a.is_right(less, small), b.is_right(more, large), a.places == b.places
  require small.volume <= large.volume
  claim less.volume.value() <= more.volume.value()

  unit = big.power(10, a.places)
  rounds_in_order(
    small.volume * unit,
    large.volume * unit,
    one() * 6_000_000_000_000_000_000,
    less.volume.value(),
    more.volume.value(),
  )
}

proof fn rounds_in_order(m: Int, n: Int, d: Int, i: Int, j: Int) {
  require d > 0, m <= n, rounds_to(m, d, i), rounds_to(n, d, j)
  claim i <= j
}
