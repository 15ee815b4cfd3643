// Turns a waterline's sums into the digits that are printed.
import big { Integer }
import ./bounds { Ratio, rounds_to }
import ./column { Solid }
import ./estimate { Estimate }
import ./facet { Moments }
import ./grains { one }
import ./mesh { Point }
import ./rational { Rational }
import ./sum { Precision }

part proofs/gauge

// A length, whose units are micrometers.
pub type Meters = Decimal(6)

// This is in tonnes per cubic meter.
pub type Density = Decimal(6) where it > 0, "has to be more than 0"

pub type Tonnes = Decimal(6) where it >= 0, "can't be negative"

// Which columns a row has, beyond its volume and center.
pub type Columns = basic | waterplane | loaded(Loading)

// The center of gravity's height above the lowest point, and the length that trim is measured over.
pub data Loading { kg: Meters, length: Length }

pub type Length = Meters where it > 0, "has to be more than 0"

// Each number is rounded to the gauge's decimal places, and counts units of the last one.
pub data Reading {
  volume: Integer,        // This is in cubic meters.
  displacement: Integer,  // This is in tonnes.
  center: Center?,        // This is none if nothing is under water.
}

// These are in meters. x and y are the mesh's own coordinates.
pub data Center { x: Integer, y: Integer, above_keel: Integer }

// Each factor converts a number to units of the last place. The last three are multiples of the
// first, which are worked out once because every row needs them.
pub type Gauge {
  pub readonly places: Size,
  pub readonly origin: Point,
  pub readonly density: Density,
  pub readonly columns: Columns,
  digits_factor: Ratio,        // This is for a number that's in its column's own unit.
  volume_factor: Ratio,        // This is for a sum of volumes.
  displacement_factor: Ratio,  // So is this.
  center_factor: Ratio,        // This is for quarters of a micrometer.
}
  claim has_terms(@digits_factor, big.power(10, @places), 1)
  claim has_terms(@volume_factor, big.power(10, @places), 6_000_000_000_000_000_000)
  claim has_terms(
    @displacement_factor,
    big.power(10, @places) * @density.units,
    6_000_000_000_000_000_000 * 1_000_000,
  )
  claim has_terms(@center_factor, big.power(10, @places), 4_000_000)

spec fn has_terms(ratio: Ratio, numerator: Int, denominator: Int) -> Bool {
  ratio.numerator.value() == numerator and ratio.denominator.value() == denominator
}

// Whether each number in `reading` is the solid's own, rounded once. The units are written out
// again here, so that a slip in the code's constants can't hide.
pub spec fn Gauge.is_right(self, reading: Reading, solid: Solid) -> Bool {
  opaque

  @is_volume(reading.volume, solid.volume)
    and @is_displacement(reading.displacement, solid.volume)
    and (reading.center is none) == (solid.volume <= 0)
    and if reading.center is some(center) {
      @is_center(center.x, solid.x, solid.volume, @origin.x)
        and @is_center(center.y, solid.y, solid.volume, @origin.y)
        and @is_center(center.above_keel, solid.z, solid.volume, 0)
    }
}

pub spec fn Gauge.is_volume(self, digits: Integer, volume: Int) -> Bool {
  rounds_to(volume * big.power(10, @places), one() * 6_000_000_000_000_000_000, digits.value())
}

spec fn Gauge.is_displacement(self, digits: Integer, volume: Int) -> Bool {
  per_tonne = one() * (6_000_000_000_000_000_000 * 1_000_000)
  rounds_to(volume * (big.power(10, @places) * @density.units), per_tonne, digits.value())
}

// The center is at origin + (moment / 24) / (volume / 6) micrometers.
spec fn Gauge.is_center(self, digits: Integer, moment: Int, volume: Int, origin: Int) -> Bool {
  rounds_to(
    (moment + 4 * volume * origin) * big.power(10, @places),
    4 * volume * 1_000_000,
    digits.value(),
  )
}

pub const million: i128 = 1_000_000

// A sum of volumes is six times a number of cubic micrometers.
pub const sum_per_cubic_meter = 6 * million * million * million

// Returns the sum of volumes that displaces `load`.
pub fn volume_to_carry(load: Tonnes, density: Density) -> Ratio {
  claim has_terms(result, load.units * 6_000_000_000_000_000_000, density.units)

  Ratio(i128(load.units) * sum_per_cubic_meter, density.units)
}

pub fn Gauge.new(
  origin: Point,
  density: Density,
  places: Size,
  columns: Columns = :basic,
) -> Gauge {
  claim result.origin == origin and result.density == density and result.places == places
  claim result.columns == columns

  digits_factor = Ratio {
    numerator: Integer.from_int(10).pow(places),
    denominator: Integer.from_int(1),
  }

  volume_factor = digits_factor.times(Ratio(1, sum_per_cubic_meter))
  Gauge {
    places,
    origin,
    density,
    columns,
    digits_factor,
    volume_factor,
    displacement_factor: volume_factor.times(Ratio(density.units, million)),
    center_factor: digits_factor.times(Ratio(1, 4 * million)),
  }
}

// Returns a count of units of the last decimal place, or none if that isn't certain.
pub fn Gauge.digits(self, number: Estimate) -> Integer? {
  claim if result is some(digits) { number.exact.has_digits(digits, @places) }

  number.times_ratio(@digits_factor).rounded()
}

pub fn Gauge.read(self, moments: Moments) -> Reading {
  claim @is_right(result, moments.solid())

  sum.settle(precision => @try_to_read(moments, precision))
}

// Takes six times a number of cubic micrometers, and rounds it as a reading's volume is rounded.
pub fn Gauge.read_volume(self, volume: i128) -> Integer {
  claim @is_volume(result, volume * one())

  digits = Estimate(Ratio(volume)).times_ratio(@volume_factor).rounded()
    else panic("equal bounds leave no digit uncertain")
  proof grains_cancel(volume * big.power(10, @places), 6_000_000_000_000_000_000, digits.value())
  digits
}

// Returns none if any digit is uncertain at this precision.
fn Gauge.try_to_read(self, moments: Moments, precision: Precision) -> Reading? {
  claim if result is some(reading) { @is_right(reading, moments.solid()) }
  claim if precision is :exact and moments.volume.value() >= 0 { result is not none }

  bulk = Estimate.of(moments.volume, precision)
  volume = try bulk.times_ratio(@volume_factor).rounded()
  displacement = try bulk.times_ratio(@displacement_factor).rounded()
  proof bulk_is_right(self, bulk.exact, volume, displacement)
  if not (try bulk.is_positive()) { return Reading { volume, displacement, center: none } }

  center = Center {
    x: try @coordinate(Estimate.of(moments.x, precision), bulk, @origin.x),
    y: try @coordinate(Estimate.of(moments.y, precision), bulk, @origin.y),
    above_keel: try @coordinate(Estimate.of(moments.z, precision), bulk, 0),
  }

  Reading { volume, displacement, center }
}

// A moment is kept times 24 and a volume times 6, so their quotient is four times the center.
fn Gauge.coordinate(self, moment: Estimate, volume: Estimate, origin: Int) -> Integer? {
  proved require moment.exact.d == one(), volume.exact.d == one()
  claim if result is some(digits) { @is_center(digits, moment.exact.n, volume.exact.n, origin) }
  claim if moment.is_tight() and volume.is_tight() and volume.exact.n > 0 { result is not none }

  quarters = (try moment.over(volume)).plus(Estimate(Ratio(4 * i128(origin))))
  center = quarters.times_ratio(@center_factor)
  digits = try center.rounded()
  proof center_is_right(self, center.exact, moment.exact, volume.exact, origin, digits)
  digits
}
