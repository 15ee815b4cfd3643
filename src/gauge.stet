// Turns a waterline's sums into the digits that are printed.
import big { Integer }
import ./bounds { Bounds, Ratio, rounds_to }
import ./column { Solid }
import ./facet { Moments }
import ./grains { one }
import ./mesh { Point }
import ./sum { Precision }

part proofs/gauge

// A length, whose units are micrometers.
pub type Meters = Decimal(6)

// This is in tonnes per cubic meter.
pub type Density = Decimal(6) where it > 0, "has to be more than 0"

pub type Tonnes = Decimal(6) where it >= 0, "can't be negative"

// Which columns a row has, beyond its volume and center.
pub type Columns = basic | waterplane | loaded(Loading)

// The center of gravity's height above the lowest point, and the length that trim is measured over.
pub data Loading { kg: Meters, length: Length }

pub type Length = Meters where it > 0, "has to be more than 0"

// Each number is rounded to the gauge's decimal places, and counts units of the last one.
pub data Reading {
  volume: Integer,        // This is in cubic meters.
  displacement: Integer,  // This is in tonnes.
  center: Center?,        // This is none if nothing is under water.
}

// These are in meters. x and y are the mesh's own coordinates.
pub data Center { x: Integer, y: Integer, above_keel: Integer }

// The factors convert a sum of volumes, or a length in micrometers, to units of the last place.
pub type Gauge {
  pub readonly places: Size,
  pub readonly origin: Point,
  pub readonly density: Density,
  pub readonly columns: Columns,
  volume_factor: Ratio,
  displacement_factor: Ratio,
  length_factor: Ratio,
}
  claim has_terms(@volume_factor, big.power(10, @places), 6_000_000_000_000_000_000)
  claim has_terms(
    @displacement_factor,
    big.power(10, @places) * @density.units,
    6_000_000_000_000_000_000 * 1_000_000,
  )
  claim has_terms(@length_factor, big.power(10, @places), 1_000_000)

spec fn has_terms(ratio: Ratio, numerator: Int, denominator: Int) -> Bool {
  ratio.numerator.value() == numerator and ratio.denominator.value() == denominator
}

// Whether each number in `reading` is the solid's own, rounded once. The units are written out
// again here, so that a slip in the code's constants can't hide.
pub spec fn Gauge.is_right(self, reading: Reading, solid: Solid) -> Bool {
  opaque

  @is_volume(reading.volume, solid.volume)
    and @is_displacement(reading.displacement, solid.volume)
    and (reading.center is none) == (solid.volume <= 0)
    and if reading.center is some(center) {
      @is_center(center.x, solid.x, solid.volume, @origin.x)
        and @is_center(center.y, solid.y, solid.volume, @origin.y)
        and @is_center(center.above_keel, solid.z, solid.volume, 0)
    }
}

pub spec fn Gauge.is_volume(self, digits: Integer, volume: Int) -> Bool {
  rounds_to(volume * big.power(10, @places), one() * 6_000_000_000_000_000_000, digits.value())
}

spec fn Gauge.is_displacement(self, digits: Integer, volume: Int) -> Bool {
  per_tonne = one() * (6_000_000_000_000_000_000 * 1_000_000)
  rounds_to(volume * (big.power(10, @places) * @density.units), per_tonne, digits.value())
}

// The center is at origin + (moment / 24) / (volume / 6) micrometers.
spec fn Gauge.is_center(self, digits: Integer, moment: Int, volume: Int, origin: Int) -> Bool {
  rounds_to(
    (moment + 4 * volume * origin) * big.power(10, @places),
    4 * volume * 1_000_000,
    digits.value(),
  )
}

const million = 1_000_000

// A sum of volumes is six times a number of cubic micrometers.
const sum_per_cubic_meter = 6 * million * million * million

// Returns the sum of volumes that displaces `load`.
pub fn volume_to_carry(load: Tonnes, density: Density) -> Ratio {
  claim has_terms(result, load.units * 6_000_000_000_000_000_000, density.units)

  Ratio(i128(load.units) * sum_per_cubic_meter, density.units)
}

pub fn Gauge.new(
  origin: Point,
  density: Density,
  places: Size,
  columns: Columns = :basic,
) -> Gauge {
  claim result.origin == origin and result.density == density and result.places == places
  claim result.columns == columns

  unit = Ratio { numerator: Integer.from_int(10).pow(places), denominator: Integer.from_int(1) }
  volume_factor = unit.times(Ratio(1, sum_per_cubic_meter))
  Gauge {
    places,
    origin,
    density,
    columns,
    volume_factor,
    displacement_factor: volume_factor.times(Ratio(density.units, million)),
    length_factor: unit.times(Ratio(1, million)),
  }
}

pub fn Gauge.read(self, moments: Moments) -> Reading {
  claim @is_right(result, moments.solid())

  sum.settle(precision => @try_to_read(moments, precision))
}

// Takes six times a number of cubic micrometers, and rounds it as a reading's volume is rounded.
pub fn Gauge.read_volume(self, volume: i128) -> Integer {
  claim @is_volume(result, volume * one())

  exact = Bounds { low: Ratio(volume), high: Ratio(volume) }
  proof bulk_is_certain(self, exact, volume * one())
  exact.times(@volume_factor).rounded() else panic("equal bounds leave no digit uncertain")
}

// Returns none if any digit is uncertain at this precision.
fn Gauge.try_to_read(self, moments: Moments, precision: Precision) -> Reading? {
  claim if result is some(reading) { @is_right(reading, moments.solid()) }
  claim if precision is :exact and moments.volume.value() >= 0 { result is not none }

  bulk = moments.volume.bounds(precision)
  proof bounds.sign_is_certain(bulk, moments.volume.value(), one())
  volume = try bulk.times(@volume_factor).rounded()
  displacement = try bulk.times(@displacement_factor).rounded()
  proof bulk_is_certain(self, bulk, moments.volume.value())
  if bulk.high.sign() == 0 { return Reading { volume, displacement, center: none } }

  center = Center {
    x: try @coordinate(moments.x.bounds(precision), bulk, @origin.x),
    y: try @coordinate(moments.y.bounds(precision), bulk, @origin.y),
    above_keel: try @coordinate(moments.z.bounds(precision), bulk, 0),
  }

  proof {
    exact = moments.solid()
    center_is_certain(self, moments.x.bounds(precision), bulk, @origin.x, exact.x, exact.volume)
    center_is_certain(self, moments.y.bounds(precision), bulk, @origin.y, exact.y, exact.volume)
    center_is_certain(self, moments.z.bounds(precision), bulk, 0, exact.z, exact.volume)
  }

  Reading { volume, displacement, center }
}

// A moment is kept times 24 and a volume times 6, so their quotient is four times the center.
fn Gauge.coordinate(self, moment: Bounds, volume: Bounds, origin: Int) -> Integer? {
  claim if moment.low == moment.high and volume.low == volume.high and volume.low.sign() > 0 {
    result is not none
  }

  (try moment.over(volume)).times(Ratio(1, 4)).plus(Ratio(origin)).times(@length_factor).rounded()
}
