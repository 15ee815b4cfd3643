// Turns a waterline's sums into the digits that are printed.
import big { Integer }
import ./bounds { Bounds, Ratio }
import ./facet { Moments }
import ./mesh { Point }
import ./sum { Precision }

// A length, whose units are micrometers.
pub type Meters = Decimal(6)

// This is in tonnes per cubic meter.
pub type Density = Decimal(6) where it > 0, "has to be more than 0"

pub type Tonnes = Decimal(6) where it >= 0, "can't be negative"

// Each number is rounded to the gauge's decimal places, and counts units of the last one.
pub data Reading {
  volume: Integer,        // This is in cubic meters.
  displacement: Integer,  // This is in tonnes.
  center: Center?,        // This is none if nothing is under water.
}

// These are in meters. x and y are the mesh's own coordinates.
pub data Center { x: Integer, y: Integer, above_keel: Integer }

// The scales convert a sum of volumes, or a length in micrometers, to units of the last place.
pub type Gauge {
  pub readonly places: Size,
  pub readonly origin: Point,
  volume_scale: Ratio,
  displacement_scale: Ratio,
  length_scale: Ratio,
}

const million = 1_000_000

// A sum of volumes is six times a number of cubic micrometers.
const sum_per_cubic_meter = 6 * million * million * million

// Returns the sum of volumes that displaces `load`.
pub fn volume_to_carry(load: Tonnes, density: Density) -> Ratio {
  Ratio(i128(load.units) * sum_per_cubic_meter, density.units)
}

pub fn Gauge.new(origin: Point, density: Density, places: Size) -> Gauge {
  unit = Ratio { numerator: Integer.from_int(10).pow(places), denominator: Integer.from_int(1) }
  volume_scale = unit.times(Ratio(1, sum_per_cubic_meter))
  Gauge {
    places,
    origin,
    volume_scale,
    displacement_scale: volume_scale.times(Ratio(density.units, million)),
    length_scale: unit.times(Ratio(1, million)),
  }
}

pub fn Gauge.read(self, moments: Moments) -> Reading {
  sum.settle(precision => @try_to_read(moments, precision))
}

// Returns none if any digit is uncertain at this precision.
fn Gauge.try_to_read(self, moments: Moments, precision: Precision) -> Reading? {
  bulk = moments.volume.bounds(precision)
  volume = try bulk.times(@volume_scale).rounded()
  displacement = try bulk.times(@displacement_scale).rounded()
  if bulk.high.sign() == 0 { return Reading { volume, displacement, center: none } }

  center = Center {
    x: try @coordinate(moments.x.bounds(precision), bulk, @origin.x),
    y: try @coordinate(moments.y.bounds(precision), bulk, @origin.y),
    above_keel: try @coordinate(moments.z.bounds(precision), bulk, 0),
  }

  Reading { volume, displacement, center }
}

// A moment is kept times 24 and a volume times 6, so their quotient is four times the center.
fn Gauge.coordinate(self, moment: Bounds, volume: Bounds, origin: Int) -> Integer? {
  (try moment.over(volume)).times(Ratio(1, 4)).plus(Ratio(origin)).times(@length_scale).rounded()
}
