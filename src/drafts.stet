// Measures a hull at drafts, which are heights of the waterline above its lowest point.
import ./gauge { Gauge, Meters, Reading }
import ./hull { Hull }
import ./mesh { Offset }

pub type Draft = Meters where it >= 0, "can't be negative"

pub data Row { draft: Draft, reading: Reading }

// Once the hull is under, deeper water changes nothing.
fn waterline(ship: Hull, draft: Draft) -> Offset { i32(min(draft.units, Int(ship.height()))) }

pub fn measure(ship: Hull, scale: Gauge, draft: Draft) -> Row {
  Row { draft, reading: scale.read(ship.band().moments(waterline(ship, draft))) }
}
