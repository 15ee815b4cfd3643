// A slow, plain way to the same answers, which shares no code with the program. It clips each
// triangle at the waterline, and joins what's left to a point on the waterline by tetrahedra.
import big { Integer }
import ./shapes { Face }

// This is always in lowest terms, so `==` compares values.
pub data Exact { top: Integer, bottom: Integer }

pub fn fraction(top: Integer, bottom: Integer) -> Exact {
  common = top.magnitude.gcd(bottom.magnitude).to_integer().mul_int(bottom.sign())
  Exact { top: floor_quotient(top, common), bottom: floor_quotient(bottom, common) }
}

fn floor_quotient(a: Integer, b: Integer) -> Integer {
  a.div_rounded(b, :floor) else panic("the model divided by zero")
}

pub fn whole(n: Int) -> Exact {
  Exact { top: Integer.from_int(n), bottom: Integer.from_int(1) }
}

pub fn Exact.add(self, o: Exact) -> Exact {
  fraction(@top.mul(o.bottom).add(o.top.mul(@bottom)), @bottom.mul(o.bottom))
}

pub fn Exact.sub(self, o: Exact) -> Exact { @add(Exact { top: o.top.neg(), bottom: o.bottom }) }
pub fn Exact.mul(self, o: Exact) -> Exact { fraction(@top.mul(o.top), @bottom.mul(o.bottom)) }
pub fn Exact.div(self, o: Exact) -> Exact { fraction(@top.mul(o.bottom), @bottom.mul(o.top)) }

type Place = List<Exact>

// The volume is in cubic micrometers, and the moments are about the coordinates' zero.
pub data Solid { volume: Exact, moments: List<Exact> }

pub fn solid_below(faces: [Face], z: Int) -> Solid {
  apex = [whole(0), whole(0), whole(z)]
  var volume = whole(0), moments = List.filled(3, whole(0))
  for face in faces {
    wet = clipped(face, z)
    for i in 2..wet.size {
      corners = [wet[0], wet[i - 1], wet[i]]
      piece = determinant(corners.map(corner => List.filled_by(3, k => corner[k].sub(apex[k]))))
        .div(whole(6))
      volume = volume.add(piece)
      for k in 0..3 {
        center = apex[k].add(corners[0][k]).add(corners[1][k]).add(corners[2][k]).div(whole(4))
        moments[k] = moments[k].add(piece.mul(center))
      }
    }
  }

  Solid { volume, moments }
}

fn clipped(face: Face, z: Int) -> List<Place> {
  places = face.map(corner => [corner.x, corner.y, corner.z].map(n => whole(n)))
  var wet = List<Place>()
  for i in 0..3 {
    j = (i + 1) % 3
    if face[i].z <= z { wet.push(places[i]) }
    if (face[i].z <= z) != (face[j].z <= z) {
      along = whole(z - face[i].z).div(whole(face[j].z - face[i].z))
      wet.push(List.filled_by(3, k => places[i][k].add(places[j][k].sub(places[i][k]).mul(along))))
    }
  }

  wet
}

fn determinant(rows: [Place]) -> Exact {
  var total = whole(0)
  for k in 0..3 {
    (next, last) = ((k + 1) % 3, (k + 2) % 3)
    minor = rows[1][next].mul(rows[2][last]).sub(rows[1][last].mul(rows[2][next]))
    total = total.add(rows[0][k].mul(minor))
  }

  total
}

// In micrometers. The last three are the integrals of y², x² and xy, measured from the center.
pub data Waterplane { area: Exact, center: List<Exact>?, it: Exact, il: Exact, ixy: Exact }

// This joins each stretch of the waterline's outline to one point, and adds up those triangles.
pub fn waterplane_at(faces: [Face], z: Int) -> Waterplane {
  outline = faces.filter_map(face => stretch(face, z))
  var area = whole(0), moments = List.filled(2, whole(0))
  for (a, b) in outline {
    area = area.add(fan_area(a, b))
    for k in 0..2 {
      moments[k] = moments[k].add(fan_area(a, b).mul(a[k].add(b[k])).div(whole(3)))
    }
  }

  if area == whole(0) {
    return Waterplane { area, center: none, it: area, il: area, ixy: area }
  }

  center = moments.map(moment => moment.div(area))
  centered = outline.map(((a, b)) => (measured_from(a, center), measured_from(b, center)))
  Waterplane {
    area,
    center,
    it: inertia(centered, 1, 1),
    il: inertia(centered, 0, 0),
    ixy: inertia(centered, 0, 1),
  }
}

// Returns where the face's edges go into the water and come out. A corner at the waterline is dry.
fn stretch(face: Face, z: Int) -> (Place, Place)? {
  down = try [0, 1, 2].find_where(i => face[i].z >= z and face[(i + 1) % 3].z < z)
  up = try [0, 1, 2].find_where(i => face[i].z < z and face[(i + 1) % 3].z >= z)
  (edge_at(face, down, z), edge_at(face, up, z))
}

fn edge_at(face: Face, edge: Int, z: Int) -> Place {
  (a, b) = (face[edge], face[(edge + 1) % 3])
  along = whole(z - a.z).div(whole(b.z - a.z))
  [whole(a.x).add(whole(b.x - a.x).mul(along)), whole(a.y).add(whole(b.y - a.y).mul(along))]
}

fn measured_from(place: Place, zero: Place) -> Place {
  List.filled_by(2, k => place[k].sub(zero[k]))
}

fn fan_area(a: Place, b: Place) -> Exact { a[0].mul(b[1]).sub(a[1].mul(b[0])).div(whole(2)) }

fn inertia(outline: [(Place, Place)], j: Int, k: Int) -> Exact {
  var total = whole(0)
  for (a, b) in outline {
    alike = a[j].mul(a[k]).add(b[j].mul(b[k])).div(whole(6))
    mixed = a[j].mul(b[k]).add(b[j].mul(a[k])).div(whole(12))
    total = total.add(fan_area(a, b).mul(alike.add(mixed)))
  }

  total
}

// In micrometers.
pub data Afloat { volume: Exact, kmt: Exact, kml: Exact, ixy: Exact }

// Returns none if nothing is under water.
pub fn afloat(faces: [Face], keel: Int, draft: Int) -> Afloat? {
  Solid { volume, moments } = solid_below(faces, keel + draft)
  if volume == whole(0) { return none }

  plane = waterplane_at(faces, keel + draft)
  kb = moments[2].div(volume).sub(whole(keel))
  Afloat {
    volume,
    kmt: kb.add(plane.it.div(volume)),
    kml: kb.add(plane.il.div(volume)),
    ixy: plane.ixy,
  }
}

pub fn Afloat.is_stable(self, kg: Int) -> Bool {
  (gmt, gml, slant) = (@kmt.sub(whole(kg)), @kml.sub(whole(kg)), @ixy.div(@volume))
  gmt.top.sign() > 0 and gmt.mul(gml).sub(slant.mul(slant)).top.sign() > 0
}

// Returns `value` over 10 to the power `shift`, in units of the last of `places` decimal places.
pub fn digits(value: Exact, shift: Size, places: Size) -> Integer {
  ten = Integer.from_int(10)
  raised = value.mul(fraction(ten.pow(places), ten.pow(shift))).add(whole(1).div(whole(2)))
  floor_quotient(raised.top, raised.bottom)
}
