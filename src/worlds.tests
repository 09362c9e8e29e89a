// Planets for the tests to share. The real ones' constants are rough, and only serve as inputs.
import math { tau }
import ./cameras { Camera }
import ./cycles { Count, Cycle }
import ./helpers { FewDays }
import ./planets { Bulge, Planet, Positive, Rotation }
import ./searches { Request }

pub const landsat = Request {
  planet: planets.earth,
  lowest: 600.0,
  highest: 800.0,
  camera: :swath(185.0),
  max_days: 16,
}

// Uranus spins backward, and has orbits that take longer than its day. The sluggard spins forward
// but more slowly than it goes round the Sun, so its tracks move east too.
pub table World  | gm: Positive | radius: Positive | j2: Bulge  | hours: Rotation | year: Positive {
  earth          | 398600.4418  | 6378.137         | 0.00108263 | 23.9344696      | 365.2421897
  backward_earth | 398600.4418  | 6378.137         | 0.00108263 | -23.9344696     | 365.2421897
  mars           | 42828.37     | 3396.19          | 0.00195545 | 24.622962       | 686.9726
  saturn         | 37931187.0   | 60268.0          | 0.016298   | 10.656          | 10759.22
  uranus         | 5793939.0    | 25559.0          | 0.00334343 | -17.24          | 30685.4
  sluggard       | 398600.4418  | 6378.137         | 0.05       | 900.0           | 9.0
}

pub fn World.planet(self) -> Planet {
  Planet { gm: @gm, radius: @radius, j2: @j2, rotation_hours: @hours, year_days: @year }
}

// The range goes past every world's highest orbit that can follow the Sun.
pub fn World.all_altitudes(self, camera: Camera, max_days: Count) -> Request {
  Request { planet: @planet(), lowest: @radius / 100.0, highest: @radius * 100.0, camera, max_days }
}

// The textbook's way: from Kepler's radius, correct the tilt and the radius in turn. It returns
// the altitude and the tilt's cosine, and calls nothing of the program's.
pub fn World.textbook_orbit(self, orbits: Int, days: Int) -> (F64, F64)? {
  days_per_second = (1.0 / (@hours * 3600.0) - 1.0 / (@year * 86400.0)).abs()
  wanted = tau * F64(orbits) / F64(days) * days_per_second
  var motion = wanted, distance = 0.0, cosine = 0.0
  for _ in 0..20 {
    distance = (@gm / (motion * motion)).cbrt()
    if distance < @radius / 2.0 { return none }  // So deep underground, the corrections diverge.
    bulge = @j2 * (@radius / distance).powi(2)
    cosine = -tau / (@year * 86400.0) / (1.5 * bulge * motion)
    if cosine < -1.1 { return none }
    perigee_drift = 0.75 * bulge * (5.0 * cosine * cosine - 1.0)
    anomaly_drift = 0.75 * bulge * (3.0 * cosine * cosine - 1.0)
    motion = wanted / (1.0 + perigee_drift + anomaly_drift)
  }

  if cosine < -1.0 { none } else { (distance - @radius, cosine) }
}

type Exponent = Int where -110 <= it <= 110
type HeightExponent = Int where -6 <= it <= 2
type Halvings = Int where 0 <= it <= 60
type Thousandths = Int where 1 <= it <= 999
type FewOrbits = Int where 1 <= it <= 60

// A planet of any size that's made up to suit one orbit, so that a search always has one to find.
// It's worked out backward from the textbook's drift rates, and calls nothing of the program's.
pub data Planted {
  gm_exponent: Exponent,
  radius_exponent: Exponent,
  height_exponent: HeightExponent,  // of the altitude as a share of the radius
  bulge_halvings: Halvings,         // from the largest J2 that's allowed
  lean: Thousandths,                // minus the tilt's cosine
  orbits: FewOrbits,
  days: FewDays,
  is_backward: Bool,
}

// A planet of about Earth's size with the largest bulge, and an orbit at a ninth of its radius.
pub const earth_sized = Planted {
  gm_exponent: 5,
  radius_exponent: 3,
  height_exponent: -1,
  bulge_halvings: 0,
  lean: 500,
  orbits: 29,
  days: 2,
  is_backward: false,
}

pub fn Planted.cycle(self) -> Cycle {
  factor = @orbits.gcd(@days)
  Cycle.of(@orbits / factor, @days / factor) else panic("it was put in lowest terms")
}

// The odd factors keep these off the program's limits, which are powers of ten.
fn Planted.gm(self) -> F64 { 4.1 * 10.0.powi(@gm_exponent) }
fn Planted.radius(self) -> F64 { 6.3 * 10.0.powi(@radius_exponent) }
pub fn Planted.altitude(self) -> F64 { @radius() * 1.1 * 10.0.powi(@height_exponent) }

pub fn Planted.tilt_cosine(self) -> F64 { -F64(@lean) / 1000.0 }

pub fn Planted.planet(self) -> Planet {
  j2 = 0.05.ldexp(-@bulge_halvings)
  distance = @radius() + @altitude()
  motion = @gm().sqrt() / distance.pow(1.5)
  bulge = j2 * (@radius() / distance).powi(2)
  cosine = @tilt_cosine()
  node_rate = -1.5 * bulge * motion * cosine
  perigee_rate = 0.75 * bulge * motion * (5.0 * cosine * cosine - 1.0)
  anomaly_rate = motion + 0.75 * bulge * motion * (3.0 * cosine * cosine - 1.0)
  day_rate = (perigee_rate + anomaly_rate) * F64(@days) / F64(@orbits)
  spin = node_rate + if @is_backward { -day_rate } else { day_rate }
  Planet {
    gm: @gm(),
    radius: @radius(),
    j2,
    rotation_hours: tau / spin / 3600.0,
    year_days: tau / node_rate / 86400.0,
  }
}

// Asks for the orbits from half the planted one's altitude upward.
pub fn Planted.request(self, camera: Camera) -> Request {
  Request {
    planet: @planet(),
    lowest: @altitude() / 2.0,
    highest: F64.max_value(),
    camera,
    max_days: @days,
  }
}

// The limits that NOTES.md gives. The rates are the Sun's, the ground's and the plane's fastest.
pub fn Planted.is_too_extreme(self) -> Bool {
  planet = @planet()
  lowest = @altitude() / 2.0
  distance = planet.radius + lowest
  sun = tau / 86400.0 / planet.year_days
  ground = (tau / 3600.0 / planet.rotation_hours - sun).abs()
  drift =
    1.5 * planet.j2 * (planet.radius / distance).powi(2) * planet.gm.sqrt() / distance.pow(1.5)
  [planet.gm, planet.radius, lowest, sun, ground, drift].any(size => size < 1e-100 or size > 1e100)
}
