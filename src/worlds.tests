// Planets for the tests to share. The real ones' constants are rough, and only serve as inputs.
import ./planets { Bulge, Planet, Positive, Rotation }

// Uranus spins backward, and has orbits that take longer than its day. The sluggard spins forward
// but more slowly than it goes round the Sun, so its tracks move east too.
pub table World  | gm: Positive | radius: Positive | j2: Bulge  | hours: Rotation | year: Positive {
  earth          | 398600.4418  | 6378.137         | 0.00108263 | 23.9344696      | 365.2421897
  backward_earth | 398600.4418  | 6378.137         | 0.00108263 | -23.9344696     | 365.2421897
  mars           | 42828.37     | 3396.19          | 0.00195545 | 24.622962       | 686.9726
  saturn         | 37931187.0   | 60268.0          | 0.016298   | 10.656          | 10759.22
  uranus         | 5793939.0    | 25559.0          | 0.00334343 | -17.24          | 30685.4
  sluggard       | 398600.4418  | 6378.137         | 0.05       | 900.0           | 9.0
}

pub fn World.planet(self) -> Planet {
  Planet { gm: @gm, radius: @radius, j2: @j2, rotation_hours: @hours, year_days: @year }
}
