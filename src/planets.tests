import ./worlds { Planted, World }

const mars = World.mars.planet()

// The mean semi-major axis and inclination that are published for each mission, to the nearest km
// and tenth of a degree or better.
table Mission | orbits: F64 | days: F64 | radius: F64 | degrees: F64 {
  landsat_8   | 233.0       | 16.0      | 7077.7      | 98.2
  sentinel_1  | 175.0       | 12.0      | 7071.0      | 98.18
  spot        | 369.0       | 26.0      | 7200.5      | 98.7
  envisat     | 501.0       | 35.0      | 7159.5      | 98.55
  terrasar_x  | 167.0       | 11.0      | 6883.5      | 97.44
}

test "real missions' cycles give their altitudes and tilts" {
  mission = each(Mission.all)
  altitude = earth.altitude_for(mission.orbits / mission.days, 200.0, 2000.0)
  expect (earth.radius + altitude - mission.radius).abs() < 0.2
  expect (earth.tilt(altitude).to_degrees() - mission.degrees).abs() < 0.05
}

test "a day runs from noon to noon" {
  expect (earth.day_seconds() - 86400.0).abs() < 0.01
  expect (mars.day_seconds() - 88775.24).abs() < 0.01
  expect earth.tracks_move_west()
}

test "a planet that spins backward has a shorter day, and its tracks move east" {
  backward = Planet { ..earth, rotation_hours: -24.0, year_days: 9.0 }
  expect (backward.day_seconds() - 0.9 * 86400.0).abs() < 0.01
  expect not backward.tracks_move_west()
}

type Digits = Int where 1 <= it <= 9_999_999_999_999
type Exponent = Int where -290 <= it <= 290

fn typed(digits: Int, exponent: Int) -> F64 {
  "{digits}e{exponent}".to_float() else panic("it's a number")
}

test "a planet has no days just when its rotation, as it's typed, is 24 times its year" (
  digits: Digits,
  exponent: Exponent,
) {
  hours = each(24 * digits, 24 * digits - 1, 24 * digits + 1, -24 * digits, digits)
  planet = Planet {
    ..earth,
    rotation_hours: typed(hours, exponent),
    year_days: typed(digits, exponent),
  }

  expect planet.has_days() == (hours != 24 * digits)
}

test "no orbit of Earth above about 5,974 km can follow the Sun" {
  ceiling = earth.ceiling(500.0, 1e300) else panic("500 km can")
  expect (ceiling - 5974.4).abs() < 0.1
  expect (earth.tilt(ceiling).to_degrees() - 180.0).abs() < 1e-4
  expect earth.ceiling(500.0, 900.0) == 900.0
  expect earth.ceiling(6000.0, 7000.0) is none
}

test "the pace falls all the way to the ceiling, even with the largest bulge" {
  planet = Planet { ..earth, j2: 0.05, year_days: each(0.8, 1.0, 10.0, 365.0) }
  ceiling = planet.ceiling(0.001, 1e6) else panic("the lowest orbit can follow the Sun")
  for step in 0..1000 {
    expect planet.pace(ceiling * F64(step) / 1000.0) > planet.pace(ceiling * F64(step + 1) / 1000.0)
  }
}

// The proofs find where each of these stops. That it doesn't start again rests on this test.
test "on a planet of any size, the pace and the bulge's pull only fall with height" (
  planted: Planted,
) {
  if planted.is_too_extreme() { return }
  planet = planted.planet()
  lowest = planted.altitude() / 2.0
  ceiling = planet.ceiling(lowest, F64.max_value()) else panic("the planted orbit follows the Sun")
  for step in 0..100 {
    lower = lowest + (ceiling - lowest) * F64(step) / 100.0
    higher = lowest + (ceiling - lowest) * F64(step + 1) / 100.0
    expect planet.can_follow_sun(lower) and planet.pace(lower) > planet.pace(higher)
    expect not planet.can_follow_sun(ceiling * (1.0 + 1e-6 * 1.5.powi(step)))
  }
}

type Kilometers = Int where 100 <= it <= 5000

test "an altitude is found again from its pace" (kilometers: Kilometers, is_mars: Bool) {
  planet = if is_mars { mars } else { earth }
  altitude = F64(kilometers)
  expect (planet.altitude_for(planet.pace(altitude), 100.0, 5000.0) - altitude).abs() < 1e-9
}
