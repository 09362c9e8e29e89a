import ./cameras { Camera }
import ./coverage
import ./cycles { Satellites }
import ./helpers { FewDays, Kilometers, cycle_of, orbit_on }
import ./planets { Planet, Positive, earth }
import ./worlds { Planted, World, earth_sized, landsat }

fn names(request: Request) -> List<Text> { ranked_orbits(request).map(orbit => "{orbit.cycle}") }

fn landsat_with(camera: Camera) -> Orbit {
  orbit_on(cycle_of(233, 16), ranked_orbits(Request { ..landsat, camera }))
}

test "Landsat's orbit is found, and has no gaps" {
  orbit = landsat_with(:swath(185.0))
  expect (orbit.altitude - 699.6).abs() < 0.05
  expect (orbit.spacing - 172.0).abs() < 0.05
  expect orbit.coverage == coverage.whole
}

// Its passes slant, so they take in 2% more of the equator than their width.
test "Landsat's gaps close at a swath of 168.6 km" {
  expect landsat_with(:swath(168.5)).coverage < coverage.whole
  expect landsat_with(:swath(168.7)).coverage == coverage.whole
}

// Its published height at the equator is 705 km, though its listed altitude is 699.6.
test "Landsat's 15 degrees take in what they do from its height at the equator" {
  expect landsat_with(:field_of_view(15.0)).swath.is_near(185.9, 0.1)
}

test "an orbit that would cross the equator underground sees nothing" {
  planted = Planted { ..earth_sized, height_exponent: -3, lean: 900 }
  listed = ranked_orbits(planted.request(each(Camera.swath(1e4), Camera.field_of_view(180.0))))
  expect listed.any(orbit => orbit.cycle == planted.cycle() and orbit.coverage == 0)
}

test "full coverage comes first from the lowest up, and then the rest by coverage" {
  request = Request { ..landsat, camera: :swath(900.0), max_days: 4 }
  expect names(request) == ["59/4", "44/3", "43/3", "29/2"]

  // With 500 km, none is full, so 72/5 beats the lower 59/4 by its extra tracks.
  expect names(Request { ..request, camera: :swath(500.0), max_days: 5 })
    == ["74/5", "73/5", "72/5", "59/4", "44/3", "43/3", "29/2"]
}

test "a range that passes the ceiling is searched up to it" {
  request = Request { ..landsat, lowest: 100.0, highest: 50000.0, max_days: 1 }
  expect ranked_orbits(request).map(orbit => orbit.cycle.orbits).sorted()
    == [7, 8, 9, 10, 11, 12, 13, 14, 15, 16]
}

test "a request that nothing meets is refused with the reason" {
  expect ranked_orbits(Request { ..landsat, max_days: 1 }) fails :no_cycle
  expect ranked_orbits(Request { ..landsat, lowest: 6e3, highest: 7e3 }) fails :cannot_follow_sun

  locked = Planet { ..earth, rotation_hours: 240.0, year_days: 10.0 }
  expect ranked_orbits(Request { ..landsat, planet: locked }) fails :no_days

  absurd = Planet { ..earth, gm: each(1e90, 1e308) }
  expect ranked_orbits(Request { ..landsat, planet: absurd }) fails :too_extreme
}

test "the list has just the orbits that a textbook search finds" (
  one: Kilometers,
  other: Kilometers,
  max_days: FewDays,
) {
  lowest = F64(min(one, other))
  highest = F64(max(one, other))
  listed = ranked_orbits(Request { ..landsat, lowest, highest, max_days }) catch e {
    expect e is :no_cycle | :cannot_follow_sun
    []
  }

  var count = 0
  for days in 1..=max_days {
    for orbits in 1..=18 * days {
      if orbits.gcd(days) > 1 { continue }
      (altitude, cosine) = World.earth.textbook_orbit(orbits, days) else continue
      if altitude < lowest or altitude > highest { continue }
      count += 1
      expect listed.any(orbit => {
        orbit.cycle.orbits == orbits
          and orbit.cycle.days == days
          and (orbit.altitude - altitude).abs() < 1e-3
          and (orbit.tilt.cos() - cosine).abs() < 1e-6
      })
    }
  }

  expect listed.size == count
}

fn expect_finite(orbits: [Orbit]) {
  for orbit in orbits {
    sizes = [orbit.tilt, orbit.swath, orbit.strip_width, orbit.spacing]
    expect sizes.all(size => size.is_finite() and size >= 0.0)
  }
}

// Where two fewer orbits fit in a day, so that a search up to there is small, but seldom empty.
fn a_little_higher(planet: Planet, altitude: Positive) -> Positive {
  if not planet.is_computable(altitude) { return altitude }
  top = planet.ceiling(altitude, F64.max_value()) else return altitude
  planet.altitude_for(planet.pace(altitude) - 2.0, altitude, top)
}

test "constants of any size give finite orbits or a refusal" (
  gm: Positive,
  radius: Positive,
  j2: planets.Bulge,
  rotation_hours: planets.Rotation,
  year_days: Positive,
  lowest: Positive,
  camera: Camera,
) {
  planet = Planet { gm, radius, j2, rotation_hours, year_days }
  highest = each(lowest, a_little_higher(planet, lowest))
  expect_finite(ranked_orbits(Request { planet, lowest, highest, camera, max_days: 3 }) catch _ {
    []
  })
}

fn expect_found(planted: Planted, camera: Camera) {
  listed = ranked_orbits(planted.request(camera))
  orbit = orbit_on(planted.cycle(), listed)
  expect (orbit.altitude / planted.altitude()).is_near(1.0, 1e-7)
  expect (orbit.tilt.cos() / planted.tilt_cosine()).is_near(1.0, 1e-11)
  expect_finite(listed)
}

test "an orbit that's planted on a planet of any size is found, unless that's too extreme" (
  planted: Planted,
  camera: Camera,
) {
  if planted.is_too_extreme() {
    expect ranked_orbits(planted.request(camera)) fails :too_extreme
  } else {
    expect_found(planted, camera)
  }
}

// The exponents of GM and the radius, just inside a limit and just outside it.
table Limit | inside: (Int, Int) | outside: (Int, Int) {
  heaviest  | (99, 0)            | (100, 0)
  lightest  | (-100, -2)         | (-101, -2)
  largest   | (99, 98)           | (99, 100)
  smallest  | (-100, -99)        | (-100, -100)
  fastest   | (99, -35)          | (99, -36)
  slowest   | (-100, 31)         | (-100, 32)
}

fn planted_at(exponents: (Int, Int)) -> Planted {
  Planted { ..earth_sized, gm_exponent: exponents.0, radius_exponent: exponents.1 }
}

test "the limits on a planet's size are where NOTES.md puts them" {
  limit = each(Limit.all)
  camera = each(
    Camera.swath(5e-324),
    Camera.swath(F64.max_value()),
    Camera.field_of_view(1e-300),
    Camera.field_of_view(180.0),
  )
  expect_found(planted_at(limit.inside), camera)
  expect ranked_orbits(planted_at(limit.outside).request(camera)) fails :too_extreme
}

test "the radius and the bulge's drift have limits of their own" {
  speck = Planet { ..earth, gm: 1e-100, radius: 1e-101, rotation_hours: 1e-98, year_days: 1e-95 }
  request = Request { ..landsat, planet: speck, lowest: 1e-99, highest: 1e-99, max_days: 1 }
  expect ranked_orbits(request) fails :too_extreme
  expect ranked_orbits(Request {
    ..request,
    planet: Planet { ..speck, radius: 1e-100 },
  }) fails :no_cycle

  expect ranked_orbits(Request {
    ..landsat,
    planet: Planet { ..earth, j2: 1e-98 },
  }) fails :too_extreme

  expect ranked_orbits(Request {
    ..landsat,
    planet: Planet { ..earth, j2: 1e-96 },
  }) fails :cannot_follow_sun
}

type Exponent = Int where -18 <= it <= 18

test "a scale model of Earth has Earth's cycles" (
  length_exponent: Exponent,
  time_exponent: Exponent,
) {
  length = 10.0.powi(length_exponent)
  time = 10.0.powi(time_exponent)
  planet = Planet {
    ..earth,
    gm: earth.gm * length.powi(3) / time.powi(2),
    radius: earth.radius * length,
    rotation_hours: earth.rotation_hours * time,
    year_days: earth.year_days * time,
  }

  scaled = Request { ..landsat, planet, lowest: 600.0 * length, highest: 800.0 * length }
  expect names(Request { ..scaled, camera: :swath(185.0 * length) }) == names(landsat)
}

test "a fleet changes an orbit's spacing and coverage, and nothing else" (satellites: Satellites) {
  request = Request { ..landsat, camera: :field_of_view(2.0), max_days: 4 }
  listed = ranked_orbits(Request { ..request, satellites })
  for alone in ranked_orbits(request) {
    orbit = orbit_on(alone.cycle, listed)
    expect Orbit { ..orbit, spacing: alone.spacing, coverage: alone.coverage } == alone
  }
}

// Twice 143 strips of this width would go round the planet.
test "a track that two satellites share counts once" {
  pair = Request { ..landsat, camera: :swath(200.0), max_days: 5, satellites: 2 }
  orbit = orbit_on(cycle_of(143, 10), ranked_orbits(pair))
  expect orbit.spacing.is_near(280.2, 0.05)
  expect coverage.percent(orbit.coverage) == "72.9%"
}

test "an overlap that no orbit gives is refused, unless no cycle fits at all" {
  request = Request { ..landsat, min_overlap: 185.0 }
  expect ranked_orbits(request) fails :no_overlap
  expect ranked_orbits(Request { ..request, max_days: 1 }) fails :no_cycle
}

test "the orbits that have the overlap keep their order and their figures" {
  request = Request { ..landsat, camera: :field_of_view(60.0), max_days: 4 }
  [best, second, third, last] = ranked_orbits(request) else panic("there are four")
  expect ranked_orbits(Request { ..request, min_overlap: 93.9 }) == [best]
  expect ranked_orbits(Request { ..request, min_overlap: -104.8 }) == [best, second, third]
  expect ranked_orbits(Request { ..request, min_overlap: -1e308 }) == [best, second, third, last]
}
