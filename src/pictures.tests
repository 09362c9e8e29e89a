// Lays a listed orbit's pictures along the equator, and looks at what they leave out. It takes just
// the cycle, altitude and tilt from the orbit, and calls none of the code that rated it. They're
// taken from the circle that NOTES.md rates an orbit by, which flight.tests compares with a flight.
import math { pi, tau }
import ./cameras { Camera }
import ./coverage
import ./cycles { Cycle }
import ./design { Orbit }
import ./helpers { Percent, camera_of, orbit_on }
import ./listing
import ./searches { Request }
import ./worlds { Planted, World }

// An orbit without its rating.
pub data Circle { cycle: Cycle, altitude: F64, tilt: F64 }

fn Orbit.circle(self) -> Circle { Circle { cycle: @cycle, altitude: @altitude, tilt: @tilt } }

// Longitudes on the ground, in radians.
data Stretch { west: F64, east: F64 }

// Whether the camera, at this distance from the planet's center, sees a place that's `apart` round
// the planet from the one below it.
pub fn is_seen(request: Request, distance: F64, apart: F64) -> Bool {
  radius = request.planet.radius
  if distance * apart.cos() < radius { return false }  // It's below the horizon.

  match request.camera {
    :swath(width) => radius * apart <= width / 2.0
    :field_of_view(degrees) =>
      (radius * apart.sin()).atan2(distance - radius * apart.cos()).to_degrees() <= degrees / 2.0
  }
}

// Where the line of pixels meets the equator, as an angle east of the northward crossing, once the
// craft is `along` past that crossing. It's none if the camera doesn't see that far to the side.
fn sighting(request: Request, orbit: Circle, along: F64) -> F64? {
  // The line is square to the craft's heading, and so is the place's direction from the center.
  heading = [-along.sin(), along.cos() * orbit.tilt.cos()]
  direction = (-heading[0] / heading[1]).atan()
  below = [along.cos(), along.sin() * orbit.tilt.cos(), along.sin() * orbit.tilt.sin()]
  chord = (direction.cos() - below[0]).hypot(direction.sin() - below[1]).hypot(below[2])
  apart = 2.0 * (chord / 2.0).asin()
  if is_seen(request, request.planet.radius + orbit.altitude, apart) { direction } else { none }
}

// How far past the crossing the equator is last in a picture. It's as long before that it's first.
fn last_sighting(request: Request, orbit: Circle) -> F64 {
  var seen = 0.0, unseen = pi / 2.0
  for _ in 0..60 {
    middle = (seen + unseen) / 2.0
    if sighting(request, orbit, middle) is none { unseen = middle } else { seen = middle }
  }

  seen
}

// Moves the circle to the least height that the craft has while the equator is in its pictures.
pub fn at_least_height(request: Request, orbit: Circle) -> Circle {
  planet = request.planet
  swing = planet.j2 * planet.radius / (1.0 + orbit.altitude / planet.radius)
  middle = orbit.altitude - 0.75 * swing * (3.0 * orbit.tilt.cos().powi(2) - 1.0)
  ripple = 0.25 * swing * orbit.tilt.sin().powi(2)
  last = last_sighting(request, Circle { ..orbit, altitude: max(middle + ripple, 0.0) })
  Circle { ..orbit, altitude: max(middle + ripple * (2.0 * last).cos(), 0.0) }
}

// The orbit's plane follows the Sun, and this is how the ground turns under it in one orbit.
fn turns_per_orbit(request: Request, cycle: Cycle) -> F64 {
  turns_per_hour = 1.0 / request.planet.rotation_hours - 1.0 / (request.planet.year_days * 24.0)
  turns_per_hour.sign() * F64(cycle.days) / F64(cycle.orbits)
}

// What the pictures take in from the crossing onward, if the ground turns `haste` times as fast as
// it should. Those before the crossing mirror them.
fn half_pass(request: Request, orbit: Circle, haste: F64) -> Stretch {
  turns = turns_per_orbit(request, orbit.cycle) * haste
  last = last_sighting(request, orbit)
  var west = 0.0, east = 0.0
  for step in 0..=1000 {
    along = last * (F64(step) / 1000.0)
    direction = sighting(request, orbit, along) else panic("the equator left the picture")
    west = min(west, direction - turns * along)
    east = max(east, direction - turns * along)
  }

  Stretch { west, east }
}

// What each satellite's daylight passes take in of the equator, in one cycle of its own, if each
// stretches so far on both sides of its crossing.
fn stretches(request: Request, orbit: Circle, side: F64) -> List<Stretch> {
  turns = turns_per_orbit(request, orbit.cycle)
  List.filled_by(orbit.cycle.orbits * request.satellites, index => {
    number = index % orbit.cycle.orbits
    behind = F64(index / orbit.cycle.orbits) / F64(request.satellites)
    crossing = (-tau * turns * (F64(number) + behind)).floor_mod(tau)
    Stretch { west: crossing - side, east: crossing + side }
  })
}

// The share of the equator that's in none of them.
fn share_left_out(laid: [Stretch]) -> F64 {
  var unrolled = List<Stretch>()
  for stretch in laid {
    west = stretch.west.floor_mod(tau)
    east = west + (stretch.east - stretch.west)
    unrolled.append([Stretch { west, east }, Stretch { west: west - tau, east: east - tau }])
  }

  unrolled.sort_by(stretch => stretch.west)
  var reached = 0.0, left_out = 0.0
  for stretch in unrolled {
    left_out += max(stretch.west - reached, 0.0)
    reached = max(reached, stretch.east)
  }

  (left_out + max(tau - reached, 0.0)) / tau
}

// How far the pictures stretch on each side, at the steepest tilt within the allowance. If the
// planet spins backward, it counts only what's seen both with a slower ground and a faster one.
fn sure_side(request: Request, orbit: Circle, allowance: F64, slip: F64) -> F64 {
  if orbit.altitude <= 0.0 { return 0.0 }
  steepest = Circle { ..orbit, tilt: (orbit.tilt.cos() / (1.0 + allowance)).acos() }
  is_backward = request.planet.rotation_hours < 0.0
  slow = half_pass(request, steepest, if is_backward { 1.0 - slip } else { 1.0 })
  fast = if is_backward { half_pass(request, steepest, 1.0 + allowance + slip) } else { slow }
  max(-max(slow.west, fast.west), min(slow.east, fast.east))
}

// With the tilt's whole allowance, or with part of it and the sag, whichever covers less. The
// margins are copied from NOTES.md, so that a slip in rating.stet can't change them too.
pub fn share_covered(request: Request, orbit: Circle) -> F64 {
  distance = request.planet.radius + orbit.altitude
  bulge = request.planet.j2 * (request.planet.radius / distance).powi(2)
  square = orbit.tilt.cos().powi(2)
  allowance = 7.5 * bulge * square
  slip = 4.5 * bulge * bulge
  least = at_least_height(request, orbit)
  sag = bulge * bulge * distance * max(6.0 * square - 1.0, 0.0)
  sunken = Circle { ..least, altitude: least.altitude - sag }
  side = min(
    sure_side(request, least, allowance, slip),
    sure_side(request, sunken, allowance * min(0.5 + 12.0 * bulge, 1.0), slip),
  )
  1.0 - share_left_out(stretches(request, orbit, side))
}

test "stretches are joined across longitude 0, and overlap counts once" {
  laid = [Stretch { west: -1.0, east: 1.0 }, Stretch { west: 0.5, east: 2.0 }]
  expect share_left_out(laid).is_near(1.0 - 3.0 / tau, 1e-15)
  expect share_left_out([Stretch { west: 5.0, east: 12.0 }]) == 0.0
}

fn Orbit.share(self) -> F64 { F64(@coverage) / F64(coverage.whole) }

// Rounding in the test's own sums leaves slivers of up to this share, which is 4 cm on Earth.
const sliver = 1e-9

// Scanning in steps can miss this much at the tip of a stretch.
const scan_error = 1e-5

fn expect_true_coverage(request: Request, orbit: Orbit) {
  covered = share_covered(request, orbit.circle())
  if coverage.label(orbit.coverage) == "full" { expect covered > 1.0 - sliver }
  expect orbit.share().is_near(covered, scan_error)
}

test "each listed orbit's pictures cover as much of the equator as it says" {
  world = each(World.all)
  camera = each(
    Camera.swath(world.radius / 20.0),
    Camera.swath(world.radius * 0.7),
    Camera.field_of_view(12.0),
    Camera.field_of_view(70.0),
    Camera.field_of_view(180.0),
  )

  request = world.all_altitudes(camera, 2)
  for orbit in listing.ranked_orbits(request) { expect_true_coverage(request, orbit) }
}

test "a fleet's pictures together cover as much of the equator as it says" {
  world = each(World.all)
  camera =
    each(Camera.swath(world.radius / 20.0), Camera.field_of_view(12.0), Camera.field_of_view(70.0))
  max_days = if world is :sluggard { 1 } else { 2 }
  request = Request { ..world.all_altitudes(camera, max_days), satellites: each(2, 3, 4) }
  for orbit in listing.ranked_orbits(request) { expect_true_coverage(request, orbit) }
}

test "a made-up planet's orbit covers as much as it says" (
  planted: Planted,
  width: Percent,
  is_angle: Bool,
) {
  if planted.is_too_extreme() { return }
  request = planted.request(camera_of(planted.planet(), F64(width) / 100.0, is_angle))
  expect_true_coverage(request, orbit_on(planted.cycle(), listing.ranked_orbits(request)))
}

// On these orbits, the ground overtakes the place where the pictures meet the equator.
test "an orbit whose pictures double back is ranked by all that they cover" {
  request = Request { ..World.uranus.all_altitudes(:field_of_view(70.0), 5), lowest: 50000.0 }
  listed = listing.ranked_orbits(request)
  expect listed.any(orbit => "{orbit.cycle}" == "3/5" and orbit.share().is_near(0.568, 0.001))
  for orbit in listed { expect_true_coverage(request, orbit) }
}

// Halves the range of widths until it finds the narrowest camera that's labeled full.
test "the narrowest camera that's labeled full leaves no gap, and a narrower one does" {
  world = each(World.all)
  planet = world.planet()
  is_angle = each(false, true)
  satellites = each(1, 2, 6)
  request = Request { ..world.all_altitudes(camera_of(planet, 1.0, is_angle), 4), satellites }
  for orbit in listing.ranked_orbits(request)[..3] {
    expect orbit.coverage == coverage.whole

    var narrow = 0.0, wide = 1.0
    for _ in 0..45 {
      middle = (narrow + wide) / 2.0
      rated = rated_with(request, orbit, camera_of(planet, middle, is_angle))
      if coverage.label(rated.coverage) == "full" { wide = middle } else { narrow = middle }
    }

    just_enough = Request { ..request, camera: camera_of(planet, wide, is_angle) }
    expect share_covered(just_enough, orbit.circle()) > 1.0 - sliver

    too_narrow = Request { ..request, camera: camera_of(planet, wide * 0.999999, is_angle) }
    expect share_covered(too_narrow, orbit.circle()) < 1.0 - sliver
  }
}

// Searches just around the orbit's altitude, to see how it's rated with another camera.
fn rated_with(request: Request, orbit: Orbit, camera: Camera) -> Orbit {
  nearby = Request {
    ..request,
    camera,
    lowest: orbit.altitude * 0.9999,
    highest: orbit.altitude * 1.0001,
  }

  orbit_on(orbit.cycle, listing.ranked_orbits(nearby))
}
