// Flies designed orbits step by step under the planet's gravity, with none of the averaged
// formulas that designed them, and looks at where and when they really cross the equator.
import math { pi, tau }
import sim
import ./cameras { Camera }
import ./coverage
import ./cycles { Count, Cycle }
import ./design { Orbit }
import ./fleets { Fleet }
import ./helpers { Percent, camera_of, cycle_of, fleet_of, orbit_on }
import ./listing
import ./pictures
import ./planets { Planet }
import ./searches { Request }
import ./strips { Pass }
import ./worlds { Planted, World, earth_sized }

type Vector = [F64; 3]
data State { position: Vector, velocity: Vector }
data Crossing { seconds: F64, direction: F64 }  // The direction is against the stars.

fn moved(from: Vector, rate: Vector, seconds: F64) -> Vector {
  [from[0] + rate[0] * seconds, from[1] + rate[1] * seconds, from[2] + rate[2] * seconds]
}

fn gravity(planet: Planet, position: Vector) -> Vector {
  [x, y, z] = position
  square = x * x + y * y + z * z
  pull = -planet.gm / (square * square.sqrt())
  bulge = 1.5 * planet.j2 * planet.radius * planet.radius / square
  sideways = pull * (1.0 + bulge * (1.0 - 5.0 * z * z / square))
  [sideways * x, sideways * y, (sideways + 2.0 * pull * bulge) * z]
}

// One step of the fourth-order Runge-Kutta-Nyström method.
fn step(planet: Planet, state: State, seconds: F64) -> State {
  halfway = moved(state.position, state.velocity, seconds / 2.0)
  coasted = moved(state.position, state.velocity, seconds)
  square = seconds * seconds
  first = gravity(planet, state.position)
  middle = gravity(planet, moved(halfway, first, square / 8.0))
  last = gravity(planet, moved(coasted, middle, square / 2.0))
  velocity = moved(moved(state.velocity, first, seconds / 6.0), middle, seconds * 4.0 / 6.0)
  State {
    position: moved(moved(coasted, first, square / 6.0), middle, square / 3.0),
    velocity: moved(velocity, last, seconds / 6.0),
  }
}

// Starts on the equator heading north, with the energy and the angular momentum about the pole
// that the mean orbit has. The bulge holds the craft a few km off its semi-major axis there.
fn launch(planet: Planet, orbit: Orbit) -> State {
  mean = planet.radius + orbit.altitude
  cosine = orbit.tilt.cos()
  bulge = planet.j2 * planet.radius * planet.radius
  energy = -planet.gm / (2.0 * mean) * (1.0 + bulge * (1.5 * cosine * cosine - 0.5) / (mean * mean))
  distance = mean + bulge / mean * (1.0 - 2.5 * cosine * cosine)
  potential = -planet.gm / distance * (1.0 + 0.5 * bulge / (distance * distance))
  east = (planet.gm * mean).sqrt() * cosine / distance
  north = (2.0 * (energy - potential) - east * east).sqrt()
  State { position: [distance, 0.0, 0.0], velocity: [0.0, east, north] }
}

// The launch, and each northward crossing up to the one that ends the cycle.
fn fly(planet: Planet, orbit: Orbit) -> List<Crossing> {
  var crossings: List<Crossing> = [Crossing { seconds: 0.0, direction: 0.0 }]
  var state = launch(planet, orbit), seconds = 0.0
  while crossings.size <= orbit.cycle.orbits {
    next = step(planet, state, 10.0)
    if state.position[2] < 0.0 and next.position[2] >= 0.0 {
      wait = -state.position[2] / state.velocity[2]
      [x, y, _] = step(planet, state, wait).position
      crossings.push(Crossing { seconds: seconds + wait, direction: y.atan2(x) })
    }

    state = next
    seconds += 10.0
  }

  crossings
}

fn degrees_apart(one: F64, other: F64) -> F64 {
  ((one - other + pi).floor_mod(tau) - pi).abs().to_degrees()
}

table Trip | world: World    | orbits: Count | days: Count {
  landsat  | :earth          | 233           | 16
  low      | :earth          | 31            | 2
  steep    | :earth          | 22            | 3
  backward | :backward_earth | 44            | 3
  mars     | :mars           | 66            | 5
}

// Designs the trip's orbit for this fleet, and flies its first satellite.
fn Trip.crossings(self, fleet: Fleet) -> List<Crossing> {
  request = Request {
    planet: @world.planet(),
    lowest: 200.0,
    highest: 6000.0,
    camera: :swath(100.0),
    max_days: @days,
    satellites: fleet.satellites,
  }

  fly(request.planet, orbit_on(fleet.cycle, listing.ranked_orbits(request)))
}

// In degrees. The design leaves out terms in J2 squared, which are about a thousandth of the
// bulge's drift. One that left out the bulge's effect on the period would miss by half a degree a
// day.
fn Trip.tolerance(self) -> F64 { 0.003 * F64(@days) }

fn strip_longitude(planet: Planet, fleet: Fleet, pass: Pass) -> F64 {
  (if planet.tracks_move_west() { -tau } else { tau }) / F64(fleet.tracks) * F64(pass.strip)
}

test "a flown orbit holds its local time, and crosses its strips in the listed order" {
  trip = each(Trip.all)
  planet = trip.world.planet()
  fleet = fleet_of(trip.orbits, trip.days)
  passes = strips.passes(fleet)
  for number, crossing in trip.crossings(fleet) {
    sun = tau * crossing.seconds / (planet.year_days * 86400.0)
    expect degrees_apart(crossing.direction, sun) < trip.tolerance()

    // The last crossing is back on the first strip.
    pass = passes[number % trip.orbits]
    longitude = crossing.direction - tau * crossing.seconds / (planet.rotation_hours * 3600.0)
    expect degrees_apart(longitude, strip_longitude(planet, fleet, pass)) < trip.tolerance()
    if number < trip.orbits {
      expect (crossing.seconds / planet.day_seconds()).floor() == F64(pass.day)
    }
  }
}

// A satellite that trails the first follows its path, later by a share of an orbit. By then the
// plane has turned with the Sun, and the ground has turned under it.
test "each flown satellite is over its strip on its day, and hands it on as listed" {
  trip = each(Trip.all)
  satellites = each(2, 3, 4, 10)
  planet = trip.world.planet()
  fleet = fleet_of(trip.orbits, trip.days, satellites)
  passes = strips.passes(fleet)
  crossings = trip.crossings(fleet)
  for turn in 0..trip.orbits * satellites {
    (number, satellite) = (turn / satellites, turn % satellites)
    first = crossings[number]
    delay = (crossings[number + 1].seconds - first.seconds) * F64(satellite) / F64(satellites)
    seconds = first.seconds + delay
    direction = first.direction + tau * delay / (planet.year_days * 86400.0)
    longitude = direction - tau * seconds / (planet.rotation_hours * 3600.0)

    (round, pass) = (turn / fleet.tracks, passes[turn % fleet.tracks])
    expect degrees_apart(longitude, strip_longitude(planet, fleet, pass)) < trip.tolerance()
    expect satellite == (pass.satellite(fleet) + round * fleet.handover()) % satellites

    // A later round's first strip is crossed just as a day ends, so the flight may be either side.
    if round == 0 or pass.strip > 0 {
      expect (seconds / planet.day_seconds()).floor() == F64(round * fleet.revisit + pass.day)
    }
  }
}

fn dot(one: Vector, other: Vector) -> F64 {
  one[0] * other[0] + one[1] * other[1] + one[2] * other[2]
}

fn length(vector: Vector) -> F64 { dot(vector, vector).sqrt() }

fn cross(one: Vector, other: Vector) -> Vector {
  [x, y, z] = one
  [y * other[2] - z * other[1], z * other[0] - x * other[2], x * other[1] - y * other[0]]
}

const quarter_steps = 400

// The flight from the equator to the orbit's northern tip. The rest of the orbit mirrors it.
data Quarter { planet: Planet, seconds: F64 }

fn Quarter.of(planet: Planet, cycle: Cycle) -> Quarter {
  days_per_hour = (1.0 / planet.rotation_hours - 1.0 / (planet.year_days * 24.0)).abs()
  Quarter { planet, seconds: 3600.0 / days_per_hour * F64(cycle.days) / F64(cycle.orbits) / 4.0 }
}

fn Quarter.step_seconds(self) -> F64 { @seconds / F64(quarter_steps) }

// An aim is the distance, the speed and the tilt's cosine with which the craft leaves the equator.
fn Quarter.path(self, aim: Vector) -> List<State> {
  [distance, speed, cosine] = aim
  velocity = [0.0, speed * cosine, speed * (1.0 - cosine * cosine).sqrt()]
  var path: List<State> = [State { position: [distance, 0.0, 0.0], velocity }]
  for at in 0..quarter_steps { path.push(step(@planet, path[at], @step_seconds())) }
  path
}

// All three are 0 if the craft ends up flying level, a right angle from where the Sun has taken
// the crossing. Then it holds its local time and retraces its track for good.
fn Quarter.miss(self, aim: Vector) -> Vector {
  path = @path(aim)
  end = path[quarter_steps]
  angle = tau * @seconds / (@planet.year_days * 86400.0)
  crossing = [angle.cos(), angle.sin(), 0.0]
  climb = end.velocity[2] / path[0].velocity[2]
  [dot(crossing, end.position), cross(crossing, end.velocity)[2], climb]
}

// Corrects the listed orbit by Newton's method until it doesn't miss, as its operators would.
fn Quarter.trimmed_launch(self, orbit: Orbit) -> State {
  // The first guess is a little steeper, since the flattest orbits can't be launched as listed.
  bulge = @planet.j2 / (1.0 + orbit.altitude / @planet.radius).powi(2)
  cosine = orbit.tilt.cos() / (1.0 + 4.0 * bulge * orbit.tilt.cos().powi(2))
  start = launch(@planet, Orbit { ..orbit, tilt: cosine.acos() })
  var aim = [start.position[0], length(start.velocity), cosine]
  for _ in 0..20 {
    miss = @miss(aim)
    if length(miss) < 1e-9 { break }
    slopes = List.filled_by(3, part => {
      var nudged = copy aim
      nudged[part] *= 1.0 - 1e-7
      moved(@miss(nudged), miss, -1.0)
    })

    for part in 0..3 {
      others = cross(slopes[(part + 1) % 3], slopes[(part + 2) % 3])
      aim[part] *= 1.0 + 1e-7 * dot(miss, others) / dot(slopes[part], others)
    }
  }

  expect length(@miss(aim)) < 1e-6
  @path(aim)[0]
}

// The trimmed orbit's mean height above the equator's radius, and its least.
fn flown_heights(planet: Planet, orbit: Orbit) -> (F64, F64) {
  quarter = Quarter.of(planet, orbit.cycle)
  var state = quarter.trimmed_launch(orbit), total = 0.0, least = F64.infinity()
  for _ in 0..quarter_steps {
    height = length(step(planet, state, quarter.step_seconds() / 2.0).position) - planet.radius
    total += height
    least = min(least, height)
    state = step(planet, state, quarter.step_seconds())
  }

  (total / F64(quarter_steps), least)
}

test "Landsat is listed at 699.58 km, but averages 703.97 and stays above 702.4" {
  request = World.earth.all_altitudes(:swath(185.0), 16)
  orbit = orbit_on(cycle_of(233, 16), listing.ranked_orbits(request))
  (mean, least) = flown_heights(request.planet, orbit)
  expect [orbit.altitude.to_fixed(2), mean.to_fixed(2), least.to_fixed(1)]
    == ["699.58", "703.97", "702.4"]
}

// The formula is first order, so it's out by a few times J2 of its own size.
test "the mean height flown differs from the listed altitude as README.md says" {
  world = each(World.all)
  request = world.all_altitudes(:swath(100.0), 1)
  for orbit in listing.ranked_orbits(request) {
    swing = world.j2 * world.radius.powi(2) / (world.radius + orbit.altitude)
    expected = orbit.altitude + 0.75 * swing * (1.0 - 3.0 * orbit.tilt.cos().powi(2))
    expect flown_heights(request.planet, orbit).0.is_near(expected, 3.0 * world.j2 * swing)
  }
}

// Where the line of pixels meets the equator, against the stars, or none if that's out of sight.
fn sighting(request: Request, state: State) -> F64? {
  heading = cross(cross(state.position, state.velocity), state.position)
  direction = (-heading[0] / heading[1]).atan()
  place = [direction.cos(), direction.sin(), 0.0]
  apart = length(cross(place, state.position)).atan2(dot(place, state.position))
  if pictures.is_seen(request, length(state.position), apart) { direction } else { none }
}

// How many km from the crossing the place is that's in the picture, so long after it.
fn distance_along(request: Request, state: State, seconds: F64) -> F64 {
  planet = request.planet
  direction = sighting(request, state) else return 0.0
  planet.radius * (direction - tau * seconds / (planet.rotation_hours * 3600.0)).abs()
}

// How many km of the equator a pass of the trimmed orbit takes in.
fn flown_width(request: Request, orbit: Orbit) -> F64 {
  planet = request.planet
  quarter = Quarter.of(planet, orbit.cycle)
  start = quarter.trimmed_launch(orbit)

  // The steps shorten to close in on the moment when the equator is last seen.
  var state = start, seconds = 0.0, wait = quarter.step_seconds() / 4.0
  while wait > 1e-9 {
    next = step(planet, state, wait)
    if seconds + wait < quarter.seconds and sighting(request, next) is not none {
      state = next
      seconds += wait
    } else {
      wait /= 2.0
    }
  }

  // A pass that doubles back is farthest along before then, however short it is.
  var farthest = distance_along(request, state, seconds)
  state = start
  for at in 1..1000 {
    state = step(planet, state, seconds / 1000.0)
    farthest = max(farthest, distance_along(request, state, seconds * F64(at) / 1000.0))
  }

  2.0 * farthest
}

// Lists a world's orbits at all altitudes. The sluggard has a hundred that repeat in a day.
fn survey(world: World, width: Percent, is_angle: Bool) -> Request {
  camera = camera_of(world.planet(), F64(width) / 100.0, is_angle)
  world.all_altitudes(camera, if world is :sluggard { 1 } else { 4 })
}

// Being underrated by as much as 4 J2 takes a low orbit, and a camera that all but sees the
// horizon.
test "a steep orbit's strips are rated at the width that they have in flight, or just under" (
  world: World,
  width: Percent,
  is_angle: Bool,
) {
  request = survey(world, width, is_angle)
  steep = listing.ranked_orbits(request).filter(orbit => orbit.tilt.to_degrees() <= 110.0)
  orbit = steep[Sim.below(steep.size)]
  share = orbit.strip_width / flown_width(request, orbit)
  expect 1.0 - 4.0 * world.j2 < share < 1.0 + 1e-7
}

// The tilt is least sure on the flattest orbits, so their rating may be as little as half.
test "no orbit's strips are rated wider than they are in flight" (
  world: World,
  width: Percent,
  is_angle: Bool,
) {
  request = survey(world, width, is_angle)
  listed = listing.ranked_orbits(request).sorted_by(orbit => -orbit.tilt)
  for at in [0, 1, 2, Sim.below(listed.size)] {
    expect 0.5 < listed[at].strip_width / flown_width(request, listed[at]) < 1.0 + 1e-7
  }
}

type Halvings = Int where 0 <= it <= 4
type Sixths = Int where 1 <= it <= 5

fn expect_not_overrated(planted: Planted, camera: Camera) {
  request = planted.request(camera)
  orbit = orbit_on(planted.cycle(), listing.ranked_orbits(request))

  // From underground, rounding leaves a camera's angle a few nanometers.
  expect orbit.strip_width <= max(flown_width(request, orbit) * (1.0 + 1e-7), 1e-9)
}

// The ground keeps up when the tilt's cosine is about as large as the orbits in a day. The width is
// then the small difference of two large motions, so any error in either is magnified.
test "no strip is rated wider than it's flown, however nearly the ground keeps up with the pass" (
  bulge_halvings: Halvings,
  orbits: Sixths,
  width: Percent,
) {
  for off in [-4, -2, -1, 0, 1, 2, 3, 4, 6, 8, 12, 16, 24, 32, 48, 64, 96, 128] {
    lean = 1000 * orbits / 6 + off
    planted = Planted { ..earth_sized, bulge_halvings, lean, orbits, days: 6, is_backward: true }
    expect_not_overrated(planted, :swath(20.0 * F64(width)))
  }
}

test "a low, flat orbit that flies lower than first order says isn't labeled full" {
  request = Request {
    planet: Planet { ..World.earth.planet(), j2: 0.05, rotation_hours: 10.0, year_days: 1.25 },
    lowest: 500.0,
    highest: 900.0,
    camera: :field_of_view(123.5),
    max_days: 2,
  }

  [orbit] = listing.ranked_orbits(request) else panic("only 21/2 fits")
  expect flown_width(request, orbit) < orbit.spacing
  expect coverage.label(orbit.coverage) == "gaps"
}

type HeightExponent = Int where -2 <= it <= 0
type FewOrbits = Int where 1 <= it <= 12

test "no made-up planet's strips are rated wider than they're flown" (
  bulge_halvings: Halvings,
  height_exponent: HeightExponent,
  orbits: FewOrbits,
  is_backward: Bool,
  width: Percent,
  is_angle: Bool,
) {
  for lean in [10, 200, 400, 500, 600, 700, 800, 900, 970, 999] {
    planted = Planted {
      ..earth_sized,
      bulge_halvings,
      height_exponent,
      lean,
      orbits,
      days: 3,
      is_backward,
    }

    expect_not_overrated(planted, camera_of(planted.planet(), F64(width) / 100.0, is_angle))
  }
}
