// Flies designed orbits step by step under the planet's gravity, with none of the averaged
// formulas that designed them, and looks at where and when they really cross the equator.
import math { pi, tau }
import ./cycles { Count, Cycle }
import ./design { Orbit, Request }
import ./planets { Planet }
import ./strips
import ./worlds { World }

type Vector = [F64; 3]
data State { position: Vector, velocity: Vector }
data Crossing { seconds: F64, direction: F64 }  // The direction is against the stars.

fn moved(from: Vector, rate: Vector, seconds: F64) -> Vector {
  [from[0] + rate[0] * seconds, from[1] + rate[1] * seconds, from[2] + rate[2] * seconds]
}

fn gravity(planet: Planet, position: Vector) -> Vector {
  [x, y, z] = position
  square = x * x + y * y + z * z
  pull = -planet.gm / (square * square.sqrt())
  bulge = 1.5 * planet.j2 * planet.radius * planet.radius / square
  sideways = pull * (1.0 + bulge * (1.0 - 5.0 * z * z / square))
  [sideways * x, sideways * y, (sideways + 2.0 * pull * bulge) * z]
}

// One step of the fourth-order Runge-Kutta-Nyström method.
fn step(planet: Planet, state: State, seconds: F64) -> State {
  halfway = moved(state.position, state.velocity, seconds / 2.0)
  coasted = moved(state.position, state.velocity, seconds)
  square = seconds * seconds
  first = gravity(planet, state.position)
  middle = gravity(planet, moved(halfway, first, square / 8.0))
  last = gravity(planet, moved(coasted, middle, square / 2.0))
  velocity = moved(moved(state.velocity, first, seconds / 6.0), middle, seconds * 4.0 / 6.0)
  State {
    position: moved(moved(coasted, first, square / 6.0), middle, square / 3.0),
    velocity: moved(velocity, last, seconds / 6.0),
  }
}

// Starts on the equator heading north, with the energy and the angular momentum about the pole
// that the mean orbit has. The bulge holds the craft a few km off its mean radius there.
fn launch(planet: Planet, orbit: Orbit) -> State {
  mean = planet.radius + orbit.altitude
  cosine = orbit.tilt.cos()
  bulge = planet.j2 * planet.radius * planet.radius
  energy = -planet.gm / (2.0 * mean) * (1.0 + bulge * (1.5 * cosine * cosine - 0.5) / (mean * mean))
  distance = mean + bulge / mean * (1.0 - 2.5 * cosine * cosine)
  potential = -planet.gm / distance * (1.0 + 0.5 * bulge / (distance * distance))
  east = (planet.gm * mean).sqrt() * cosine / distance
  north = (2.0 * (energy - potential) - east * east).sqrt()
  State { position: [distance, 0.0, 0.0], velocity: [0.0, east, north] }
}

// The launch, and each northward crossing up to the one that ends the cycle.
fn fly(planet: Planet, orbit: Orbit) -> List<Crossing> {
  var crossings: List<Crossing> = [Crossing { seconds: 0.0, direction: 0.0 }]
  var state = launch(planet, orbit), seconds = 0.0
  while crossings.size <= orbit.cycle.orbits {
    next = step(planet, state, 10.0)
    if state.position[2] < 0.0 and next.position[2] >= 0.0 {
      wait = -state.position[2] / state.velocity[2]
      [x, y, _] = step(planet, state, wait).position
      crossings.push(Crossing { seconds: seconds + wait, direction: y.atan2(x) })
    }

    state = next
    seconds += 10.0
  }

  crossings
}

fn degrees_apart(one: F64, other: F64) -> F64 {
  ((one - other + pi).floor_mod(tau) - pi).abs().to_degrees()
}

table Trip | world: World    | orbits: Count | days: Count {
  landsat  | :earth          | 233           | 16
  low      | :earth          | 31            | 2
  steep    | :earth          | 22            | 3
  backward | :backward_earth | 44            | 3
  mars     | :mars           | 66            | 5
}

// The design leaves out terms in J2 squared, which are about a thousandth of the bulge's drift. A
// design that left out the bulge's effect on the period would miss by half a degree a day.
test "a flown orbit holds its local time, and crosses its strips in the listed order" {
  trip = each(Trip.all)
  planet = trip.world.planet()
  request = Request {
    planet,
    lowest: 200.0,
    highest: 6000.0,
    camera: :swath(100.0),
    max_days: trip.days,
  }

  listed = design.ranked_orbits(request)
  cycle = Cycle.of(trip.orbits, trip.days) else panic("not in lowest terms")
  orbit = listed.first_where(found => found.cycle == cycle) else panic("the cycle is missing")
  passes = strips.passes(orbit.cycle)
  tolerance = 0.003 * F64(trip.days)
  strip_angle = (if planet.tracks_move_west() { -tau } else { tau }) / F64(trip.orbits)
  for number, crossing in fly(planet, orbit) {
    sun = tau * crossing.seconds / (planet.year_days * 86400.0)
    expect degrees_apart(crossing.direction, sun) < tolerance

    // The last crossing is back on the first strip.
    pass = passes[number % trip.orbits]
    longitude = crossing.direction - tau * crossing.seconds / (planet.rotation_hours * 3600.0)
    expect degrees_apart(longitude, strip_angle * F64(pass.strip)) < tolerance
    if number < trip.orbits {
      expect (crossing.seconds / planet.day_seconds()).floor() == F64(pass.day)
    }
  }
}
