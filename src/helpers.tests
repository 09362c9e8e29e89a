// Small things that the tests of several modules need.
import math { pi }
import ./cameras { Camera }
import ./cycles { Count, Cycle, Satellites }
import ./design { Orbit }
import ./fleets { Fleet }
import ./planets { Planet }

pub type Percent = Int where 1 <= it <= 100
pub type Kilometers = Int where 100 <= it <= 6500
pub type FewDays = Int where 1 <= it <= 6

pub fn cycle_of(orbits: Count, days: Count) -> Cycle {
  Cycle.of(orbits, days) else panic("not in lowest terms")
}

pub fn fleet_of(orbits: Count, days: Count, satellites: Satellites = 1) -> Fleet {
  Fleet.of(cycle_of(orbits, days), satellites)
}

pub fn orbit_on(cycle: Cycle, listed: [Orbit]) -> Orbit {
  listed.first_where(orbit => orbit.cycle == cycle) else panic("the cycle is missing")
}

// A camera with this share of the widest that there's any use for, which takes in half a turn.
pub fn camera_of(planet: Planet, share: F64, is_angle: Bool) -> Camera {
  if is_angle { :field_of_view(180.0 * share) } else { :swath(planet.radius * pi * share) }
}
