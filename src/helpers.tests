// Small things that the tests of several modules need.
import ./cycles { Count, Cycle, Satellites }
import ./design { Orbit }
import ./fleets { Fleet }

pub fn cycle_of(orbits: Count, days: Count) -> Cycle {
  Cycle.of(orbits, days) else panic("not in lowest terms")
}

pub fn fleet_of(orbits: Count, days: Count, satellites: Satellites = 1) -> Fleet {
  Fleet.of(cycle_of(orbits, days), satellites)
}

pub fn orbit_on(cycle: Cycle, listed: [Orbit]) -> Orbit {
  listed.first_where(orbit => orbit.cycle == cycle) else panic("the cycle is missing")
}
