// Designs the orbit for one cycle: its altitude and tilt, and what its strips cover.
import math { tau }
import ./bands { Band }
import ./coverage { Coverage }
import ./cycles { Cycle }
import ./fleets { Fleet }
import ./overlaps
import ./planets { Positive }
import ./rating
import ./searches { Request, Search }

part proofs/design

// Lengths are in km.
pub data Orbit {
  cycle: Cycle,  // each satellite's own
  altitude: Positive,
  tilt: F64,         // in radians
  swath: F64,        // the picture's width on the ground, at the equator
  strip_width: F64,  // the least that a pass is sure to take in along the equator
  spacing: F64,      // between the fleet's neighboring tracks, along the equator
  coverage: Coverage,
}

// What neighboring strips share along the equator. It's negative for a gap.
pub fn Orbit.overlap(self) -> F64 { @strip_width - @spacing }

// The cycle's pace has to be one that's flown between the lowest altitude and the ceiling.
pub fn solve(search: Search, cycle: Cycle) -> Orbit {
  require cycles.revisit(cycle.days, search.request.satellites) <= search.request.max_days
  claim result.cycle == cycle and meets(search.request, result)
  claim is_solved(search.request, search.ceiling, result)
    and goes_round_if_full(search.request, result)
  claim any band in search.bands { is_in_band(search.request, band, result) }

  request = search.request
  planet = request.planet
  altitude = planet.altitude_for(cycle.orbits_per_day(), request.lowest, search.ceiling)
  tilt = planet.tilt(altitude)
  band = bands.holding(search.bands, cycle)
  rated = rating.of(planet, request.camera, altitude, tilt, cycle.orbits_per_day(), band.half_width)
  half_width = rated.half_width
  proof doubling_keeps_order(half_width, band.half_width)
  tracks = Fleet.of(cycle, request.satellites).tracks
  spacing = planet.radius * tau / F64(tracks)
  proof tracks_go_round(planet.radius, tracks, half_width + half_width)

  Orbit {
    cycle,
    altitude,
    tilt,
    swath: rated.swath,
    strip_width: half_width + half_width,
    spacing,
    coverage: coverage.of(half_width, spacing),
  }
}

pub fn has_overlap(request: Request, orbit: Orbit) -> Bool {
  claim result == shows_enough(request, orbit)

  least = request.min_overlap else return true
  overlaps.shows_at_least(orbit.overlap(), least)
}

// The rest of this file is for the claims, and never runs.

pub spec fn meets(request: Request, orbit: Orbit) -> Bool {
  request.lowest <= orbit.altitude <= request.highest
    and Fleet.of(orbit.cycle, request.satellites).revisit <= request.max_days
    and (coverage.label(orbit.coverage) == "full") == (orbit.strip_width >= orbit.spacing)
    and coverage.is_share(orbit.coverage, orbit.strip_width, orbit.spacing)
}

// The altitude is where the planet's pace is the cycle's, and the tilt is that altitude's own.
pub spec fn is_solved(request: Request, ceiling: F64, orbit: Orbit) -> Bool {
  pace = F64(orbit.cycle.orbits) / F64(orbit.cycle.days)
  orbit.altitude <= ceiling
    and request.planet.passes_pace(pace, orbit.altitude, request.lowest, ceiling)
    and identical(orbit.tilt, request.planet.tilt(orbit.altitude))
}

// The strips of an orbit that's labeled full reach all the way round the planet, whatever spacing
// it carries, and with a shared track counted once. The prover only follows rounding on numbers of
// a middling size.
pub spec fn goes_round_if_full(request: Request, orbit: Orbit) -> Bool {
  planet = request.planet
  tracks = Fleet.of(orbit.cycle, request.satellites).tracks
  if coverage.label(orbit.coverage) == "full" and 1e-30 <= planet.radius <= 1e30 {
    orbit.strip_width * F64(tracks) >= 6.28318530717 * planet.radius
  } else {
    true
  }
}

// The orbit is no faster than the band, its strips are no wider, and its tracks are evenly spaced.
pub spec fn is_in_band(request: Request, band: Band, orbit: Orbit) -> Bool {
  tracks = Fleet.of(orbit.cycle, request.satellites).tracks
  orbit.cycle.orbits_per_day() <= band.pace
    and (not (orbit.strip_width >= 0.0) or orbit.strip_width <= band.half_width + band.half_width)
    and identical(orbit.spacing, request.planet.radius * tau / F64(tracks))
}

// Whether the orbit's printed overlap, read as a number, is as much as was asked for.
pub spec fn shows_enough(request: Request, orbit: Orbit) -> Bool {
  least = request.min_overlap else return true
  overlaps.figure(orbit.strip_width - orbit.spacing).to_float() is some(shown) and shown >= least
}

// The cycle's orbit when no overlap is asked for.
pub spec fn plain_orbit(request: Request, ceiling: F64, cycle: Cycle) -> Orbit {
  solve(Search.up_to(Request { ..request, min_overlap: none }, ceiling), cycle)
}
