// Turns an analyst's request into the ranked list of the orbits that meet it.
import math { tau }
import ./bands { Band }
import ./coverage { Coverage }
import ./cycles { Cycle }
import ./fleets { Fleet }
import ./overlaps
import ./planets { Positive }
import ./rating
import ./searches { Refusal, Request, Search, is_in_range, is_searchable }

// Lengths are in km.
pub data Orbit {
  cycle: Cycle,  // each satellite's own
  altitude: Positive,
  tilt: F64,         // in radians
  swath: F64,        // the picture's width on the ground, at the equator
  strip_width: F64,  // the least that a pass is sure to take in along the equator
  spacing: F64,      // between the fleet's neighboring tracks, along the equator
  coverage: Coverage,
}

// What neighboring strips share along the equator. It's negative for a gap.
pub fn Orbit.overlap(self) -> F64 { @strip_width - @spacing }

// Lists every orbit that meets the request, best first.
pub fn ranked_orbits(request: Request) -> List<Orbit> {
  claim if succeeds { result.all_distinct(orbit => orbit.cycle) }
  claim if succeeds {
    every orbit in result { meets(request, orbit) }
  }

  claim if succeeds {
    every orbit in result { goes_round_if_full(request, orbit) }
  }

  claim if succeeds {
    every orbit in result { shows_enough(request, orbit) }
  }

  claim if succeeds { result.size > 0 and is_ranked(result) }

  // A cycle whose pace is between those at the two ends of the range is never missed or refused,
  // unless it shows too little overlap, and no other is listed.
  spec top = request.planet.ceiling(request.lowest, request.highest)
  claim if succeeds { top is some(altitude) and is_searchable(request, altitude) }
  claim if top is some(altitude) and is_searchable(request, altitude) {
    every cycle: Cycle {
      is_wanted(request, altitude, cycle)
        == (succeeds and any orbit in result { orbit.cycle == cycle })
    }
  }

  claim if succeeds and top is some(altitude) {
    every orbit in result { is_solved(request, altitude, orbit) }
  }

  // Each has the figures that `fewest_satellites` goes by, whatever overlap is asked for.
  claim if succeeds and top is some(altitude) {
    every orbit in result {
      identical(orbit, plain_orbit(request, altitude, orbit.cycle))
    }
  }

  // Each refusal gives a true reason.
  claim (fails :no_days) == not request.planet.has_days()
  claim if fails :cannot_follow_sun { not request.planet.can_follow_sun(request.lowest) }
  claim if fails :too_extreme {
    not request.planet.is_computable(request.lowest)
      or (top is some(altitude) and not is_searchable(request, altitude))
  }

  claim if fails :no_cycle {
    top is some(altitude) and every cycle: Cycle { not is_in_range(request, altitude, cycle) }
  }

  claim if fails :no_overlap {
    top is some(altitude)
      and (any cycle: Cycle { is_in_range(request, altitude, cycle) })
      and every cycle: Cycle { not is_wanted(request, altitude, cycle) }
  }

  search = Search.of(request)
  spec ceiling = search.ceiling
  var orbits = search.candidates().map(cycle => solve(search, cycle))
  prove every orbit in orbits { identical(orbit, plain_orbit(request, ceiling, orbit.cycle)) }
  prove every cycle: Cycle {
    is_in_range(request, ceiling, cycle) == any orbit in orbits { orbit.cycle == cycle }
  }

  if orbits.is_empty() { fail Refusal.no_cycle }
  keep_overlapping(request, edit orbits)
  prove every orbit in orbits { identical(orbit, plain_orbit(request, ceiling, orbit.cycle)) }
  prove every cycle: Cycle {
    is_wanted(request, ceiling, cycle) == any orbit in orbits { orbit.cycle == cycle }
  }

  if orbits.is_empty() { fail Refusal.no_overlap }
  rank(edit orbits)
  orbits
}

fn keep_overlapping(request: Request, edit orbits: List<Orbit>) {
  claim every orbit in orbits {
    shows_enough(request, orbit) and any before in old orbits { identical(before, orbit) }
  }

  claim every before in old orbits {
    if shows_enough(request, before) {
      any orbit in orbits { identical(before, orbit) }
    }
  }

  claim if (old orbits).all_distinct(orbit => orbit.cycle) {
    orbits.all_distinct(orbit => orbit.cycle)
  }

  orbits.retain(orbit => has_overlap(request, orbit))
}

pub fn has_overlap(request: Request, orbit: Orbit) -> Bool {
  claim result == shows_enough(request, orbit)

  least = request.min_overlap else return true
  overlaps.shows_at_least(orbit.overlap(), least)
}

// The cycle's orbit when no overlap is asked for.
pub spec fn plain_orbit(request: Request, ceiling: F64, cycle: Cycle) -> Orbit {
  solve(Search.up_to(Request { ..request, min_overlap: none }, ceiling), cycle)
}

// Whether the orbit's printed overlap, read as a number, is as much as was asked for.
pub spec fn shows_enough(request: Request, orbit: Orbit) -> Bool {
  least = request.min_overlap else return true
  overlaps.figure(orbit.strip_width - orbit.spacing).to_float() is some(shown) and shown >= least
}

spec fn is_wanted(request: Request, ceiling: F64, cycle: Cycle) -> Bool {
  is_in_range(request, ceiling, cycle)
    and shows_enough(request, plain_orbit(request, ceiling, cycle))
}

// The orbit is no faster than the band, its strips are no wider, and its tracks are evenly spaced.
pub spec fn is_in_band(request: Request, band: Band, orbit: Orbit) -> Bool {
  tracks = Fleet.of(orbit.cycle, request.satellites).tracks
  orbit.cycle.orbits_per_day() <= band.pace
    and (not (orbit.strip_width >= 0.0) or orbit.strip_width <= band.half_width + band.half_width)
    and identical(orbit.spacing, request.planet.radius * tau / F64(tracks))
}

spec fn meets(request: Request, orbit: Orbit) -> Bool {
  request.lowest <= orbit.altitude <= request.highest
    and Fleet.of(orbit.cycle, request.satellites).revisit <= request.max_days
    and (coverage.label(orbit.coverage) == "full") == (orbit.strip_width >= orbit.spacing)
    and coverage.is_share(orbit.coverage, orbit.strip_width, orbit.spacing)
}

// The strips of an orbit that's labeled full reach all the way round the planet, whatever spacing
// it carries, and with a shared track counted once. The prover only follows rounding on numbers of
// a middling size.
spec fn goes_round_if_full(request: Request, orbit: Orbit) -> Bool {
  planet = request.planet
  tracks = Fleet.of(orbit.cycle, request.satellites).tracks
  if coverage.label(orbit.coverage) == "full" and 1e-30 <= planet.radius <= 1e30 {
    orbit.strip_width * F64(tracks) >= 6.28318530717 * planet.radius
  } else {
    true
  }
}

// The altitude is where the planet's pace is the cycle's, and the tilt is that altitude's own.
spec fn is_solved(request: Request, ceiling: F64, orbit: Orbit) -> Bool {
  pace = F64(orbit.cycle.orbits) / F64(orbit.cycle.days)
  orbit.altitude <= ceiling
    and request.planet.passes_pace(pace, orbit.altitude, request.lowest, ceiling)
    and identical(orbit.tilt, request.planet.tilt(orbit.altitude))
}

// The cycle's pace has to be one that's flown between the lowest altitude and the ceiling.
pub fn solve(search: Search, cycle: Cycle) -> Orbit {
  require cycles.revisit(cycle.days, search.request.satellites) <= search.request.max_days
  claim result.cycle == cycle and meets(search.request, result)
  claim is_solved(search.request, search.ceiling, result)
    and goes_round_if_full(search.request, result)
  claim any band in search.bands { is_in_band(search.request, band, result) }

  request = search.request
  planet = request.planet
  altitude = planet.altitude_for(cycle.orbits_per_day(), request.lowest, search.ceiling)
  tilt = planet.tilt(altitude)
  band = bands.holding(search.bands, cycle)
  rated = rating.of(planet, request.camera, altitude, tilt, cycle.orbits_per_day(), band.half_width)
  half_width = rated.half_width
  proof doubles(half_width, band.half_width)
  tracks = Fleet.of(cycle, request.satellites).tracks
  spacing = planet.radius * tau / F64(tracks)
  proof tracks_go_round(planet.radius, tracks, half_width + half_width)

  Orbit {
    cycle,
    altitude,
    tilt,
    swath: rated.swath,
    strip_width: half_width + half_width,
    spacing,
    coverage: coverage.of(half_width, spacing),
  }
}

proof fn tracks_go_round(radius: F64, tracks: fleets.Tracks, width: F64) {
  claim if 1e-30 <= radius <= 1e30 and width >= radius * tau / F64(tracks) {
    width * F64(tracks) >= 6.28318530717 * radius
  }
}

// Coverage comes first. Then the lower orbit wins, since the same camera sees finer detail from it.
fn rank(edit orbits: List<Orbit>) {
  claim is_ranked(orbits)
  claim is_permutation(orbits, old orbits)

  orbits.sort_by(orbit => (-orbit.coverage, orbit.altitude))
}

spec fn is_ranked(orbits: [Orbit]) -> Bool {
  every later in 0..orbits.size {
    every earlier in 0..later { not beats(orbits[later], orbits[earlier]) }
  }
}

spec fn beats(one: Orbit, other: Orbit) -> Bool {
  one.coverage > other.coverage
    or (one.coverage == other.coverage and one.altitude < other.altitude)
}

proof fn doubles(half: F64, most: F64) {
  claim if half <= most and half + half >= 0.0 { half + half <= most + most }

  if half <= most and half + half >= 0.0 { prove half + half <= half + most }
}
