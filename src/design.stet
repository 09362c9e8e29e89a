// Turns an analyst's request into the ranked list of the orbits that meet it.
import math { tau }
import ./bands { Band }
import ./coverage { Coverage }
import ./cycles { Cycle, Satellites }
import ./fleets { Fleet }
import ./overlaps
import ./planets { Positive }
import ./rating
import ./searches { Refusal, Request, Search, is_in_range, is_searchable }

// Lengths are in km.
pub data Orbit {
  cycle: Cycle,  // each satellite's own
  altitude: Positive,
  tilt: F64,         // in radians
  swath: F64,        // the picture's width on the ground, at the equator
  strip_width: F64,  // the least that a pass is sure to take in along the equator
  spacing: F64,      // between the fleet's neighboring tracks, along the equator
  coverage: Coverage,
}

// What neighboring strips share along the equator. It's negative for a gap.
pub fn Orbit.overlap(self) -> F64 { @strip_width - @spacing }

// Lists every orbit that meets the request, best first.
pub fn ranked_orbits(request: Request) -> List<Orbit> {
  claim if succeeds { result.all_distinct(orbit => orbit.cycle) }
  claim if succeeds {
    every orbit in result { meets(request, orbit) }
  }

  claim if succeeds {
    every orbit in result { goes_round_if_full(request, orbit) }
  }

  claim if succeeds {
    every orbit in result { shows_enough(request, orbit) }
  }

  claim if succeeds { result.size > 0 and is_ranked(result) }

  // A cycle whose pace is between those at the two ends of the range is never missed or refused,
  // unless it shows too little overlap, and no other is listed.
  spec top = request.planet.ceiling(request.lowest, request.highest)
  claim if succeeds { top is some(altitude) and is_searchable(request, altitude) }
  claim if top is some(altitude) and is_searchable(request, altitude) {
    every cycle: Cycle {
      is_wanted(request, altitude, cycle)
        == (succeeds and any orbit in result { orbit.cycle == cycle })
    }
  }

  claim if succeeds and top is some(altitude) {
    every orbit in result { is_solved(request, altitude, orbit) }
  }

  // Each has the figures that `fewest_satellites` goes by, whatever overlap is asked for.
  claim if succeeds and top is some(altitude) {
    every orbit in result {
      identical(orbit, plain_orbit(request, altitude, orbit.cycle))
    }
  }

  // Each refusal gives a true reason.
  claim (fails :no_days) == not request.planet.has_days()
  claim if fails :cannot_follow_sun { not request.planet.can_follow_sun(request.lowest) }
  claim if fails :too_extreme {
    not request.planet.is_computable(request.lowest)
      or (top is some(altitude) and not is_searchable(request, altitude))
  }

  claim if fails :no_cycle {
    top is some(altitude) and every cycle: Cycle { not is_in_range(request, altitude, cycle) }
  }

  claim if fails :no_overlap {
    top is some(altitude)
      and (any cycle: Cycle { is_in_range(request, altitude, cycle) })
      and every cycle: Cycle { not is_wanted(request, altitude, cycle) }
  }

  search = Search.of(request)
  spec ceiling = search.ceiling
  var orbits = search.candidates().map(cycle => solve(search, cycle))
  prove every orbit in orbits { identical(orbit, plain_orbit(request, ceiling, orbit.cycle)) }
  prove every cycle: Cycle {
    is_in_range(request, ceiling, cycle) == any orbit in orbits { orbit.cycle == cycle }
  }

  if orbits.is_empty() { fail Refusal.no_cycle }
  keep_overlapping(request, edit orbits)
  prove every orbit in orbits { identical(orbit, plain_orbit(request, ceiling, orbit.cycle)) }
  prove every cycle: Cycle {
    is_wanted(request, ceiling, cycle) == any orbit in orbits { orbit.cycle == cycle }
  }

  if orbits.is_empty() { fail Refusal.no_overlap }
  rank(edit orbits)
  orbits
}

// Finds the smallest fleet, up to the request's own, that has full coverage on some orbit that
// would be listed. It goes through every size, since a larger fleet may share more tracks and
// cover less.
pub fn fewest_satellites(request: Request) -> Satellites? {
  spec top = request.planet.ceiling(request.lowest, request.highest)
  claim succeeds == (top is some(altitude) and is_searchable(request, altitude))
  claim never fails :no_cycle
  claim never fails :no_overlap
  claim if succeeds and result is some(fewest) and top is some(altitude) {
    fewest <= request.satellites and any cycle: Cycle { is_full(request, fewest, altitude, cycle) }
  }

  claim if succeeds and top is some(altitude) {
    every size in 1..(result else request.satellites + 1) {
      every cycle: Cycle { not is_full(request, size, altitude, cycle) }
    }
  }

  // What's countable for the largest fleet is countable for them all.
  search = Search.of(request)
  spec ceiling = search.ceiling
  for satellites in 1..request.satellites + 1 {
    // Every smaller size has been ruled out.
    invariant every size in 1..satellites {
      every cycle: Cycle { not is_full(request, size, ceiling, cycle) }
    }

    if has_orbit_that_will_do(search.with_satellites(satellites)) { return satellites }
  }

  none
}

fn has_orbit_that_will_do(search: Search) -> Bool {
  proved require search.request.planet.radius <= 1e100
  claim result == any cycle: Cycle {
    is_full(search.request, search.request.satellites, search.ceiling, cycle)
  }

  request = search.request
  spec ceiling = search.ceiling
  if not search.bands.any(band => might_do(request, band)) {
    // An orbit that would do is within some band's bounds, and then that band might do.
    prove every cycle: Cycle { not is_full(request, request.satellites, ceiling, cycle) } by {
      if is_full(request, request.satellites, ceiling, cycle)
          and listed_orbit(request, ceiling, cycle) is some(orbit) {
        prove every band in search.bands { not is_bounded(request, band, orbit) } by {
          if is_bounded(request, band, orbit) { band_might_do(request, band, orbit) }
        }
      }
    }

    return false
  }

  search.candidates().any(cycle => will_do(request, solve(search, cycle)))
}

// The overlap alone isn't enough, since one of 0 or less lets in orbits with gaps.
fn will_do(request: Request, orbit: Orbit) -> Bool {
  orbit.coverage == coverage.whole and has_overlap(request, orbit)
}

// Whether the band's widest strips would do, on the most tracks that the fleet could fly there.
fn might_do(request: Request, band: Band) -> Bool {
  width = band.half_width + band.half_width
  spacing = least_spacing(request, band)
  if not (width >= spacing) { return false }
  least = request.min_overlap else return true
  width - spacing >= overlaps.needed_to_show(least)
}

fn least_spacing(request: Request, band: Band) -> F64 {
  request.planet.radius * tau / fleets.most_tracks(band.pace, request.max_days, request.satellites)
}

fn keep_overlapping(request: Request, edit orbits: List<Orbit>) {
  claim every orbit in orbits {
    shows_enough(request, orbit) and any before in old orbits { identical(before, orbit) }
  }

  claim every before in old orbits {
    if shows_enough(request, before) {
      any orbit in orbits { identical(before, orbit) }
    }
  }

  claim if (old orbits).all_distinct(orbit => orbit.cycle) {
    orbits.all_distinct(orbit => orbit.cycle)
  }

  orbits.retain(orbit => has_overlap(request, orbit))
}

fn has_overlap(request: Request, orbit: Orbit) -> Bool {
  claim result == shows_enough(request, orbit)

  least = request.min_overlap else return true
  overlaps.shows_at_least(orbit.overlap(), least)
}

// The cycle's orbit when no overlap is asked for.
spec fn plain_orbit(request: Request, ceiling: F64, cycle: Cycle) -> Orbit {
  solve(Search.up_to(Request { ..request, min_overlap: none }, ceiling), cycle)
}

// Whether the orbit's printed overlap, read as a number, is as much as was asked for.
spec fn shows_enough(request: Request, orbit: Orbit) -> Bool {
  least = request.min_overlap else return true
  overlaps.figure(orbit.strip_width - orbit.spacing).to_float() is some(shown) and shown >= least
}

spec fn is_wanted(request: Request, ceiling: F64, cycle: Cycle) -> Bool {
  is_in_range(request, ceiling, cycle)
    and shows_enough(request, plain_orbit(request, ceiling, cycle))
}

// Whether a fleet of this size has the cycle in its list, with full coverage.
spec fn is_full(request: Request, satellites: Satellites, ceiling: F64, cycle: Cycle) -> Bool {
  sized = Request { ..request, satellites }
  is_in_range(sized, ceiling, cycle)
    and listed_orbit(sized, ceiling, cycle) is some(orbit)
    and coverage.label(orbit.coverage) == "full"
}

// The cycle's orbit, if it shows the overlap. This is for claims about sizes that are never solved
// for. To a proof it's also none if solving would panic, and then there'd be no list to have it.
fn listed_orbit(request: Request, ceiling: F64, cycle: Cycle) -> Orbit? {
  claim (result is not none) == shows_enough(request, plain_orbit(request, ceiling, cycle))
  claim if result is some(orbit) { identical(orbit, plain_orbit(request, ceiling, cycle)) }

  orbit = solve(Search.up_to(request, ceiling), cycle)
  if has_overlap(request, orbit) { orbit } else { none }
}

// The band's bounds hold for the orbit, if its strips meet.
spec fn is_bounded(request: Request, band: Band, orbit: Orbit) -> Bool {
  if request.planet.radius <= 1e100 and orbit.strip_width >= orbit.spacing {
    orbit.strip_width <= band.half_width + band.half_width
      and 0.0 <= least_spacing(request, band) <= orbit.spacing <= 1e101
  } else {
    true
  }
}

spec fn meets(request: Request, orbit: Orbit) -> Bool {
  request.lowest <= orbit.altitude <= request.highest
    and Fleet.of(orbit.cycle, request.satellites).revisit <= request.max_days
    and (coverage.label(orbit.coverage) == "full") == (orbit.strip_width >= orbit.spacing)
    and coverage.is_share(orbit.coverage, orbit.strip_width, orbit.spacing)
}

// The strips of an orbit that's labeled full reach all the way round the planet, whatever spacing
// it carries, and with a shared track counted once. The prover only follows rounding on numbers of
// a middling size.
spec fn goes_round_if_full(request: Request, orbit: Orbit) -> Bool {
  planet = request.planet
  tracks = Fleet.of(orbit.cycle, request.satellites).tracks
  if coverage.label(orbit.coverage) == "full" and 1e-30 <= planet.radius <= 1e30 {
    orbit.strip_width * F64(tracks) >= 6.28318530717 * planet.radius
  } else {
    true
  }
}

// The altitude is where the planet's pace is the cycle's, and the tilt is that altitude's own.
spec fn is_solved(request: Request, ceiling: F64, orbit: Orbit) -> Bool {
  pace = F64(orbit.cycle.orbits) / F64(orbit.cycle.days)
  orbit.altitude <= ceiling
    and request.planet.passes_pace(pace, orbit.altitude, request.lowest, ceiling)
    and identical(orbit.tilt, request.planet.tilt(orbit.altitude))
}

// The cycle's pace has to be one that's flown between the lowest altitude and the ceiling.
fn solve(search: Search, cycle: Cycle) -> Orbit {
  require cycles.revisit(cycle.days, search.request.satellites) <= search.request.max_days
  claim result.cycle == cycle and meets(search.request, result)
  claim is_solved(search.request, search.ceiling, result)
    and goes_round_if_full(search.request, result)
  claim any band in search.bands { is_bounded(search.request, band, result) }

  request = search.request
  planet = request.planet
  altitude = planet.altitude_for(cycle.orbits_per_day(), request.lowest, search.ceiling)
  tilt = planet.tilt(altitude)
  band = bands.holding(search.bands, cycle)
  rated = rating.of(planet, request.camera, altitude, tilt, cycle.orbits_per_day(), band.half_width)
  half_width = rated.half_width
  proof doubles(half_width, band.half_width)
  tracks = Fleet.of(cycle, request.satellites).tracks
  spacing = planet.radius * tau / F64(tracks)
  proof tracks_go_round(planet.radius, tracks, half_width + half_width)
  proof fleets.has_at_most(cycle, request.satellites, request.max_days, band.pace)
  proof more_tracks_are_closer(
    planet.radius,
    tracks,
    fleets.most_tracks(band.pace, request.max_days, request.satellites),
  )

  Orbit {
    cycle,
    altitude,
    tilt,
    swath: rated.swath,
    strip_width: half_width + half_width,
    spacing,
    coverage: coverage.of(half_width, spacing),
  }
}

// Wider strips that are closer together meet too, and overlap by no less.
proof fn band_might_do(request: Request, band: Band, orbit: Orbit) {
  require is_bounded(request, band, orbit), orbit.strip_width >= orbit.spacing
  require request.planet.radius <= 1e100
  require request.min_overlap is none
    or request.min_overlap is some(least) and orbit.overlap() >= overlaps.needed_to_show(least)
  claim might_do(request, band)

  width = band.half_width + band.half_width
  prove orbit.strip_width - orbit.spacing <= width - orbit.spacing
  prove width - orbit.spacing <= width - least_spacing(request, band)
}

proof fn doubles(half: F64, most: F64) {
  claim if half <= most and half + half >= 0.0 { half + half <= most + most }

  if half <= most and half + half >= 0.0 { prove half + half <= half + most }
}

proof fn more_tracks_are_closer(radius: Positive, tracks: fleets.Tracks, most: F64) {
  require F64(tracks) <= most
  claim if radius <= 1e100 {
    0.0 <= radius * tau / most <= radius * tau / F64(tracks) <= 1e101
  }

  prove F64(tracks) >= 1.0

  if radius <= 1e100 {
    prove 0.0 <= radius * tau
    prove radius * tau <= 1e100 * tau
    prove radius * tau / F64(tracks) <= radius * tau / 1.0
  }
}

proof fn tracks_go_round(radius: F64, tracks: fleets.Tracks, width: F64) {
  claim if 1e-30 <= radius <= 1e30 and width >= radius * tau / F64(tracks) {
    width * F64(tracks) >= 6.28318530717 * radius
  }
}

// Coverage comes first. Then the lower orbit wins, since the same camera sees finer detail from it.
fn rank(edit orbits: List<Orbit>) {
  claim is_ranked(orbits)
  claim is_permutation(orbits, old orbits)

  orbits.sort_by(orbit => (-orbit.coverage, orbit.altitude))
}

spec fn is_ranked(orbits: [Orbit]) -> Bool {
  every later in 0..orbits.size {
    every earlier in 0..later { not beats(orbits[later], orbits[earlier]) }
  }
}

spec fn beats(one: Orbit, other: Orbit) -> Bool {
  one.coverage > other.coverage
    or (one.coverage == other.coverage and one.altitude < other.altitude)
}
