// Finds the smallest fleet that has full coverage, and any overlap that's asked for.
import math { tau }
import ./bands { Band }
import ./coverage
import ./cycles { Cycle, Satellites }
import ./design { Orbit, has_overlap, plain_orbit, shows_enough, solve }
import ./fleets { Fleet }
import ./overlaps
import ./planets { Positive, max_magnitude }
import ./searches { Request, Search, is_in_range, is_searchable }

part proofs/sizing

// Finds the smallest fleet, up to the request's own, that has full coverage on some orbit that
// would be listed. It goes through every size, since a larger fleet may share more tracks and
// cover less.
pub fn fewest_satellites(request: Request) -> Satellites? {
  spec top = request.planet.ceiling(request.lowest, request.highest)
  claim succeeds == (top is some(altitude) and is_searchable(request, altitude))
  claim never fails :no_cycle
  claim never fails :no_overlap
  claim if succeeds and result is some(fewest) and top is some(altitude) {
    fewest <= request.satellites and any cycle: Cycle { is_full(request, fewest, altitude, cycle) }
  }

  claim if succeeds and top is some(altitude) {
    every size in 1..(result else request.satellites + 1) {
      every cycle: Cycle { not is_full(request, size, altitude, cycle) }
    }
  }

  // What's countable for the largest fleet is countable for them all.
  search = Search.of(request)
  spec ceiling = search.ceiling
  for satellites in 1..request.satellites + 1 {
    // Every smaller size has been ruled out.
    invariant every size in 1..satellites {
      every cycle: Cycle { not is_full(request, size, ceiling, cycle) }
    }

    if has_orbit_that_will_do(search.with_satellites(satellites)) { return satellites }
  }

  none
}

fn has_orbit_that_will_do(search: Search) -> Bool {
  proved require search.request.planet.radius <= max_magnitude
  claim result == any cycle: Cycle {
    is_full(search.request, search.request.satellites, search.ceiling, cycle)
  }

  request = search.request
  spec ceiling = search.ceiling
  if not search.bands.any(band => might_do(request, band)) {
    // An orbit that would do is within some band's bounds, and then that band might do.
    prove every cycle: Cycle { not is_full(request, request.satellites, ceiling, cycle) } by {
      if is_full(request, request.satellites, ceiling, cycle)
          and orbit_for_claims(request, ceiling, cycle) is some(orbit) {
        prove every band in search.bands { not design.is_in_band(request, band, orbit) } by {
          if design.is_in_band(request, band, orbit) {
            orbit_is_bounded(request, band, orbit)
            band_might_do(request, band, orbit)
          }
        }
      }
    }

    return false
  }

  search.candidates().any(cycle => will_do(request, solve(search, cycle)))
}

// The overlap alone isn't enough, since one of 0 or less lets in orbits with gaps.
fn will_do(request: Request, orbit: Orbit) -> Bool {
  orbit.coverage == coverage.whole and has_overlap(request, orbit)
}

// Whether the band's widest strips would do, on the most tracks that the fleet could fly there.
fn might_do(request: Request, band: Band) -> Bool {
  width = band.half_width + band.half_width
  spacing = least_spacing(request, band)
  if not (width >= spacing) { return false }
  least = request.min_overlap else return true
  width - spacing >= overlaps.needed_to_show(least)
}

fn least_spacing(request: Request, band: Band) -> F64 {
  request.planet.radius * tau / fleets.most_tracks(band.pace, request.max_days, request.satellites)
}

// The rest of this file is for the claims, and never runs.

// Whether a fleet of this size has the cycle in its list, with full coverage.
spec fn is_full(request: Request, satellites: Satellites, ceiling: F64, cycle: Cycle) -> Bool {
  sized = Request { ..request, satellites }
  is_in_range(sized, ceiling, cycle)
    and orbit_for_claims(sized, ceiling, cycle) is some(orbit)
    and coverage.label(orbit.coverage) == "full"
}

// The cycle's orbit, if it shows the overlap. It isn't a `spec fn`, because `is_full` also speaks
// of sizes that are never solved for. To a proof, an ordinary function's result is none if solving
// would panic, and then there'd be no list to have that orbit.
fn orbit_for_claims(request: Request, ceiling: F64, cycle: Cycle) -> Orbit? {
  claim (result is not none) == shows_enough(request, plain_orbit(request, ceiling, cycle))
  claim if result is some(orbit) { identical(orbit, plain_orbit(request, ceiling, cycle)) }

  orbit = solve(Search.up_to(request, ceiling), cycle)
  if has_overlap(request, orbit) { orbit } else { none }
}
