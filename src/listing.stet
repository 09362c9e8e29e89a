// Turns an analyst's request into the ranked list of the orbits that meet it.
import ./cycles { Cycle }
import ./design {
  Orbit, goes_round_if_full, has_overlap, is_solved, meets, plain_orbit, shows_enough, solve,
}
import ./searches { Refusal, Request, Search, is_in_range, is_searchable }

// Lists every orbit that meets the request, best first.
pub fn ranked_orbits(request: Request) -> List<Orbit> {
  claim if succeeds { result.all_distinct(orbit => orbit.cycle) }
  claim if succeeds {
    every orbit in result { meets(request, orbit) }
  }

  claim if succeeds {
    every orbit in result { goes_round_if_full(request, orbit) }
  }

  claim if succeeds {
    every orbit in result { shows_enough(request, orbit) }
  }

  claim if succeeds { result.size > 0 and is_ranked(result) }

  // A cycle whose pace is between those at the two ends of the range is never missed or refused,
  // unless it shows too little overlap, and no other is listed.
  spec top = request.planet.ceiling(request.lowest, request.highest)
  claim if succeeds { top is some(altitude) and is_searchable(request, altitude) }
  claim if top is some(altitude) and is_searchable(request, altitude) {
    every cycle: Cycle {
      is_wanted(request, altitude, cycle)
        == (succeeds and any orbit in result { orbit.cycle == cycle })
    }
  }

  claim if succeeds and top is some(altitude) {
    every orbit in result { is_solved(request, altitude, orbit) }
  }

  // Each has the figures that `sizing.fewest_satellites` goes by, whatever overlap is asked for.
  claim if succeeds and top is some(altitude) {
    every orbit in result {
      identical(orbit, plain_orbit(request, altitude, orbit.cycle))
    }
  }

  // Each refusal gives a true reason.
  claim (fails :no_days) == not request.planet.has_days()
  claim if fails :cannot_follow_sun { not request.planet.can_follow_sun(request.lowest) }
  claim if fails :too_extreme {
    not request.planet.is_computable(request.lowest)
      or (top is some(altitude) and not is_searchable(request, altitude))
  }

  claim if fails :no_cycle {
    top is some(altitude) and every cycle: Cycle { not is_in_range(request, altitude, cycle) }
  }

  claim if fails :no_overlap {
    top is some(altitude)
      and (any cycle: Cycle { is_in_range(request, altitude, cycle) })
      and every cycle: Cycle { not is_wanted(request, altitude, cycle) }
  }

  search = Search.of(request)
  spec ceiling = search.ceiling
  var orbits = search.candidates().map(cycle => solve(search, cycle))
  prove every orbit in orbits { identical(orbit, plain_orbit(request, ceiling, orbit.cycle)) }
  prove every cycle: Cycle {
    is_in_range(request, ceiling, cycle) == any orbit in orbits { orbit.cycle == cycle }
  }

  if orbits.is_empty() { fail Refusal.no_cycle }
  keep_overlapping(request, edit orbits)
  prove every orbit in orbits { identical(orbit, plain_orbit(request, ceiling, orbit.cycle)) }
  prove every cycle: Cycle {
    is_wanted(request, ceiling, cycle) == any orbit in orbits { orbit.cycle == cycle }
  }

  if orbits.is_empty() { fail Refusal.no_overlap }
  rank(edit orbits)
  orbits
}

fn keep_overlapping(request: Request, edit orbits: List<Orbit>) {
  claim every orbit in orbits {
    shows_enough(request, orbit) and any before in old orbits { identical(before, orbit) }
  }

  claim every before in old orbits {
    if shows_enough(request, before) {
      any orbit in orbits { identical(before, orbit) }
    }
  }

  claim if (old orbits).all_distinct(orbit => orbit.cycle) {
    orbits.all_distinct(orbit => orbit.cycle)
  }

  orbits.retain(orbit => has_overlap(request, orbit))
}

// Coverage comes first. Then the lower orbit wins, since the same camera sees finer detail from it.
fn rank(edit orbits: List<Orbit>) {
  claim is_ranked(orbits)
  claim is_permutation(orbits, old orbits)

  orbits.sort_by(orbit => (-orbit.coverage, orbit.altitude))
}

// The rest of this file is for the claims, and never runs.

spec fn is_wanted(request: Request, ceiling: F64, cycle: Cycle) -> Bool {
  is_in_range(request, ceiling, cycle)
    and shows_enough(request, plain_orbit(request, ceiling, cycle))
}

spec fn is_ranked(orbits: [Orbit]) -> Bool {
  every later in 0..orbits.size {
    every earlier in 0..later { not beats(orbits[later], orbits[earlier]) }
  }
}

spec fn beats(one: Orbit, other: Orbit) -> Bool {
  one.coverage > other.coverage
    or (one.coverage == other.coverage and one.altitude < other.altitude)
}
