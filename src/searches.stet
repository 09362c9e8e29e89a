// An analyst's request, and the altitudes and cycles that have to be searched to answer it.
import ./bands { Band }
import ./cameras { Camera }
import ./cycles { Count, Cycle, Paces, Satellites }
import ./planets { Planet, Positive }

pub data Request {
  planet: Planet,
  lowest: Positive,   // altitude, in km
  highest: Positive,  // the same
  camera: Camera,
  max_days: Count,  // between the passes over one track
  satellites: Satellites = 1,
  min_overlap: F64? = none,  // in km, as the table shows it
} where lowest <= highest

pub table Refusal   | message: Str {
  no_days           | "this planet keeps one face to the Sun, so it has no days to count"
  cannot_follow_sun | "the bulge is too weak at these altitudes to hold a local time at any tilt"
  no_cycle          | "no cycle that short repeats at these altitudes. Allow more days, or a wider range"
  no_overlap        | "no orbit gives that overlap"
  too_extreme       | "these numbers are too extreme to compute with. Check their units"
}

// A request, with what's worked out once for all of its orbits.
pub type Search {
  pub readonly request: Request,
  pub readonly ceiling: F64,       // the highest altitude to search
  pub readonly bands: List<Band>,  // from there down to the lowest
}
  claim @request.lowest <= @ceiling <= @request.highest
  claim identical(@bands, bands_up_to(@request, @ceiling))

// Fails if the request can't be searched at all.
pub fn Search.of(request: Request) -> Search {
  planet = request.planet
  if not planet.has_days() { fail Refusal.no_days }
  if not planet.is_computable(request.lowest) { fail Refusal.too_extreme }
  ceiling = planet.ceiling(request.lowest, request.highest) else fail Refusal.cannot_follow_sun
  paces = paces_up_to(request, ceiling)
  if not paces.is_countable(request.max_days, request.satellites) { fail Refusal.too_extreme }
  Search.up_to(request, ceiling)
}

pub fn Search.up_to(request: Request, ceiling: F64) -> Search {
  require request.lowest <= ceiling <= request.highest

  Search { request, ceiling, bands: bands_up_to(request, ceiling) }
}

// The ceiling and the bands are the same for a fleet of any size.
pub fn Search.with_satellites(self, satellites: Satellites) -> Search {
  Search { ..self, request: Request { ..@request, satellites } }
}

pub fn Search.candidates(self) -> List<Cycle> {
  claim result.all_distinct(cycle => cycle)
  claim every cycle in result { is_in_range(@request, @ceiling, cycle) }
  claim every cycle: Cycle {
    if is_in_range(@request, @ceiling, cycle) { result.has(cycle) }
  }

  cycles.candidates(paces_up_to(@request, @ceiling), @request.max_days, @request.satellites)
}

fn paces_up_to(request: Request, ceiling: F64) -> Paces {
  Paces { slowest: request.planet.pace(ceiling), fastest: request.planet.pace(request.lowest) }
}

fn bands_up_to(request: Request, ceiling: F64) -> List<Band> {
  bands.of(request.planet, request.camera, request.lowest, ceiling)
}

// The rest of this file is for the claims, and never runs.

// Whether the planet has days, and the numbers up to the ceiling aren't too extreme.
pub spec fn is_searchable(request: Request, ceiling: F64) -> Bool {
  planet = request.planet
  planet.has_days()
    and planet.is_computable(request.lowest)
    and cycles.is_count_sized(planet.pace(request.lowest), request.max_days, request.satellites)
    and cycles.is_count_sized(planet.pace(ceiling), request.max_days, request.satellites)
}

// It asks the planet itself, so that it shares no slip with `paces_up_to`.
pub spec fn is_in_range(request: Request, ceiling: F64, cycle: Cycle) -> Bool {
  days = F64(cycle.days)
  cycles.revisit(cycle.days, request.satellites) <= request.max_days
    and request.planet.pace(ceiling) * days <= F64(cycle.orbits)
    and F64(cycle.orbits) <= request.planet.pace(request.lowest) * days
}
