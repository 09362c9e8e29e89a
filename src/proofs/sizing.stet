// Why a size that the bands rule out has no orbit that will do.
part of sizing

// `Search.of` refuses a radius above `max_magnitude`, and an equator is under ten radii long. The
// proofs need this only to know that a spacing is finite, so that an overlap can't be NaN.
const max_spacing = 10.0 * max_magnitude

// The band's bounds hold for the orbit, if its strips meet.
spec fn is_bounded(request: Request, band: Band, orbit: Orbit) -> Bool {
  if request.planet.radius <= max_magnitude and orbit.strip_width >= orbit.spacing {
    orbit.strip_width <= band.half_width + band.half_width
      and 0.0 <= least_spacing(request, band) <= orbit.spacing <= max_spacing
  } else {
    true
  }
}

// Each orbit is within the bounds of the band that it's flown in.
proof fn orbit_is_bounded(request: Request, band: Band, orbit: Orbit) {
  require design.is_in_band(request, band, orbit)
  require cycles.revisit(orbit.cycle.days, request.satellites) <= request.max_days
  claim is_bounded(request, band, orbit)

  fleets.tracks_never_exceed_most(orbit.cycle, request.satellites, request.max_days, band.pace)
  more_tracks_are_closer(
    request.planet.radius,
    Fleet.of(orbit.cycle, request.satellites).tracks,
    fleets.most_tracks(band.pace, request.max_days, request.satellites),
  )
}

// Wider strips that are closer together meet too, and overlap by no less.
proof fn band_might_do(request: Request, band: Band, orbit: Orbit) {
  require is_bounded(request, band, orbit), orbit.strip_width >= orbit.spacing
  require request.planet.radius <= max_magnitude
  require request.min_overlap is none
    or request.min_overlap is some(least) and orbit.overlap() >= overlaps.needed_to_show(least)
  claim might_do(request, band)

  width = band.half_width + band.half_width
  prove orbit.strip_width - orbit.spacing <= width - orbit.spacing
  prove width - orbit.spacing <= width - least_spacing(request, band)
}

proof fn more_tracks_are_closer(radius: Positive, tracks: fleets.Tracks, most: F64) {
  require F64(tracks) <= most
  claim if radius <= max_magnitude {
    0.0 <= radius * tau / most <= radius * tau / F64(tracks) <= max_spacing
  }

  prove F64(tracks) >= 1.0

  if radius <= max_magnitude {
    prove 0.0 <= radius * tau
    prove radius * tau <= max_magnitude * tau
    prove radius * tau / F64(tracks) <= radius * tau / 1.0
  }
}
