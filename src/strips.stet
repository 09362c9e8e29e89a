// The order in which a fleet photographs its strips.
//
// A fleet with T tracks and a revisit of V days crosses the equator in daylight on T evenly spaced
// tracks, each down the middle of one strip. They're numbered from the first one flown, in the
// direction that the track moves. The planet turns V/T of a day from one satellite's pass to the
// next one's, so that pass is V strips on.
import ./cycles
import ./fleets { Fleet }

// One daylight crossing of the equator, on this orbit of this satellite. All four numbers count
// from 0.
pub data Pass { orbit: Int, satellite: Int, day: Int, strip: Int }

// Lists the first round's passes in the order that they're flown.
pub fn passes(fleet: Fleet) -> List<Pass> {
  claim result.size == fleet.tracks
  claim every at, pass in result { is_flown(fleet, pass) and turn(fleet, pass) == at }
  claim every pass in result { 0 <= pass.day < fleet.revisit }

  // Every track is visited, and none is visited twice.
  claim every strip in 0..fleet.tracks {
    any pass in result { pass.strip == strip }
  }

  claim result.all_distinct(pass => pass.strip)

  var flown = List<Pass>(), day = 0, strip = 0
  for number in 0..fleet.tracks {
    invariant flown.size == number
    invariant 0 <= strip < fleet.tracks and day * fleet.tracks + strip == number * fleet.revisit
    invariant every at, pass in flown { is_flown(fleet, pass) and turn(fleet, pass) == at }
    invariant every at, pass in flown { pass.day * fleet.tracks + pass.strip == at * fleet.revisit }

    flown.push(Pass {
      orbit: number / fleet.satellites,
      satellite: number % fleet.satellites,
      day,
      strip,
    })

    day += (strip + fleet.revisit) / fleet.tracks
    strip = (strip + fleet.revisit) % fleet.tracks
  }

  prove every later in 0..flown.size {
    every earlier in 0..later { flown[earlier].strip != flown[later].strip }
  } by {
    cycles.no_early_return(
      fleet.tracks,
      fleet.revisit,
      later - earlier,
      flown[later].day - flown[earlier].day,
    )
  }

  proof pigeonhole_in_range(flown, pass => pass.strip, 0, fleet.tracks)

  flown
}

// How many passes come before this one. The satellites cross the equator in turn.
pub spec fn turn(fleet: Fleet, pass: Pass) -> Int { pass.orbit * fleet.satellites + pass.satellite }

// The satellite is really there. It crosses after `orbit + satellite / satellites` orbits of its
// own cycle, and by then the planet has turned through `day + strip / tracks` days.
pub spec fn is_flown(fleet: Fleet, pass: Pass) -> Bool {
  0 <= pass.strip < fleet.tracks
    and 0 <= pass.satellite < fleet.satellites
    and (pass.day * fleet.tracks + pass.strip) * fleet.satellites * fleet.cycle.orbits
      == turn(fleet, pass) * fleet.cycle.days * fleet.tracks
}

// Lists the same passes as they lie side by side along the equator.
pub fn side_by_side(fleet: Fleet) -> List<Pass> {
  claim result.size == fleet.tracks
  claim every strip, pass in result { pass.strip == strip and is_flown(fleet, pass) }
  claim every pass in result { 0 <= turn(fleet, pass) < fleet.tracks }

  flown = passes(fleet)
  var neighbors = copy flown
  for at, pass in flown {
    invariant every done in flown[..at] { neighbors[done.strip] == done }

    neighbors[pass.strip] = pass
  }

  neighbors
}
