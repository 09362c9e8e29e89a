// The order in which a cycle photographs its strips.
//
// A cycle of N orbits in D days crosses the equator in daylight on N evenly spaced tracks, each
// down the middle of one strip. They're numbered from the first one flown, in the direction that
// the track moves. The planet turns D/N of a day in one orbit, so the next pass is D strips on.
import ./cycles { Cycle }

// One daylight crossing of the equator. All three numbers count from 0.
pub data Pass { orbit: Int, day: Int, strip: Int }

// Lists the cycle's passes in the order that they're flown.
pub fn passes(cycle: Cycle) -> List<Pass> {
  claim result.size == cycle.orbits
  claim every orbit, pass in result { is_flown(cycle, pass) and pass.orbit == orbit }

  // Every track is visited, and none is visited twice.
  claim every strip in 0..cycle.orbits {
    any pass in result { pass.strip == strip }
  }

  claim result.all_distinct(pass => pass.strip)

  var flown = List<Pass>(), day = 0, strip = 0
  for orbit in 0..cycle.orbits {
    invariant flown.size == orbit
    invariant 0 <= strip < cycle.orbits and day * cycle.orbits + strip == orbit * cycle.days
    invariant every at, pass in flown { is_flown(cycle, pass) and pass.orbit == at }

    flown.push(Pass { orbit, day, strip })
    day += (strip + cycle.days) / cycle.orbits
    strip = (strip + cycle.days) % cycle.orbits
  }

  prove every later in 0..flown.size {
    every earlier in 0..later { flown[earlier].strip != flown[later].strip }
  } by {
    cycles.no_early_return(
      cycle.orbits,
      cycle.days,
      later - earlier,
      flown[later].day - flown[earlier].day,
    )
  }

  proof pigeonhole_in_range(flown, pass => pass.strip, 0, cycle.orbits)

  flown
}

// By this pass's orbit, the planet has turned through its whole days and its strips.
pub spec fn is_flown(cycle: Cycle, pass: Pass) -> Bool {
  0 <= pass.strip < cycle.orbits and pass.day * cycle.orbits + pass.strip == pass.orbit * cycle.days
}

// Lists the same passes as they lie side by side along the equator.
pub fn side_by_side(cycle: Cycle) -> List<Pass> {
  claim result.size == cycle.orbits
  claim every strip, pass in result { pass.strip == strip and is_flown(cycle, pass) }
  claim every pass in result { 0 <= pass.orbit < cycle.orbits }

  flown = passes(cycle)
  var neighbors = copy flown
  for at, pass in flown {
    invariant every done in flown[..at] { neighbors[done.strip] == done }

    neighbors[pass.strip] = pass
  }

  neighbors
}
