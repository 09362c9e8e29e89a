// The order in which a fleet photographs its strips.
//
// A fleet with T tracks and a revisit of V days crosses the equator in daylight on T evenly spaced
// tracks, each down the middle of one strip. They're numbered from the first one flown, in the
// direction that the track moves. The planet turns V/T of a day from one satellite's pass to the
// next one's, so that pass is V strips on.
import ./cycles
import ./fleets { Fleet }

// One daylight crossing of the equator, which the satellites make in turn. All three numbers count
// from 0.
pub data Pass { turn: Int, day: Int, strip: Int }

// Which one makes the pass, counting from 0. Each trails the one before by a turn, and is back at
// the equator after a whole orbit, in which they all have one.
pub fn Pass.satellite(self, fleet: Fleet) -> Int {
  claim 0 <= result < fleet.satellites and (@turn - result) % fleet.satellites == 0

  @turn.floor_mod(fleet.satellites)
}

// Lists the first round's passes in the order that they're flown.
pub fn passes(fleet: Fleet) -> List<Pass> {
  claim result.size == fleet.tracks
  claim every at, pass in result { is_flown(fleet, pass) and pass.turn == at }
  claim every pass in result { 0 <= pass.day < fleet.revisit }

  // Every track is visited, and none is visited twice.
  claim every strip in 0..fleet.tracks {
    any pass in result { pass.strip == strip }
  }

  claim result.all_distinct(pass => pass.strip)

  var flown = List<Pass>(), day = 0, strip = 0
  for turn in 0..fleet.tracks {
    invariant flown.size == turn
    invariant 0 <= strip < fleet.tracks and day * fleet.tracks + strip == turn * fleet.revisit
    invariant every at, pass in flown { is_flown(fleet, pass) and pass.turn == at }
    invariant every at, pass in flown { pass.day * fleet.tracks + pass.strip == at * fleet.revisit }

    flown.push(Pass { turn, day, strip })

    day += (strip + fleet.revisit) / fleet.tracks
    strip = (strip + fleet.revisit) % fleet.tracks
  }

  prove every later in 0..flown.size {
    every earlier in 0..later { flown[earlier].strip != flown[later].strip }
  } by {
    cycles.no_early_return(
      fleet.tracks,
      fleet.revisit,
      later - earlier,
      flown[later].day - flown[earlier].day,
    )
  }

  proof pigeonhole_in_range(flown, pass => pass.strip, 0, fleet.tracks)

  flown
}

// A satellite is really there. By this turn, they've flown `turn / satellites` orbits of their own
// cycle, and the planet has turned through `day + strip / tracks` days.
pub spec fn is_flown(fleet: Fleet, pass: Pass) -> Bool {
  0 <= pass.strip < fleet.tracks
    and (pass.day * fleet.tracks + pass.strip) * fleet.satellites * fleet.cycle.orbits
      == pass.turn * fleet.cycle.days * fleet.tracks
}

// Lists the same passes as they lie side by side along the equator.
pub fn side_by_side(fleet: Fleet) -> List<Pass> {
  claim result.size == fleet.tracks
  claim every strip, pass in result { pass.strip == strip and is_flown(fleet, pass) }
  claim every pass in result { 0 <= pass.turn < fleet.tracks }

  flown = passes(fleet)
  var neighbors = copy flown
  for at, pass in flown {
    invariant every done in flown[..at] { neighbors[done.strip] == done }

    neighbors[pass.strip] = pass
  }

  neighbors
}

// A round later, a strip is flown again by the satellite that's `handover` places behind.
pub proof fn is_handed_on(fleet: Fleet, pass: Pass, next: Pass) {
  require is_flown(fleet, pass)
  require next.turn == pass.turn + fleet.tracks,
    next.day == pass.day + fleet.revisit,
    next.strip == pass.strip
  claim is_flown(fleet, next)
  claim next.satellite(fleet) == (pass.satellite(fleet) + fleet.handover()) % fleet.satellites
}
