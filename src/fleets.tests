import ./helpers { fleet_of }

test "a pair flies twice the tracks of 72/5, but shares those of 143/10" {
  apart = fleet_of(72, 5, 2)
  expect (apart.tracks, apart.revisit, apart.handover()) == (144, 5, 0)

  sharing = fleet_of(143, 10, 2)
  expect (sharing.tracks, sharing.revisit, sharing.handover()) == (143, 5, 1)
}

test "the largest fleet's tracks can be counted" {
  expect fleet_of(max_count, 1, 1000).tracks == 1000 * max_count
  expect fleet_of(1, max_count, 1000).revisit == max_count / 8
}

type Orbits = Int where 1 <= it <= 40
type Days = Int where 1 <= it <= 24
type Few = Int where 1 <= it <= 24

test "the tracks, revisit and handover are those seen by watching every satellite" (
  orbits: Orbits,
  days: Days,
  satellites: Few,
) {
  flown = Fleet.of(Cycle.of(orbits, days) else return, satellites)

  // Time is in ticks, so that every crossing is on one. The time of day gives the place.
  day = orbits * satellites
  orbit = days * satellites
  var visits = Map<Int, List<(Int, Int)>>()
  for number in 0..2 * orbits {
    for satellite in 0..satellites {
      time = number * orbit + satellite * orbit / satellites
      visits.get_or_insert(time % day, []).push((time, satellite))
    }
  }

  expect visits.size == flown.tracks
  for _, track in visits {
    for at in 1..track.size {
      (time, satellite) = track[at - 1]
      expect track[at] == (time + flown.revisit * day, (satellite + flown.handover()) % satellites)
    }
  }
}
