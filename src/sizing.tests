import math { pi }
import ./helpers { FewDays, Kilometers, camera_of }
import ./listing { ranked_orbits }
import ./planets { earth }
import ./worlds { World, landsat }

fn has_full_orbit(request: Request) -> Bool {
  listed = ranked_orbits(request) catch e {
    expect e is :no_cycle | :no_overlap
    []
  }

  listed.any(orbit => coverage.label(orbit.coverage) == "full")
}

test "the fewest is found even if the largest fleet allowed has no full orbit" {
  request = Request { ..landsat, lowest: 505.0, highest: 510.0, camera: :swath(300.0), max_days: 1 }
  expect not has_full_orbit(Request { ..request, satellites: 16 })
  expect fewest_satellites(Request { ..request, satellites: 16 }) == 11
}

type Depth = Int where 0 <= it <= 200
type Width = Int where 20 <= it <= 1500
type Most = Int where 1 <= it <= 20
type SignedPercent = Int where -100 <= it <= 100

test "the fewest is the first size whose list has an orbit that's labeled full" (
  lowest: Kilometers,
  depth: Depth,
  width: Width,
  max_days: FewDays,
  most: Most,
  overlap: SignedPercent,
) {
  request = Request {
    planet: earth,
    lowest: F64(lowest),
    highest: F64(lowest + depth),
    camera: :swath(F64(width)),
    max_days,
    satellites: most,
    min_overlap: each(none, F64(width * overlap) / 100.0),
  }

  if not earth.can_follow_sun(request.lowest) {
    expect fewest_satellites(request) fails :cannot_follow_sun
    return
  }

  sizes = List.filled_by(most, index => index + 1)
  first = sizes.find_where(satellites => has_full_orbit(Request { ..request, satellites }))
  expect fewest_satellites(request) == first.map(index => index + 1)
}

type Thousandths = Int where 1 <= it <= 1000

// That's where a bound that was a little too tight would pass over the fewest.
test "a size is found on any planet, though its best orbit only just shows the overlap" (
  world: World,
  width: Thousandths,
  is_angle: Bool,
  satellites: Most,
) {
  most = if is_angle { 1.0 } else { 1.0 / pi }  // A swath goes up to one radius.
  camera = camera_of(world.planet(), most * F64(width) / 1000.0, is_angle)
  request = Request { ..world.all_altitudes(camera, 1), satellites }
  best = ranked_orbits(request).max_by(orbit => orbit.overlap()) else panic("it has orbits")
  asked = Request { ..request, min_overlap: overlaps.figure(best.overlap()).to_float() }
  sizes = List.filled_by(satellites, index => index + 1)
  first = sizes.find_where(size => has_full_orbit(Request { ..asked, satellites: size }))
  expect fewest_satellites(asked) == first.map(index => index + 1)
}

// A pair on 57/4 has 12.4 km to spare. A lone satellite on 43/3 leaves gaps.
test "the fewest has the overlap, and full coverage even if the overlap allows gaps" {
  request = Request {
    planet: earth,
    lowest: 750.0,
    highest: 820.0,
    camera: :swath(700.0),
    max_days: 2,
    satellites: 10,
  }

  expect fewest_satellites(Request { ..request, min_overlap: 12.4 }) == 2
  expect fewest_satellites(Request { ..request, min_overlap: 12.41 }) == 4
  expect fewest_satellites(Request { ..request, min_overlap: 720.0 }) is none

  lenient = Request { ..request, max_days: 3, min_overlap: -1000.0 }
  expect ranked_orbits(Request { ..lenient, satellites: 1 }).size == 1
  expect fewest_satellites(lenient) == 2
}
