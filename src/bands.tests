import ./helpers { Percent, camera_of }
import ./listing
import ./searches { Request, Search }
import ./worlds { Planted, World }

// A strip that had been cut down to its band's bound would be just as wide as that.
fn expect_within_bounds(request: Request) {
  bands = Search.of(request).bands
  expect bands.all(band => band.half_width >= 0.0)
  for orbit in listing.ranked_orbits(request) {
    bound = 2.0 * holding(bands, orbit.cycle).half_width
    expect orbit.strip_width < bound or bound == 0.0 and orbit.swath == 0.0
  }
}

// The square makes narrow cameras as likely as wide ones.
fn camera_for(planet: Planet, width: Percent, is_angle: Bool) -> Camera {
  camera_of(planet, (F64(width) / 100.0).powi(2), is_angle)
}

// Each has a few thousand orbits, so that some are near the ends of their bands.
test "a band's bound never lowers a rating" (world: World, width: Percent, is_angle: Bool) {
  camera = camera_for(world.planet(), width, is_angle)
  max_days = if world is :sluggard { 10 } else { 30 }
  expect_within_bounds(world.all_altitudes(camera, max_days))
}

test "a band's bound never lowers a rating on a made-up planet, or at the top of the range" (
  planted: Planted,
  width: Percent,
  is_angle: Bool,
) {
  if planted.is_too_extreme() { return }
  request = planted.request(camera_for(planted.planet(), width, is_angle))
  expect_within_bounds(request)
  expect_within_bounds(Request { ..request, highest: planted.altitude() * 1.000001 })
}
