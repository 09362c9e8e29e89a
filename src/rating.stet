// Rates a strip: how much of the equator one pass is sure to take in. The "full" label rests on
// this, so it may be too little but never too much. NOTES.md gives the rule, and flight.tests flies
// it.
//
// The camera's line of pixels is square to the orbit's plane. Steering it to follow the ground
// track would take in slightly more, so a camera that does is never overrated.
import math { pi }
import ./cameras { Camera }
import ./planets { Planet }

// These are the margins in NOTES.md, where they multiply B or its square. Here they multiply
// `Planet.bulge_effect`, which is 1.5 B.
const tilt_margin = 7.5 / 1.5
const j2_share_margin = 12.0 / 1.5
const ground_margin = 4.5 / (1.5 * 1.5)

// Both are in km.
pub data Rating {
  swath: F64,       // the picture's width on the ground, at the equator
  half_width: F64,  // what a pass is sure to take in along the equator, on each side of its track
}

// Rates a pass at this altitude, which has this tilt and this many orbits in a day.
//
// `bound` is the most that bands.stet says the half width can be. It's never the smaller, but that
// takes trigonometry, so it's only tested. Capping the rating by it is what proves that a fleet
// which the bands rule out has no orbit that will do.
pub fn of(
  planet: Planet,
  camera: Camera,
  altitude: F64,
  tilt: F64,
  pace: F64,
  bound: F64,
) -> Rating {
  height = least_height(planet, camera, altitude, tilt)
  reach = camera.reach(planet.radius, height)
  sunken_reach = camera.reach(planet.radius, max(height - sag(planet, altitude), 0.0))

  // The pass is rated twice. The room that the first rating leaves for the planet's finer shape
  // makes up for the sag, on all but the lowest of flat orbits. So the two aren't added.
  span = min(
    sure_span(planet, altitude, pace, reach, tilt_allowance(planet, altitude)),
    sure_span(planet, altitude, pace, sunken_reach, j2_allowance(planet, altitude)),
  )

  Rating { swath: 2.0 * planet.radius * reach, half_width: min(planet.radius * span / 2.0, bound) }
}

// The craft sinks as it leaves the equator, so its last picture of that is the narrowest.
fn least_height(planet: Planet, camera: Camera, altitude: F64, tilt: F64) -> F64 {
  at_crossing = camera.reach(planet.radius, planet.height(altitude, 0.0))
  planet.height(altitude, last_latitude(at_crossing, tilt))
}

// The highest latitude from which a picture still takes in some of the equator.
pub fn last_latitude(reach: F64, tilt: F64) -> F64 {
  min(reach.tan() * tilt.cos().abs(), tilt.sin()).asin()
}

// How far below its least height the higher terms in J2 may take the craft. They only lift a steep
// orbit.
fn sag(planet: Planet, altitude: F64) -> F64 {
  radius = planet.radius
  size = planet.j2 * planet.j2 * radius * (radius / (radius + altitude)).powi(3)
  size * max(6.0 * planet.tilt_cosine(altitude).powi(2) - 1.0, 0.0)
}

// To really hold its local time, the orbit may have to be nearer to polar, as if its plane drifted
// faster by up to this share. Part of that is `j2_allowance`. The rest is for the planet's finer
// shape, which does about as much on Earth. That moves a nearly flat orbit by degrees, and a steep
// one by next to nothing.
pub fn tilt_allowance(planet: Planet, altitude: F64) -> F64 {
  cosine = planet.tilt_cosine(altitude)
  tilt_margin * planet.bulge_effect(altitude) * cosine * cosine
}

// The part that's for the higher terms in J2, which `Planet.tilt` leaves out. Those in J2 squared
// take half, and the largest bulges need nearly all of it.
fn j2_allowance(planet: Planet, altitude: F64) -> F64 {
  share = min(0.5 + j2_share_margin * planet.bulge_effect(altitude), 1.0)
  tilt_allowance(planet, altitude) * share
}

// The longitude that a pass takes in, whatever tilt the orbit needs within the allowance.
fn sure_span(planet: Planet, altitude: F64, pace: F64, reach: F64, allowance: F64) -> F64 {
  turns = ground_turn_range(planet, altitude, pace, allowance)
  least_span(reach, steepest_tilt(planet, altitude, allowance), turns)
}

pub fn steepest_tilt(planet: Planet, altitude: F64, allowance: F64) -> F64 {
  (planet.tilt_cosine(altitude) / (1.0 + allowance)).acos()
}

// The least and the most that the ground's turn may count for in a pass at the steepest tilt.
//
// If the planet spins backward, its ground follows the pass and may cancel nearly all of its width.
// A flatter pass lasts longer, by up to the tilt's allowance, which is as if the ground turned
// faster. The terms in J2 squared change its length too, by up to 1.6 times the bulge's effect
// squared. On any other planet, a longer pass only takes in more.
fn ground_turn_range(planet: Planet, altitude: F64, pace: F64, allowance: F64) -> (F64, F64) {
  turn = planet.ground_turn(pace)
  if planet.rotation_hours > 0.0 { return (turn, turn) }
  slip = ground_margin * planet.bulge_effect(altitude).powi(2)
  (turn * (1.0 - slip), turn * (1.0 + allowance + slip))
}

// The longitude that one pass takes in along the equator. A slanted pass takes in more than its
// own width, and the ground moves between the moments when its two edges cross. `ground_turn` is
// how many turns the planet makes eastward under the orbit's plane in one orbit.
pub fn equator_span(reach: F64, tilt: F64, ground_turn: F64) -> F64 {
  least_span(reach, tilt, (ground_turn, ground_turn))
}

// The longitude that a pass takes in at least, if the ground's turn is anywhere between these two.
fn least_span(reach: F64, tilt: F64, ground_turns: (F64, F64)) -> F64 {
  // `aside` is an edge's longitude from the crossing as it meets the equator, and `along` is how
  // far round the orbit that happens. If the orbit is so flat that the equator never leaves the
  // picture, only the half in daylight counts.
  (aside, along) = if reach.sin() >= tilt.sin() {
    (pi / 2.0, (pi / 2.0).copysign(tilt.cos()))
  } else {
    sine = reach.sin() / tilt.sin()
    (sine.asin(), (sine * tilt.cos()).atan2((1.0 - sine * sine).sqrt()))
  }

  // The pictures may get ahead of the crossing and then fall behind it. One of those distances
  // grows with the ground's turn as the other shrinks, so the span may be least between the two
  // turns. Each distance is least at one of them.
  (one, other) = ground_turns
  ahead = min(
    max(aside - one * along, doubled_back(aside, tilt.cos(), one)),
    max(aside - other * along, doubled_back(aside, tilt.cos(), other)),
  )
  behind = min(one * along, other * along) - aside
  2.0 * max(ahead, behind)
}

// The place where the line of pixels meets the equator slows down as the pass goes on. If the
// ground moves the same way and overtakes it, the farthest longitude is seen before the edge gets
// there. Returns that longitude, or 0 if it doesn't happen within `aside` of the crossing.
fn doubled_back(aside: F64, cosine: F64, ground_turn: F64) -> F64 {
  // The place starts at 1 / `cosine` times the orbit's rate, and slows to `cosine` times it.
  ratio = ground_turn * cosine
  if not (cosine * cosine < ratio < 1.0) { return 0.0 }

  // It moves as fast as the ground when its angle from the crossing has this tangent.
  tangent = ((1.0 - ratio) / (ratio - cosine * cosine)).sqrt()
  if tangent.atan() >= aside { return 0.0 }
  tangent.atan() - ground_turn * (tangent * cosine).atan()
}
