// How much of the equator a camera takes in on one pass. It looks straight down at a round planet,
// and its line of pixels is square to the orbit's plane. Steering the line to follow the ground
// track would take in slightly more, so a camera that does is never overrated.
import math { pi }
import ./planets { Positive }

pub type FieldOfView = F64 where 0.0 < it <= 180.0, "has to be above 0, and at most 180"

// In microradians. Nothing takes in more than half a turn.
pub type PixelAngle = F64 where 0.0 < it <= pi * 1e6, "has to be above 0, and at most 180 degrees"

pub type Camera =
  | swath(Positive)             // km on the ground, at any altitude
  | field_of_view(FieldOfView)  // degrees from edge to edge

// The angle at the planet's center from the track to a picture's edge, which stops at the horizon.
pub fn Camera.reach(self, radius: F64, height: F64) -> F64 {
  distance = radius + height
  horizon = (radius / distance).acos()
  match self {
    :swath(width) => min(width / radius / 2.0, horizon)
    :field_of_view(degrees) => {
      look = degrees.to_radians() / 2.0
      sine = distance * look.sin() / radius
      if sine >= 1.0 { return horizon }
      max(sine.asin() - look, 0.0)  // Rounding may take a reach of next to nothing below 0.
    }
  }
}

// The highest latitude from which a picture still takes in some of the equator.
pub fn last_latitude(reach: F64, tilt: F64) -> F64 {
  min(reach.tan() * tilt.cos().abs(), tilt.sin()).asin()
}

// The longitude that one pass takes in along the equator. A slanted pass takes in more than its
// own width, and the ground moves between the moments when its two edges cross. `ground_turn` is
// how many turns the planet makes eastward under the orbit's plane in one orbit.
pub fn equator_span(reach: F64, tilt: F64, ground_turn: F64) -> F64 {
  sure_span(reach, tilt, (ground_turn, ground_turn))
}

// The longitude that a pass takes in at least, if the ground's turn is anywhere between these two.
pub fn sure_span(reach: F64, tilt: F64, ground_turns: (F64, F64)) -> F64 {
  // `aside` is an edge's longitude from the crossing as it meets the equator, and `along` is how
  // far round the orbit that happens. If the orbit is so flat that the equator never leaves the
  // picture, only the half in daylight counts.
  (aside, along) = if reach.sin() >= tilt.sin() {
    (pi / 2.0, (pi / 2.0).copysign(tilt.cos()))
  } else {
    sine = reach.sin() / tilt.sin()
    (sine.asin(), (sine * tilt.cos()).atan2((1.0 - sine * sine).sqrt()))
  }

  // The pictures may get ahead of the crossing and then fall behind it. One of those distances
  // grows with the ground's turn as the other shrinks, so the span may be least between the two
  // turns. Each distance is least at one of them.
  (one, other) = ground_turns
  ahead = min(
    max(aside - one * along, doubled_back(aside, tilt.cos(), one)),
    max(aside - other * along, doubled_back(aside, tilt.cos(), other)),
  )
  behind = min(one * along, other * along) - aside
  2.0 * max(ahead, behind)
}

// The place where the line of pixels meets the equator slows down as the pass goes on. If the
// ground moves the same way and overtakes it, the farthest longitude is seen before the edge gets
// there. Returns that longitude, or 0 if it doesn't happen within `aside` of the crossing.
fn doubled_back(aside: F64, cosine: F64, ground_turn: F64) -> F64 {
  // The place starts at 1 / `cosine` times the orbit's rate, and slows to `cosine` times it.
  ratio = ground_turn * cosine
  if not (cosine * cosine < ratio < 1.0) { return 0.0 }

  // It moves as fast as the ground when its angle from the crossing has this tangent.
  tangent = ((1.0 - ratio) / (ratio - cosine * cosine)).sqrt()
  if tangent.atan() >= aside { return 0.0 }
  tangent.atan() - ground_turn * (tangent * cosine).atan()
}
