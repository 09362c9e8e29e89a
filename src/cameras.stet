// How far to the side a camera sees. It looks straight down at a round planet.
import math { pi }
import ./planets { Positive }

pub type FieldOfView = F64 where 0.0 < it <= 180.0, "has to be above 0, and at most 180"

// In microradians. Nothing takes in more than half a turn.
pub type PixelAngle = F64 where 0.0 < it <= pi * 1e6, "has to be above 0, and at most 180 degrees"

pub type Camera =
  | swath(Positive)             // km on the ground, at any altitude
  | field_of_view(FieldOfView)  // degrees from edge to edge

// The angle at the planet's center from the track to a picture's edge, which stops at the horizon.
pub fn Camera.reach(self, radius: F64, height: F64) -> F64 {
  distance = radius + height
  horizon = (radius / distance).acos()
  match self {
    :swath(width) => min(width / radius / 2.0, horizon)
    :field_of_view(degrees) => {
      look = degrees.to_radians() / 2.0
      sine = distance * look.sin() / radius
      if sine >= 1.0 { return horizon }
      max(sine.asin() - look, 0.0)  // Rounding may take a reach of next to nothing below 0.
    }
  }
}
