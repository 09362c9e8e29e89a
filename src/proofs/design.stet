// Takes two facts about an orbit's strips through the rounding of floats.
part of design

proof fn doubling_keeps_order(half: F64, most: F64) {
  claim if half <= most and half + half >= 0.0 { half + half <= most + most }

  if half <= most and half + half >= 0.0 { prove half + half <= half + most }
}

proof fn tracks_go_round(radius: F64, tracks: fleets.Tracks, width: F64) {
  claim if 1e-30 <= radius <= 1e30 and width >= radius * tau / F64(tracks) {
    width * F64(tracks) >= 6.28318530717 * radius
  }
}
