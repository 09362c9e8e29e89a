test "a pass straight over the poles takes in just its own width" {
  expect (equator_span(0.1, pi / 2.0, 0.07) - 0.2).abs() < 1e-12
}

test "a pass along the equator takes in the daylit half, and what turns into it" {
  expect (equator_span(0.1, pi, 0.25) - 1.25 * pi).abs() < 1e-12
  expect (equator_span(0.1, pi, -0.25) - 0.75 * pi).abs() < 1e-12
}

// Steps the line of pixels through the daylit half of an orbit, and notes the longitude on the
// ground at which it meets the equator, for as long as it does.
fn scanned_span(reach: F64, tilt: F64, ground_turn: F64) -> F64 {
  var longitudes = List<F64>()
  for step in -9999..=9999 {
    along = F64(step) / 10000.0 * pi / 2.0
    below = [along.cos(), along.sin() * tilt.cos(), along.sin() * tilt.sin()]
    pole = [0.0, -tilt.sin(), tilt.cos()]
    off_track = (-below[2] / pole[2]).atan()
    if off_track.abs() > reach { continue }
    x = off_track.cos() * below[0] + off_track.sin() * pole[0]
    y = off_track.cos() * below[1] + off_track.sin() * pole[1]
    longitudes.push(y.atan2(x) - ground_turn * along)
  }

  longitudes.sort_by(longitude => longitude)
  longitudes[longitudes.size - 1] - longitudes[0]
}

test "the span is what a scan along the orbit finds" {
  reach = each(1.0, 10.0, 40.0).to_radians()
  tilt = each(98.0, 125.0, 170.0).to_radians()
  ground_turn = each(0.07, 0.3, -0.07)
  span = equator_span(reach, tilt, ground_turn)
  expect (span - scanned_span(reach, tilt, ground_turn)).abs() < 0.003
}

// With the planet turning the same way as the orbit and about as fast, a pass can double back.
test "the span is never more than a scan finds" {
  reach = each(1.0, 10.0, 40.0).to_radians()
  tilt = each(98.0, 125.0, 170.0).to_radians()
  ground_turn = each(-0.9, -1.2, -2.0)
  expect equator_span(reach, tilt, ground_turn) < scanned_span(reach, tilt, ground_turn) + 0.003
}

test "a pass that doubles back takes in all that a scan finds" {
  reach = each(10.0, 40.0, 75.0).to_radians()
  tilt = each(98.0, 110.0, 125.0).to_radians()
  ground_turn = each(-0.9, -1.2, -2.0)
  expect equator_span(reach, tilt, ground_turn) > scanned_span(reach, tilt, ground_turn) - 0.003
}

type Hundredths = Int where 1 <= it <= 300

test "the least span is no more than that of any turn between the two" (
  one: Hundredths,
  other: Hundredths,
) {
  reach = each(1.0, 20.0, 60.0).to_radians()
  tilt = each(114.0, 150.0).to_radians()
  least = least_span(reach, tilt, (-F64(one) / 100.0, -F64(other) / 100.0))
  for turn in min(one, other)..=max(one, other) {
    expect least <= equator_span(reach, tilt, -F64(turn) / 100.0)
  }
}
