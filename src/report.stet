// Words the results for the analyst.
import unicode
import ./coverage
import ./design { Orbit, Request }

// Repeats the planet's constants, so that one left at Earth's value by mistake gets noticed.
pub fn summary(request: Request, orbits: [Orbit]) -> Text {
  planet = request.planet
  full_count = orbits.count(orbit => orbit.coverage == coverage.whole)
  """
    Planet: GM {planet.gm} km^3/s^2, radius {planet.radius} km, J2 {planet.j2}
    Rotation {planet.rotation_hours} h, year {planet.year_days} Earth days, so a day lasts {(planet.day_seconds() / 3600.0).to_fixed(3)} h
    Found {orbits.size.with_noun("orbit", "orbits")}, {full_count.with_commas()} with full coverage

    """
}

// One row for each orbit. `pixel_angle` is what one pixel takes in, in microradians.
pub fn ranking(request: Request, orbits: [Orbit], pixel_angle: F64?) -> Text {
  var rows: List<List<Text>> = [
    ["Rank", "Cycle", "Altitude", "Tilt", "Swath", "Spacing", "Overlap", "Coverage", "Pixel"],
    [
      "",
      "orbits/days",
      "km",
      "deg",
      "km",
      "km",
      "km",
      "",
      if pixel_angle is none { "relative" } else { "m" },
    ],
  ]
  for index, orbit in orbits {
    rows.push([
      "{index + 1}",
      "{orbit.cycle}",
      orbit.altitude.to_fixed(2),
      orbit.tilt.to_degrees().to_fixed(3),
      orbit.swath.to_fixed(1),
      orbit.spacing.to_fixed(1),
      signed(orbit.strip_width - orbit.spacing),
      "{coverage.percent(orbit.coverage)} {coverage.label(orbit.coverage)}",
      pixel_size(orbit.altitude, request.lowest, pixel_angle),
    ])
  }

  unicode.format_table(rows, [unicode.Align.right; 9])
}

// Keeps the sign of a gap that's too thin to show.
fn signed(overlap: F64) -> Text {
  "{if overlap < 0.0 { "-" } else { "+" }}{overlap.abs().to_fixed(1)}"
}

// The ground under one pixel, straight down. Without the pixel's angle, that's only known as a
// multiple of what it would be at the lowest altitude allowed.
fn pixel_size(altitude: F64, lowest: F64, pixel_angle: F64?) -> Text {
  size = if pixel_angle is some(angle) { altitude * angle / 1000.0 } else { altitude / lowest }
  size.to_fixed(3)
}
