// Words the results for the analyst.
import unicode
import ./coverage
import ./cycles { Cycle }
import ./design { Orbit, Request }
import ./fleets { Fleet }
import ./planets { Planet }
import ./strips

const strips_per_row = 16

// Repeats the planet's constants, so that one left at Earth's value by mistake gets noticed.
pub fn summary(request: Request, orbits: [Orbit]) -> Text {
  planet = request.planet
  full_count = orbits.count(orbit => orbit.coverage == coverage.whole)
  """
    Planet: GM {planet.gm} km^3/s^2, radius {planet.radius} km, J2 {planet.j2}
    Rotation {planet.rotation_hours} h, year {planet.year_days} Earth days, so a day lasts {(planet.day_seconds() / 3600.0).to_fixed(3)} h
    Found {orbits.size.with_noun("orbit", "orbits")}, {full_count.with_commas()} with full coverage

    """
}

// One row for each orbit. `pixel_angle` is what one pixel takes in, in microradians.
pub fn ranking(request: Request, orbits: [Orbit], pixel_angle: F64?) -> Text {
  var rows: List<List<Text>> = [
    ["Rank", "Cycle", "Altitude", "Tilt", "Swath", "Spacing", "Overlap", "Coverage", "Pixel"],
    [
      "",
      "orbits/days",
      "km",
      "deg",
      "km",
      "km",
      "km",
      "",
      if pixel_angle is none { "relative" } else { "m" },
    ],
  ]
  for index, orbit in orbits {
    rows.push([
      "{index + 1}",
      "{orbit.cycle}",
      orbit.altitude.to_fixed(2),
      orbit.tilt.to_degrees().to_fixed(3),
      orbit.swath.to_fixed(1),
      orbit.spacing.to_fixed(1),
      signed(orbit.strip_width - orbit.spacing),
      "{coverage.percent(orbit.coverage)} {coverage.label(orbit.coverage)}",
      pixel_size(orbit.altitude, request.lowest, pixel_angle),
    ])
  }

  unicode.format_table(rows, [unicode.Align.right; 9])
}

// Keeps the sign of a gap that's too thin to show.
fn signed(overlap: F64) -> Text {
  "{if overlap < 0.0 { "-" } else { "+" }}{overlap.abs().to_fixed(1)}"
}

// The ground under one pixel, straight down. Without the pixel's angle, that's only known as a
// multiple of what it would be at the lowest altitude allowed.
fn pixel_size(altitude: F64, lowest: F64, pixel_angle: F64?) -> Text {
  size = if pixel_angle is some(angle) { altitude * angle / 1000.0 } else { altitude / lowest }
  size.to_fixed(3)
}

// Shows a cycle's strips side by side, and then in the order flown. Strips and days count from 1.
pub fn strip_order(planet: Planet, cycle: Cycle) -> Text {
  direction = if planet.tracks_move_west() { "westward" } else { "eastward" }
  count = cycle.orbits.with_noun("strip", "strips")
  heading = "Strip order for {cycle}: {count}, numbered {direction} along the equator\n"
  [heading, neighbors(cycle), daily_passes(cycle)].join("\n")
}

// Strips that are `cycle.days` apart are one orbit apart on the same day, so the days repeat.
fn neighbors(cycle: Cycle) -> Text {
  all_passes = strips.side_by_side(Fleet.of(cycle, 1))
  pattern = all_passes.first_items(cycle.days)
  var rows = List<List<Text>>()
  for row in pattern.chunks(strips_per_row) {
    var numbers: List<Text> = ["  Strip"], days: List<Text> = ["Day"]
    for pass in row {
      numbers.push("{pass.strip + 1}")
      days.push("{pass.day + 1}")
    }

    if not rows.is_empty() { rows.push([]) }
    rows.append([numbers, days])
  }

  repeats = if pattern.size < cycle.orbits { ", in a pattern that then repeats" } else { "" }
  "The day on which each neighboring strip is photographed{repeats}:\n"
    + unicode.format_table(rows, [unicode.Align.right; strips_per_row + 1])
}

fn daily_passes(cycle: Cycle) -> Text {
  day_width = "{cycle.days}".size
  strip_width = "{cycle.orbits}".size
  var text = "Every strip, in the order flown:\n"
  for day in strips.passes(Fleet.of(cycle, 1)).chunks_by(pass => pass.day) {
    numbers = day.map(pass => "{pass.strip + 1}".pad_start(strip_width)).join(" ")
    text.add("  Day {"{day[0].day + 1}".pad_start(day_width)}: {numbers}\n")
  }

  text
}
