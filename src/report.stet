// Words the results for the analyst.
import unicode
import ./coverage
import ./cycles { Satellites }
import ./design { Orbit }
import ./fleets { Fleet }
import ./overlaps
import ./planets { Planet }
import ./searches { Request }
import ./strips { Pass }

const strips_per_row = 16

pub fn fewest_line(satellites: Satellites) -> Text {
  "Fewest satellites for full coverage: {satellites}\n"
}

// Repeats the planet's constants, so that one left at Earth's value by mistake gets noticed.
pub fn summary(request: Request, orbits: [Orbit]) -> Text {
  planet = request.planet
  full_count = orbits.count(orbit => orbit.coverage == coverage.whole)
  """
    Planet: GM {planet.gm} km^3/s^2, radius {planet.radius} km, J2 {planet.j2}
    Rotation {planet.rotation_hours} h, year {planet.year_days} Earth days, so a day lasts {(planet.day_seconds() / 3600.0).to_fixed(3)} h
    {fleet_line(request.satellites)}Found {orbits.size.with_noun("orbit", "orbits")}, {full_count.with_commas()} with full coverage

    """
}

fn fleet_line(satellites: Satellites) -> Text {
  if satellites == 1 { return "" }
  "Fleet: {satellites} satellites in one plane, {(360.0 / F64(satellites)).to_fixed(3)} degrees apart\n"
}

// One row for each orbit. `pixel_angle` is what one pixel takes in, in microradians.
pub fn ranking(request: Request, orbits: [Orbit], pixel_angle: F64?) -> Text {
  require not orbits.is_empty()

  // Every orbit has the same columns, so the first one's will do for the headings.
  var headings = List<Text>(), units = List<Text>()
  for_each_column(request, 1, orbits[0], pixel_angle, (heading, unit, _) => {
    headings.push(heading)
    units.push(unit)
  })

  column_count = headings.size
  var rows: List<List<Text>> = [headings, units]
  for index, orbit in orbits {
    var row = List<Text>()
    row.reserve(column_count)
    for_each_column(request, index + 1, orbit, pixel_angle, (_, _, cell) => row.push(cell))
    rows.push(row)
  }

  unicode.format_table(rows, List.filled(column_count, unicode.Align.right))
}

// Gives each column's heading, its unit and this orbit's cell, from left to right.
fn for_each_column(
  request: Request,
  rank: Int,
  orbit: Orbit,
  pixel_angle: F64?,
  column: fn(Str, Str, take Text),
) {
  column("Rank", "", "{rank}")
  column("Cycle", "orbits/days", "{orbit.cycle}")
  if request.satellites > 1 {
    fleet = Fleet.of(orbit.cycle, request.satellites)
    column("Revisit", "days", "{fleet.revisit}")
    column("Tracks", "", "{fleet.tracks}")
  }

  column("Altitude", "km", orbit.altitude.to_fixed(2))
  column("Tilt", "deg", orbit.tilt.to_degrees().to_fixed(3))
  column("Swath", "km", orbit.swath.to_fixed(1))
  column("Spacing", "km", orbit.spacing.to_fixed(1))
  column("Overlap", "km", overlaps.figure(orbit.overlap()))
  column("Coverage", "", "{coverage.percent(orbit.coverage)} {coverage.label(orbit.coverage)}")

  // This is the ground under one pixel, straight down. Without the pixel's angle, that's only known
  // as a multiple of what it would be at the lowest altitude allowed.
  if pixel_angle is some(angle) {
    column("Pixel", "m", (orbit.altitude * angle / 1000.0).to_fixed(3))
  } else {
    column("Pixel", "relative", (orbit.altitude / request.lowest).to_fixed(3))
  }
}

// Shows the first round's strips side by side, and then in the order flown. Strips, days and
// satellites count from 1.
pub fn strip_order(planet: Planet, fleet: Fleet) -> Text {
  direction = if planet.tracks_move_west() { "westward" } else { "eastward" }
  var count = fleet.tracks.with_noun("strip", "strips")
  if fleet.satellites > 1 { count.add(" in {fleet.revisit.with_noun("day", "days")}") }
  var sections: List<Text> = [
    "Strip order for {fleet.cycle}: {count}, numbered {direction} along the equator\n",
    neighbors(fleet),
    daily_passes(fleet),
  ]
  if fleet.handover() > 0 {
    sections.push(
      "Each new round hands every strip to the satellite that is {fleet.handover()} behind.\n"
    )
  }

  sections.join("\n")
}

// Strips that are `fleet.revisit` apart are one pass apart on the same day, so the days repeat.
fn neighbors(fleet: Fleet) -> Text {
  all_passes = strips.side_by_side(fleet)
  pattern = all_passes.first_items(fleet.revisit)
  var rows = List<List<Text>>()
  for row in pattern.chunks(strips_per_row) {
    var numbers: List<Text> = ["  Strip"], days: List<Text> = ["Day"]
    for pass in row {
      numbers.push("{pass.strip + 1}")
      days.push("{pass.day + 1}")
    }

    if not rows.is_empty() { rows.push([]) }
    rows.append([numbers, days])
  }

  repeats = if pattern.size < fleet.tracks { ", in a pattern that then repeats" } else { "" }
  "The day on which each neighboring strip is photographed{repeats}:\n"
    + unicode.format_table(rows, [unicode.Align.right; strips_per_row + 1])
}

fn daily_passes(fleet: Fleet) -> Text {
  subject = if fleet.satellites == 1 { "Every strip" } else { "Each satellite's strips" }
  var text = "{subject}, in the order flown:\n"

  // The sort is stable, so each line stays in the order flown.
  var flown = strips.passes(fleet)
  if fleet.satellites > 1 { flown.sort_by(pass => (pass.day, pass.satellite(fleet))) }
  strip_width = "{fleet.tracks}".size
  for line in flown.chunks_by(pass => (pass.day, pass.satellite(fleet))) {
    numbers = line.map(pass => "{pass.strip + 1}".pad_start(strip_width)).join(" ")
    text.add("  {line_label(fleet, line[0])}: {numbers}\n")
  }

  text
}

fn line_label(fleet: Fleet, pass: Pass) -> Text {
  day = "{pass.day + 1}".pad_start("{fleet.revisit}".size)
  if fleet.satellites == 1 { return "Day {day}" }
  "Day {day}, satellite {"{pass.satellite(fleet) + 1}".pad_start("{fleet.satellites}".size)}"
}
