// The command line: reads the analyst's request, and prints the orbits that meet it.
import cli
import io
import system
import ./cameras { Camera, FieldOfView, PixelAngle }
import ./cycles { Count, Cycle, Satellites }
import ./fleets { Fleet }
import ./listing
import ./planets { Bulge, Planet, Positive, Rotation, earth }
import ./report
import ./searches { Request }
import ./sizing

// Designs orbits that cross the equator at a fixed local time and retrace their ground track after
// a whole number of days. Give the camera's width by --swath or --fov. The planet is Earth unless
// you change its constants. An altitude is the mean semi-major axis less the planet's radius at the
// equator, and not the height flown, which on Earth differs by a few km.
data Options {
  min_altitude: Positive,  // the lowest altitude to consider
  max_altitude: Positive,  // the highest
  max_days: Count,  // the longest wait between passes over a track, in the planet's days
  swath: Positive?,  // the camera's width on the ground
  fov: FieldOfView?,  // the camera's width as an angle, from edge to edge
  pixel_angle: PixelAngle?,  // what one pixel takes in, to show resolution in meters
  satellites: Satellites?,  // fly this many, evenly spaced round one orbit
  max_satellites: Satellites?,  // find the smallest fleet with full coverage, up to this many
  min_overlap: F64?,  // list only the orbits whose Overlap, as printed, is at least this
  top: Count?,  // list only this many of the best orbits
  cycle: Cycle?,  // print this cycle's strip order, and not the best one's
  gm: Positive = earth.gm,  // the planet's gravitational parameter
  radius: Positive = earth.radius,  // its radius at the equator
  j2: Bulge = earth.j2,  // its equatorial bulge
  rotation: Rotation = earth.rotation_hours,  // one turn against the stars, negative if backward
  year: Positive = earth.year_days,  // one trip round the Sun
}
  where min_altitude <= max_altitude, "--min-altitude is above --max-altitude",
    (swath is none) != (fov is none), "give either --swath or --fov",
    satellites is none or max_satellites is none,
    "give --satellites or --max-satellites, but not both"

Options is cli.Cli {
  min_altitude as "--min-altitude KM",
  max_altitude as "--max-altitude KM",
  max_days as "--max-days N",
  swath as "--swath KM",
  fov as "--fov DEGREES",
  pixel_angle as "--pixel-angle MICRORADIANS",
  satellites as "--satellites N",
  max_satellites as "--max-satellites N",
  min_overlap as "--min-overlap KM",
  top as "--top N",
  cycle as "--cycle ORBITS/DAYS",
  gm as "--gm KM3/S2",
  radius as "--radius KM",
  j2 as "--j2 J2",
  rotation as "--rotation HOURS",
  year as "--year EARTH_DAYS"
}

fn Options.camera(self) -> Camera {
  if @swath is some(width) { return :swath(width) }
  :field_of_view(@fov else panic("the options have a swath or a field of view"))
}

fn Options.request(self) -> Request {
  Request {
    planet: Planet {
      gm: @gm,
      radius: @radius,
      j2: @j2,
      rotation_hours: @rotation,
      year_days: @year,
    },
    lowest: @min_altitude,
    highest: @max_altitude,
    camera: @camera(),
    max_days: @max_days,
    satellites: @satellites else 1,
    min_overlap: @min_overlap,
  }
}

type NotFound { cycle: Cycle }
type NoFleet { most: Satellites }

fn answer(options: Options) -> Text {
  request = options.request()
  most = options.max_satellites else return plan(options, request)
  fewest = sizing.fewest_satellites(Request { ..request, satellites: most })
    else fail NoFleet { most }
  report.fewest_line(fewest) + plan(options, Request { ..request, satellites: fewest })
}

fn plan(options: Options, request: Request) -> Text {
  orbits = listing.ranked_orbits(request)
  cycle = options.cycle else orbits[0].cycle
  if not orbits.any(orbit => orbit.cycle == cycle) { fail NotFound { cycle } }
  shown = orbits.first_items(options.top else orbits.size)
  sections = [
    report.summary(request, orbits),
    report.ranking(request, shown, options.pixel_angle),
    report.strip_order(request.planet, Fleet.of(cycle, request.satellites)),
  ]
  sections.join("\n")
}

// A fleet may well give an overlap of 0 or less, and be passed over for its gaps.
fn fleet_goal(options: Options) -> Str {
  least = options.min_overlap else return "full coverage"
  if least <= 0.0 { "that overlap with full coverage" } else { "that overlap" }
}

fn report_error(exit_code: u8, message: Str) -> u8 {
  io.report(exit_code, "orbit: {system.unquoted_line(message)}")
}

fn main() -> u8 {
  options = cli.read<Options>("orbit") catch e { return cli.report(e) }
  output = answer(options) catch e {
    return match e {
      searches.Refusal(refusal) =>
        report_error(if refusal is :too_extreme { 2 } else { 1 }, refusal.message)
      NotFound(missing) => report_error(1, "{missing.cycle} isn't among the orbits found")
      NoFleet(limit) =>
        report_error(1, "no fleet of up to {limit.most} gives {fleet_goal(options)}")
    }
  }

  io.write_stdout(output) catch e {
    return report_error(3, "the output is incomplete: {e.text()}")
  }

  0
}
