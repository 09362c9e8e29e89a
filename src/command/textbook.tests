// Checks whole printed tables against the textbook solver and the pictures.
import math { tau }
import server/scenarios { run_command }
import ../cycles { Count, Cycle }
import ../main { with_tool }
import ../pictures
import ../searches { Request }
import ../worlds { World }
import ./rows { Row, number, table_rows }

// Each camera is wide enough for only some of the orbits, so that both labels are printed.
table Survey     | world: World    | fov: F64 | max_days: Count | direction: Str {
  earth          | :earth          | 30.0     | 4               | "westward"
  backward_earth | :backward_earth | 30.0     | 4               | "eastward"
  mars           | :mars           | 30.0     | 4               | "westward"
  saturn         | :saturn         | 120.0    | 6               | "westward"
  uranus         | :uranus         | 120.0    | 4               | "eastward"
  sluggard       | :sluggard       | 10.0     | 1               | "eastward"
}

// Checks one printed row against the textbook's orbit, and the pictures that are taken from it.
// Returns the share of the equator that they cover, and the altitude.
fn expect_true_row(survey: Survey, request: Request, row: Row) -> (F64, F64) {
  world = survey.world
  expect row.revisit_and_tracks.is_empty()

  cycle = Cycle.read(row.cycle) else panic("not a cycle")
  (true_altitude, cosine) = world.textbook_orbit(cycle.orbits, cycle.days) else panic("no orbit")
  expect number(row.altitude).is_near(true_altitude, 0.0051)
  expect number(row.tilt).is_near(cosine.acos().to_degrees(), 0.00051)
  expect number(row.pixel).is_near(true_altitude / request.lowest, 0.00051)

  // The camera's edge ray meets the ground after `ray` km, unless it passes the horizon.
  circle = pictures.Circle { cycle, altitude: true_altitude, tilt: cosine.acos() }
  distance = world.radius + pictures.at_least_height(request, circle).altitude
  look = survey.fov.to_radians() / 2.0
  square = world.radius.powi(2) - (distance * look.sin()).powi(2)
  ray = distance * look.cos() - square.sqrt()
  reach = if square < 0.0 {
    (world.radius / distance).acos()
  } else {
    (ray * look.sin() / world.radius).asin()
  }

  expect number(row.swath).is_near(2.0 * world.radius * reach, 0.051)

  true_spacing = tau * world.radius / F64(cycle.orbits)
  expect number(row.spacing).is_near(true_spacing, 0.051)

  covered = pictures.share_covered(request, circle)
  if covered > 1.0 - 1e-9 {
    expect (row.percent, row.label) == ("100.0%", "full") and row.overlap.starts_with("+")
  } else {
    expect (number(row.percent), row.label) == ((covered * 1000.0).floor() / 10.0, "gaps")
    expect number(row.overlap).is_near((covered - 1.0) * true_spacing, 0.051)
  }

  (covered, true_altitude)
}

test "every planet's printed orbits are the textbook's, rated and ranked by their pictures"
    with scenarios {
  survey = each(Survey.all)
  world = survey.world
  request = Request {
    planet: world.planet(),
    lowest: world.radius * 0.05,
    highest: world.radius * 0.5,
    camera: :field_of_view(survey.fov),
    max_days: survey.max_days,
  }

  var expected = Set<Text>()
  for days in 1..=request.max_days {
    for orbits in 1..=200 * days {
      (altitude, _) = world.textbook_orbit(orbits, days) else continue
      if orbits.gcd(days) == 1 and request.lowest <= altitude <= request.highest {
        expected.add("{orbits}/{days}")
      }
    }
  }

  arguments = [
    "--gm {world.gm} --radius {world.radius} --j2 {world.j2}",
    "--rotation {world.hours} --year {world.year}",
    "--min-altitude {request.lowest} --max-altitude {request.highest}",
    "--max-days {request.max_days} --fov {survey.fov}",
  ]
  with_tool(() => {
    output = run_command(arguments.join(" ")).stdout
    listed = table_rows(output)
    for index, row in listed { expect row.rank == "{index + 1}" }
    truths = listed.map(row => expect_true_row(survey, request, row))
    expect truths.map(((covered, altitude)) => (-covered.round_to(9), altitude)).is_sorted()
    expect listed.size == expected.size and expected.all(name => output.contains(" {name} "))

    full_count = output.count("% full")
    expect 0 < full_count < listed.size
    expect output.contains("Found {listed.size} orbits, {full_count} with full coverage\n")
    expect output.contains("numbered {survey.direction} along the equator\n")
  })
}
