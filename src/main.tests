// These tests run the real main on a simulated machine.
import math { tau }
import server/scenarios { CommandResult, run_command }
import ./pictures
import ./worlds { World }

const range = "--min-altitude 600 --max-altitude 800"

fn with_tool(scene: fn()) { scenarios.run(main, autostart: false, scene) }

fn refused(exit_code: u8, message: Str) -> CommandResult {
  CommandResult { exit_code, stderr: "orbit: {message}\n" }
}

test "a camera's angle takes in more from higher up, so 43/3 is full and 44/3 isn't"
    with scenarios {
  expected = """
    Planet: GM 398600.4418 km^3/s^2, radius 6378.137 km, J2 0.00108263
    Rotation 23.9344696 h, year 365.2421897 Earth days, so a day lasts 24.000 h
    Found 4 orbits, 2 with full coverage

    Rank        Cycle  Altitude    Tilt  Swath  Spacing  Overlap     Coverage   Pixel
          orbits/days        km     deg     km       km       km                    m
       1         59/4    639.35  97.943  758.6    679.2    +93.9  100.0% full  27.172
       2         43/3    774.99  98.498  921.6    932.0     +9.5  100.0% full  32.937
       3         44/3    665.96  98.050  790.5    910.8   -104.8   88.4% gaps  28.303
       4         29/2    719.95  98.270  855.3   1381.9   -509.0   63.1% gaps  30.598

    Strip order for 59/4: 59 strips, numbered westward along the equator

    The day on which each neighboring strip is photographed, in a pattern that then repeats:
      Strip  1  2  3  4
        Day  1  2  3  4

    Every strip, in the order flown:
      Day 1:  1  5  9 13 17 21 25 29 33 37 41 45 49 53 57
      Day 2:  2  6 10 14 18 22 26 30 34 38 42 46 50 54 58
      Day 3:  3  7 11 15 19 23 27 31 35 39 43 47 51 55 59
      Day 4:  4  8 12 16 20 24 28 32 36 40 44 48 52 56

    """
  with_tool(() => {
    expect run_command("{range} --max-days 4 --fov 60 --pixel-angle 42.5")
      == CommandResult { stdout: expected }
  })
}

test "--top shortens the table, but not the count" with scenarios {
  with_tool(() => {
    output = run_command("{range} --max-days 16 --swath 185 --top 2").stdout
    expect output.contains("Found 50 orbits, 10 with full coverage\n")
    expect output.contains(
      "2       237/16    619.55  97.865  185.0    169.1    +19.4  100.0% full     1.033\n"
    )
    expect output.count("% ") == 2
  })
}

test "--cycle chooses whose strips are printed, from all the orbits found" with scenarios {
  request = "{range} --max-days 16 --swath 185 --top 1"
  with_tool(() => {
    expect run_command(request).stdout.contains("Strip order for 223/15:")

    output = run_command("{request} --cycle 233/16").stdout
    expect output.contains("Strip order for 233/16:")
    expect output.contains("Day  1  8  15  6  13  4  11  2  9  16   7  14   5  12   3  10\n")
    expect run_command("{request} --cycle 14/1") == refused(1, "14/1 isn't among the orbits found")

    // Each has one of its numbers in common with 233/16.
    for near in ["233/15", "241/16"] {
      expect run_command("{request} --cycle {near}")
        == refused(1, "{near} isn't among the orbits found")
    }
  })
}

test "--cycle takes only a pair in lowest terms" with scenarios {
  with_tool(() => {
    pair = each("58/4", "233", "0/1", "1/0", "3/2/1", "99999999999999999999/1")
    expect run_command("{range} --max-days 16 --swath 185 --cycle {pair}")
      == refused(2, "--cycle has to be orbits/days in lowest terms, such as 233/16 (see --help)")
  })
}

test "a gap of a few meters is shown as a gap" with scenarios {
  with_tool(() => {
    output =
      run_command("--min-altitude 699 --max-altitude 700 --max-days 16 --swath 168.58").stdout
    expect output.contains("Found 1 orbit, 0 with full coverage\n")
    expect output.contains("172.0     -0.0  99.9% gaps")
  })
}

// Halves the range of swaths until the two that are left are neighboring floats.
test "the thinnest gap that there can be is printed as a gap" with scenarios {
  var narrow = 168.0, wide = 169.0
  while narrow.nextafter(wide) < wide {
    middle = (narrow + wide) / 2.0
    request = Request {
      planet: earth,
      lowest: 699.0,
      highest: 700.0,
      camera: :swath(middle),
      max_days: 16,
    }

    orbit = design.ranked_orbits(request)[0]
    if orbit.strip_width < orbit.spacing { narrow = middle } else { wide = middle }
  }

  with_tool(() => {
    command = "--min-altitude 699 --max-altitude 700 --max-days 16 --swath"
    with_gap = run_command("{command} {narrow}").stdout
    expect with_gap.contains(" 0 with full coverage\n") and with_gap.contains("-0.0  99.9% gaps")

    without = run_command("{command} {wide}").stdout
    expect without.contains(" 1 with full coverage\n") and without.contains("+0.0  100.0% full")
  })
}

// In a step-by-step flight, 7/1 crosses the equator 2 km below its mean altitude, and 44/3 crosses
// it 6 km above.
test "the label goes by the height at which the craft crosses the equator" with scenarios {
  with_tool(() => {
    lower = run_command("--min-altitude 5100 --max-altitude 5200 --max-days 1 --fov 31.9").stdout
    expect lower.contains(" 7/1 ") and lower.contains("Found 1 orbit, 0 with full coverage\n")

    higher = run_command("--min-altitude 660 --max-altitude 670 --max-days 3 --fov 66.2").stdout
    expect higher.contains(" 44/3 ") and higher.contains("Found 1 orbit, 1 with full coverage\n")
  })
}

// To hold its local time in flight, 19/3 needs a tilt of 176.7 degrees, and then covers 58%.
test "a nearly flat orbit isn't labeled full on the strength of its listed tilt" with scenarios {
  with_tool(() => {
    output = run_command("--min-altitude 500 --max-altitude 6000 --max-days 3 --swath 60").stdout
    expect output.contains(" 19/3 ") and output.contains(", 0 with full coverage\n")
  })
}

test "another planet's constants are used" with scenarios {
  mars = "--gm 42828.37 --radius 3396.19 --j2 0.00195545 --rotation 24.622962 --year 686.9726"
  with_tool(() => {
    output =
      run_command("{mars} --min-altitude 250 --max-altitude 350 --max-days 1 --swath 30").stdout
    expect output.contains("a day lasts 24.660 h\n")
    expect output.contains("13/1")
  })
}

fn number(word: Str) -> F64 { word.trim_suffix("%").to_float() else panic("not a number") }

// Checks one printed row against the textbook's orbit, and the pictures that are taken from it.
// Returns the share of the equator that they cover, and the altitude.
fn expect_true_row(survey: Survey, request: Request, row: Str) -> (F64, F64) {
  world = survey.world
  [_, name, altitude, tilt, swath, spacing, overlap, percent, label, pixel] = row.words()
      .list() else {
    panic("not a row")
  }

  cycle = Cycle.read(name) else panic("not a cycle")
  (true_altitude, cosine) = world.textbook_orbit(cycle.orbits, cycle.days) else panic("no orbit")
  expect number(altitude).is_near(true_altitude, 0.0051)
  expect number(tilt).is_near(cosine.acos().to_degrees(), 0.00051)
  expect number(pixel).is_near(true_altitude / request.lowest, 0.00051)

  // The camera's edge ray meets the ground after `ray` km, unless it passes the horizon.
  circle = pictures.Circle { cycle, altitude: true_altitude, tilt: cosine.acos() }
  distance = world.radius + pictures.at_least_height(request, circle).altitude
  look = survey.fov.to_radians() / 2.0
  square = world.radius.powi(2) - (distance * look.sin()).powi(2)
  ray = distance * look.cos() - square.sqrt()
  reach = if square < 0.0 {
    (world.radius / distance).acos()
  } else {
    (ray * look.sin() / world.radius).asin()
  }

  expect number(swath).is_near(2.0 * world.radius * reach, 0.051)

  true_spacing = tau * world.radius / F64(cycle.orbits)
  expect number(spacing).is_near(true_spacing, 0.051)

  covered = pictures.share_covered(request, circle)
  if covered > 1.0 - 1e-9 {
    expect (percent, label) == ("100.0%", "full") and overlap.starts_with("+")
  } else {
    expect (number(percent), label) == ((covered * 1000.0).floor() / 10.0, "gaps")
    expect number(overlap).is_near((covered - 1.0) * true_spacing, 0.051)
  }

  (covered, true_altitude)
}

// Each camera is wide enough for only some of the orbits, so that both labels are printed.
table Survey     | world: World    | fov: F64 | max_days: Count | direction: Str {
  earth          | :earth          | 30.0     | 4               | "westward"
  backward_earth | :backward_earth | 30.0     | 4               | "eastward"
  mars           | :mars           | 30.0     | 4               | "westward"
  saturn         | :saturn         | 120.0    | 6               | "westward"
  uranus         | :uranus         | 120.0    | 4               | "eastward"
  sluggard       | :sluggard       | 10.0     | 1               | "eastward"
}

test "every planet's printed orbits are the textbook's, rated and ranked by their pictures"
    with scenarios {
  survey = each(Survey.all)
  world = survey.world
  request = Request {
    planet: world.planet(),
    lowest: world.radius * 0.05,
    highest: world.radius * 0.5,
    camera: :field_of_view(survey.fov),
    max_days: survey.max_days,
  }

  var expected = Set<Text>()
  for days in 1..=request.max_days {
    for orbits in 1..=200 * days {
      (altitude, _) = world.textbook_orbit(orbits, days) else continue
      if orbits.gcd(days) == 1 and request.lowest <= altitude <= request.highest {
        expected.add("{orbits}/{days}")
      }
    }
  }

  arguments = [
    "--gm {world.gm} --radius {world.radius} --j2 {world.j2}",
    "--rotation {world.hours} --year {world.year}",
    "--min-altitude {request.lowest} --max-altitude {request.highest}",
    "--max-days {request.max_days} --fov {survey.fov}",
  ]
  with_tool(() => {
    output = run_command(arguments.join(" ")).stdout
    rows = output.lines().filter(line => line.contains("% "))
    for index, row in rows { expect row.trim().starts_with("{index + 1} ") }
    truths = rows.map(row => expect_true_row(survey, request, row))
    expect truths.map(((covered, altitude)) => (-covered.round_to(9), altitude)).is_sorted()
    expect rows.size == expected.size and expected.all(name => output.contains(" {name} "))

    full_count = output.count("% full")
    expect 0 < full_count < rows.size
    expect output.contains("Found {rows.size} orbits, {full_count} with full coverage\n")
    expect output.contains("numbered {survey.direction} along the equator\n")
  })
}

test "a request that no orbit meets exits with 1, and says why" with scenarios {
  with_tool(() => {
    expect run_command("{range} --max-days 1 --swath 185") == refused(
      1,
      "no cycle that short repeats at these altitudes. Allow more days, or a wider range",
    )
    expect run_command("{range} --max-days 9 --swath 185 --j2 1e-6")
      == refused(1, "the bulge is too weak at these altitudes to hold a local time at any tilt")
    expect run_command("{range} --max-days 9 --swath 185 --rotation 240 --year 10")
      == refused(1, "this planet keeps one face to the Sun, so it has no days to count")
  })
}

test "a planet is said to keep one face to the Sun just when it turns once a year" with scenarios {
  with_tool(() => {
    expect run_command("{range} --max-days 9 --swath 185 --rotation 8764.8 --year 365.2")
      == refused(1, "this planet keeps one face to the Sun, so it has no days to count")
    expect run_command("{range} --max-days 9 --swath 185 --rotation 1e308 --year 1e308")
      == refused(2, "these numbers are too extreme to compute with. Check their units")
  })
}

table Mistake | arguments: Str                 | message: Str {
  no_camera   | ""                             | "give either --swath or --fov"
  two_cameras | "--swath 1 --fov 1"            | "give either --swath or --fov"
  upside_down | "--swath 1 --min-altitude 801" | "--min-altitude is above --max-altitude"
  underground | "--swath 1 --min-altitude -5"  | "--min-altitude: has to be above 0"
  no_width    | "--swath 0"                    | "--swath: has to be above 0"
  infinite    | "--swath 1e999"                | "--swath has to be a number, such as 0.5 or 1e-8"
  too_wide    | "--fov 181"                    | "--fov: has to be above 0, and at most 180"
  no_bulge    | "--swath 1 --j2 0"             | "--j2: has to be above 0, and at most 0.05"
  too_flat    | "--swath 1 --j2 0.0501"        | "--j2: has to be above 0, and at most 0.05"
  no_spin     | "--swath 1 --rotation 0"       | "--rotation: can't be 0"
  no_days     | "--swath 1 --max-days 0"       | "--max-days must be 1 to 9007199254740992"
}

test "a mistake in the options exits with 2" with scenarios {
  mistake = each(Mistake.all)
  with_tool(() => {
    expect run_command("{range} --max-days 4 {mistake.arguments}")
      == refused(2, "{mistake.message} (see --help)")
  })
}

test "more orbits than can be counted exit with 2" with scenarios {
  with_tool(() => {
    expect run_command("{range} --max-days 9007199254740992 --swath 1")
      == refused(2, "these numbers are too extreme to compute with. Check their units")
  })
}

test "numbers that would make a pixel's size infinite are refused" with scenarios {
  with_tool(() => {
    expect run_command("{range} --max-days 2 --swath 1 --pixel-angle 1e308")
      == refused(2, "--pixel-angle: has to be above 0, and at most 180 degrees (see --help)")
    expect run_command("--min-altitude 1e-310 --max-altitude 800 --max-days 2 --swath 1")
      == refused(2, "these numbers are too extreme to compute with. Check their units")
  })
}
