// What the command says of a mistake in the options, or of a request that can't be searched.
import server/scenarios { CommandResult, run_command }
import ../main { range, refused, with_tool }

fn too_extreme() -> CommandResult {
  refused(2, "these numbers are too extreme to compute with. Check their units")
}

fn too_weak() -> CommandResult {
  refused(1, "the bulge is too weak at these altitudes to hold a local time at any tilt")
}

fn no_days() -> CommandResult {
  refused(1, "this planet keeps one face to the Sun, so it has no days to count")
}

table Mistake | arguments: Str                 | message: Str {
  no_camera   | ""                             | "give either --swath or --fov"
  two_cameras | "--swath 1 --fov 1"            | "give either --swath or --fov"
  upside_down | "--swath 1 --min-altitude 801" | "--min-altitude is above --max-altitude"
  underground | "--swath 1 --min-altitude -5"  | "--min-altitude: has to be above 0"
  no_width    | "--swath 0"                    | "--swath: has to be above 0"
  infinite    | "--swath 1e999"                | "--swath has to be a number, such as 0.5 or 1e-8"
  too_wide    | "--fov 181"                    | "--fov: has to be above 0, and at most 180"
  no_bulge    | "--swath 1 --j2 0"             | "--j2: has to be above 0, and at most 0.05"
  too_flat    | "--swath 1 --j2 0.0501"        | "--j2: has to be above 0, and at most 0.05"
  no_spin     | "--swath 1 --rotation 0"       | "--rotation: can't be 0"
  no_days     | "--swath 1 --max-days 0"       | "--max-days must be 1 to 9007199254740992"
}

test "a mistake in the options exits with 2" with scenarios {
  mistake = each(Mistake.all)
  with_tool(() => {
    expect run_command("{range} --max-days 4 {mistake.arguments}")
      == refused(2, "{mistake.message} (see --help)")
  })
}

test "--cycle takes only a pair in lowest terms" with scenarios {
  with_tool(() => {
    pair = each("58/4", "233", "0/1", "1/0", "3/2/1", "99999999999999999999/1")
    expect run_command("{range} --max-days 16 --swath 185 --cycle {pair}")
      == refused(2, "--cycle has to be orbits/days in lowest terms, such as 233/16 (see --help)")
  })
}

test "a fleet's size has to be a whole number from 1 to 1,000" with scenarios {
  option = each("--satellites", "--max-satellites")
  request = "{range} --max-days 1 --swath 185 --top 1"
  with_tool(() => {
    for size in ["0", "-1", "1001"] {
      expect run_command("{request} {option} {size}")
        == refused(2, "{option} must be 1 to 1000 (see --help)")
    }

    for size in ["2.5", "two"] {
      expect run_command("{request} {option} {size}")
        == refused(2, "{option} has to be an integer (see --help)")
    }

    expect run_command("{request} {option} 1000").exit_code == 0
    expect run_command("{request} --satellites 1000").stdout
      .contains("Fleet: 1000 satellites in one plane, 0.360 degrees apart\n")
  })
}

test "--satellites and --max-satellites together exit with 2" with scenarios {
  with_tool(() => {
    expect run_command("{range} --max-days 4 --fov 60 --satellites {each(1, 2)} --max-satellites 6")
      == refused(2, "give --satellites or --max-satellites, but not both (see --help)")
  })
}

test "an overlap has to be a finite number" with scenarios {
  with_tool(() => {
    for overlap in ["inf", "nan", "1e999", "-1e999", "2km", "+-2"] {
      expect run_command("{range} --max-days 4 --fov 60 --min-overlap {overlap}")
        == refused(2, "--min-overlap has to be a number, such as 0.5 or 1e-8 (see --help)")
    }

    // The parser takes this one for an option.
    expect run_command("{range} --max-days 4 --fov 60 --min-overlap -inf") == refused(
      2,
      "--min-overlap needs a value after it, and a value that starts with a dash has to be joined to it (see --help)",
    )
  })
}

test "a request that no orbit meets exits with 1, and says why" with scenarios {
  with_tool(() => {
    expect run_command("{range} --max-days 1 --swath 185") == refused(
      1,
      "no cycle that short repeats at these altitudes. Allow more days, or a wider range",
    )
    expect run_command("{range} --max-days 9 --swath 185 --j2 1e-6") == too_weak()
    expect run_command("{range} --max-days 9 --swath 185 --rotation 240 --year 10") == no_days()
  })
}

test "a planet is said to keep one face to the Sun just when it turns once a year" with scenarios {
  with_tool(() => {
    expect run_command("{range} --max-days 9 --swath 185 --rotation 8764.8 --year 365.2")
      == no_days()
    expect run_command("{range} --max-days 9 --swath 185 --rotation 1e308 --year 1e308")
      == too_extreme()
  })
}

test "more orbits than can be counted exit with 2" with scenarios {
  with_tool(() => {
    expect run_command("{range} --max-days 9007199254740992 --swath 1") == too_extreme()
  })
}

test "a fleet with more tracks or days than can be counted exits with 2" with scenarios {
  // The planet that turns in a minute has under one orbit a day, so only the days are too many.
  large = each("--max-days 1000000000000", "--max-days 10000000000000 --rotation 0.0167")
  option = each("--satellites", "--max-satellites")
  with_tool(() => {
    expect run_command("{range} {large} --swath 1 {option} 1000") == too_extreme()
  })
}

test "numbers that would make a pixel's size infinite are refused" with scenarios {
  with_tool(() => {
    expect run_command("{range} --max-days 2 --swath 1 --pixel-angle 1e308")
      == refused(2, "--pixel-angle: has to be above 0, and at most 180 degrees (see --help)")
    expect run_command("--min-altitude 1e-310 --max-altitude 800 --max-days 2 --swath 1")
      == too_extreme()
  })
}

test "--max-satellites still refuses a cycle that's not found, a weak bulge and a locked planet"
    with scenarios {
  request = "{range} --max-days 4 --fov 60 --max-satellites 6"
  with_tool(() => {
    // A pair could fly 115/8, but one satellite is enough.
    expect run_command("{request} --cycle 115/8")
      == refused(1, "115/8 isn't among the orbits found")
    expect run_command("{request} --j2 1e-6") == too_weak()
    expect run_command("{request} --rotation 240 --year 10") == no_days()
  })
}

test "--max-satellites refuses a range that's too high to hold a local time" with scenarios {
  request = "--min-altitude 7000 --max-altitude 8000 --max-days 16 --swath 185"
  with_tool(() => {
    expect run_command("{request} --max-satellites 10") == too_weak()
  })
}

test "a request that's refused gets the same reason with --min-overlap" with scenarios {
  mistake = each("--j2 1e-6", "--rotation 240 --year 10", "--gm 1e308")
  request = "{range} --max-days 4 --fov 60 {mistake} {each("", "--max-satellites 6")}"
  with_tool(() => {
    for arguments in [request, "{range} --max-days 1 --fov 60"] {
      refusal = run_command(arguments)
      expect refusal.exit_code != 0 and run_command("{arguments} --min-overlap 5000") == refusal
    }
  })
}
