// The coverage and the label of orbits that are easily overrated.
import server/scenarios { CommandResult, run_command }
import ../listing
import ../main { mars, refused, uranus, with_tool }
import ../planets { earth }
import ../searches { Request }

test "a gap of a few meters is shown as a gap" with scenarios {
  with_tool(() => {
    output =
      run_command("--min-altitude 699 --max-altitude 700 --max-days 16 --swath 168.58").stdout
    expect output.contains("Found 1 orbit, 0 with full coverage\n")
    expect output.contains("172.0     -0.0  99.9% gaps")
  })
}

// Halves the range of swaths until the two that are left are neighboring floats.
test "the thinnest gap that there can be is printed as a gap" with scenarios {
  var narrow = 168.0, wide = 169.0
  while narrow.nextafter(wide) < wide {
    middle = (narrow + wide) / 2.0
    request = Request {
      planet: earth,
      lowest: 699.0,
      highest: 700.0,
      camera: :swath(middle),
      max_days: 16,
    }

    orbit = listing.ranked_orbits(request)[0]
    if orbit.strip_width < orbit.spacing { narrow = middle } else { wide = middle }
  }

  with_tool(() => {
    command = "--min-altitude 699 --max-altitude 700 --max-days 16 --swath"
    with_gap = run_command("{command} {narrow}").stdout
    expect with_gap.contains(" 0 with full coverage\n") and with_gap.contains("-0.0  99.9% gaps")

    without = run_command("{command} {wide}").stdout
    expect without.contains(" 1 with full coverage\n") and without.contains("+0.0  100.0% full")
  })
}

// In a step-by-step flight, 7/1 crosses the equator 2 km below its listed altitude, and 44/3
// crosses it 6 km above.
test "the label goes by the height at which the craft crosses the equator" with scenarios {
  with_tool(() => {
    lower = run_command("--min-altitude 5100 --max-altitude 5200 --max-days 1 --fov 31.9").stdout
    expect lower.contains(" 7/1 ") and lower.contains("Found 1 orbit, 0 with full coverage\n")

    higher = run_command("--min-altitude 660 --max-altitude 670 --max-days 3 --fov 66.2").stdout
    expect higher.contains(" 44/3 ") and higher.contains("Found 1 orbit, 1 with full coverage\n")
  })
}

// To hold its local time in flight, 19/3 needs a tilt of 176.7 degrees, and then covers 58%.
test "a nearly flat orbit isn't labeled full on the strength of its listed tilt" with scenarios {
  with_tool(() => {
    output = run_command("--min-altitude 500 --max-altitude 6000 --max-days 3 --swath 60").stdout
    expect output.contains(" 19/3 ") and output.contains(", 0 with full coverage\n")
  })
}

test "flat orbits are listed up to the ceiling, and ranked by their coverage" with scenarios {
  arguments = "--min-altitude 5000 --max-altitude 50000 --max-days 3 --swath 60"
  expected = """
    Planet: GM 398600.4418 km^3/s^2, radius 6378.137 km, J2 0.00108263
    Rotation 23.9344696 h, year 365.2421897 Earth days, so a day lasts 24.000 h
    Found 4 orbits, 0 with full coverage

    Rank        Cycle  Altitude     Tilt  Swath  Spacing  Overlap    Coverage     Pixel
          orbits/days        km      deg     km       km       km              relative
       1         19/3   5972.49  178.131   60.0   2109.2  -1161.0  44.9% gaps     1.194
       2         20/3   5554.88  152.387   60.0   2003.8  -1858.1   7.2% gaps     1.111
       3         13/2   5759.16  160.109   60.0   3082.7  -2883.9   6.4% gaps     1.152
       4          7/1   5171.05  142.213   60.0   5725.0  -5616.3   1.8% gaps     1.034

    Strip order for 19/3: 19 strips, numbered westward along the equator

    The day on which each neighboring strip is photographed, in a pattern that then repeats:
      Strip  1  2  3
        Day  1  3  2

    Every strip, in the order flown:
      Day 1:  1  4  7 10 13 16 19
      Day 2:  3  6  9 12 15 18
      Day 3:  2  5  8 11 14 17

    """
  with_tool(() => {
    expect run_command(arguments) == CommandResult { stdout: expected }
  })
}

test "a low, flat orbit gets its second rating on a planet that spins forward" with scenarios {
  arguments = "--min-altitude 500 --max-altitude 900 --max-days 2 --fov 123.5"
    + " --j2 0.05 --rotation 10 --year 1.25"
  expected = """
    Planet: GM 398600.4418 km^3/s^2, radius 6378.137 km, J2 0.05
    Rotation 10 h, year 1.25 Earth days, so a day lasts 15.000 h
    Found 1 orbit, 0 with full coverage

    Rank        Cycle  Altitude     Tilt   Swath  Spacing  Overlap    Coverage     Pixel
          orbits/days        km      deg      km       km       km              relative
       1         21/2    531.27  145.904  1320.0   1908.3   -249.7  86.9% gaps     1.063

    Strip order for 21/2: 21 strips, numbered westward along the equator

    The day on which each neighboring strip is photographed, in a pattern that then repeats:
      Strip  1  2
        Day  1  2

    Every strip, in the order flown:
      Day 1:  1  3  5  7  9 11 13 15 17 19 21
      Day 2:  2  4  6  8 10 12 14 16 18 20

    """
  with_tool(() => {
    expect run_command(arguments) == CommandResult { stdout: expected }
  })
}

test "a pass that the ground keeps up with takes in far less than its swath" with scenarios {
  arguments = "--min-altitude 124885 --max-altitude 124895 --max-days 27 --swath 16300 {uranus}"
  expected = """
    Planet: GM 5793939 km^3/s^2, radius 25559 km, J2 0.00334343
    Rotation -17.24 h, year 30688.5 Earth days, so a day lasts 17.240 h
    Found 1 orbit, 0 with full coverage

    Rank        Cycle   Altitude     Tilt    Swath  Spacing   Overlap   Coverage     Pixel
          orbits/days         km      deg       km       km        km             relative
       1        11/27  124890.13  113.385  16300.0  14599.3  -14444.5  1.0% gaps     1.000

    Strip order for 11/27: 11 strips, numbered eastward along the equator

    The day on which each neighboring strip is photographed:
      Strip  1   2   3   4  5  6   7   8   9  10  11
        Day  1  23  18  13  8  3  25  20  15  10   5

    Every strip, in the order flown:
      Day  1:  1
      Day  3:  6
      Day  5: 11
      Day  8:  5
      Day 10: 10
      Day 13:  4
      Day 15:  9
      Day 18:  3
      Day 20:  8
      Day 23:  2
      Day 25:  7

    """
  with_tool(() => {
    expect run_command(arguments) == CommandResult { stdout: expected }
  })
}

// In flight, a pass of 11/27 takes in 155.26 km. The tracks of 94 satellites are 155.31 km apart.
test "a fleet isn't called full if the ground keeps up with its passes and leaves gaps"
    with scenarios {
  request = "{uranus} --min-altitude 124885 --max-altitude 124895 --max-days 27 --swath 16300"
  with_tool(() => {
    expect run_command("{request} --max-satellites 94")
      == refused(1, "no fleet of up to 94 gives full coverage")
    expect run_command("{request} --max-satellites 100").stdout
      .starts_with("Fewest satellites for full coverage: 95\n")
  })
}

// In flight, 102 satellites on 118/291 leave gaps of 230 m.
test "a fleet isn't said to have an overlap if the ground keeps up with it and leaves gaps"
    with scenarios {
  request = "{uranus} --min-altitude 125000 --max-altitude 126000 --max-days 100 --fov 4.7"
  with_tool(() => {
    expect run_command("{request} --satellites 102 --min-overlap 0.1 --cycle 118/291")
      == refused(1, "118/291 isn't among the orbits found")
  })
}

// README.md warns that these two have gaps under their own planets' J4.
test "coverage goes by GM and J2, even on Mars and the Moon" with scenarios {
  moon = "--gm 4902.8 --radius 1738 --j2 2.0321e-4 --rotation 655.72 --year 365.2422"
  with_tool(() => {
    high = run_command("{mars} --min-altitude 5000 --max-altitude 6000 --max-days 2 --swath 250")
    expect high.stdout.contains(" 7/2 ") and high.stdout.contains("+147.5  100.0% full")

    low = run_command("{moon} --min-altitude 50 --max-altitude 200 --max-days 1 --fov 10 --top 1")
    expect low.stdout.contains(" 361/1 ") and low.stdout.contains("+0.4  100.0% full")
  })
}
