// Orbits that are on the edge of being labeled full.
import server/scenarios { run_command }
import ../design { Request }
import ../main { mars, refused, uranus, with_tool }
import ../planets { earth }

test "a gap of a few meters is shown as a gap" with scenarios {
  with_tool(() => {
    output =
      run_command("--min-altitude 699 --max-altitude 700 --max-days 16 --swath 168.58").stdout
    expect output.contains("Found 1 orbit, 0 with full coverage\n")
    expect output.contains("172.0     -0.0  99.9% gaps")
  })
}

// Halves the range of swaths until the two that are left are neighboring floats.
test "the thinnest gap that there can be is printed as a gap" with scenarios {
  var narrow = 168.0, wide = 169.0
  while narrow.nextafter(wide) < wide {
    middle = (narrow + wide) / 2.0
    request = Request {
      planet: earth,
      lowest: 699.0,
      highest: 700.0,
      camera: :swath(middle),
      max_days: 16,
    }

    orbit = design.ranked_orbits(request)[0]
    if orbit.strip_width < orbit.spacing { narrow = middle } else { wide = middle }
  }

  with_tool(() => {
    command = "--min-altitude 699 --max-altitude 700 --max-days 16 --swath"
    with_gap = run_command("{command} {narrow}").stdout
    expect with_gap.contains(" 0 with full coverage\n") and with_gap.contains("-0.0  99.9% gaps")

    without = run_command("{command} {wide}").stdout
    expect without.contains(" 1 with full coverage\n") and without.contains("+0.0  100.0% full")
  })
}

// In a step-by-step flight, 7/1 crosses the equator 2 km below its listed altitude, and 44/3
// crosses it 6 km above.
test "the label goes by the height at which the craft crosses the equator" with scenarios {
  with_tool(() => {
    lower = run_command("--min-altitude 5100 --max-altitude 5200 --max-days 1 --fov 31.9").stdout
    expect lower.contains(" 7/1 ") and lower.contains("Found 1 orbit, 0 with full coverage\n")

    higher = run_command("--min-altitude 660 --max-altitude 670 --max-days 3 --fov 66.2").stdout
    expect higher.contains(" 44/3 ") and higher.contains("Found 1 orbit, 1 with full coverage\n")
  })
}

// To hold its local time in flight, 19/3 needs a tilt of 176.7 degrees, and then covers 58%.
test "a nearly flat orbit isn't labeled full on the strength of its listed tilt" with scenarios {
  with_tool(() => {
    output = run_command("--min-altitude 500 --max-altitude 6000 --max-days 3 --swath 60").stdout
    expect output.contains(" 19/3 ") and output.contains(", 0 with full coverage\n")
  })
}

// In flight, a pass of 11/27 takes in 155.26 km. The tracks of 94 satellites are 155.31 km apart.
test "a fleet isn't called full if the ground keeps up with its passes and leaves gaps"
    with scenarios {
  request = "{uranus} --min-altitude 124885 --max-altitude 124895 --max-days 27 --swath 16300"
  with_tool(() => {
    expect run_command("{request} --max-satellites 94")
      == refused(1, "no fleet of up to 94 gives full coverage")
    expect run_command("{request} --max-satellites 100").stdout
      .starts_with("Fewest satellites for full coverage: 95\n")
  })
}

// In flight, 102 satellites on 118/291 leave gaps of 230 m.
test "a fleet isn't said to have an overlap if the ground keeps up with it and leaves gaps"
    with scenarios {
  request = "{uranus} --min-altitude 125000 --max-altitude 126000 --max-days 100 --fov 4.7"
  with_tool(() => {
    expect run_command("{request} --satellites 102 --min-overlap 0.1 --cycle 118/291")
      == refused(1, "118/291 isn't among the orbits found")
  })
}

// README.md warns that these two have gaps under their own planets' J4.
test "coverage goes by GM and J2, even on Mars and the Moon" with scenarios {
  moon = "--gm 4902.8 --radius 1738 --j2 2.0321e-4 --rotation 655.72 --year 365.2422"
  with_tool(() => {
    high = run_command("{mars} --min-altitude 5000 --max-altitude 6000 --max-days 2 --swath 250")
    expect high.stdout.contains(" 7/2 ") and high.stdout.contains("+147.5  100.0% full")

    low = run_command("{moon} --min-altitude 50 --max-altitude 200 --max-days 1 --fov 10 --top 1")
    expect low.stdout.contains(" 361/1 ") and low.stdout.contains("+0.4  100.0% full")
  })
}
