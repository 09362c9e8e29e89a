// Which fleet --max-satellites finds, and what it says when none will do.
import server/scenarios { CommandResult, run_command }
import ../main { SmallFleet, Swath, refused, with_tool }
import ../planets { earth }
import ./rows { number, table_rows }

const daily = "--min-altitude 450 --max-altitude 650 --max-days 1 --swath 24"

test "the fewest is followed by what --satellites prints for it" with scenarios {
  request = "--min-altitude 450 --max-altitude 650 --max-days 30 --swath 20 {each("", "--top 1 --cycle 15/1")}"
  with_tool(() => {
    planned = run_command("{request} --satellites 5").stdout
    expect run_command("{request} --max-satellites 1000")
      == CommandResult { stdout: "Fewest satellites for full coverage: 5\n{planned}" }
  })
}

test "sizes that no cycle fits are passed over on the way to the fewest" with scenarios {
  arguments = "--min-altitude 505 --max-altitude 525 --max-days 1 --swath 300 --max-satellites 20"
  expected = """
    Fewest satellites for full coverage: 11
    Planet: GM 398600.4418 km^3/s^2, radius 6378.137 km, J2 0.00108263
    Rotation 23.9344696 h, year 365.2421897 Earth days, so a day lasts 24.000 h
    Fleet: 11 satellites in one plane, 32.727 degrees apart
    Found 1 orbit, 1 with full coverage

    Rank        Cycle  Revisit  Tracks  Altitude    Tilt  Swath  Spacing  Overlap     Coverage     Pixel
          orbits/days     days                km     deg     km       km       km               relative
       1       167/11        1     167    505.36  97.422  300.0    240.0    +65.1  100.0% full     1.001

    Strip order for 167/11: 167 strips in 1 day, numbered westward along the equator

    The day on which each neighboring strip is photographed, in a pattern that then repeats:
      Strip  1
        Day  1

    Each satellite's strips, in the order flown:
      Day 1, satellite  1:   1  12  23  34  45  56  67  78  89 100 111 122 133 144 155 166
      Day 1, satellite  2:   2  13  24  35  46  57  68  79  90 101 112 123 134 145 156 167
      Day 1, satellite  3:   3  14  25  36  47  58  69  80  91 102 113 124 135 146 157
      Day 1, satellite  4:   4  15  26  37  48  59  70  81  92 103 114 125 136 147 158
      Day 1, satellite  5:   5  16  27  38  49  60  71  82  93 104 115 126 137 148 159
      Day 1, satellite  6:   6  17  28  39  50  61  72  83  94 105 116 127 138 149 160
      Day 1, satellite  7:   7  18  29  40  51  62  73  84  95 106 117 128 139 150 161
      Day 1, satellite  8:   8  19  30  41  52  63  74  85  96 107 118 129 140 151 162
      Day 1, satellite  9:   9  20  31  42  53  64  75  86  97 108 119 130 141 152 163
      Day 1, satellite 10:  10  21  32  43  54  65  76  87  98 109 120 131 142 153 164
      Day 1, satellite 11:  11  22  33  44  55  66  77  88  99 110 121 132 143 154 165

    Each new round hands every strip to the satellite that is 2 behind.

    """
  with_tool(() => {
    expect run_command(arguments) == CommandResult { stdout: expected }
  })
}

test "one satellite may be the fewest, whatever --top and --cycle show" with scenarios {
  arguments = "--min-altitude 600 --max-altitude 800 --max-days 4 --fov 60 --max-satellites 6"
    + " --top 2 --cycle 29/2"
  expected = """
    Fewest satellites for full coverage: 1
    Planet: GM 398600.4418 km^3/s^2, radius 6378.137 km, J2 0.00108263
    Rotation 23.9344696 h, year 365.2421897 Earth days, so a day lasts 24.000 h
    Found 4 orbits, 2 with full coverage

    Rank        Cycle  Altitude    Tilt  Swath  Spacing  Overlap     Coverage     Pixel
          orbits/days        km     deg     km       km       km               relative
       1         59/4    639.35  97.943  758.6    679.2    +93.9  100.0% full     1.066
       2         43/3    774.99  98.498  921.6    932.0     +9.5  100.0% full     1.292

    Strip order for 29/2: 29 strips, numbered westward along the equator

    The day on which each neighboring strip is photographed, in a pattern that then repeats:
      Strip  1  2
        Day  1  2

    Every strip, in the order flown:
      Day 1:  1  3  5  7  9 11 13 15 17 19 21 23 25 27 29
      Day 2:  2  4  6  8 10 12 14 16 18 20 22 24 26 28

    """
  with_tool(() => {
    expect run_command(arguments) == CommandResult { stdout: expected }
  })
}

test "the fleet is sized for the overlap" with scenarios {
  arguments = "--min-altitude 750 --max-altitude 820 --max-days 2 --swath 700 --max-satellites 10"
    + " --min-overlap 20"
  expected = """
    Fewest satellites for full coverage: 4
    Planet: GM 398600.4418 km^3/s^2, radius 6378.137 km, J2 0.00108263
    Rotation 23.9344696 h, year 365.2421897 Earth days, so a day lasts 24.000 h
    Fleet: 4 satellites in one plane, 90.000 degrees apart
    Found 1 orbit, 1 with full coverage

    Rank        Cycle  Revisit  Tracks  Altitude    Tilt  Swath  Spacing  Overlap     Coverage     Pixel
          orbits/days     days                km     deg     km       km       km               relative
       1        115/8        2     115    761.13  98.440  700.0    348.5   +366.4  100.0% full     1.015

    Strip order for 115/8: 115 strips in 2 days, numbered westward along the equator

    The day on which each neighboring strip is photographed, in a pattern that then repeats:
      Strip  1  2
        Day  1  2

    Each satellite's strips, in the order flown:
      Day 1, satellite 1:   1   9  17  25  33  41  49  57  65  73  81  89  97 105 113
      Day 1, satellite 2:   3  11  19  27  35  43  51  59  67  75  83  91  99 107 115
      Day 1, satellite 3:   5  13  21  29  37  45  53  61  69  77  85  93 101 109
      Day 1, satellite 4:   7  15  23  31  39  47  55  63  71  79  87  95 103 111
      Day 2, satellite 1:   6  14  22  30  38  46  54  62  70  78  86  94 102 110
      Day 2, satellite 2:   8  16  24  32  40  48  56  64  72  80  88  96 104 112
      Day 2, satellite 3:   2  10  18  26  34  42  50  58  66  74  82  90  98 106 114
      Day 2, satellite 4:   4  12  20  28  36  44  52  60  68  76  84  92 100 108

    Each new round hands every strip to the satellite that is 3 behind.

    """
  with_tool(() => {
    expect run_command(arguments) == CommandResult { stdout: expected }
  })
}

test "daily pictures with 2 km to spare take 117 satellites" with scenarios {
  with_tool(() => {
    planned = run_command("{daily} --min-overlap 2 --satellites 117").stdout
    expect run_command("{daily} --min-overlap 2 --max-satellites 1000")
      == CommandResult { stdout: "Fewest satellites for full coverage: 117\n{planned}" }
  })
}

test "an overlap that allows gaps never gets a fleet with gaps called the fewest" with scenarios {
  request = "{daily} --min-overlap {each("0", "-0.0", "-0.1", "-5", "-1e308")}"
  with_tool(() => {
    planned = run_command("{request} --satellites 107").stdout
    expect planned.contains(", 1 with full coverage\n") and planned.contains("-0.0   99.9% gaps")
    expect run_command("{request} --max-satellites 1000")
      == CommandResult { stdout: "Fewest satellites for full coverage: 107\n{planned}" }
  })
}

test "no fleet is offered if none is large enough, or has a cycle at all" with scenarios {
  request = "--min-altitude 505 --max-altitude 525 --max-days 1 --swath 300"
  with_tool(() => {
    for most in [1, 10] {
      expect run_command("{request} --max-satellites {most}")
        == refused(1, "no fleet of up to {most} gives full coverage")
    }

    expect run_command("{request} --max-satellites 11").stdout
      .starts_with("Fewest satellites for full coverage: 11\n")
  })
}

test "no fleet is offered if none gives the overlap with full coverage" with scenarios {
  request = "--min-altitude 750 --max-altitude 820 --swath 700"
  with_tool(() => {
    expect run_command("{request} --max-days 2 --max-satellites 3 --min-overlap 20")
      == refused(1, "no fleet of up to 3 gives that overlap")

    // No cycle fits the first, and only one with gaps fits the second.
    expect run_command("{request} --max-days 2 --max-satellites 1 --min-overlap 0")
      == refused(1, "no fleet of up to 1 gives that overlap with full coverage")
    expect run_command("{request} --max-days 3 --max-satellites 1 --min-overlap -1000")
      == refused(1, "no fleet of up to 1 gives that overlap with full coverage")
  })
}

test "a fleet that's far out of reach, or one satellite short, is turned down" with scenarios {
  month = "--min-altitude 450 --max-altitude 650 --max-days 30"
  landsat = "--min-altitude 400 --max-altitude 1000 --max-days 16 --swath 185"
  with_tool(() => {
    expect run_command("{month} --swath 24 --max-satellites 1000 --min-overlap 25")
      == refused(1, "no fleet of up to 1000 gives that overlap")
    expect run_command("{landsat} --max-satellites 1000 --min-overlap 200")
      == refused(1, "no fleet of up to 1000 gives that overlap")
    expect run_command("{month} --swath 24 --max-satellites 424 --min-overlap 24.3")
      == refused(1, "no fleet of up to 424 gives that overlap")
    expect run_command("{month} --swath 0.1 --max-satellites 855")
      == refused(1, "no fleet of up to 855 gives full coverage")
  })
}

test "a fleet that gives an overlap of 0 with gaps isn't said not to give it" with scenarios {
  request = "--min-altitude 450 --max-altitude 650 --max-days 1 --swath 24.2 --min-overlap 0"
  with_tool(() => {
    expect run_command("{request} --satellites 106").stdout.contains(" 814/53 ")
    expect run_command("{request} --max-satellites 106")
      == refused(1, "no fleet of up to 106 gives that overlap with full coverage")
  })
}

// On a model of Earth that's 1,300 m across, every gap is shown as -0.0.
test "a fleet is refused only for what no size's table has" (swath: Swath, most: SmallFleet)
    with scenarios {
  scale = each(1.0, 1e-4)
  overlap = each("-500", "-0.0", "0", "1e-9", "20")
  request = "--gm {earth.gm * scale.powi(3)} --radius {earth.radius * scale} --max-days 2"
    + " --min-altitude {600.0 * scale} --max-altitude {800.0 * scale} --swath {F64(swath) * scale}"
  with_tool(() => {
    reason = run_command("{request} --min-overlap {overlap} --max-satellites {most}").stderr
    if reason.is_empty() { return }
    expect reason.starts_with("orbit: no fleet of up to {most} gives that overlap")
    for size in 1..=most {
      for row in table_rows(run_command("{request} --satellites {size}").stdout) {
        if number(row.overlap) >= number(overlap) {
          expect reason.ends_with(" with full coverage\n") and row.label == "gaps"
        }
      }
    }
  })
}
