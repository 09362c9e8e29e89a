// These tests run the real main on a simulated machine.
import server/scenarios { CommandResult, run_command }
import ./command/rows { Row, number, table_rows }

pub const range = "--min-altitude 600 --max-altitude 800"

pub const mars =
  "--gm 42828.37 --radius 3396.19 --j2 0.00195545 --rotation 24.622962 --year 686.9726"

pub const uranus = "--gm 5793939 --radius 25559 --j2 0.00334343 --rotation -17.24 --year 30688.5"

pub fn with_tool(scene: fn()) { scenarios.run(main, autostart: false, scene) }

pub fn refused(exit_code: u8, message: Str) -> CommandResult {
  CommandResult { exit_code, stderr: "orbit: {message}\n" }
}

test "a camera's angle takes in more from higher up, so 43/3 is full and 44/3 isn't"
    with scenarios {
  expected = """
    Planet: GM 398600.4418 km^3/s^2, radius 6378.137 km, J2 0.00108263
    Rotation 23.9344696 h, year 365.2421897 Earth days, so a day lasts 24.000 h
    Found 4 orbits, 2 with full coverage

    Rank        Cycle  Altitude    Tilt  Swath  Spacing  Overlap     Coverage   Pixel
          orbits/days        km     deg     km       km       km                    m
       1         59/4    639.35  97.943  758.6    679.2    +93.9  100.0% full  27.172
       2         43/3    774.99  98.498  921.6    932.0     +9.5  100.0% full  32.937
       3         44/3    665.96  98.050  790.5    910.8   -104.8   88.4% gaps  28.303
       4         29/2    719.95  98.270  855.3   1381.9   -509.0   63.1% gaps  30.598

    Strip order for 59/4: 59 strips, numbered westward along the equator

    The day on which each neighboring strip is photographed, in a pattern that then repeats:
      Strip  1  2  3  4
        Day  1  2  3  4

    Every strip, in the order flown:
      Day 1:  1  5  9 13 17 21 25 29 33 37 41 45 49 53 57
      Day 2:  2  6 10 14 18 22 26 30 34 38 42 46 50 54 58
      Day 3:  3  7 11 15 19 23 27 31 35 39 43 47 51 55 59
      Day 4:  4  8 12 16 20 24 28 32 36 40 44 48 52 56

    """
  with_tool(() => {
    expect run_command("{range} --max-days 4 --fov 60 --pixel-angle 42.5")
      == CommandResult { stdout: expected }
  })
}

test "--top shortens the table, but not the count" with scenarios {
  with_tool(() => {
    output = run_command("{range} --max-days 16 --swath 185 --top 2").stdout
    expect output.contains("Found 50 orbits, 10 with full coverage\n")
    expect output.contains(
      "2       237/16    619.55  97.865  185.0    169.1    +19.4  100.0% full     1.033\n"
    )
    expect output.count("% ") == 2
  })
}

test "--cycle chooses whose strips are printed, from all the orbits found" with scenarios {
  request = "{range} --max-days 16 --swath 185 --top 1"
  with_tool(() => {
    expect run_command(request).stdout.contains("Strip order for 223/15:")

    output = run_command("{request} --cycle 233/16").stdout
    expect output.contains("Strip order for 233/16:")
    expect output.contains("Day  1  8  15  6  13  4  11  2  9  16   7  14   5  12   3  10\n")
    expect run_command("{request} --cycle 14/1") == refused(1, "14/1 isn't among the orbits found")

    // Each has one of its numbers in common with 233/16.
    for near in ["233/15", "241/16"] {
      expect run_command("{request} --cycle {near}")
        == refused(1, "{near} isn't among the orbits found")
    }
  })
}

test "another planet's constants are used" with scenarios {
  with_tool(() => {
    output =
      run_command("{mars} --min-altitude 250 --max-altitude 350 --max-days 1 --swath 30").stdout
    expect output.contains("a day lasts 24.660 h\n")
    expect output.contains("13/1")
  })
}

test "sizes that no cycle fits are passed over on the way to the fewest" with scenarios {
  arguments = "--min-altitude 505 --max-altitude 525 --max-days 1 --swath 300 --max-satellites 20"
  expected = """
    Fewest satellites for full coverage: 11
    Planet: GM 398600.4418 km^3/s^2, radius 6378.137 km, J2 0.00108263
    Rotation 23.9344696 h, year 365.2421897 Earth days, so a day lasts 24.000 h
    Fleet: 11 satellites in one plane, 32.727 degrees apart
    Found 1 orbit, 1 with full coverage

    Rank        Cycle  Revisit  Tracks  Altitude    Tilt  Swath  Spacing  Overlap     Coverage     Pixel
          orbits/days     days                km     deg     km       km       km               relative
       1       167/11        1     167    505.36  97.422  300.0    240.0    +65.1  100.0% full     1.001

    Strip order for 167/11: 167 strips in 1 day, numbered westward along the equator

    The day on which each neighboring strip is photographed, in a pattern that then repeats:
      Strip  1
        Day  1

    Each satellite's strips, in the order flown:
      Day 1, satellite  1:   1  12  23  34  45  56  67  78  89 100 111 122 133 144 155 166
      Day 1, satellite  2:   2  13  24  35  46  57  68  79  90 101 112 123 134 145 156 167
      Day 1, satellite  3:   3  14  25  36  47  58  69  80  91 102 113 124 135 146 157
      Day 1, satellite  4:   4  15  26  37  48  59  70  81  92 103 114 125 136 147 158
      Day 1, satellite  5:   5  16  27  38  49  60  71  82  93 104 115 126 137 148 159
      Day 1, satellite  6:   6  17  28  39  50  61  72  83  94 105 116 127 138 149 160
      Day 1, satellite  7:   7  18  29  40  51  62  73  84  95 106 117 128 139 150 161
      Day 1, satellite  8:   8  19  30  41  52  63  74  85  96 107 118 129 140 151 162
      Day 1, satellite  9:   9  20  31  42  53  64  75  86  97 108 119 130 141 152 163
      Day 1, satellite 10:  10  21  32  43  54  65  76  87  98 109 120 131 142 153 164
      Day 1, satellite 11:  11  22  33  44  55  66  77  88  99 110 121 132 143 154 165

    Each new round hands every strip to the satellite that is 2 behind.

    """
  with_tool(() => {
    expect run_command(arguments) == CommandResult { stdout: expected }
  })
}

test "one satellite may be the fewest, whatever --top and --cycle show" with scenarios {
  arguments = "--min-altitude 600 --max-altitude 800 --max-days 4 --fov 60 --max-satellites 6"
    + " --top 2 --cycle 29/2"
  expected = """
    Fewest satellites for full coverage: 1
    Planet: GM 398600.4418 km^3/s^2, radius 6378.137 km, J2 0.00108263
    Rotation 23.9344696 h, year 365.2421897 Earth days, so a day lasts 24.000 h
    Found 4 orbits, 2 with full coverage

    Rank        Cycle  Altitude    Tilt  Swath  Spacing  Overlap     Coverage     Pixel
          orbits/days        km     deg     km       km       km               relative
       1         59/4    639.35  97.943  758.6    679.2    +93.9  100.0% full     1.066
       2         43/3    774.99  98.498  921.6    932.0     +9.5  100.0% full     1.292

    Strip order for 29/2: 29 strips, numbered westward along the equator

    The day on which each neighboring strip is photographed, in a pattern that then repeats:
      Strip  1  2
        Day  1  2

    Every strip, in the order flown:
      Day 1:  1  3  5  7  9 11 13 15 17 19 21 23 25 27 29
      Day 2:  2  4  6  8 10 12 14 16 18 20 22 24 26 28

    """
  with_tool(() => {
    expect run_command(arguments) == CommandResult { stdout: expected }
  })
}

test "no fleet is offered if none is large enough, or has a cycle at all" with scenarios {
  request = "--min-altitude 505 --max-altitude 525 --max-days 1 --swath 300"
  with_tool(() => {
    for most in [1, 10] {
      expect run_command("{request} --max-satellites {most}")
        == refused(1, "no fleet of up to {most} gives full coverage")
    }

    expect run_command("{request} --max-satellites 11").stdout
      .starts_with("Fewest satellites for full coverage: 11\n")
  })
}

test "the fewest is followed by what --satellites prints for it" with scenarios {
  request = "--min-altitude 450 --max-altitude 650 --max-days 30 --swath 20 {each("", "--top 1 --cycle 15/1")}"
  with_tool(() => {
    planned = run_command("{request} --satellites 5").stdout
    expect run_command("{request} --max-satellites 1000")
      == CommandResult { stdout: "Fewest satellites for full coverage: 5\n{planned}" }
  })
}

test "an orbit shown as +14.5 meets an overlap of 14.5" with scenarios {
  arguments = "--min-altitude 750 --max-altitude 820 --max-days 5 --fov 20.6 --satellites 2"
    + " --min-overlap 14.5"
  expected = """
    Planet: GM 398600.4418 km^3/s^2, radius 6378.137 km, J2 0.00108263
    Rotation 23.9344696 h, year 365.2421897 Earth days, so a day lasts 24.000 h
    Fleet: 2 satellites in one plane, 180.000 degrees apart
    Found 2 orbits, 2 with full coverage

    Rank        Cycle  Revisit  Tracks  Altitude    Tilt  Swath  Spacing  Overlap     Coverage     Pixel
          orbits/days     days                km     deg     km       km       km               relative
       1       143/10        5     143    786.12  98.545  288.5    280.2    +14.5  100.0% full     1.048
       2         71/5        5     142    819.79  98.687  300.7    282.2    +25.2  100.0% full     1.093

    Strip order for 143/10: 143 strips in 5 days, numbered westward along the equator

    The day on which each neighboring strip is photographed, in a pattern that then repeats:
      Strip  1  2  3  4  5
        Day  1  4  2  5  3

    Each satellite's strips, in the order flown:
      Day 1, satellite 1:   1  11  21  31  41  51  61  71  81  91 101 111 121 131 141
      Day 1, satellite 2:   6  16  26  36  46  56  66  76  86  96 106 116 126 136
      Day 2, satellite 1:   8  18  28  38  48  58  68  78  88  98 108 118 128 138
      Day 2, satellite 2:   3  13  23  33  43  53  63  73  83  93 103 113 123 133 143
      Day 3, satellite 1:   5  15  25  35  45  55  65  75  85  95 105 115 125 135
      Day 3, satellite 2:  10  20  30  40  50  60  70  80  90 100 110 120 130 140
      Day 4, satellite 1:   2  12  22  32  42  52  62  72  82  92 102 112 122 132 142
      Day 4, satellite 2:   7  17  27  37  47  57  67  77  87  97 107 117 127 137
      Day 5, satellite 1:   9  19  29  39  49  59  69  79  89  99 109 119 129 139
      Day 5, satellite 2:   4  14  24  34  44  54  64  74  84  94 104 114 124 134

    Each new round hands every strip to the satellite that is 1 behind.

    """
  with_tool(() => {
    expect run_command(arguments) == CommandResult { stdout: expected }
  })
}

test "it doesn't meet 14.51, and the count and --top go by what's left" with scenarios {
  arguments = "--min-altitude 750 --max-altitude 820 --max-days 5 --fov 20.6 --satellites 2"
    + " --min-overlap 14.51 --top 1"
  expected = """
    Planet: GM 398600.4418 km^3/s^2, radius 6378.137 km, J2 0.00108263
    Rotation 23.9344696 h, year 365.2421897 Earth days, so a day lasts 24.000 h
    Fleet: 2 satellites in one plane, 180.000 degrees apart
    Found 1 orbit, 1 with full coverage

    Rank        Cycle  Revisit  Tracks  Altitude    Tilt  Swath  Spacing  Overlap     Coverage     Pixel
          orbits/days     days                km     deg     km       km       km               relative
       1         71/5        5     142    819.79  98.687  300.7    282.2    +25.2  100.0% full     1.093

    Strip order for 71/5: 142 strips in 5 days, numbered westward along the equator

    The day on which each neighboring strip is photographed, in a pattern that then repeats:
      Strip  1  2  3  4  5
        Day  1  3  5  2  4

    Each satellite's strips, in the order flown:
      Day 1, satellite 1:   1  11  21  31  41  51  61  71  81  91 101 111 121 131 141
      Day 1, satellite 2:   6  16  26  36  46  56  66  76  86  96 106 116 126 136
      Day 2, satellite 1:   9  19  29  39  49  59  69  79  89  99 109 119 129 139
      Day 2, satellite 2:   4  14  24  34  44  54  64  74  84  94 104 114 124 134
      Day 3, satellite 1:   7  17  27  37  47  57  67  77  87  97 107 117 127 137
      Day 3, satellite 2:   2  12  22  32  42  52  62  72  82  92 102 112 122 132 142
      Day 4, satellite 1:   5  15  25  35  45  55  65  75  85  95 105 115 125 135
      Day 4, satellite 2:  10  20  30  40  50  60  70  80  90 100 110 120 130 140
      Day 5, satellite 1:   3  13  23  33  43  53  63  73  83  93 103 113 123 133
      Day 5, satellite 2:   8  18  28  38  48  58  68  78  88  98 108 118 128 138

    """
  with_tool(() => {
    expect run_command(arguments) == CommandResult { stdout: expected }
  })
}

test "a negative overlap lets in gaps up to that size" with scenarios {
  arguments = "--min-altitude 600 --max-altitude 800 --max-days 4 --fov 60 --pixel-angle 42.5"
    + " --min-overlap -200 --cycle 44/3"
  expected = """
    Planet: GM 398600.4418 km^3/s^2, radius 6378.137 km, J2 0.00108263
    Rotation 23.9344696 h, year 365.2421897 Earth days, so a day lasts 24.000 h
    Found 3 orbits, 2 with full coverage

    Rank        Cycle  Altitude    Tilt  Swath  Spacing  Overlap     Coverage   Pixel
          orbits/days        km     deg     km       km       km                    m
       1         59/4    639.35  97.943  758.6    679.2    +93.9  100.0% full  27.172
       2         43/3    774.99  98.498  921.6    932.0     +9.5  100.0% full  32.937
       3         44/3    665.96  98.050  790.5    910.8   -104.8   88.4% gaps  28.303

    Strip order for 44/3: 44 strips, numbered westward along the equator

    The day on which each neighboring strip is photographed, in a pattern that then repeats:
      Strip  1  2  3
        Day  1  2  3

    Every strip, in the order flown:
      Day 1:  1  4  7 10 13 16 19 22 25 28 31 34 37 40 43
      Day 2:  2  5  8 11 14 17 20 23 26 29 32 35 38 41 44
      Day 3:  3  6  9 12 15 18 21 24 27 30 33 36 39 42

    """
  with_tool(() => {
    expect run_command(arguments) == CommandResult { stdout: expected }
  })
}

test "the fleet is sized for the overlap" with scenarios {
  arguments = "--min-altitude 750 --max-altitude 820 --max-days 2 --swath 700 --max-satellites 10"
    + " --min-overlap 20"
  expected = """
    Fewest satellites for full coverage: 4
    Planet: GM 398600.4418 km^3/s^2, radius 6378.137 km, J2 0.00108263
    Rotation 23.9344696 h, year 365.2421897 Earth days, so a day lasts 24.000 h
    Fleet: 4 satellites in one plane, 90.000 degrees apart
    Found 1 orbit, 1 with full coverage

    Rank        Cycle  Revisit  Tracks  Altitude    Tilt  Swath  Spacing  Overlap     Coverage     Pixel
          orbits/days     days                km     deg     km       km       km               relative
       1        115/8        2     115    761.13  98.440  700.0    348.5   +366.4  100.0% full     1.015

    Strip order for 115/8: 115 strips in 2 days, numbered westward along the equator

    The day on which each neighboring strip is photographed, in a pattern that then repeats:
      Strip  1  2
        Day  1  2

    Each satellite's strips, in the order flown:
      Day 1, satellite 1:   1   9  17  25  33  41  49  57  65  73  81  89  97 105 113
      Day 1, satellite 2:   3  11  19  27  35  43  51  59  67  75  83  91  99 107 115
      Day 1, satellite 3:   5  13  21  29  37  45  53  61  69  77  85  93 101 109
      Day 1, satellite 4:   7  15  23  31  39  47  55  63  71  79  87  95 103 111
      Day 2, satellite 1:   6  14  22  30  38  46  54  62  70  78  86  94 102 110
      Day 2, satellite 2:   8  16  24  32  40  48  56  64  72  80  88  96 104 112
      Day 2, satellite 3:   2  10  18  26  34  42  50  58  66  74  82  90  98 106 114
      Day 2, satellite 4:   4  12  20  28  36  44  52  60  68  76  84  92 100 108

    Each new round hands every strip to the satellite that is 3 behind.

    """
  with_tool(() => {
    expect run_command(arguments) == CommandResult { stdout: expected }
  })
}

test "an overlap that leaves no orbit, or not the one asked for, exits with 1" with scenarios {
  request = "{range} --max-days 4 --fov 60"
  with_tool(() => {
    for rest in ["94", "94 --cycle 59/4", "1e308"] {
      expect run_command("{request} --min-overlap {rest}")
        == refused(1, "no orbit gives that overlap")
    }

    expect run_command("{request} --min-overlap 10 --cycle 43/3")
      == refused(1, "43/3 isn't among the orbits found")
  })
}

test "no fleet is offered if none gives the overlap with full coverage" with scenarios {
  request = "--min-altitude 750 --max-altitude 820 --swath 700"
  with_tool(() => {
    expect run_command("{request} --max-days 2 --max-satellites 3 --min-overlap 20")
      == refused(1, "no fleet of up to 3 gives that overlap")

    // No cycle fits the first, and only one with gaps fits the second.
    expect run_command("{request} --max-days 2 --max-satellites 1 --min-overlap 0")
      == refused(1, "no fleet of up to 1 gives that overlap with full coverage")
    expect run_command("{request} --max-days 3 --max-satellites 1 --min-overlap -1000")
      == refused(1, "no fleet of up to 1 gives that overlap with full coverage")
  })
}

type Swath = Int where 1 <= it <= 1500
type SmallFleet = Int where 1 <= it <= 6

test "a figure that's copied from the table lists just the rows that show as much, unchanged" (
  swath: Swath,
  satellites: SmallFleet,
  pick: u8,
) with scenarios {
  request = "{range} --max-days 5 --swath {swath} --satellites {satellites}"
  with_tool(() => {
    plain = table_rows(run_command(request).stdout)
    copied = plain[Int(pick) % plain.size]
    expected = plain.filter(row => row.overlap_tenths() >= copied.overlap_tenths())

    output = run_command("{request} --min-overlap {copied.overlap}").stdout
    listed = table_rows(output)
    expect listed.size == expected.size
    for index, row in listed { expect row == Row { ..expected[index], rank: "{index + 1}" } }

    full_count = expected.count(row => row.label == "full")
    expect output.contains(
      "Found {expected.size.with_noun("orbit", "orbits")}, {full_count} with full coverage\n"
    )

    best = run_command("{request} --cycle {expected[0].cycle}").stdout
    expect output.cut_text("Strip order").1 == best.cut_text("Strip order").1
  })
}

const daily = "--min-altitude 450 --max-altitude 650 --max-days 1 --swath 24"

test "daily pictures with 2 km to spare take 117 satellites" with scenarios {
  with_tool(() => {
    planned = run_command("{daily} --min-overlap 2 --satellites 117").stdout
    expect run_command("{daily} --min-overlap 2 --max-satellites 1000")
      == CommandResult { stdout: "Fewest satellites for full coverage: 117\n{planned}" }
  })
}

test "a fleet that's far out of reach, or one satellite short, is turned down" with scenarios {
  month = "--min-altitude 450 --max-altitude 650 --max-days 30"
  landsat = "--min-altitude 400 --max-altitude 1000 --max-days 16 --swath 185"
  with_tool(() => {
    expect run_command("{month} --swath 24 --max-satellites 1000 --min-overlap 25")
      == refused(1, "no fleet of up to 1000 gives that overlap")
    expect run_command("{landsat} --max-satellites 1000 --min-overlap 200")
      == refused(1, "no fleet of up to 1000 gives that overlap")
    expect run_command("{month} --swath 24 --max-satellites 424 --min-overlap 24.3")
      == refused(1, "no fleet of up to 424 gives that overlap")
    expect run_command("{month} --swath 0.1 --max-satellites 855")
      == refused(1, "no fleet of up to 855 gives full coverage")
  })
}

test "an overlap that allows gaps never gets a fleet with gaps called the fewest" with scenarios {
  request = "{daily} --min-overlap {each("0", "-0.0", "-0.1", "-5", "-1e308")}"
  with_tool(() => {
    planned = run_command("{request} --satellites 107").stdout
    expect planned.contains(", 1 with full coverage\n") and planned.contains("-0.0   99.9% gaps")
    expect run_command("{request} --max-satellites 1000")
      == CommandResult { stdout: "Fewest satellites for full coverage: 107\n{planned}" }
  })
}

test "a fleet that gives an overlap of 0 with gaps isn't said not to give it" with scenarios {
  request = "--min-altitude 450 --max-altitude 650 --max-days 1 --swath 24.2 --min-overlap 0"
  with_tool(() => {
    expect run_command("{request} --satellites 106").stdout.contains(" 814/53 ")
    expect run_command("{request} --max-satellites 106")
      == refused(1, "no fleet of up to 106 gives that overlap with full coverage")
  })
}

// On a model of Earth that's 1,300 m across, every gap is shown as -0.0.
test "a fleet is refused only for what no size's table has" (swath: Swath, most: SmallFleet)
    with scenarios {
  scale = each(1.0, 1e-4)
  overlap = each("-500", "-0.0", "0", "1e-9", "20")
  request = "--gm {earth.gm * scale.powi(3)} --radius {earth.radius * scale} --max-days 2"
    + " --min-altitude {600.0 * scale} --max-altitude {800.0 * scale} --swath {F64(swath) * scale}"
  with_tool(() => {
    reason = run_command("{request} --min-overlap {overlap} --max-satellites {most}").stderr
    if reason.is_empty() { return }
    expect reason.starts_with("orbit: no fleet of up to {most} gives that overlap")
    for size in 1..=most {
      for row in table_rows(run_command("{request} --satellites {size}").stdout) {
        if number(row.overlap) >= number(overlap) {
          expect reason.ends_with(" with full coverage\n") and row.label == "gaps"
        }
      }
    }
  })
}

test "a gap that's shown as -0.0 meets 0, but isn't full coverage" with scenarios {
  request = "--min-altitude 699 --max-altitude 700 --max-days 16 --swath 168.58"
  with_tool(() => {
    expect run_command("{request} --min-overlap 0") == run_command(request)
    expect run_command("{request} --min-overlap 0.001") == refused(1, "no orbit gives that overlap")
    expect run_command("{request} --min-overlap 0 --max-satellites 1")
      == refused(1, "no fleet of up to 1 gives that overlap with full coverage")
  })
}

test "the range, the ranking and Pixel go by the listed altitude" with scenarios {
  arguments = "--min-altitude 690 --max-altitude 700 --max-days 16 --swath 185 --pixel-angle 42.5"
    + " --cycle 102/7"
  expected = """
    Planet: GM 398600.4418 km^3/s^2, radius 6378.137 km, J2 0.00108263
    Rotation 23.9344696 h, year 365.2421897 Earth days, so a day lasts 24.000 h
    Found 3 orbits, 1 with full coverage

    Rank        Cycle  Altitude    Tilt  Swath  Spacing  Overlap     Coverage   Pixel
          orbits/days        km     deg     km       km       km                    m
       1       233/16    699.58  98.186  185.0    172.0    +16.7  100.0% full  29.732
       2       175/12    692.83  98.159  185.0    229.0    -40.3   82.4% gaps  29.445
       3        102/7    696.69  98.174  185.0    392.9   -204.2   48.0% gaps  29.609

    Strip order for 102/7: 102 strips, numbered westward along the equator

    The day on which each neighboring strip is photographed, in a pattern that then repeats:
      Strip  1  2  3  4  5  6  7
        Day  1  6  4  2  7  5  3

    Every strip, in the order flown:
      Day 1:   1   8  15  22  29  36  43  50  57  64  71  78  85  92  99
      Day 2:   4  11  18  25  32  39  46  53  60  67  74  81  88  95 102
      Day 3:   7  14  21  28  35  42  49  56  63  70  77  84  91  98
      Day 4:   3  10  17  24  31  38  45  52  59  66  73  80  87  94 101
      Day 5:   6  13  20  27  34  41  48  55  62  69  76  83  90  97
      Day 6:   2   9  16  23  30  37  44  51  58  65  72  79  86  93 100
      Day 7:   5  12  19  26  33  40  47  54  61  68  75  82  89  96

    """
  with_tool(() => {
    expect run_command(arguments) == CommandResult { stdout: expected }
  })
}

test "--help says which altitude is meant" with scenarios {
  with_tool(() => {
    help = run_command("--help").stdout.replace("\n", " ")
    expect help.contains("mean semi-major axis") and help.contains("not the height flown")
  })
}
