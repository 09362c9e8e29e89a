// These tests run the real main on a simulated machine, for a lone satellite. Those in command/ do
// the same, with a file for each other topic, and share what's pub here.
import server/scenarios { CommandResult, run_command }

pub const range = "--min-altitude 600 --max-altitude 800"

pub const mars =
  "--gm 42828.37 --radius 3396.19 --j2 0.00195545 --rotation 24.622962 --year 686.9726"

pub const uranus = "--gm 5793939 --radius 25559 --j2 0.00334343 --rotation -17.24 --year 30688.5"

pub type Swath = Int where 1 <= it <= 1500
pub type SmallFleet = Int where 1 <= it <= 6

pub fn with_tool(scene: fn()) { scenarios.run(main, autostart: false, scene) }

pub fn refused(exit_code: u8, message: Str) -> CommandResult {
  CommandResult { exit_code, stderr: "orbit: {message}\n" }
}

test "a camera's angle takes in more from higher up, so 43/3 is full and 44/3 isn't"
    with scenarios {
  expected = """
    Planet: GM 398600.4418 km^3/s^2, radius 6378.137 km, J2 0.00108263
    Rotation 23.9344696 h, year 365.2421897 Earth days, so a day lasts 24.000 h
    Found 4 orbits, 2 with full coverage

    Rank        Cycle  Altitude    Tilt  Swath  Spacing  Overlap     Coverage   Pixel
          orbits/days        km     deg     km       km       km                    m
       1         59/4    639.35  97.943  758.6    679.2    +93.9  100.0% full  27.172
       2         43/3    774.99  98.498  921.6    932.0     +9.5  100.0% full  32.937
       3         44/3    665.96  98.050  790.5    910.8   -104.8   88.4% gaps  28.303
       4         29/2    719.95  98.270  855.3   1381.9   -509.0   63.1% gaps  30.598

    Strip order for 59/4: 59 strips, numbered westward along the equator

    The day on which each neighboring strip is photographed, in a pattern that then repeats:
      Strip  1  2  3  4
        Day  1  2  3  4

    Every strip, in the order flown:
      Day 1:  1  5  9 13 17 21 25 29 33 37 41 45 49 53 57
      Day 2:  2  6 10 14 18 22 26 30 34 38 42 46 50 54 58
      Day 3:  3  7 11 15 19 23 27 31 35 39 43 47 51 55 59
      Day 4:  4  8 12 16 20 24 28 32 36 40 44 48 52 56

    """
  with_tool(() => {
    expect run_command("{range} --max-days 4 --fov 60 --pixel-angle 42.5")
      == CommandResult { stdout: expected }
  })
}

test "--top shortens the table, but not the count" with scenarios {
  with_tool(() => {
    output = run_command("{range} --max-days 16 --swath 185 --top 2").stdout
    expect output.contains("Found 50 orbits, 10 with full coverage\n")
    expect output.contains(
      "2       237/16    619.55  97.865  185.0    169.1    +19.4  100.0% full     1.033\n"
    )
    expect output.count("% ") == 2
  })
}

test "--cycle chooses whose strips are printed, from all the orbits found" with scenarios {
  request = "{range} --max-days 16 --swath 185 --top 1"
  with_tool(() => {
    expect run_command(request).stdout.contains("Strip order for 223/15:")

    output = run_command("{request} --cycle 233/16").stdout
    expect output.contains("Strip order for 233/16:")
    expect output.contains("Day  1  8  15  6  13  4  11  2  9  16   7  14   5  12   3  10\n")
    expect run_command("{request} --cycle 14/1") == refused(1, "14/1 isn't among the orbits found")

    // Each has one of its numbers in common with 233/16.
    for near in ["233/15", "241/16"] {
      expect run_command("{request} --cycle {near}")
        == refused(1, "{near} isn't among the orbits found")
    }
  })
}

test "another planet's constants are used" with scenarios {
  with_tool(() => {
    output =
      run_command("{mars} --min-altitude 250 --max-altitude 350 --max-days 1 --swath 30").stdout
    expect output.contains("a day lasts 24.660 h\n")
    expect output.contains("13/1")
  })
}

test "the range, the ranking and Pixel go by the listed altitude" with scenarios {
  arguments = "--min-altitude 690 --max-altitude 700 --max-days 16 --swath 185 --pixel-angle 42.5"
    + " --cycle 102/7"
  expected = """
    Planet: GM 398600.4418 km^3/s^2, radius 6378.137 km, J2 0.00108263
    Rotation 23.9344696 h, year 365.2421897 Earth days, so a day lasts 24.000 h
    Found 3 orbits, 1 with full coverage

    Rank        Cycle  Altitude    Tilt  Swath  Spacing  Overlap     Coverage   Pixel
          orbits/days        km     deg     km       km       km                    m
       1       233/16    699.58  98.186  185.0    172.0    +16.7  100.0% full  29.732
       2       175/12    692.83  98.159  185.0    229.0    -40.3   82.4% gaps  29.445
       3        102/7    696.69  98.174  185.0    392.9   -204.2   48.0% gaps  29.609

    Strip order for 102/7: 102 strips, numbered westward along the equator

    The day on which each neighboring strip is photographed, in a pattern that then repeats:
      Strip  1  2  3  4  5  6  7
        Day  1  6  4  2  7  5  3

    Every strip, in the order flown:
      Day 1:   1   8  15  22  29  36  43  50  57  64  71  78  85  92  99
      Day 2:   4  11  18  25  32  39  46  53  60  67  74  81  88  95 102
      Day 3:   7  14  21  28  35  42  49  56  63  70  77  84  91  98
      Day 4:   3  10  17  24  31  38  45  52  59  66  73  80  87  94 101
      Day 5:   6  13  20  27  34  41  48  55  62  69  76  83  90  97
      Day 6:   2   9  16  23  30  37  44  51  58  65  72  79  86  93 100
      Day 7:   5  12  19  26  33  40  47  54  61  68  75  82  89  96

    """
  with_tool(() => {
    expect run_command(arguments) == CommandResult { stdout: expected }
  })
}

test "--help says which altitude is meant" with scenarios {
  with_tool(() => {
    help = run_command("--help").stdout.replace("\n", " ")
    expect help.contains("mean semi-major axis") and help.contains("not the height flown")
  })
}
