// These tests run the real main on a simulated machine, for a lone satellite. Those in command/ do
// the same, with a file for each other topic, and share what's pub here.
import server/scenarios { CommandResult, run_command }

pub const range = "--min-altitude 600 --max-altitude 800"

pub const mars =
  "--gm 42828.37 --radius 3396.19 --j2 0.00195545 --rotation 24.622962 --year 686.9726"

pub const uranus = "--gm 5793939 --radius 25559 --j2 0.00334343 --rotation -17.24 --year 30688.5"

pub type Swath = Int where 1 <= it <= 1500
pub type SmallFleet = Int where 1 <= it <= 6

pub fn with_tool(scene: fn()) { scenarios.run(main, autostart: false, scene) }

pub fn refused(exit_code: u8, message: Str) -> CommandResult {
  CommandResult { exit_code, stderr: "orbit: {message}\n" }
}

test "a camera's angle takes in more from higher up, so 43/3 is full and 44/3 isn't"
    with scenarios {
  expected = """
    Planet: GM 398600.4418 km^3/s^2, radius 6378.137 km, J2 0.00108263
    Rotation 23.9344696 h, year 365.2421897 Earth days, so a day lasts 24.000 h
    Found 4 orbits, 2 with full coverage

    Rank        Cycle  Altitude    Tilt  Swath  Spacing  Overlap     Coverage   Pixel
          orbits/days        km     deg     km       km       km                    m
       1         59/4    639.35  97.943  758.6    679.2    +93.9  100.0% full  27.172
       2         43/3    774.99  98.498  921.6    932.0     +9.5  100.0% full  32.937
       3         44/3    665.96  98.050  790.5    910.8   -104.8   88.4% gaps  28.303
       4         29/2    719.95  98.270  855.3   1381.9   -509.0   63.1% gaps  30.598

    Strip order for 59/4: 59 strips, numbered westward along the equator

    The day on which each neighboring strip is photographed, in a pattern that then repeats:
      Strip  1  2  3  4
        Day  1  2  3  4

    Every strip, in the order flown:
      Day 1:  1  5  9 13 17 21 25 29 33 37 41 45 49 53 57
      Day 2:  2  6 10 14 18 22 26 30 34 38 42 46 50 54 58
      Day 3:  3  7 11 15 19 23 27 31 35 39 43 47 51 55 59
      Day 4:  4  8 12 16 20 24 28 32 36 40 44 48 52 56

    """
  with_tool(() => {
    expect run_command("{range} --max-days 4 --fov 60 --pixel-angle 42.5")
      == CommandResult { stdout: expected }
  })
}

test "--top shortens the table, but not the count" with scenarios {
  with_tool(() => {
    output = run_command("{range} --max-days 16 --swath 185 --top 2").stdout
    expect output.contains("Found 50 orbits, 10 with full coverage\n")
    expect output.contains(
      "2       237/16    619.55  97.865  185.0    169.1    +19.4  100.0% full     1.033\n"
    )
    expect output.count("% ") == 2
  })
}

test "a pattern of more than 16 days goes on in a second row" with scenarios {
  arguments = "--min-altitude 690 --max-altitude 712 --max-days 17 --swath 160 --top 3"
  expected = """
    Planet: GM 398600.4418 km^3/s^2, radius 6378.137 km, J2 0.00108263
    Rotation 23.9344696 h, year 365.2421897 Earth days, so a day lasts 24.000 h
    Found 9 orbits, 2 with full coverage

    Rank        Cycle  Altitude    Tilt  Swath  Spacing  Overlap     Coverage     Pixel
          orbits/days        km     deg     km       km       km               relative
       1       248/17    691.24  98.152  160.0    161.6     +1.6  100.0% full     1.002
       2       247/17    710.35  98.230  160.0    162.2     +1.0  100.0% full     1.029
       3       233/16    699.58  98.186  160.0    172.0     -8.8   94.9% gaps     1.014

    Strip order for 248/17: 248 strips, numbered westward along the equator

    The day on which each neighboring strip is photographed, in a pattern that then repeats:
      Strip   1  2   3   4  5  6   7  8  9  10  11  12  13  14  15  16
        Day   1  6  11  16  4  9  14  2  7  12  17   5  10  15   3   8

      Strip  17
        Day  13

    Every strip, in the order flown:
      Day  1:   1  18  35  52  69  86 103 120 137 154 171 188 205 222 239
      Day  2:   8  25  42  59  76  93 110 127 144 161 178 195 212 229 246
      Day  3:  15  32  49  66  83 100 117 134 151 168 185 202 219 236
      Day  4:   5  22  39  56  73  90 107 124 141 158 175 192 209 226 243
      Day  5:  12  29  46  63  80  97 114 131 148 165 182 199 216 233
      Day  6:   2  19  36  53  70  87 104 121 138 155 172 189 206 223 240
      Day  7:   9  26  43  60  77  94 111 128 145 162 179 196 213 230 247
      Day  8:  16  33  50  67  84 101 118 135 152 169 186 203 220 237
      Day  9:   6  23  40  57  74  91 108 125 142 159 176 193 210 227 244
      Day 10:  13  30  47  64  81  98 115 132 149 166 183 200 217 234
      Day 11:   3  20  37  54  71  88 105 122 139 156 173 190 207 224 241
      Day 12:  10  27  44  61  78  95 112 129 146 163 180 197 214 231 248
      Day 13:  17  34  51  68  85 102 119 136 153 170 187 204 221 238
      Day 14:   7  24  41  58  75  92 109 126 143 160 177 194 211 228 245
      Day 15:  14  31  48  65  82  99 116 133 150 167 184 201 218 235
      Day 16:   4  21  38  55  72  89 106 123 140 157 174 191 208 225 242
      Day 17:  11  28  45  62  79  96 113 130 147 164 181 198 215 232

    """
  with_tool(() => {
    expect run_command(arguments) == CommandResult { stdout: expected }
  })
}

test "--cycle chooses whose strips are printed, from all the orbits found" with scenarios {
  request = "{range} --max-days 16 --swath 185 --top 1"
  with_tool(() => {
    expect run_command(request).stdout.contains("Strip order for 223/15:")

    output = run_command("{request} --cycle 233/16").stdout
    expect output.contains("Strip order for 233/16:")
    expect output.contains("Day  1  8  15  6  13  4  11  2  9  16   7  14   5  12   3  10\n")
    expect run_command("{request} --cycle 14/1") == refused(1, "14/1 isn't among the orbits found")

    // Each has one of its numbers in common with 233/16.
    for near in ["233/15", "241/16"] {
      expect run_command("{request} --cycle {near}")
        == refused(1, "{near} isn't among the orbits found")
    }
  })
}

test "another planet's constants are used" with scenarios {
  with_tool(() => {
    output =
      run_command("{mars} --min-altitude 250 --max-altitude 350 --max-days 1 --swath 30").stdout
    expect output.contains("a day lasts 24.660 h\n")
    expect output.contains("13/1")
  })
}

test "Mars's cycles are counted in its own days" with scenarios {
  arguments = "--min-altitude 250 --max-altitude 350 --max-days 5 --swath 400 {mars}"
  expected = """
    Planet: GM 42828.37 km^3/s^2, radius 3396.19 km, J2 0.00195545
    Rotation 24.622962 h, year 686.9726 Earth days, so a day lasts 24.660 h
    Found 4 orbits, 2 with full coverage

    Rank        Cycle  Altitude    Tilt  Swath  Spacing  Overlap     Coverage     Pixel
          orbits/days        km     deg     km       km       km               relative
       1         66/5    258.70  92.558  400.0    323.3    +78.4  100.0% full     1.035
       2         64/5    334.71  92.749  400.0    333.4    +68.5  100.0% full     1.339
       3         51/4    344.49  92.774  400.0    418.4    -16.4   96.0% gaps     1.378
       4         13/1    296.22  92.651  400.0   1641.5  -1239.6   24.4% gaps     1.185

    Strip order for 66/5: 66 strips, numbered westward along the equator

    The day on which each neighboring strip is photographed, in a pattern that then repeats:
      Strip  1  2  3  4  5
        Day  1  5  4  3  2

    Every strip, in the order flown:
      Day 1:  1  6 11 16 21 26 31 36 41 46 51 56 61 66
      Day 2:  5 10 15 20 25 30 35 40 45 50 55 60 65
      Day 3:  4  9 14 19 24 29 34 39 44 49 54 59 64
      Day 4:  3  8 13 18 23 28 33 38 43 48 53 58 63
      Day 5:  2  7 12 17 22 27 32 37 42 47 52 57 62

    """
  with_tool(() => {
    expect run_command(arguments) == CommandResult { stdout: expected }
  })
}

test "the range, the ranking and Pixel go by the listed altitude" with scenarios {
  arguments = "--min-altitude 690 --max-altitude 700 --max-days 16 --swath 185 --pixel-angle 42.5"
    + " --cycle 102/7"
  expected = """
    Planet: GM 398600.4418 km^3/s^2, radius 6378.137 km, J2 0.00108263
    Rotation 23.9344696 h, year 365.2421897 Earth days, so a day lasts 24.000 h
    Found 3 orbits, 1 with full coverage

    Rank        Cycle  Altitude    Tilt  Swath  Spacing  Overlap     Coverage   Pixel
          orbits/days        km     deg     km       km       km                    m
       1       233/16    699.58  98.186  185.0    172.0    +16.7  100.0% full  29.732
       2       175/12    692.83  98.159  185.0    229.0    -40.3   82.4% gaps  29.445
       3        102/7    696.69  98.174  185.0    392.9   -204.2   48.0% gaps  29.609

    Strip order for 102/7: 102 strips, numbered westward along the equator

    The day on which each neighboring strip is photographed, in a pattern that then repeats:
      Strip  1  2  3  4  5  6  7
        Day  1  6  4  2  7  5  3

    Every strip, in the order flown:
      Day 1:   1   8  15  22  29  36  43  50  57  64  71  78  85  92  99
      Day 2:   4  11  18  25  32  39  46  53  60  67  74  81  88  95 102
      Day 3:   7  14  21  28  35  42  49  56  63  70  77  84  91  98
      Day 4:   3  10  17  24  31  38  45  52  59  66  73  80  87  94 101
      Day 5:   6  13  20  27  34  41  48  55  62  69  76  83  90  97
      Day 6:   2   9  16  23  30  37  44  51  58  65  72  79  86  93 100
      Day 7:   5  12  19  26  33  40  47  54  61  68  75  82  89  96

    """
  with_tool(() => {
    expect run_command(arguments) == CommandResult { stdout: expected }
  })
}

test "--help says which altitude is meant" with scenarios {
  with_tool(() => {
    help = run_command("--help").stdout.replace("\n", " ")
    expect help.contains("mean semi-major axis") and help.contains("not the height flown")
  })
}
