// Which orbits --min-overlap leaves in the table.
import server/scenarios { CommandResult, run_command }
import ../main { SmallFleet, Swath, range, refused, with_tool }
import ./rows { Row, table_rows }

test "an orbit shown as +14.5 meets an overlap of 14.5" with scenarios {
  arguments = "--min-altitude 750 --max-altitude 820 --max-days 5 --fov 20.6 --satellites 2"
    + " --min-overlap 14.5"
  expected = """
    Planet: GM 398600.4418 km^3/s^2, radius 6378.137 km, J2 0.00108263
    Rotation 23.9344696 h, year 365.2421897 Earth days, so a day lasts 24.000 h
    Fleet: 2 satellites in one plane, 180.000 degrees apart
    Found 2 orbits, 2 with full coverage

    Rank        Cycle  Revisit  Tracks  Altitude    Tilt  Swath  Spacing  Overlap     Coverage     Pixel
          orbits/days     days                km     deg     km       km       km               relative
       1       143/10        5     143    786.12  98.545  288.5    280.2    +14.5  100.0% full     1.048
       2         71/5        5     142    819.79  98.687  300.7    282.2    +25.2  100.0% full     1.093

    Strip order for 143/10: 143 strips in 5 days, numbered westward along the equator

    The day on which each neighboring strip is photographed, in a pattern that then repeats:
      Strip  1  2  3  4  5
        Day  1  4  2  5  3

    Each satellite's strips, in the order flown:
      Day 1, satellite 1:   1  11  21  31  41  51  61  71  81  91 101 111 121 131 141
      Day 1, satellite 2:   6  16  26  36  46  56  66  76  86  96 106 116 126 136
      Day 2, satellite 1:   8  18  28  38  48  58  68  78  88  98 108 118 128 138
      Day 2, satellite 2:   3  13  23  33  43  53  63  73  83  93 103 113 123 133 143
      Day 3, satellite 1:   5  15  25  35  45  55  65  75  85  95 105 115 125 135
      Day 3, satellite 2:  10  20  30  40  50  60  70  80  90 100 110 120 130 140
      Day 4, satellite 1:   2  12  22  32  42  52  62  72  82  92 102 112 122 132 142
      Day 4, satellite 2:   7  17  27  37  47  57  67  77  87  97 107 117 127 137
      Day 5, satellite 1:   9  19  29  39  49  59  69  79  89  99 109 119 129 139
      Day 5, satellite 2:   4  14  24  34  44  54  64  74  84  94 104 114 124 134

    Each new round hands every strip to the satellite that is 1 behind.

    """
  with_tool(() => {
    expect run_command(arguments) == CommandResult { stdout: expected }
  })
}

test "an orbit shown as +14.5 doesn't meet 14.51, and the count and --top go by what's left"
    with scenarios {
  arguments = "--min-altitude 750 --max-altitude 820 --max-days 5 --fov 20.6 --satellites 2"
    + " --min-overlap 14.51 --top 1"
  expected = """
    Planet: GM 398600.4418 km^3/s^2, radius 6378.137 km, J2 0.00108263
    Rotation 23.9344696 h, year 365.2421897 Earth days, so a day lasts 24.000 h
    Fleet: 2 satellites in one plane, 180.000 degrees apart
    Found 1 orbit, 1 with full coverage

    Rank        Cycle  Revisit  Tracks  Altitude    Tilt  Swath  Spacing  Overlap     Coverage     Pixel
          orbits/days     days                km     deg     km       km       km               relative
       1         71/5        5     142    819.79  98.687  300.7    282.2    +25.2  100.0% full     1.093

    Strip order for 71/5: 142 strips in 5 days, numbered westward along the equator

    The day on which each neighboring strip is photographed, in a pattern that then repeats:
      Strip  1  2  3  4  5
        Day  1  3  5  2  4

    Each satellite's strips, in the order flown:
      Day 1, satellite 1:   1  11  21  31  41  51  61  71  81  91 101 111 121 131 141
      Day 1, satellite 2:   6  16  26  36  46  56  66  76  86  96 106 116 126 136
      Day 2, satellite 1:   9  19  29  39  49  59  69  79  89  99 109 119 129 139
      Day 2, satellite 2:   4  14  24  34  44  54  64  74  84  94 104 114 124 134
      Day 3, satellite 1:   7  17  27  37  47  57  67  77  87  97 107 117 127 137
      Day 3, satellite 2:   2  12  22  32  42  52  62  72  82  92 102 112 122 132 142
      Day 4, satellite 1:   5  15  25  35  45  55  65  75  85  95 105 115 125 135
      Day 4, satellite 2:  10  20  30  40  50  60  70  80  90 100 110 120 130 140
      Day 5, satellite 1:   3  13  23  33  43  53  63  73  83  93 103 113 123 133
      Day 5, satellite 2:   8  18  28  38  48  58  68  78  88  98 108 118 128 138

    """
  with_tool(() => {
    expect run_command(arguments) == CommandResult { stdout: expected }
  })
}

test "a negative overlap lets in gaps up to that size" with scenarios {
  arguments = "--min-altitude 600 --max-altitude 800 --max-days 4 --fov 60 --pixel-angle 42.5"
    + " --min-overlap -200 --cycle 44/3"
  expected = """
    Planet: GM 398600.4418 km^3/s^2, radius 6378.137 km, J2 0.00108263
    Rotation 23.9344696 h, year 365.2421897 Earth days, so a day lasts 24.000 h
    Found 3 orbits, 2 with full coverage

    Rank        Cycle  Altitude    Tilt  Swath  Spacing  Overlap     Coverage   Pixel
          orbits/days        km     deg     km       km       km                    m
       1         59/4    639.35  97.943  758.6    679.2    +93.9  100.0% full  27.172
       2         43/3    774.99  98.498  921.6    932.0     +9.5  100.0% full  32.937
       3         44/3    665.96  98.050  790.5    910.8   -104.8   88.4% gaps  28.303

    Strip order for 44/3: 44 strips, numbered westward along the equator

    The day on which each neighboring strip is photographed, in a pattern that then repeats:
      Strip  1  2  3
        Day  1  2  3

    Every strip, in the order flown:
      Day 1:  1  4  7 10 13 16 19 22 25 28 31 34 37 40 43
      Day 2:  2  5  8 11 14 17 20 23 26 29 32 35 38 41 44
      Day 3:  3  6  9 12 15 18 21 24 27 30 33 36 39 42

    """
  with_tool(() => {
    expect run_command(arguments) == CommandResult { stdout: expected }
  })
}

test "a gap that's shown as -0.0 meets 0, but isn't full coverage" with scenarios {
  request = "--min-altitude 699 --max-altitude 700 --max-days 16 --swath 168.58"
  with_tool(() => {
    expect run_command("{request} --min-overlap 0") == run_command(request)
    expect run_command("{request} --min-overlap 0.001") == refused(1, "no orbit gives that overlap")
    expect run_command("{request} --min-overlap 0 --max-satellites 1")
      == refused(1, "no fleet of up to 1 gives that overlap with full coverage")
  })
}

test "an orbit that meets 0 with a gap is still listed as having gaps" with scenarios {
  arguments = "--min-altitude 699 --max-altitude 700 --max-days 16 --swath 168.58 --min-overlap 0"
  expected = """
    Planet: GM 398600.4418 km^3/s^2, radius 6378.137 km, J2 0.00108263
    Rotation 23.9344696 h, year 365.2421897 Earth days, so a day lasts 24.000 h
    Found 1 orbit, 0 with full coverage

    Rank        Cycle  Altitude    Tilt  Swath  Spacing  Overlap    Coverage     Pixel
          orbits/days        km     deg     km       km       km              relative
       1       233/16    699.58  98.186  168.6    172.0     -0.0  99.9% gaps     1.001

    Strip order for 233/16: 233 strips, numbered westward along the equator

    The day on which each neighboring strip is photographed, in a pattern that then repeats:
      Strip  1  2   3  4   5  6   7  8  9  10  11  12  13  14  15  16
        Day  1  8  15  6  13  4  11  2  9  16   7  14   5  12   3  10

    Every strip, in the order flown:
      Day  1:   1  17  33  49  65  81  97 113 129 145 161 177 193 209 225
      Day  2:   8  24  40  56  72  88 104 120 136 152 168 184 200 216 232
      Day  3:  15  31  47  63  79  95 111 127 143 159 175 191 207 223
      Day  4:   6  22  38  54  70  86 102 118 134 150 166 182 198 214 230
      Day  5:  13  29  45  61  77  93 109 125 141 157 173 189 205 221
      Day  6:   4  20  36  52  68  84 100 116 132 148 164 180 196 212 228
      Day  7:  11  27  43  59  75  91 107 123 139 155 171 187 203 219
      Day  8:   2  18  34  50  66  82  98 114 130 146 162 178 194 210 226
      Day  9:   9  25  41  57  73  89 105 121 137 153 169 185 201 217 233
      Day 10:  16  32  48  64  80  96 112 128 144 160 176 192 208 224
      Day 11:   7  23  39  55  71  87 103 119 135 151 167 183 199 215 231
      Day 12:  14  30  46  62  78  94 110 126 142 158 174 190 206 222
      Day 13:   5  21  37  53  69  85 101 117 133 149 165 181 197 213 229
      Day 14:  12  28  44  60  76  92 108 124 140 156 172 188 204 220
      Day 15:   3  19  35  51  67  83  99 115 131 147 163 179 195 211 227
      Day 16:  10  26  42  58  74  90 106 122 138 154 170 186 202 218

    """
  with_tool(() => {
    expect run_command(arguments) == CommandResult { stdout: expected }
  })
}

test "an overlap that leaves no orbit, or not the one asked for, exits with 1" with scenarios {
  request = "{range} --max-days 4 --fov 60"
  with_tool(() => {
    for rest in ["94", "94 --cycle 59/4", "1e308"] {
      expect run_command("{request} --min-overlap {rest}")
        == refused(1, "no orbit gives that overlap")
    }

    expect run_command("{request} --min-overlap 10 --cycle 43/3")
      == refused(1, "43/3 isn't among the orbits found")
  })
}

test "a figure that's copied from the table lists just the rows that show as much, unchanged" (
  swath: Swath,
  satellites: SmallFleet,
  pick: u8,
) with scenarios {
  request = "{range} --max-days 5 --swath {swath} --satellites {satellites}"
  with_tool(() => {
    plain = table_rows(run_command(request).stdout)
    copied = plain[Int(pick) % plain.size]
    expected = plain.filter(row => row.overlap_tenths() >= copied.overlap_tenths())

    output = run_command("{request} --min-overlap {copied.overlap}").stdout
    listed = table_rows(output)
    expect listed.size == expected.size
    for index, row in listed { expect row == Row { ..expected[index], rank: "{index + 1}" } }

    full_count = expected.count(row => row.label == "full")
    expect output.contains(
      "Found {expected.size.with_noun("orbit", "orbits")}, {full_count} with full coverage\n"
    )

    best = run_command("{request} --cycle {expected[0].cycle}").stdout
    expect output.cut_text("Strip order").1 == best.cut_text("Strip order").1
  })
}
