// What --satellites prints.
import server/scenarios { CommandResult, run_command }
import ../main { range, uranus, with_tool }

test "one satellite is the same as no fleet" with scenarios {
  request = "{range} --max-days {each(1, 16)} --swath 185"
  with_tool(() => {
    expect run_command("{request} --satellites 1") == run_command(request)
  })
}

test "a pair shares the tracks of 143/10, and swaps them each round" with scenarios {
  arguments = "--min-altitude 750 --max-altitude 820 --max-days 5 --fov 20.6 --satellites 2"
    + " --cycle 143/10"
  expected = """
    Planet: GM 398600.4418 km^3/s^2, radius 6378.137 km, J2 0.00108263
    Rotation 23.9344696 h, year 365.2421897 Earth days, so a day lasts 24.000 h
    Fleet: 2 satellites in one plane, 180.000 degrees apart
    Found 6 orbits, 3 with full coverage

    Rank        Cycle  Revisit  Tracks  Altitude    Tilt  Swath  Spacing  Overlap     Coverage     Pixel
          orbits/days     days                km     deg     km       km       km               relative
       1         72/5        5     144    752.84  98.405  276.3    278.3     +3.9  100.0% full     1.004
       2       143/10        5     143    786.12  98.545  288.5    280.2    +14.5  100.0% full     1.048
       3         71/5        5     142    819.79  98.687  300.7    282.2    +25.2  100.0% full     1.093
       4        115/8        4     115    761.13  98.440  279.3    348.5    -63.2   81.8% gaps     1.015
       5         43/3        3      86    774.99  98.498  284.4    466.0   -175.5   62.3% gaps     1.033
       6         57/4        2      57    802.90  98.615  294.6    703.1   -402.0   42.8% gaps     1.071

    Strip order for 143/10: 143 strips in 5 days, numbered westward along the equator

    The day on which each neighboring strip is photographed, in a pattern that then repeats:
      Strip  1  2  3  4  5
        Day  1  4  2  5  3

    Each satellite's strips, in the order flown:
      Day 1, satellite 1:   1  11  21  31  41  51  61  71  81  91 101 111 121 131 141
      Day 1, satellite 2:   6  16  26  36  46  56  66  76  86  96 106 116 126 136
      Day 2, satellite 1:   8  18  28  38  48  58  68  78  88  98 108 118 128 138
      Day 2, satellite 2:   3  13  23  33  43  53  63  73  83  93 103 113 123 133 143
      Day 3, satellite 1:   5  15  25  35  45  55  65  75  85  95 105 115 125 135
      Day 3, satellite 2:  10  20  30  40  50  60  70  80  90 100 110 120 130 140
      Day 4, satellite 1:   2  12  22  32  42  52  62  72  82  92 102 112 122 132 142
      Day 4, satellite 2:   7  17  27  37  47  57  67  77  87  97 107 117 127 137
      Day 5, satellite 1:   9  19  29  39  49  59  69  79  89  99 109 119 129 139
      Day 5, satellite 2:   4  14  24  34  44  54  64  74  84  94 104 114 124 134

    Each new round hands every strip to the satellite that is 1 behind.

    """
  with_tool(() => {
    expect run_command(arguments) == CommandResult { stdout: expected }
  })
}

test "three satellites on 15/1 keep their own strips" with scenarios {
  arguments = "--min-altitude 500 --max-altitude 700 --max-days 2 --swath 450 --pixel-angle 10"
    + " --satellites 3 --cycle 15/1"
  expected = """
    Planet: GM 398600.4418 km^3/s^2, radius 6378.137 km, J2 0.00108263
    Rotation 23.9344696 h, year 365.2421897 Earth days, so a day lasts 24.000 h
    Fleet: 3 satellites in one plane, 120.000 degrees apart
    Found 4 orbits, 2 with full coverage

    Rank        Cycle  Revisit  Tracks  Altitude    Tilt  Swath  Spacing  Overlap     Coverage  Pixel
          orbits/days     days                km     deg     km       km       km                   m
       1         91/6        2      91    509.95  97.440  450.0    440.4    +17.3  100.0% full  5.100
       2         89/6        2      89    612.99  97.839  450.0    450.3     +8.1  100.0% full  6.130
       3         15/1        1      45    560.99  97.635  450.0    890.6   -432.5   51.4% gaps  5.610
       4         44/3        1      44    665.96  98.050  450.0    910.8   -452.0   50.3% gaps  6.660

    Strip order for 15/1: 45 strips in 1 day, numbered westward along the equator

    The day on which each neighboring strip is photographed, in a pattern that then repeats:
      Strip  1
        Day  1

    Each satellite's strips, in the order flown:
      Day 1, satellite 1:  1  4  7 10 13 16 19 22 25 28 31 34 37 40 43
      Day 1, satellite 2:  2  5  8 11 14 17 20 23 26 29 32 35 38 41 44
      Day 1, satellite 3:  3  6  9 12 15 18 21 24 27 30 33 36 39 42 45

    """
  with_tool(() => {
    expect run_command(arguments) == CommandResult { stdout: expected }
  })
}

test "a day's lines go by satellite, whichever of them crosses first" with scenarios {
  arguments =
    "--min-altitude 600 --max-altitude 700 --max-days 3 --swath 450 --satellites 4 --top 3"
  expected = """
    Planet: GM 398600.4418 km^3/s^2, radius 6378.137 km, J2 0.00108263
    Rotation 23.9344696 h, year 365.2421897 Earth days, so a day lasts 24.000 h
    Fleet: 4 satellites in one plane, 90.000 degrees apart
    Found 5 orbits, 4 with full coverage

    Rank        Cycle  Revisit  Tracks  Altitude    Tilt  Swath  Spacing  Overlap     Coverage     Pixel
          orbits/days     days                km     deg     km       km       km               relative
       1         89/6        3     178    612.99  97.839  450.0    225.1   +233.3  100.0% full     1.022
       2         44/3        3     176    665.96  98.050  450.0    227.7   +231.1  100.0% full     1.110
       3        117/8        2     117    679.36  98.104  450.0    342.5   +116.4  100.0% full     1.132

    Strip order for 89/6: 178 strips in 3 days, numbered westward along the equator

    The day on which each neighboring strip is photographed, in a pattern that then repeats:
      Strip  1  2  3
        Day  1  3  2

    Each satellite's strips, in the order flown:
      Day 1, satellite 1:   1  13  25  37  49  61  73  85  97 109 121 133 145 157 169
      Day 1, satellite 2:   4  16  28  40  52  64  76  88 100 112 124 136 148 160 172
      Day 1, satellite 3:   7  19  31  43  55  67  79  91 103 115 127 139 151 163 175
      Day 1, satellite 4:  10  22  34  46  58  70  82  94 106 118 130 142 154 166 178
      Day 2, satellite 1:   3  15  27  39  51  63  75  87  99 111 123 135 147 159 171
      Day 2, satellite 2:   6  18  30  42  54  66  78  90 102 114 126 138 150 162 174
      Day 2, satellite 3:   9  21  33  45  57  69  81  93 105 117 129 141 153 165 177
      Day 2, satellite 4:  12  24  36  48  60  72  84  96 108 120 132 144 156 168
      Day 3, satellite 1:   5  17  29  41  53  65  77  89 101 113 125 137 149 161 173
      Day 3, satellite 2:   8  20  32  44  56  68  80  92 104 116 128 140 152 164 176
      Day 3, satellite 3:  11  23  35  47  59  71  83  95 107 119 131 143 155 167
      Day 3, satellite 4:   2  14  26  38  50  62  74  86  98 110 122 134 146 158 170

    Each new round hands every strip to the satellite that is 2 behind.

    """
  with_tool(() => {
    expect run_command(arguments) == CommandResult { stdout: expected }
  })
}

test "a satellite with no pass on a day has no line" with scenarios {
  arguments =
    "--min-altitude 50000 --max-altitude 90000 --max-days 3 --fov 30 --satellites 2 {uranus}"
  expected = """
    Planet: GM 5793939 km^3/s^2, radius 25559 km, J2 0.00334343
    Rotation -17.24 h, year 30688.5 Earth days, so a day lasts 17.240 h
    Fleet: 2 satellites in one plane, 180.000 degrees apart
    Found 4 orbits, 1 with full coverage

    Rank        Cycle  Revisit  Tracks  Altitude    Tilt    Swath  Spacing   Overlap     Coverage     Pixel
          orbits/days     days                km     deg       km       km        km               relative
       1          5/6        3       5  67789.11  94.283  49960.0  32118.4  +11230.4  100.0% full     1.356
       2          2/3        3       4  82769.54  97.223  68122.3  40148.0   -2348.7   94.1% gaps     1.655
       3          3/4        2       3  74585.20  95.480  67106.3  53530.6   -8566.5   83.9% gaps     1.492
       4          1/1        1       2  57099.38  92.797  37342.4  80296.0  -45136.7   43.7% gaps     1.142

    Strip order for 5/6: 5 strips in 3 days, numbered eastward along the equator

    The day on which each neighboring strip is photographed, in a pattern that then repeats:
      Strip  1  2  3
        Day  1  2  3

    Each satellite's strips, in the order flown:
      Day 1, satellite 1: 1
      Day 1, satellite 2: 4
      Day 2, satellite 1: 2
      Day 2, satellite 2: 5
      Day 3, satellite 1: 3

    Each new round hands every strip to the satellite that is 1 behind.

    """
  with_tool(() => {
    expect run_command(arguments) == CommandResult { stdout: expected }
  })
}
