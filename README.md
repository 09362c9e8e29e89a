# orbit

Designs circular orbits that cross the equator at a fixed local time and retrace their ground track
after a whole number of days. It solves altitude and tilt for every repeat cycle that fits, ranks
the orbits by coverage and resolution, and prints the order in which strips get photographed.
It plans fleets too, and finds how many satellites full coverage takes, with any overlap that you need.

`stet build` writes the program to tmp/main.

    $ tmp/main --min-altitude 600 --max-altitude 800 --max-days 4 --fov 60 --pixel-angle 42.5
    Planet: GM 398600.4418 km^3/s^2, radius 6378.137 km, J2 0.00108263
    Rotation 23.9344696 h, year 365.2421897 Earth days, so a day lasts 24.000 h
    Found 4 orbits, 2 with full coverage

    Rank        Cycle  Altitude    Tilt  Swath  Spacing  Overlap     Coverage   Pixel
          orbits/days        km     deg     km       km       km                    m
       1         59/4    639.35  97.943  758.6    679.2    +93.9  100.0% full  27.172
       2         43/3    774.99  98.498  921.6    932.0     +9.5  100.0% full  32.937
       3         44/3    665.96  98.050  790.5    910.8   -104.8   88.4% gaps  28.303
       4         29/2    719.95  98.270  855.3   1381.9   -509.0   63.1% gaps  30.598

    Strip order for 59/4: 59 strips, numbered westward along the equator

    The day on which each neighboring strip is photographed, in a pattern that then repeats:
      Strip  1  2  3  4
        Day  1  2  3  4

    Every strip, in the order flown:
      Day 1:  1  5  9 13 17 21 25 29 33 37 41 45 49 53 57
      Day 2:  2  6 10 14 18 22 26 30 34 38 42 46 50 54 58
      Day 3:  3  7 11 15 19 23 27 31 35 39 43 47 51 55 59
      Day 4:  4  8 12 16 20 24 28 32 36 40 44 48 52 56

Give the camera's width as an angle by `--fov`, or in km on the ground by `--swath`. `--top` shortens
the table, and `--cycle` picks whose strips are printed. The planet is Earth unless you change its
constants. `--help` has the units. These show Landsat's strips, and orbits of Mars:

    tmp/main --min-altitude 600 --max-altitude 800 --max-days 16 --swath 185 --top 5 --cycle 233/16
    tmp/main --min-altitude 250 --max-altitude 350 --max-days 5 --swath 400 \
      --gm 42828.37 --radius 3396.19 --j2 0.00195545 --rotation 24.622962 --year 686.9726

It exits with 1 if no orbit fits or no fleet will do, 2 for a mistake in the options, 3 if output was
lost, and 102 if it runs out of memory.

## Fleets
`--satellites N` flies from 1 to 1,000 identical satellites, evenly spaced round one orbit. Satellite 2
trails satellite 1 by 1/N of an orbit, and so on. `--max-days` then limits the days between the
fleet's passes over a track, so each satellite's own cycle may be up to N times as long.

Give `--max-satellites N` instead to find the smallest fleet, up to N, that has an orbit with full
coverage. It prints that size, and then what `--satellites` would. A larger fleet isn't always full
too, since different cycles fit it.

    $ tmp/main --min-altitude 750 --max-altitude 820 --max-days 2 --swath 700 --max-satellites 10
    Fewest satellites for full coverage: 2
    Planet: GM 398600.4418 km^3/s^2, radius 6378.137 km, J2 0.00108263
    Rotation 23.9344696 h, year 365.2421897 Earth days, so a day lasts 24.000 h
    Fleet: 2 satellites in one plane, 180.000 degrees apart
    Found 1 orbit, 1 with full coverage

    Rank        Cycle  Revisit  Tracks  Altitude    Tilt  Swath  Spacing  Overlap     Coverage     Pixel
          orbits/days     days                km     deg     km       km       km               relative
       1         57/4        2      57    802.90  98.615  700.0    703.1    +12.4  100.0% full     1.071

    Strip order for 57/4: 57 strips in 2 days, numbered westward along the equator

    The day on which each neighboring strip is photographed, in a pattern that then repeats:
      Strip  1  2
        Day  1  2

    Each satellite's strips, in the order flown:
      Day 1, satellite 1:  1  5  9 13 17 21 25 29 33 37 41 45 49 53 57
      Day 1, satellite 2:  3  7 11 15 19 23 27 31 35 39 43 47 51 55
      Day 2, satellite 1:  4  8 12 16 20 24 28 32 36 40 44 48 52 56
      Day 2, satellite 2:  2  6 10 14 18 22 26 30 34 38 42 46 50 54

    Each new round hands every strip to the satellite that is 1 behind.

A round is one revisit long, and the strip order is the first round's. In the next one here, satellite
2 flies satellite 1's strips. Satellite 1 counts as one behind the last, so it flies satellite 2's.

## Overlap to spare
`--min-overlap KM` lists only the orbits whose Overlap is at least KM, for one satellite or a fleet. It
goes by the figure that's printed, so you can copy one from the table. An orbit shown as +14.5 meets
14.5, but not 14.51, and may really have up to 50 m less. A negative KM lets in gaps up to that size,
and 0 lets in one that's shown as -0.0.

The orbits that are left keep their order and their figures, and are ranked from 1. The count, `--top`,
`--cycle` and the strip order go by them alone. If none is left, it exits with 1.

`--max-satellites` then finds the smallest fleet that has both the overlap and full coverage. So a KM
of 0 or less never makes the fleet smaller. These daily pictures take 107 satellites if their strips
may only just meet, but 117 with 2 km to spare:

    tmp/main --min-altitude 450 --max-altitude 650 --max-days 1 --swath 24 \
      --max-satellites 1000 --min-overlap 2

## Reading the table
- **Cycle** is each satellite's own, here and in `--cycle`.
- **Revisit** is the days between a fleet's passes over one track, and **Tracks** counts its distinct
  tracks. Satellites may share them: a pair on 72/5 flies 144, but a pair on 143/10 flies 143.
  Spacing, overlap and coverage go by these tracks.
- **Altitude** is the orbit's mean semi-major axis less the planet's radius at the equator, as missions
  publish it. It isn't the height flown, so don't aim for it as an average. Landsat's 233/16 is listed at
  699.58 km, but averages 703.97 and never comes below 702.4. A low orbit averages about 4 km above
  its Altitude on Earth, 5 km on Mars and 700 km on Saturn. One that's tilted past 125 degrees averages
  below it, by up to 5 km on Earth. The difference is about 0.75 J2 (1 − 3 cos² tilt) × the planet's
  radius² / the semi-major axis. Your range, the ranking and Pixel all go by the listed figure, so the
  craft may fly outside your range.
- **Tilt** is 0 for an orbit along the equator that goes the way the planet goes round the Sun,
  whichever way the planet spins.
- **Swath** is the picture's width at the equator, where the bulge holds the craft a few km off that
  altitude.
- **Spacing** is between neighboring tracks along the equator. **Overlap** is what neighboring strips
  share there, and is negative for a gap. A pass slants, so it takes in a little more than its swath.
  If the planet spins backward, its ground follows the pass, and a slow one may take in far less.
- **Coverage** is of the equator, by daylight passes alone, rounded down. It says nothing of the poles.
  It goes by GM and J2 alone, with room for a J4 like Earth's, which is about −1.4 J2². **"Full" can
  fail on a body with a larger J4, such as Mars or the Moon.** The orbits at risk are the flat ones,
  tilted past about 130 degrees, and the flatter the worse. On Mars, those are above about 4,500 km:
  7/2 with `--swath 250` is listed as full with +147.5 km, but has gaps of 292 km under a J4 of
  −1.54e-5. On the Moon, every orbit is that flat: 361/1, at 100 km with `--fov 10`, is listed as full,
  but misses 5% under a J4 of −9.59e-6. If a planet spins backward, a J4 also matters wherever the
  ground nearly keeps up with the pass, so that a strip takes in far less than its swath.
- **Pixel** is the ground under one pixel, straight down from the listed Altitude. In flight, Landsat's
  is 0.6% larger. Without `--pixel-angle`, it's a multiple of the size at `--min-altitude`.

The model has the bulge (J2) to first order, and a Sun that moves evenly along the equator. So a listed
orbit needs trimming before it repeats exactly. Flown as listed, its track slips by up to 0.2 km a
day on Earth, and by 40 km in a low orbit of Saturn. Trimming moves a low Earth orbit's tilt by about
0.01 degrees, but one that's nearly flat by over a degree. Coverage allows for that, so under GM
and J2 it isn't overrated. It may be underrated by as much as half near 180 degrees, and by more if the
ground nearly keeps up with the pass or the orbit all but touches the ground. There's no J4, drag,
terrain or pointing error, so leave some overlap to spare, by `--min-overlap`.

Time and memory grow with the square of `--max-days`. For Earth from 400 to 1,000 km, 365 days take
0.2 s, and 3,000 days take 13 s and 2.7 GB. They also grow with the length of the planet's day.

A fleet of N has about N times as many orbits to list, and takes N times the time and memory. With 100
satellites, those 365 days take 22 s and 6 GB. From 450 to 650 km in 30 days, `--satellites 1000` takes
half a second.

`--max-satellites` passes over the sizes whose strips can't be wide enough, so a fleet that's out of
reach is turned down at once. It's still slow when listing the fleet that it finds is, since it lists
that size twice and searches the near misses below it. From 450 to 650 km, finding 856 satellites takes
1 s with 30 days, and 4 s with 100. The near misses are most if the range takes in nearly flat orbits:
from 100 to 10,000 km in 30 days, finding 609 takes 40 s. A range that's too narrow to hold a cycle has
every size tried, which takes 3 s for 1,000 sizes and 365 days. No search is refused for being slow or
large.

## What's proved, and what's tested
The proofs are about the search and the strip order, and stop before the printing. They take the
formulas of physics as given, and don't rule out a panic or running out of memory. So they speak of the
altitudes, tilts and strip widths that the program works out, and not of a craft in flight.

Proved of the orbits that are listed:
- Each cycle is in lowest terms, has a revisit no longer than you allowed, and is listed only once.
- No cycle is missed. One is listed just when its revisit is short enough, it shows any overlap that
  you asked for, and its orbits per day are between those at the bottom and the top of the search.
- The search covers your whole range, or else stops at a height where the bulge becomes too weak to
  hold a local time.
- Each listed altitude is within your range, and has the tilt that the formula gives for it. It's where
  the formula gives the cycle's orbits per day, as nearly as the computer's numbers allow, or else it's
  the bottom or the top of the search.
- No orbit is ranked above one with more coverage, or a lower one with as much.

Proved of coverage and overlap:
- An orbit is labeled full just when its strips are at least as wide along the equator as their
  spacing. Otherwise its coverage is their share of the spacing, to a billionth. Working out that
  width and spacing is only tested.
- A full orbit's strips, laid side by side, go all the way round the equator, to within two trillionths
  of it. That's for a planet whose radius is from 1e-30 to 1e30 km.
- No listed orbit's Overlap figure is less than you asked for, with -0.0 counting as 0. Asking never
  drops an orbit whose figure is that much, and never changes an orbit's figures. Rounding the overlap
  to that figure is only tested.

Proved of fleets and the strip order:
- A fleet's tracks and revisit are counted correctly, and a track that satellites share counts once.
  For one satellite, they're the cycle's orbits and days.
- A round's strip order visits every track exactly once, each by the satellite that's there on that
  day. In the next round, each strip passes to the satellite that's the stated number of places behind.
- The fleet that's called fewest has an orbit that's labeled full and shows any overlap that you asked
  for. No smaller fleet's list has such an orbit. If no fleet is found, no size up to your limit has one.
  That covers the sizes that are passed over, since no strip is rated above the bound that rules them
  out. Like the rest of a strip's width, that bound is only tested. It also takes an Overlap figure to
  be rounded to the nearest tenth, and no figure meets your overlap without a check of that.

Proved of refusals:
- If there's an orbit to list, your request isn't refused, unless the planet has no days or the numbers
  are too extreme. Telling whether a planet has days, or has too extreme constants, is only tested.
- When the search for orbits refuses a request, its reason is true. "The bulge is too weak" is proved
  only of your lowest altitude.
- `--max-satellites` refuses to search just when the planet has no days, the bulge is too weak, or the
  numbers are too extreme for your largest fleet. Which of those it reports is only tested.

Only tested:
- That the orbits per day and the bulge's pull only fall with height, so that nothing fits outside
  the search and everything inside it can hold a local time. This is tried on made-up planets of
  every size, each with an orbit planted on it that the search has to find.
- The formulas for altitude and tilt, against five real missions, a textbook solver on six planets,
  the planted orbits and a step-by-step flight. In that flight, five orbits hold their local time
  and their strips to 0.003 degrees a day. So do fleets of 2, 3, 4 and 10 that follow them.
- The strips' width and spacing, by laying each pass's pictures along the equator, on the six planets
  and the made-up ones. From the height and tilt that the orbit is rated at, they cover the listed
  share, and on the six, the narrowest camera that's labeled full leaves no gap. On the six,
  that's also tried with every satellite's pictures, for a few fleets of up to 6.
- That height and tilt, by trimming orbits and flying them step by step under GM and J2. That's done on
  the six planets, and on made-up ones that spin either way, with low, flat orbits and with ground that
  keeps up with the pass. No strip is rated wider than it's flown, to a ten-millionth. The six planets'
  flights also check the mean height that's given under Altitude. No test flies a J4.
- That the bound by which sizes are passed over never lowers a strip's rating, on the six planets and
  made-up ones of every size. A script checks that 36 searches each end within 10 s.
- Reading the options, the exit codes and all of the printing. On the six planets, every printed row
  is checked against the textbook solver and the pictures, for one satellite. A fleet's printed strip
  order is checked against a list of every satellite's crossings, and its table against examples.
  With `--min-overlap`, the rows, their order and ranks, the count and the strip order are checked
  against what's printed without it. The reason for turning down a fleet is checked against every
  size's table.
