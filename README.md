# orbit

This command helps an analyst choose an orbit for a satellite that takes pictures of the ground. It
finds the circular orbits that cross the equator at a fixed local time, so that shadows stay the same,
and that retrace their ground track after a whole number of days. It ranks them by coverage and
resolution, and prints the order in which strips of ground get photographed. It also plans fleets, and
finds how many satellites it takes to leave no gaps.

Before you rely on an answer, read the [warnings](#warnings) about Altitude, J4 and slow searches.

## Finding an orbit
Run `stet build`, which writes the program to tmp/main. Then give it a range of altitudes in km, the
most days that you can wait between pictures of a place, and the camera's width.

    $ tmp/main --min-altitude 600 --max-altitude 800 --max-days 4 --fov 60 --pixel-angle 42.5
    Planet: GM 398600.4418 km^3/s^2, radius 6378.137 km, J2 0.00108263
    Rotation 23.9344696 h, year 365.2421897 Earth days, so a day lasts 24.000 h
    Found 4 orbits, 2 with full coverage

    Rank        Cycle  Altitude    Tilt  Swath  Spacing  Overlap     Coverage   Pixel
          orbits/days        km     deg     km       km       km                    m
       1         59/4    639.35  97.943  758.6    679.2    +93.9  100.0% full  27.172
       2         43/3    774.99  98.498  921.6    932.0     +9.5  100.0% full  32.937
       3         44/3    665.96  98.050  790.5    910.8   -104.8   88.4% gaps  28.303
       4         29/2    719.95  98.270  855.3   1381.9   -509.0   63.1% gaps  30.598

    Strip order for 59/4: 59 strips, numbered westward along the equator

    The day on which each neighboring strip is photographed, in a pattern that then repeats:
      Strip  1  2  3  4
        Day  1  2  3  4

    Every strip, in the order flown:
      Day 1:  1  5  9 13 17 21 25 29 33 37 41 45 49 53 57
      Day 2:  2  6 10 14 18 22 26 30 34 38 42 46 50 54 58
      Day 3:  3  7 11 15 19 23 27 31 35 39 43 47 51 55 59
      Day 4:  4  8 12 16 20 24 28 32 36 40 44 48 52 56

Each row is one repeat cycle. The best here is 59/4, which flies 59 orbits in 4 days. Each orbit
photographs one strip across the equator, and "full" means that those strips leave no gap there. The
rest of the output says on which day each of that cycle's strips is photographed.

Give the camera's width as an angle by `--fov`, or in km on the ground by `--swath`. `--top` shortens
the table, and `--cycle` picks whose strips are printed. The planet is Earth unless you change its
constants. `--help` has the units. These show Landsat's strips, and orbits of Mars:

    tmp/main --min-altitude 600 --max-altitude 800 --max-days 16 --swath 185 --top 5 --cycle 233/16
    tmp/main --min-altitude 250 --max-altitude 350 --max-days 5 --swath 400 \
      --gm 42828.37 --radius 3396.19 --j2 0.00195545 --rotation 24.622962 --year 686.9726

It exits with 1 if no orbit fits or no fleet will do, 2 for a mistake in the options, 3 if output was
lost, and 102 if it runs out of memory.

## Reading the table
- **Cycle** is the orbits and the days after which a satellite's track repeats. In a fleet it's each
  satellite's own, here and in `--cycle`.
- **Revisit** is the days between a fleet's passes over one track, and **Tracks** counts its distinct
  tracks. Only a fleet has these columns. Satellites may share tracks: a pair on 72/5 flies 144, but a
  pair on 143/10 flies 143. Spacing, overlap and coverage go by these tracks.
- **Altitude** is the orbit's mean semi-major axis less the planet's radius at the equator, as missions
  publish it. It isn't the height flown.
- **Tilt** is 0 for an orbit along the equator that goes the way the planet goes round the Sun,
  whichever way the planet spins.
- **Swath** is the picture's width at the equator, where the planet's bulge holds the craft a few km
  off its Altitude.
- **Spacing** is the distance between neighboring tracks along the equator.
- **Overlap** is what neighboring strips are sure to share there, and is negative for a gap. A pass
  slants, so it takes in a little more than its swath. If the planet spins backward, its ground follows
  the pass, and a slow one may take in far less.
- **Coverage** is the share of the equator that daylight passes take in, rounded down. It says nothing
  of the poles.
- **Pixel** is the ground under one pixel, straight down from the listed Altitude. Without
  `--pixel-angle`, it's a multiple of the size at `--min-altitude`.

## Fleets
`--satellites N` flies from 1 to 1,000 identical satellites, evenly spaced round one orbit. Satellite 2
trails satellite 1 by 1/N of an orbit, and so on. `--max-days` then limits the days between the
fleet's passes over a track, so each satellite's own cycle may be up to N times as long.

Give `--max-satellites N` instead to find the smallest fleet, up to N, that has an orbit with full
coverage. It prints that size, and then what `--satellites` would. A larger fleet isn't always full
too, since different cycles fit it.

    $ tmp/main --min-altitude 750 --max-altitude 820 --max-days 2 --swath 700 --max-satellites 10
    Fewest satellites for full coverage: 2
    Planet: GM 398600.4418 km^3/s^2, radius 6378.137 km, J2 0.00108263
    Rotation 23.9344696 h, year 365.2421897 Earth days, so a day lasts 24.000 h
    Fleet: 2 satellites in one plane, 180.000 degrees apart
    Found 1 orbit, 1 with full coverage

    Rank        Cycle  Revisit  Tracks  Altitude    Tilt  Swath  Spacing  Overlap     Coverage     Pixel
          orbits/days     days                km     deg     km       km       km               relative
       1         57/4        2      57    802.90  98.615  700.0    703.1    +12.4  100.0% full     1.071

    Strip order for 57/4: 57 strips in 2 days, numbered westward along the equator

    The day on which each neighboring strip is photographed, in a pattern that then repeats:
      Strip  1  2
        Day  1  2

    Each satellite's strips, in the order flown:
      Day 1, satellite 1:  1  5  9 13 17 21 25 29 33 37 41 45 49 53 57
      Day 1, satellite 2:  3  7 11 15 19 23 27 31 35 39 43 47 51 55
      Day 2, satellite 1:  4  8 12 16 20 24 28 32 36 40 44 48 52 56
      Day 2, satellite 2:  2  6 10 14 18 22 26 30 34 38 42 46 50 54

    Each new round hands every strip to the satellite that is 1 behind.

A round is one revisit long, and the strip order is the first round's. In the next one here, satellite
2 flies satellite 1's strips. Satellite 1 counts as one behind the last, so it flies satellite 2's.

## Overlap to spare
`--min-overlap KM` lists only the orbits whose Overlap is at least KM, for one satellite or a fleet. It
goes by the figure that's printed, so you can copy one from the table. An orbit shown as +14.5 meets
14.5, but not 14.51, and may really have up to 50 m less. A negative KM lets in gaps up to that size,
and 0 lets in one that's shown as -0.0.

The orbits that are left keep their order and their figures, and are ranked from 1. The count, `--top`,
`--cycle` and the strip order go by them alone. If none is left, it exits with 1.

`--max-satellites` then finds the smallest fleet that has both the overlap and full coverage. So a KM
of 0 or less never makes the fleet smaller. These daily pictures take 107 satellites if their strips
may only just meet, but 117 with 2 km to spare:

    tmp/main --min-altitude 450 --max-altitude 650 --max-days 1 --swath 24 \
      --max-satellites 1000 --min-overlap 2

## Warnings
### Altitude isn't the height flown
Don't aim for the listed Altitude as an average height. Landsat's 233/16 is listed at 699.58 km, but
averages 703.97 and never comes below 702.4, so its pixels are 0.6% larger than listed. Your range, the
ranking and Pixel all go by the listed figure, so the craft may fly outside your range.

A low orbit averages about 4 km above its Altitude on Earth, 5 km on Mars and 700 km on Saturn. One
that's tilted past 125 degrees averages below it, by up to 5 km on Earth. The difference is about
0.75 J2 (1 − 3 cos² tilt) × the planet's radius² / the semi-major axis.

### "Full" can fail on a body with a large J4, such as Mars or the Moon
J2 measures a planet's bulge, and J4 is the next term in its shape. Coverage goes by GM and J2 alone,
with room for a J4 like Earth's, which is about −1.4 J2², and no larger. The orbits at risk are the flat
ones, tilted past about 130 degrees, and the flatter the worse.
- On Mars, those are above about 4,500 km. With `--swath 250`, 7/2 is listed as full with +147.5 km,
  but it has gaps of 292 km under a J4 of −1.54e-5.
- On the Moon, every orbit is that flat. With `--fov 10`, 361/1 at 100 km is listed as full, but it
  misses 5% under a J4 of −9.59e-6.
- If a planet spins backward, a J4 also matters wherever the ground nearly keeps up with the pass, so
  that a strip takes in far less than its swath.

### Some searches are slow
No search is refused for being slow or large, and one that's too large runs until memory is gone.
- Time and memory grow with the square of `--max-days`. For Earth from 400 to 1,000 km, 365 days take
  0.2 s, and 3,000 days take 13 s and 2.7 GB.
- They also grow with the length of the planet's day. A planet that nearly keeps one face to the Sun
  can fill the memory with `--max-days 1`.
- A fleet of N has about N times as many orbits to list, and takes N times the time and memory. With
  100 satellites, those 365 days take 22 s and 6 GB. From 450 to 650 km in 30 days, `--satellites 1000`
  takes half a second.
- `--max-satellites` skips the sizes whose strips can't be wide enough, so a fleet that's out of reach
  is turned down at once. But it lists the fleet that it finds twice, and searches the near misses below
  it. From 450 to 650 km, finding 856 satellites takes 1 s with 30 days, and 4 s with 100.
- There are most near misses if the range takes in nearly flat orbits. From 100 to 10,000 km in 30 days,
  finding 609 satellites takes 40 s. A range that's too narrow to hold a cycle has every size tried,
  which takes 3 s for 1,000 sizes and 365 days.

### A listed orbit needs trimming
The model has the bulge to first order, and a Sun that moves evenly along the equator. So a listed orbit
needs a small correction before it repeats exactly. Flown as listed, its track slips by up to 0.2 km a
day on Earth, and by 40 km in a low orbit of Saturn.

Trimming moves a low Earth orbit's tilt by about 0.01 degrees, but one that's nearly flat by over a
degree. Coverage allows for that, so under GM and J2 it isn't overrated. It may be underrated by as much
as half near 180 degrees, and by more if the ground nearly keeps up with the pass or the orbit all but
touches the ground. There's no J4, drag, terrain or pointing error, so leave some overlap to spare, by
`--min-overlap`.

## What's proved, and what's only tested
The proofs are about the search, the ranking and the strip order. The physics and the printing are only
tested. So the proofs speak of the figures that the program works out, and not of a craft in flight.
They also don't rule out a crash, or running out of memory.

### Proved
**The list**
- Each cycle is in lowest terms, is listed once, and revisits its tracks as soon as you asked.
- The search covers your range, or stops at a height where the bulge is too weak to hold a local time.
- No cycle is missed if its orbits per day lie between those at the two ends of the search, and it has
  the revisit and the overlap that you asked for.
- Each altitude is in your range, and has the tilt that the formula gives for it. It solves the formula
  for its cycle as nearly as the computer can, or else it's at an end of the search.
- No orbit is ranked above one with more coverage, or above a lower one with as much.

**Coverage and overlap**
- An orbit is labeled full just when its strips are at least as wide as their spacing. Otherwise its
  coverage is their share of the spacing, to a billionth.
- Laid side by side, a full orbit's strips go round the equator, to within two trillionths of it. That's
  for a planet whose radius is from 1e-30 to 1e30 km.
- `--min-overlap` leaves just the orbits whose Overlap shows that much, and changes none of their figures.

**Fleets and strips**
- A fleet's tracks and revisit are counted correctly, and a shared track counts once.
- The strip order visits every track exactly once, by the satellite that's there on that day. In the
  next round, each strip passes to the satellite that's the stated number of places behind.
- The fleet that's called fewest has a full orbit with the overlap that you asked for, and no smaller
  fleet's list has one. If no fleet is found, no size up to your limit has one. This relies on Overlap
  being rounded to the nearest tenth, which is checked whenever a figure meets your overlap.

**Refusals**
- If there's an orbit to list, you get the list, unless the planet has no days or the numbers are too
  extreme. A refusal to list gives a true reason, though "the bulge is too weak" is proved only of your
  lowest altitude.
- `--max-satellites` refuses to search just when the planet has no days, the bulge is too weak, or the
  numbers are too extreme for your largest fleet.

### Only tested
The tests use Earth, Mars, Saturn and Uranus, and many made-up planets that spin either way.
- **Altitude and tilt** are compared with five real missions and a textbook's method. Five orbits are
  also flown in a simulation, alone and as fleets, and keep their local time and their strips to 0.003
  degrees a day.
- **That nothing fits outside the search,** and that every orbit inside it can hold a local time, is
  tried on planets of every size. Each is made to have a known orbit, which the search has to find.
- **A strip's width and spacing,** on which "full" rests, are checked by laying simulated pictures along
  the equator. Trimmed orbits are also flown under GM and J2, and no strip is rated wider than it's
  flown, to a ten-millionth. Those flights check the heights in the warning above. No test flies a J4.
- **Skipping fleet sizes** goes by a quick estimate of the widest strip. No strip is rated above that
  estimate, so a wrong one could only understate coverage. That it never does is tested, and so is that
  36 searches each end within 10 s.
- **The options, the exit codes and the printing,** with its rounding, are checked against examples and
  the methods above. So is telling whether a planet has days or too extreme constants, and which reason
  `--max-satellites` gives for a refusal.

## Working on the code
Run `stet test --scripts` for the tests, and `stet prove` for the proofs. NOTES.md has the rules that the
program has to keep. These are the main places in src/:

| Place | What it does |
|-|-|
| main.stet, report.stet | Read the options, and word the results. |
| searches.stet | Checks a request, and finds the altitudes and cycles to search. |
| design.stet, planets.stet | Solve one cycle's orbit. |
| rating.stet | Works out how much of the equator a pass is sure to take in. |
| listing.stet | Lists and ranks the orbits. |
| sizing.stet, bands.stet | Find the smallest fleet. |
| fleets.stet, strips.stet | Count a fleet's tracks, and put its strips in order. |
| command/ | Tests the whole command, with a file for each topic. |

The tests' models are in worlds.tests, pictures.tests and flight.tests. They and the spec functions
resemble the code that they check, and have to stay independent of it.
