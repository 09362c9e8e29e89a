# Reviews

## 2027-01-08, after --min-overlap
Two bugs, neither against the rules in SPEC.md or the ticket's two that must hold.

### What I tried
- About 74,000 random requests on eight planets, two of them spinning backward, against a model of my
  own. It checked the list of cycles, altitudes, tilts, tracks, strip widths, the printed strip order
  and the handover. It also checked `--min-overlap` at and beside a printed figure, and
  `--max-satellites` against each size in turn. Nothing was wrong, and no strip was overrated.
- 40 spellings of an overlap, a full and a closed output, ranges that touch the ground or pass the
  highest usable orbit, and Venus.
- 6,000 requests with constants up to 1e290 times too large or small. None panicked or printed an
  infinity, but I stopped 65 of them after 0.4 s.
- Step-by-step flights of four listed orbits of Earth, Mars and Saturn, and the longest fleet searches.

### Bugs
**1. Altitude isn't the height that README.md says it is. The craft flies 4.4 km higher on Earth.**

    tmp/main --min-altitude 690 --max-altitude 700 --max-days 16 --swath 185

- *Right answer:* README.md defines Altitude as "the orbit's mean radius less the planet's radius at
  the equator", and says that the track slips by up to 0.2 km a day if it's flown as listed. Flown step
  by step under GM and J2, the circular orbit that repeats on 233/16 has a mean height of 703.97 km,
  and is never below 702.44. By that definition it's outside the range (rule 5 in NOTES.md).
- *What it did:* It listed 233/16 first, at 699.58 km. A circular orbit with that mean height and the
  listed tilt slips by 37 km a day, where the strips share 16.7 km. On Mars, 66/5 is listed at 258.70
  and averages 263.31. On Saturn, 12/5 is listed at 1,367.85 and averages 2,101.30.
- The listed figure does match Landsat's published mean semi-major axis, so an analyst who reads it
  that way gets the right orbit. But nothing tells them to. Pixel goes by the same figure, so it's
  0.6% too sharp for Landsat, and 35% too sharp for that orbit of Saturn.

**2. `--max-satellites` takes minutes to turn down an overlap that's out of reach.**

    tmp/main --min-altitude 450 --max-altitude 650 --max-days 30 --swath 24 \
      --max-satellites 1000 --min-overlap 25

- *Right answer:* `no fleet of up to 1000 gives that overlap`, within seconds. The ticket's camera takes
  in under 24.5 km of the equator at these altitudes, so no two strips can share 25. A Python script
  ruled out all 1,000 sizes in 2 ms, and `--satellites 1000` is refused in 0.3 s.
- *What it did:* It gave that message after 138 s of silence. Landsat's camera, with `--min-altitude 400
  --max-altitude 1000 --max-days 16 --swath 185 --max-satellites 1000 --min-overlap 200`, took 111 s.
- README.md admits to the wait, but a user gets it just by giving the overlap in meters. Searches that
  succeed can be slow too. In the first request, `--min-overlap 24.3` took 26 s to find 425 satellites,
  and `--swath 0.1` with no overlap took 96 s to find 856.

### For the owner to decide
These are deliberate, and README.md or NOTES.md names them. The first two use the ticket's request,
`--min-altitude 450 --max-altitude 650 --max-days 1 --swath 24`.
- **`--min-overlap 0` lists orbits that have gaps.** With `--satellites 107`, it finds 5 orbits, and 4 of
  them show -0.0. They're labeled gaps, but someone who takes 0 to mean "no gaps" could pick one.
- **`--max-satellites` doesn't size a fleet for a negative overlap, as the ticket says to.** With
  `--min-overlap -1`, it asks for 107 satellites, though 103 give -0.9. With a limit of 105, it exits
  with 1, and adds "with full coverage" to the ticket's message. Someone who accepts gaps buys too many.

## 2027-01-08, a second look at the same code
One new bug. It breaks a rule in SPEC.md, but by a thin gap, and on a rare kind of orbit. The two bugs
above are still open.

### What I tried
The last review checked strips against a model, so I checked them against flights.
- About 2,500 flights of listed orbits on 11 bodies, from Ceres to Jupiter, three of them made up. Each
  orbit was trimmed until it repeated, under GM and J2, and on seven bodies again with J4. I measured
  what its pictures took in. Under GM and J2, only a planet that spins backward had overrated strips.
- Uranus more closely, with thousands of flights, and a scan of cycles of up to 700 days and 435 cameras.
- About 50 odd command lines, a nonblocking pipe, an output file cut short and running out of memory.
  Each gave the right output or exit code. An option that's given twice takes its last value.
- A cycle of up to a million days, 5 million orbits, 1,000 satellites in a narrow range, the Moon and
  an asteroid. None took over 10 s.

### Bugs
**1. A fleet of Uranus is labeled full, and called the fewest, though it leaves gaps at the equator.**

    tmp/main --min-altitude 124885 --max-altitude 124895 --max-days 27 --swath 16300 \
      --max-satellites 100 --gm 5793939 --radius 25559 --j2 0.00334343 --rotation -17.24 --year 30688.5

- *Right answer:* 94 satellites on 11/27 have gaps, so SPEC.md and rules 1 and 7 in NOTES.md rule out
  the label. Their 1,034 tracks are 155.31 km apart. Trimmed and flown under GM and J2, a pass takes in
  155.26 km, which leaves 50 m unseen beside every strip. My flight and `flown_width` in
  src/flight.tests agree on that. README.md says that coverage allows for trimming, and that no strip is
  rated wider than it's flown, to a ten-millionth.
- *What it did:* It printed `Fewest satellites for full coverage: 94`, and listed 11/27 as
  `+0.5  100.0% full`, from a width of 155.76 km.
- With the same planet, `--min-altitude 125000 --max-altitude 126000 --max-days 100 --fov 4.7
  --satellites 102 --min-overlap 0.1` lists 118/291 as `+0.1  100.0% full`. Its gaps are 230 m.
- The cases that I found on Uranus are near 125,000 km, where the ground nearly keeps up with the
  pass, and each needs just the right camera. The gaps were under 250 m, and up to a tenth of the
  spacing. With a J4 of -2.9e-5, these two close. I found no such case on Earth or Mars.

### For the owner to decide
NOTES.md names these, and you've settled them in general. Here is what they cost.
- **On Mars, which README.md gives as an example, a "full" orbit can miss a tenth of the equator.**
  NOTES.md says that a J4 larger than Earth's could open gaps, but not that Mars has one, and README.md
  says only that coverage may be underrated. With README.md's constants for Mars, `--min-altitude 5000
  --max-altitude 6000 --max-days 2 --swath 250` lists 7/2 as `+147.5  100.0% full`. Flown with a J4 of
  -1.54e-5, it has gaps of 292 km. Earth's flattest orbits held, with 1% to spare.
- **On the Moon, that reaches ordinary low orbits.** `--min-altitude 50 --max-altitude 200 --max-days 1
  --fov 10 --gm 4902.8 --radius 1738 --j2 2.0321e-4 --rotation 655.72 --year 365.2422` ranks 361/1
  first, at 100 km, as `+0.4  100.0% full`. With a J4 of -9.59e-6, it has gaps of 1.5 km, or 5%.
- **A locked planet whose periods are rounded fills the memory.** From 600 to 800 km with `--max-days 1
  --swath 185 --top 1`, `--rotation 8765.8126` and Earth's year took 8 GB in 3 s, when I stopped it.
  Only periods that match to the last digit are told that the planet has no days.
