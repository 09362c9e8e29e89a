# Reviews

## 2027-01-08, after --min-overlap
Two bugs, neither against the rules in SPEC.md or the ticket's two that must hold.

### What I tried
- About 74,000 random requests on eight planets, two of them spinning backward, against a model of my
  own. It checked the list of cycles, altitudes, tilts, tracks, strip widths, the printed strip order
  and the handover. It also checked `--min-overlap` at and beside a printed figure, and
  `--max-satellites` against each size in turn. Nothing was wrong, and no strip was overrated.
- 40 spellings of an overlap, a full and a closed output, ranges that touch the ground or pass the
  highest usable orbit, and Venus.
- 6,000 requests with constants up to 1e290 times too large or small. None panicked or printed an
  infinity, but I stopped 65 of them after 0.4 s.
- Step-by-step flights of four listed orbits of Earth, Mars and Saturn, and the longest fleet searches.

### Bugs
**1. Altitude isn't the height that README.md says it is. The craft flies 4.4 km higher on Earth.**

    tmp/main --min-altitude 690 --max-altitude 700 --max-days 16 --swath 185

- *Right answer:* README.md defines Altitude as "the orbit's mean radius less the planet's radius at
  the equator", and says that the track slips by up to 0.2 km a day if it's flown as listed. Flown step
  by step under GM and J2, the circular orbit that repeats on 233/16 has a mean height of 703.97 km,
  and is never below 702.44. By that definition it's outside the range (rule 5 in NOTES.md).
- *What it did:* It listed 233/16 first, at 699.58 km. A circular orbit with that mean height and the
  listed tilt slips by 37 km a day, where the strips share 16.7 km. On Mars, 66/5 is listed at 258.70
  and averages 263.31. On Saturn, 12/5 is listed at 1,367.85 and averages 2,101.30.
- The listed figure does match Landsat's published mean semi-major axis, so an analyst who reads it
  that way gets the right orbit. But nothing tells them to. Pixel goes by the same figure, so it's
  0.6% too sharp for Landsat, and 35% too sharp for that orbit of Saturn.

**2. `--max-satellites` takes minutes to turn down an overlap that's out of reach.**

    tmp/main --min-altitude 450 --max-altitude 650 --max-days 30 --swath 24 \
      --max-satellites 1000 --min-overlap 25

- *Right answer:* `no fleet of up to 1000 gives that overlap`, within seconds. The ticket's camera takes
  in under 24.5 km of the equator at these altitudes, so no two strips can share 25. A Python script
  ruled out all 1,000 sizes in 2 ms, and `--satellites 1000` is refused in 0.3 s.
- *What it did:* It gave that message after 138 s of silence. Landsat's camera, with `--min-altitude 400
  --max-altitude 1000 --max-days 16 --swath 185 --max-satellites 1000 --min-overlap 200`, took 111 s.
- README.md admits to the wait, but a user gets it just by giving the overlap in meters. Searches that
  succeed can be slow too. In the first request, `--min-overlap 24.3` took 26 s to find 425 satellites,
  and `--swath 0.1` with no overlap took 96 s to find 856.

### For the owner to decide
These are deliberate, and README.md or NOTES.md names them. The first two use the ticket's request,
`--min-altitude 450 --max-altitude 650 --max-days 1 --swath 24`.
- **`--min-overlap 0` lists orbits that have gaps.** With `--satellites 107`, it finds 5 orbits, and 4 of
  them show -0.0. They're labeled gaps, but someone who takes 0 to mean "no gaps" could pick one.
- **`--max-satellites` doesn't size a fleet for a negative overlap, as the ticket says to.** With
  `--min-overlap -1`, it asks for 107 satellites, though 103 give -0.9. With a limit of 105, it exits
  with 1, and adds "with full coverage" to the ticket's message. Someone who accepts gaps buys too many.
