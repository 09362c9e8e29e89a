# Notes

## Rules that must always hold
1. An orbit that leaves gaps at the equator, when it's trimmed and flown under my GM and J2, is never
   labeled full coverage, whichever way the planet spins. Nor is a fleet whose satellites together leave
   one. A shared track counts once. A strip may be underrated, but never overrated.
2. Each cycle is a whole number of orbits and of days, in lowest terms, and is listed only once.
3. A round's strip order visits each of the fleet's tracks exactly once, by the satellite that's really
   there on that day. A lone satellite's round is its cycle.
4. A listed orbit really keeps its local time, and really retraces its track after its cycle, to first
   order in J2.
5. Every listed orbit is within my altitude range, its revisit is within my `--max-days`, and none
   that fits my request is missed. An altitude is the mean semi-major axis less the planet's radius at
   the equator, and not the height flown.
6. No orbit is ranked above one that covers more, or that covers as much with sharper pictures.
7. The fleet that's called fewest has full coverage, and no smaller one has it on any orbit that fits
   my request, which includes any `--min-overlap`.
8. Asking for an overlap leaves just the orbits that show at least that much, and never changes an
   orbit's figures.
9. Every refusal gives a true reason.

## Other rules
- The camera looks straight down, isn't steered to follow the ground track, and sees no farther than
  the horizon, whatever width is given.
- There's no local time to give. Every orbit keeps the one that it's launched into, and coverage takes
  a whole pass to be in daylight, which a wide one isn't unless that time is near enough to noon.
- On every planet, a pass is rated twice, and the narrower rating counts. Here c is the cosine of the
  listed tilt, and B is J2 × (planet's radius / orbit's radius)².
  - The first rating is from the least height that the craft has while the equator is in its pictures,
    with a tilt allowance A of 7.5 B c². Swath goes by this height. An orbit so low that it's
    underground is still listed, and covers nothing.
  - The second is from lower down, by B² (6c² − 1) of the orbit's radius if that's above 0, with only
    0.5 + 12 B of that allowance, and at most all of it. It's the narrower only on a flat orbit that's
    very low, or whose camera all but sees the horizon.
  - Each is at the steepest tilt that the orbit may really need, whose cosine is c / (1 + A). If the
    planet spins backward, each counts only what the pass takes in whether the ground turns 1 − 4.5 B²
    times as fast as it should, or 1 + A + 4.5 B² times. That allows for a flatter tilt.
- The ranking compares coverage in billionths of the equator, and only up to 100%. So overlap earns
  nothing, and orbits that differ by less than a billionth may tie. The lower orbit wins a tie.
- Both ends of the altitude range count. Any part of it that's too high to hold a local time is left out.
- Lengths are printed to 0.1 km and altitudes to 0.01 km, however small the planet is. A fleet's size,
  revisit and tracks have no comma in the Fleet line or the table.
- `--top` doesn't change the count, or which orbits `--cycle` may name. A `--cycle` that isn't among the
  orbits found exits with 1. But if `--min-overlap` leaves no orbit, that's reported, whatever `--cycle` is.
- An overlap is read as the nearest float, as every length is.
- A day is the planet's own, from noon to noon. Day 1 begins as satellite 1 crosses strip 1.
- Strips are numbered from the first one flown, in the direction that the track moves from one orbit
  to the next. That's westward on Earth, and eastward on a planet that spins backward or more slowly
  than it goes round the Sun.
- With two or more satellites, the strips flown have a line for each day and satellite that has a
  pass, by day and then satellite. They're padded to the widths of the revisit, N and the tracks. The
  closing line gives a handover of 1 to N − 1 places, and is left out if each satellite keeps its strips.
- `--max-satellites` passes over a size that no cycle fits, or that `--min-overlap` leaves no full orbit,
  even if that's every size. `--top` and `--cycle` never affect the size chosen. If no size will do for
  an overlap, it reports `no fleet of up to N gives that overlap`. For an overlap of 0 or less it adds
  `with full coverage`, since a fleet with gaps may well give that overlap.
- `--satellites` and `--max-satellites` together exit with 2, even if one of them is 1.
- J2 has to be above 0 and at most 0.05. Not far beyond that, the model can give one cycle two altitudes.
- A planet has no days only if its rotation matches its year to the last digit. One that's nearly locked
  is a search like any other, and isn't refused for its size, so it may run until memory is gone.
- A request is refused as too extreme if a cycle could have over 2^53 days (N times `--max-days`), or
  the fleet over 2^53 tracks (that times the most orbits in a day, as a float). So is one where GM, the
  radius, the lowest altitude or a rate made from them is outside 1e-100 to 1e100. With
  `--max-satellites`, the largest fleet decides that, before any size is tried.
