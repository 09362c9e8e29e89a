# Notes

## Open questions
None.

## Rules that must always hold
1. An orbit that leaves gaps at the equator, when it's trimmed and flown under my GM and J2, is never
   labeled full coverage, whichever way the planet spins. Nor is a fleet whose satellites together leave
   one. A shared track counts once. A strip may be underrated, but never overrated.
2. Each cycle is a whole number of orbits and of days, in lowest terms, and is listed only once.
3. A round's strip order visits each of the fleet's tracks exactly once, by the satellite that's really
   there on that day. A lone satellite's round is its cycle.
4. A listed orbit really keeps its local time, and really retraces its track after its cycle, to first
   order in J2.
5. Every listed orbit is within my altitude range, its revisit is within my `--max-days`, and none
   that fits my request is missed. An altitude is the mean semi-major axis less the planet's radius at
   the equator, and not the height flown.
6. No orbit is ranked above one that covers more, or that covers as much with sharper pictures.
7. The fleet that's called fewest has full coverage, and no smaller one has it on any orbit that fits
   my request, which includes any `--min-overlap`.
8. No listed orbit shows less overlap than I asked for.
9. Asking for an overlap never drops an orbit that shows that much, and never changes an orbit's figures.
10. Every refusal gives a true reason.

## Other rules
- Coverage ranks first, and counts up to 100%, so overlap earns nothing. The lower orbit then wins.
- There's no local time to give. Every orbit keeps the one that it's launched into, and coverage takes
  a whole pass to be in daylight, which a wide one isn't unless that time is near enough to noon.
- Lengths are printed to 0.1 km and altitudes to 0.01 km, however small the planet is.
- No search is refused for its size. One that's too large runs until memory is gone.
- A day is the planet's own, from noon to noon. Day 1 begins as satellite 1 crosses strip 1.
- Strips are numbered from the first one flown, in the direction that the track moves from one orbit
  to the next. That's westward on Earth, and eastward on a planet that spins backward or more slowly
  than it goes round the Sun.
- The camera looks straight down, isn't steered to follow the ground track, and sees no farther than
  the horizon, whatever width is given.
- A pass is rated at the least height that the craft has while the equator is in its pictures. An
  orbit so low that this is underground is still listed, and covers nothing.
- Coverage goes by GM and J2 on every planet, with room for a J4 like Earth's and no larger.
- A pass is rated at the steepest tilt that it may really need. That divides the listed tilt's cosine c
  by 1 + 7.5 B c², where B is J2 × (planet's radius / orbit's radius)².
- If the planet spins backward, a pass is credited only with what it takes in whether the ground turns
  1 − 4.5 B² times as fast as it should, or 1 + 7.5 B c² + 4.5 B² times. That allows for a flatter tilt.
- A pass is rated again from lower down, by B² (6c² − 1) of the orbit's radius if that's above 0, with
  only 0.5 + 12 B of the 7.5 B c², and at most all of it. The narrower rating counts, which is this one
  only on a flat orbit that's very low, or whose camera all but sees the horizon. Swath ignores it.
- Coverage is compared in billionths of the equator, so orbits that differ by less may rank as a tie.
- Both ends of the altitude range count. Any part of it that's too high to hold a local time is left out.
- `--top` shortens only the table. The count and `--cycle` still go by all the orbits found, and a
  `--cycle` that isn't among them exits with 1.
- An orbit that `--min-overlap` leaves out isn't among those found. If cycles fit but none is left,
  that's reported, whatever `--cycle` is. The overlap is read as the nearest float, as every length is.
- With two or more satellites, the strips flown have a line for each day and satellite that has a
  pass, by day and then satellite. They're padded to the widths of the revisit, N and the tracks.
- A closing line says how many places behind each strip's next satellite is, from 1 to N − 1, unless
  it's the same one. Satellite 1 is one behind satellite N.
- A fleet's size is printed without a comma, and so are the table's revisit and tracks.
- `--max-satellites` passes over a size that no cycle fits, even if that's every size. Any other
  refusal is the same as without it. `--top` and `--cycle` never affect the size chosen.
- With `--min-overlap`, it also passes over a size that has no full orbit left. If no size will do, it
  reports `no fleet of up to N gives that overlap`. For an overlap of 0 or less it adds `with full
  coverage`, since a fleet with gaps may well give that overlap, and is never accepted.
- The largest fleet decides whether `--max-satellites` is too extreme, before any size is tried.
- `--satellites` and `--max-satellites` together exit with 2, even if one of them is 1.
- J2 has to be above 0 and at most 0.05. Not far beyond that, the model can give one cycle two altitudes.
- A request is refused as too extreme if a cycle could have over 2^53 days (N times `--max-days`), or
  the fleet over 2^53 tracks (that times the most orbits in a day, as a float). So is one where GM, the
  radius, the lowest altitude or a rate made from them is outside 1e-100 to 1e100.
