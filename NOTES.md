# Notes

## Open questions
- **Is "camera width" a distance on the ground or an angle?** Either is accepted. A distance is the
  same at every altitude, and an angle takes in more ground from higher up.
- **How do coverage and resolution weigh against each other?** Coverage comes first, and counts up to
  100%, so overlap earns nothing. Resolution then decides, which puts the lowest orbit without gaps
  at the top.
- **Which local time?** The spec's inputs don't include one, and it changes neither altitude nor tilt.
  Every listed orbit keeps whichever time it's launched into. Coverage takes a whole pass to be in
  daylight, which a wide one isn't unless that time is near enough to noon.
- **Is a first-order model enough?** Altitude and tilt are the textbook's, and need trimming in flight
  (README.md says how much). Doing better takes the terms in J2 squared, and J4 as another input.
  Coverage leaves room for a J4 like Earth's, but a larger one could open gaps on a nearly flat orbit.
- **Should a search that's too large be refused?** The spec sets no limit, so it runs until memory is
  gone. Tens of thousands of days do that, and so does one day of a planet that's almost locked to
  the Sun. The alternative is a limit on the orbits and strips.
- **Do small bodies matter?** Lengths are printed to 0.1 km and altitudes to 0.01 km, which says
  little about an asteroid. The alternative is a fixed number of significant digits.

## Rules that must always hold
1. An orbit that leaves gaps at the equator is never labeled full coverage.
2. Each cycle is a whole number of orbits and of days, in lowest terms, and is listed only once.
3. A cycle's strip order visits every track exactly once.
4. A listed orbit really keeps its local time, and really retraces its track after its cycle, to first
   order in J2.
5. Every listed orbit is within my altitude range and repeat period, and none that fits is missed.
6. No orbit is ranked above one that covers more, or that covers as much with sharper pictures.

## Other rules
- A day is the planet's own, from noon to noon. Day 1 begins as the first strip crosses the equator.
- Strips are numbered from the first one flown, in the direction that the track moves from one orbit
  to the next. That's westward on Earth, and eastward on a planet that spins backward or more slowly
  than it goes round the Sun.
- The camera looks straight down, isn't steered to follow the ground track, and sees no farther than
  the horizon, whatever width is given.
- A pass is rated at the least height that the craft has while the equator is in its pictures. An
  orbit so low that this is underground is still listed, and covers nothing.
- A pass is rated at its listed tilt or the steepest that it may really need, whichever covers less.
  The steepest divides the tilt's cosine c by 1 + 7.5 J2 (c × planet's radius / orbit's radius)².
- Coverage is compared in billionths of the equator, so orbits that differ by less may rank as a tie.
- Both ends of the altitude range count. Any part of it that's too high to hold a local time is left out.
- `--top` shortens only the table. The count and `--cycle` still go by all the orbits found, and a
  `--cycle` that isn't among them exits with 1.
- J2 has to be above 0 and at most 0.05. Not far beyond that, the model can give one cycle two altitudes.
- A request is refused as too extreme if a cycle could have over 2^53 orbits, or if GM, the radius,
  the lowest altitude or a rate made from them is outside 1e-100 to 1e100.
