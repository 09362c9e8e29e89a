# Notes

## Open questions
- **Is "camera width" a distance on the ground or an angle?** Either is accepted. A distance is the
  same at every altitude, and an angle takes in more ground from higher up.
- **How do coverage and resolution weigh against each other?** Coverage comes first, and counts up to
  100%, so overlap earns nothing. Resolution then decides, which puts the lowest orbit without gaps
  at the top.
- **Which local time?** The spec's inputs don't include one, and it changes neither altitude nor tilt.
  Every listed orbit keeps whichever time it's launched into.

## Rules that must always hold
1. An orbit that leaves gaps at the equator is never labeled full coverage.
2. Each cycle is a whole number of orbits and of days, in lowest terms, and is listed only once.
3. A cycle's strip order visits every track exactly once.
4. A listed orbit really keeps its local time, and really retraces its track after its cycle.
5. Every listed orbit is within my altitude range and repeat period, and none that fits is missed.
6. No orbit is ranked above one that covers more, or that covers as much with sharper pictures.
