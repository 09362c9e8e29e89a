// How a planet's bulge moves a circular orbit, averaged over each turn and to first order in J2.
//
// Lengths are in km, angles in radians and rates in radians a second. An altitude is the orbit's
// mean semi-major axis less the planet's radius at the equator, and not its mean height.
import math { tau }

pub type Positive = F64 where it > 0.0 and it.is_finite(), "has to be above 0"

// Above about 0.057, a higher orbit can be the faster one, so a cycle needn't have just one
// altitude. The first-order model is useless long before that. Saturn's J2 is 0.016.
pub type Bulge = F64 where 0.0 < it <= 0.05, "has to be above 0, and at most 0.05"

pub type Rotation = F64 where it != 0.0 and it.is_finite(), "can't be 0"

pub data Planet {
  gm: Positive,      // in km^3/s^2
  radius: Positive,  // at the equator
  j2: Bulge,
  rotation_hours: Rotation,  // against the stars, and negative if it spins against its orbit
  year_days: Positive,       // in days of 24 hours
}

pub const earth = Planet {
  gm: 398600.4418,
  radius: 6378.137,
  j2: 0.00108263,
  rotation_hours: 23.9344696,
  year_days: 365.2421897,
}

// How fast the Sun moves against the stars. An orbit's plane has to keep up to hold its local time.
fn Planet.sun_rate(self) -> F64 { tau / (@year_days * 86400.0) }

// How fast the ground moves east under the Sun, and so under such an orbit's plane.
fn Planet.ground_rate(self) -> F64 { tau / (@rotation_hours * 3600.0) - @sun_rate() }

// A planet that turns once a year has none. Reading its two periods and dividing rounds three
// times.
pub fn Planet.has_days(self) -> Bool {
  not (@rotation_hours / @year_days).is_near(24.0, 24.0 * 2.0 * F64.epsilon())
}

// The time from noon to noon, which is the day that a cycle counts.
pub fn Planet.day_seconds(self) -> F64 { tau / @ground_rate().abs() }

// Whether each crossing of the equator is to the west of the one before, as on Earth.
pub fn Planet.tracks_move_west(self) -> Bool { @ground_rate() > 0.0 }

// How fast the orbit would go round a planet with no bulge.
fn Planet.mean_motion(self, altitude: F64) -> F64 {
  distance = @radius + altitude
  (@gm / distance).sqrt() / distance
}

// The size of the bulge's effects, as a share of the mean motion.
pub fn Planet.bulge_effect(self, altitude: F64) -> F64 {
  1.5 * @j2 * (@radius / (@radius + altitude)).powi(2)
}

// The bulge turns an orbit's plane east at this rate times minus the cosine of its tilt.
fn Planet.fastest_drift(self, altitude: F64) -> F64 {
  @bulge_effect(altitude) * @mean_motion(altitude)
}

const min_magnitude = 1e-100
pub const max_magnitude = 1e100

// Whether the planet's numbers, from this altitude up, are far enough from the ends of a float's
// range that nothing made from them overflows or loses its digits.
pub fn Planet.is_computable(self, altitude: F64) -> Bool {
  [altitude, @gm, @radius, @sun_rate(), @ground_rate().abs(), @fastest_drift(altitude)].all(
    size => min_magnitude <= size <= max_magnitude
  )
}

// Whether any tilt turns the plane fast enough. The bulge's pull fades with height.
pub fn Planet.can_follow_sun(self, altitude: F64) -> Bool {
  @fastest_drift(altitude) >= @sun_rate()
}

pub fn Planet.tilt_cosine(self, altitude: F64) -> F64 { -@sun_rate() / @fastest_drift(altitude) }

// The inclination that holds the local time, at an altitude that can follow the Sun.
pub fn Planet.tilt(self, altitude: F64) -> F64 { @tilt_cosine(altitude).acos() }

// How many turns the ground makes eastward under the orbit's plane, in one orbit at this pace.
pub fn Planet.ground_turn(self, pace: F64) -> F64 {
  (if @tracks_move_west() { 1.0 } else { -1.0 }) / pace
}

// How far the craft is outside the equator's radius as it passes this latitude, or 0 if it's
// inside. The bulge holds a steep orbit above its altitude, and a flat one below.
pub fn Planet.height(self, altitude: F64, latitude: F64) -> F64 {
  swing = @j2 * @radius * (@radius / (@radius + altitude))
  lift = 1.0 - 2.5 * @tilt_cosine(altitude).powi(2) - 0.5 * latitude.sin().powi(2)
  max(altitude + swing * lift, 0.0)
}

// The orbits in a day at that tilt, from one northward crossing to the next. It falls with height.
pub fn Planet.pace(self, altitude: F64) -> F64 {
  speedup = @bulge_effect(altitude) * (4.0 * @tilt_cosine(altitude).powi(2) - 1.0)
  @mean_motion(altitude) * (1.0 + speedup) / @ground_rate().abs()
}

// The next float up. No altitude lies between the two.
pub spec fn just_above(altitude: F64) -> F64 { F64.from_ordered_bits(altitude.ordered_bits() +% 1) }

// Whether this is where the altitudes that can follow the Sun end, or else where the range does.
pub spec fn Planet.is_ceiling(self, altitude: F64, high: F64) -> Bool {
  @can_follow_sun(altitude) and (altitude == high or not @can_follow_sun(just_above(altitude)))
}

// The highest altitude from `low` to `high` that can follow the Sun, or none if even `low` can't.
pub fn Planet.ceiling(self, low: Positive, high: Positive) -> Positive? {
  require low <= high
  claim (result is not none) == @can_follow_sun(low)
  claim if result is some(altitude) { low <= altitude <= high and @is_ceiling(altitude, high) }
  claim if @can_follow_sun(low) and @can_follow_sun(high) { result == high }

  if not @can_follow_sun(low) { return none }
  highest_where(low, high, altitude => @can_follow_sun(altitude))
}

// Whether the planet's pace falls through this one here, as nearly as floats can say. A pace that
// rounding has put outside the range gets the end that it's past.
pub spec fn Planet.passes_pace(self, pace: F64, altitude: F64, low: F64, high: F64) -> Bool {
  (altitude == low or @pace(altitude) >= pace)
    and (altitude == high or not (@pace(just_above(altitude)) >= pace))
}

// Solves for the altitude that has this pace. Each altitude is tried at its own tilt, so the
// answer holds the local time too. The pace has to lie between those at `high` and `low`.
pub fn Planet.altitude_for(self, pace: F64, low: Positive, high: Positive) -> Positive {
  require low <= high
  claim low <= result <= high and @passes_pace(pace, result, low, high)

  highest_where(low, high, altitude => @pace(altitude) >= pace)
}

// Halves the range until no float is left inside it, to find where `holds` stops being true. It
// goes by the floats' positions in their order, so that no rounding can end the search early.
fn highest_where(low: Positive, high: Positive, holds: fn(F64) -> Bool) -> Positive {
  require low <= high
  claim low <= result <= high
  claim result == low or holds(result)
  claim if holds(high) { result == high }
  claim result == high or not holds(just_above(result))

  if holds(high) { return high }
  var below = low.ordered_bits(), above = high.ordered_bits()
  while above - below > 1 {
    invariant low.ordered_bits() <= below <= above <= high.ordered_bits()
    invariant below == low.ordered_bits() or holds(F64.from_ordered_bits(below))
    invariant not holds(F64.from_ordered_bits(above))

    middle = below + (above - below) / 2
    if holds(F64.from_ordered_bits(middle)) { below = middle } else { above = middle }
  }

  F64.from_ordered_bits(below)
}
