// Repeat cycles: which ones there are, as whole numbers.

// Floats count exactly up to here, so a count converts to one and back without loss.
pub const max_count = 1 << 53

pub type Count = Int where 1 <= it <= max_count

// The ground track repeats after this many orbits, which take this many of the planet's days.
pub type Cycle { pub readonly orbits: Count, pub readonly days: Count }
  claim in_lowest_terms(@orbits, @days)

pub spec fn in_lowest_terms(orbits: Int, days: Int) -> Bool {
  every factor in 2..=days { orbits % factor != 0 or days % factor != 0 }
}

// Part of a cycle never takes a whole number of days. If `part` orbits did, so would the rest of
// `orbits` after dividing by it. When there's no rest, the quotient divides both of the numbers.
pub proof fn no_early_return(orbits: Int, days: Int, part: Int, turns: Int) {
  require in_lowest_terms(orbits, days), days >= 1, 0 < part < orbits
  claim part * days != turns * orbits
  decreases part

  times = orbits / part
  if orbits % part > 0 {
    no_early_return(orbits, days, orbits % part, days - times * turns)
  } else if part * days == turns * orbits {
    // Here `orbits` is `times * part`, so dividing both sides by `part` leaves this.
    prove days == times * turns
    prove orbits % times == 0 and days % times == 0
  }
}

// Returns none if the pair only goes round a shorter cycle several times.
pub fn Cycle.of(orbits: Count, days: Count) -> Cycle? {
  claim (result is not none) == in_lowest_terms(orbits, days)
  claim if result is some(cycle) { cycle.orbits == orbits and cycle.days == days }

  if orbits.gcd(days) == 1 { Cycle { orbits, days } } else { none }
}

pub fn Cycle.orbits_per_day(self) -> F64 { F64(@orbits) / F64(@days) }

pub Cycle is Shown {
  fn text(self) -> Text { "{@orbits}/{@days}" }
}

pub Cycle is FromText {
  misfit = "has to be orbits/days in lowest terms, such as 233/16"

  fn read(text: Str) -> Cycle? {
    (orbits, days) = text.cut('/')
    Cycle.of(try read_count(orbits), try read_count(try days))
  }
}

fn read_count(digits: Str) -> Count? { Count.of(try digits.parse_digits(10)) }

pub const max_satellites = 1000

// How many satellites are evenly spaced round one orbit.
pub type Satellites = Int where 1 <= it <= max_satellites

// The days between a fleet's passes over one track, if each satellite's cycle takes `days`. The
// satellites that share a track take turns on it, and this common factor is how many of them do.
pub fn revisit(days: Count, satellites: Satellites) -> Count {
  claim result <= days <= result * satellites

  days / days.gcd(satellites)
}

// The paces that an altitude range allows, in orbits per day.
pub data Paces { slowest: F64, fastest: F64 }

// Whether a fleet's tracks and its cycle's days can be counted. The longest cycle is one whose
// tracks all the satellites share. The functions below panic if they can't be.
pub fn Paces.is_countable(self, max_days: Count, satellites: Satellites) -> Bool {
  claim result
    == (is_count_sized(@slowest, max_days, satellites)
      and is_count_sized(@fastest, max_days, satellites))

  days = Count.of(max_days * satellites) else return false
  [@slowest, @fastest].all(pace => 0.0 <= pace * F64(days) <= F64(max_count))
}

// A request is only too large to count if it could have over 2^53 days in a cycle, or tracks.
pub spec fn is_count_sized(pace: F64, max_days: Count, satellites: Satellites) -> Bool {
  max_days * satellites <= 9007199254740992
    and 0.0 <= pace * F64(max_days * satellites) <= 9007199254740992.0
}

// The two ends of the range of whole orbits that fit in so many days.
fn Paces.fewest_orbits(self, days: Count) -> Count {
  claim every orbits: Count { (orbits >= result) == (F64(orbits) >= @slowest * F64(days)) }

  least = @slowest * F64(days)
  whole = whole_orbits(least)
  if F64(whole) < least { whole + 1 } else { max(whole, 1) }
}

fn Paces.most_orbits(self, days: Count) -> Int {
  claim 0 <= result <= max_count
  claim every orbits: Count { (orbits <= result) == (F64(orbits) <= @fastest * F64(days)) }

  whole_orbits(@fastest * F64(days))
}

fn whole_orbits(orbits: F64) -> Int { orbits.to_int(0, max_count) else panic("too many orbits") }

// Whether the fleet's revisit is short enough, and the cycle has as many orbits as some pace in the
// range would fly.
pub spec fn fits(paces: Paces, max_days: Count, satellites: Satellites, cycle: Cycle) -> Bool {
  revisit(cycle.days, satellites) <= max_days
    and paces.slowest * F64(cycle.days) <= F64(cycle.orbits) <= paces.fastest * F64(cycle.days)
}

// Lists the cycles whose revisit is at most `max_days` and whose pace is in the range, shortest
// first.
pub fn candidates(paces: Paces, max_days: Count, satellites: Satellites) -> List<Cycle> {
  claim result.all_distinct(cycle => cycle)
  claim every cycle in result { fits(paces, max_days, satellites, cycle) }
  claim every cycle: Cycle {
    if fits(paces, max_days, satellites, cycle) { result.has(cycle) }
  }

  var found = List<Cycle>()
  for days in 1..Count(max_days * satellites) + 1 {
    invariant every cycle in found {
      cycle.days < days and fits(paces, max_days, satellites, cycle)
    }

    invariant every cycle: Cycle {
      if cycle.days < days and fits(paces, max_days, satellites, cycle) { found.has(cycle) }
    }

    // The first test spares a lone satellite the cost of the second.
    if days <= max_days or revisit(days, satellites) <= max_days {
      found.append(lasting(days, paces.fewest_orbits(days), paces.most_orbits(days)))
    }
  }

  found
}

// Lists the cycles of exactly so many days, with `fewest` to `most` orbits.
fn lasting(days: Count, fewest: Count, most: Int) -> List<Cycle> {
  require most <= max_count
  claim result.all_distinct(cycle => cycle)
  claim every cycle in result { cycle.days == days and fewest <= cycle.orbits <= most }
  claim every cycle: Cycle {
    if cycle.days == days and fewest <= cycle.orbits <= most { result.has(cycle) }
  }

  var found = List<Cycle>()
  for orbits in fewest..most + 1 {
    if Cycle.of(orbits, days) is some(cycle) { found.push(cycle) }
  }

  found
}
