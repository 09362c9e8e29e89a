// The tracks of satellites that are evenly spaced round one orbit.
//
// They cross the equator in turn, at even intervals. So N satellites on a cycle of R orbits in D
// days cross it where and when a single one would if it flew N times R orbits in those days. In
// lowest terms, that pair is the fleet's tracks and its revisit.
import ./cycles { Count, Cycle, Satellites, in_lowest_terms, max_count, max_satellites }

pub type Tracks = Int where 1 <= it <= max_satellites * max_count

pub type Fleet {
  pub readonly cycle: Cycle,  // each satellite's own
  pub readonly satellites: Satellites,
  pub readonly tracks: Tracks,  // the distinct ones
  pub readonly revisit: Count,  // the days in a round, which has one pass over each track
}
  claim @tracks * @cycle.days == @revisit * @satellites * @cycle.orbits
  claim in_lowest_terms(@tracks, @revisit)

pub fn Fleet.of(cycle: Cycle, satellites: Satellites) -> Fleet {
  claim result.cycle == cycle and result.satellites == satellites
  claim result.revisit == cycles.revisit(cycle.days, satellites)
  claim if satellites == 1 {
    result.tracks == cycle.orbits and result.revisit == cycle.days
  }

  sharing = cycle.days.gcd(satellites)
  spec groups = satellites / sharing
  spec revisit = cycle.days / sharing
  prove every factor in 2..=revisit {
    groups * cycle.orbits % factor != 0 or revisit % factor != 0
  } by {
    if revisit % factor == 0 {
      no_factor_left(cycle.days, satellites, sharing, revisit, groups, factor)
      no_factor_of_tracks(cycle.orbits, cycle.days, sharing, revisit, groups, factor)
    }
  }

  Fleet {
    cycle,
    satellites,
    tracks: satellites / sharing * cycle.orbits,
    revisit: cycles.revisit(cycle.days, satellites),
  }
}

// A factor of both quotients would make a larger common factor than the greatest.
proof fn no_factor_left(
  days: Count,
  satellites: Satellites,
  sharing: Int,
  revisit: Int,
  groups: Int,
  factor: Int,
) {
  require sharing == days.gcd(satellites), days == sharing * revisit, satellites == sharing * groups
  require factor >= 2, revisit % factor == 0
  claim groups % factor != 0

  if groups % factor == 0 {
    prove days % (sharing * factor) == 0 and satellites % (sharing * factor) == 0

    // Every common factor divides the greatest, which is too small for this one.
    prove sharing % (sharing * factor) == 0
  }
}

// A factor of the revisit has none in common with the orbits, so it would have to divide `groups`.
proof fn no_factor_of_tracks(
  orbits: Count,
  days: Count,
  sharing: Int,
  revisit: Int,
  groups: Int,
  factor: Int,
) {
  require in_lowest_terms(orbits, days), days == sharing * revisit, sharing >= 1, groups >= 1
  require factor >= 2, revisit % factor == 0, groups % factor != 0
  claim groups * orbits % factor != 0

  // This lemma holds of any pair in lowest terms, and not just a cycle's. `factor` and `orbits` are
  // one, since `factor` divides the days. So `factor` can't divide `groups % factor * orbits`. But
  // it would if it divided `groups * orbits`, and the last argument would be the quotient.
  cycles.no_early_return(
    factor,
    orbits,
    groups % factor,
    groups * orbits / factor - groups / factor * orbits,
  )
}

// No fleet of this size has more tracks, if its pace is at most this many orbits a day. Each
// crossing in the longest round could be on a new one. The margin is for rounding.
pub fn most_tracks(pace: F64, max_days: Count, satellites: Satellites) -> F64 {
  pace * (F64(max_days * satellites) * 1.000000001)
}

// The satellites make up groups that share their tracks, and each group flies the cycle's orbits.
// The three lemmas below take that through the rounding.
pub proof fn tracks_never_exceed_most(
  cycle: Cycle,
  satellites: Satellites,
  max_days: Count,
  pace: F64,
) {
  require cycles.revisit(cycle.days, satellites) <= max_days, cycle.orbits_per_day() <= pace
  claim F64(Fleet.of(cycle, satellites).tracks) <= most_tracks(pace, max_days, satellites)

  tracks = Fleet.of(cycle, satellites).tracks
  groups = satellites / cycle.days.gcd(satellites)
  prove groups * cycle.days == satellites * cycles.revisit(cycle.days, satellites)
  product_rounds(groups, cycle.days, max_days * satellites)
  quotient_rounds(
    F64(tracks),
    F64(groups),
    F64(cycle.orbits),
    F64(cycle.days),
    F64(max_days * satellites),
  )
  days = F64(max_days * satellites) * 1.000000001
  product_grows(cycle.orbits_per_day(), pace, days)
}

proof fn product_grows(less: F64, more: F64, factor: F64) {
  require less <= more, 1.0 <= factor <= 1e20
  claim less * factor <= more * factor
}

proof fn product_rounds(groups: Satellites, count: Count, total: Tracks) {
  claim 1.0 <= F64(total) <= 1e19
  claim if groups * count <= total { F64(groups) * F64(count) <= F64(total) * 1.00000000001 }
}

proof fn quotient_rounds(tracks: F64, groups: F64, orbits: F64, days: F64, most_days: F64) {
  require 1.0 <= tracks <= 1e19, 1.0 <= groups <= 1000.0, 1.0 <= most_days <= 1e19
  require 1.0 <= orbits <= 1e16, 1.0 <= days <= 1e16
  require tracks <= groups * orbits * 1.00000000001, groups * days <= most_days * 1.00000000001
  claim tracks <= orbits / days * (most_days * 1.000000001)
}

// How many places behind a strip's satellite is the one that flies it in the next round.
//
// Each pass is made by the satellite that's one place behind the last pass's, and a round has a
// pass for each track. So the strip's next satellite is `tracks` places behind. They're in a ring,
// so only the remainder counts. `strips.is_handed_on` proves it.
pub fn Fleet.handover(self) -> Int {
  claim 0 <= result < @satellites

  @tracks % @satellites
}
