fn names(slowest: F64, fastest: F64, max_days: Count, satellites: Satellites = 1) -> Text {
  candidates(Paces { slowest, fastest }, max_days, satellites).map(cycle => "{cycle}").join(" ")
}

test "a pair that isn't in lowest terms is no cycle" {
  expect Cycle.of(233, 16) is not none
  expect Cycle.of(1, 1) is not none
  expect Cycle.of(30, 2) is none
}

test "both ends of the range count, and 28/2 isn't listed beside 14/1" {
  expect names(14.0, 15.0, 4) == "14/1 15/1 29/2 43/3 44/3 57/4 59/4"
}

test "a narrow range has only long cycles" {
  expect names(14.56, 14.57, 15) == ""
  expect names(14.56, 14.57, 16) == "233/16"
  expect names(14.5, 14.5, 16) == "29/2"
}

test "an orbit may take longer than a day" { expect names(0.0, 0.5, 4) == "1/2 1/3 1/4" }

type Eighths = Int where 0 <= it <= 40
type FewDays = Int where 1 <= it <= 12

test "each ratio in the range appears once, with its smallest numbers" (
  slowest: Eighths,
  fastest: Eighths,
  max_days: FewDays,
) {
  var ratios = List<(Int, Int)>()
  for days in 1..=max_days {
    for orbits in 1..=60 {
      is_seen =
        ratios.any(((other_orbits, other_days)) => other_orbits * days == orbits * other_days)
      if slowest * days <= 8 * orbits <= fastest * days and not is_seen {
        ratios.push((orbits, days))
      }
    }
  }

  expected = ratios.map(((orbits, days)) => "{orbits}/{days}").join(" ")
  expect names(F64(slowest) / 8.0, F64(fastest) / 8.0, max_days) == expected
}

test "a fleet's cycle may be longer than its revisit" {
  expect names(14.0, 15.0, 1, 2) == "14/1 15/1 29/2"
  expect names(14.0, 15.0, 2, 2) == "14/1 15/1 29/2 57/4 59/4"
  expect names(14.0, 15.0, 1, 6) == "14/1 15/1 29/2 43/3 44/3 85/6 89/6"
}

type Few = Int where 1 <= it <= 12

test "a fleet has just the cycles on which one of its satellites is back soon enough" (
  slowest: Eighths,
  fastest: Eighths,
  max_days: Few,
  satellites: Few,
) {
  var expected = List<Text>()
  for days in 1..=200 {
    for orbits in 1..=5 * days {
      if orbits.gcd(days) > 1 or not (slowest * days <= 8 * orbits <= fastest * days) { continue }

      // The first track is under the orbit again after each whole day. Is a satellite there?
      is_back =
        List.filled_by(max_days, day => day + 1).any(day => day * orbits * satellites % days == 0)
      if is_back { expected.push("{orbits}/{days}") }
    }
  }

  expect names(F64(slowest) / 8.0, F64(fastest) / 8.0, max_days, satellites) == expected.join(" ")
}

test "a fleet may have up to 2^53 tracks, and as many days in a cycle" {
  fast = Paces { slowest: 1.0, fastest: 16.0 }
  expect fast.is_countable(1 << 40, 512) and not fast.is_countable((1 << 40) + 1, 512)

  slow = Paces { slowest: 0.125, fastest: 0.25 }
  expect slow.is_countable(max_count / 3, 3) and not slow.is_countable(max_count / 3 + 1, 3)
  expect slow.is_countable(max_count, 1) and not slow.is_countable(max_count, 1000)
}
