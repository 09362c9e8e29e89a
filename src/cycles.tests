fn names(slowest: F64, fastest: F64, max_days: Count) -> Text {
  candidates(Paces { slowest, fastest }, max_days).map(cycle => "{cycle}").join(" ")
}

test "a pair that isn't in lowest terms is no cycle" {
  expect Cycle.of(233, 16) is not none
  expect Cycle.of(1, 1) is not none
  expect Cycle.of(30, 2) is none
}

test "both ends of the range count, and 28/2 isn't listed beside 14/1" {
  expect names(14.0, 15.0, 4) == "14/1 15/1 29/2 43/3 44/3 57/4 59/4"
}

test "a narrow range has only long cycles" {
  expect names(14.56, 14.57, 15) == ""
  expect names(14.56, 14.57, 16) == "233/16"
  expect names(14.5, 14.5, 16) == "29/2"
}

test "an orbit may take longer than a day" { expect names(0.0, 0.5, 4) == "1/2 1/3 1/4" }

type Eighths = Int where 0 <= it <= 40
type FewDays = Int where 1 <= it <= 12

test "each ratio in the range appears once, with its smallest numbers" (
  slowest: Eighths,
  fastest: Eighths,
  max_days: FewDays,
) {
  var ratios = List<(Int, Int)>()
  for days in 1..=max_days {
    for orbits in 1..=60 {
      is_seen =
        ratios.any(((other_orbits, other_days)) => other_orbits * days == orbits * other_days)
      if slowest * days <= 8 * orbits <= fastest * days and not is_seen {
        ratios.push((orbits, days))
      }
    }
  }

  expected = ratios.map(((orbits, days)) => "{orbits}/{days}").join(" ")
  expect names(F64(slowest) / 8.0, F64(fastest) / 8.0, max_days) == expected
}
