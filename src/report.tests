import ./cycles { Cycle }
import ./helpers { fleet_of }
import ./planets { earth }

test "a cycle with more days than orbits, on a planet that spins backward" {
  backward = Planet { ..earth, rotation_hours: -1.0 }
  expected = """
    Strip order for 3/7: 3 strips, numbered eastward along the equator

    The day on which each neighboring strip is photographed:
      Strip  1  2  3
        Day  1  3  5

    Every strip, in the order flown:
      Day 1: 1
      Day 3: 2
      Day 5: 3

    """
  expect strip_order(backward, fleet_of(3, 7, 1)) == expected
}

test "numbers are padded to the round's widest, even if that day or satellite has no pass" {
  expected = """
    Strip order for 1/60: 2 strips in 15 days, numbered westward along the equator

    The day on which each neighboring strip is photographed:
      Strip  1  2
        Day  1  8

    Each satellite's strips, in the order flown:
      Day  1, satellite 1: 1
      Day  8, satellite 2: 2

    Each new round hands every strip to the satellite that is 2 behind.

    """
  expect strip_order(earth, fleet_of(1, 60, 8)) == expected
  expect daily_passes(fleet_of(1, 100, 100)).lines()[1..] == ["  Day 1, satellite   1: 1"]
}

fn numbers(text: Str) -> List<Int> { text.words().filter_map(word => word.to_int()) }

type Orbits = Int where 1 <= it <= 600
type Days = Int where 1 <= it <= 40

test "the printed order has each strip once, on the day that the pattern gives" (
  orbits: Orbits,
  days: Days,
) {
  alone = Fleet.of(Cycle.of(orbits, days) else return, 1)
  pattern = neighbors(alone).lines().filter(line => line.contains("Day")).flat_map(numbers)
  expect pattern.size == min(orbits, days)

  headings = neighbors(alone).lines().filter(line => line.contains("Strip")).flat_map(numbers)
  expect headings == List.filled_by(pattern.size, index => index + 1)

  var printed = List<Int>()
  for line in daily_passes(alone).lines()[1..] {
    (day, some(listed)) = line.cut(':') else panic("no colon")
    for strip in numbers(listed) {
      expect numbers(day) == [pattern[(strip - 1) % days]]
      expect numbers(day) == [printed.size * days / orbits + 1]
      expect strip == printed.size * days % orbits + 1
      printed.push(strip)
    }
  }

  expect printed.sorted() == List.filled_by(orbits, index => index + 1)
}

type FewOrbits = Int where 1 <= it <= 40
type Several = Int where 2 <= it <= 30

// Time is in ticks, so that every crossing is on one. The time of day gives the place.
test "a fleet's printed order has each track once, under the satellite that's there that day" (
  orbits: FewOrbits,
  days: Days,
  satellites: Several,
) {
  fleet = Fleet.of(Cycle.of(orbits, days) else return, satellites)
  day_ticks = orbits * satellites
  var crossings = List<(Int, Int)>()
  for satellite in 0..satellites {
    for orbit in 0..=orbits {
      crossings.push(((orbit * satellites + satellite) * days, satellite))
    }
  }

  places = Set.of(crossings.map(((time, _)) => time % day_ticks)).keys().sorted()
  (round_ticks, heir) = crossings.filter(((time, _)) => time > 0 and time % day_ticks == 0).min()
    else panic("the first satellite is back after its cycle")

  // Each is a day, a satellite and a strip. Within a day, a higher strip is flown later.
  expected = crossings.filter(((time, _)) => time < round_ticks).map(((time, satellite)) => {
    strip = places.find(time % day_ticks) else panic("it's one of the places")
    (time / day_ticks + 1, satellite + 1, strip + 1)
  })

  text = strip_order(earth, fleet)
  pattern = neighbors(fleet).lines().filter(line => line.contains("Day")).flat_map(numbers)
  expect pattern.size == min(round_ticks / day_ticks, places.size)

  lines = text.lines().filter(line => line.contains(", satellite "))
  var printed = List<(Int, Int, Int)>()
  for line in lines {
    listed = numbers(line.replace(",", "").replace(":", ""))
    expect listed.size > 2
    for strip in listed[2..] {
      expect listed[0] == pattern[(strip - 1) % pattern.size]
      printed.push((listed[0], listed[1], strip))
    }
  }

  expect printed == expected.sorted()
  expect printed.map(pass => pass.2).sorted() == List.filled_by(places.size, index => index + 1)
  expect lines.size == Set.of(printed.map(pass => (pass.0, pass.1))).size
  expect text.contains(" in {round_ticks / day_ticks} day")
  expect text.contains("hands") == (heir > 0)
  expect heir == 0 or text.ends_with(" that is {heir} behind.\n")
}
