import ./planets { earth }

test "a cycle with more days than orbits, on a planet that spins backward" {
  backward = Planet { ..earth, rotation_hours: -1.0 }
  expected = """
    Strip order for 3/7: 3 strips, numbered eastward along the equator

    The day on which each neighboring strip is photographed:
      Strip  1  2  3
        Day  1  3  5

    Every strip, in the order flown:
      Day 1: 1
      Day 3: 2
      Day 5: 3

    """
  expect strip_order(backward, Cycle.of(3, 7) else panic("it's a cycle")) == expected
}

fn numbers(text: Str) -> List<Int> { text.words().filter_map(word => word.to_int()) }

type Orbits = Int where 1 <= it <= 600
type Days = Int where 1 <= it <= 40

test "the printed order has each strip once, on the day that the pattern gives" (
  orbits: Orbits,
  days: Days,
) {
  cycle = Cycle.of(orbits, days) else return
  pattern = neighbors(cycle).lines().filter(line => line.contains("Day")).flat_map(numbers)
  expect pattern.size == min(orbits, days)

  headings = neighbors(cycle).lines().filter(line => line.contains("Strip")).flat_map(numbers)
  expect headings == List.filled_by(pattern.size, index => index + 1)

  var printed = List<Int>()
  for line in daily_passes(cycle).lines()[1..] {
    (day, some(listed)) = line.cut(':') else panic("no colon")
    for strip in numbers(listed) {
      expect numbers(day) == [pattern[(strip - 1) % days]]
      expect numbers(day) == [printed.size * days / orbits + 1]
      expect strip == printed.size * days % orbits + 1
      printed.push(strip)
    }
  }

  expect printed.sorted() == List.filled_by(orbits, index => index + 1)
}
