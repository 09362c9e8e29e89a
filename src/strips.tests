fn cycle(orbits: cycles.Count, days: cycles.Count) -> Cycle {
  Cycle.of(orbits, days) else panic("not in lowest terms")
}

test "seven orbits in three days" {
  expect passes(cycle(7, 3)).map(pass => pass.strip) == [0, 3, 6, 2, 5, 1, 4]
  expect passes(cycle(7, 3)).map(pass => pass.day) == [0, 0, 0, 1, 1, 2, 2]
  expect side_by_side(cycle(7, 3)).map(pass => pass.orbit) == [0, 5, 3, 1, 6, 4, 2]
}

test "Landsat photographs the next strip to the west seven days later" {
  expect side_by_side(cycle(233, 16))[..6].map(pass => pass.day) == [0, 7, 14, 5, 12, 3]
}

test "a single orbit has a single strip" {
  expect passes(cycle(1, 4)) == [Pass { orbit: 0, day: 0, strip: 0 }]
}

test "an orbit that takes longer than a day skips days" {
  expect passes(cycle(3, 7)).map(pass => (pass.day, pass.strip)) == [(0, 0), (2, 1), (4, 2)]
}
