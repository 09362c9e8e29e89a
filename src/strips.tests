import ./helpers { fleet_of }

test "seven orbits in three days" {
  expect passes(fleet_of(7, 3)).map(pass => pass.strip) == [0, 3, 6, 2, 5, 1, 4]
  expect passes(fleet_of(7, 3)).map(pass => pass.day) == [0, 0, 0, 1, 1, 2, 2]
  expect side_by_side(fleet_of(7, 3)).map(pass => pass.turn) == [0, 5, 3, 1, 6, 4, 2]
}

test "Landsat photographs the next strip to the west seven days later" {
  expect side_by_side(fleet_of(233, 16))[..6].map(pass => pass.day) == [0, 7, 14, 5, 12, 3]
}

test "a single orbit has a single strip" {
  expect passes(fleet_of(1, 4)) == [Pass { turn: 0, day: 0, strip: 0 }]
}

test "an orbit that takes longer than a day skips days" {
  expect passes(fleet_of(3, 7)).map(pass => (pass.day, pass.strip)) == [(0, 0), (2, 1), (4, 2)]
}

fn days_satellites_and_strips(flown: Fleet) -> List<(Int, Int, Int)> {
  passes(flown).map(pass => (pass.day, pass.satellite(flown), pass.strip))
}

test "satellites that share their tracks each fly some of them in a round" {
  expect days_satellites_and_strips(fleet_of(5, 6, 2))
    == [(0, 0, 0), (0, 1, 3), (1, 0, 1), (1, 1, 4), (2, 0, 2)]
}

test "a round may end before every satellite has had a pass" {
  expect days_satellites_and_strips(fleet_of(1, 3, 6)) == [(0, 0, 0), (0, 1, 1)]
}
