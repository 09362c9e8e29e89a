test shows_at_least {
  14.46, 14.5     => true
  14.54, 14.51    => false
  14.44, 14.41    => false
  -104.84, -104.8 => true
  -104.86, -104.8 => false
  0.013, 0.0      => true
  0.013, 0.01     => false
  -0.013, 0.0     => true
  -0.013, 0.01    => false
  1e100, 1e100    => true
}

// The float 0.35 is a little under that, though ten times it rounds to 3.5. The float 0.25 is
// exact.
test "a tie goes the way that it's printed" {
  expect figure(0.35) == "+0.3" and not shows_at_least(0.35, 0.4)
  expect figure(-0.35) == "-0.3" and shows_at_least(-0.35, -0.3)
  expect figure(0.25) == "+0.3" and shows_at_least(0.25, 0.3)
  expect figure(-0.25) == "-0.3" and not shows_at_least(-0.25, -0.2)
}

type Tenths = Int where -1_000_000 <= it <= 1_000_000
type Meters = Int where -49 <= it <= 49

test "an overlap meets its nearest tenth of a km, and nothing more" (tenths: Tenths, off: Meters) {
  nearest = F64(tenths) / 10.0
  overlap = nearest + F64(off) / 1000.0
  expect shows_at_least(overlap, nearest)
  expect not shows_at_least(overlap, nearest.nextafter(F64.infinity()))
}

test "what's needed to show a figure is the least overlap that's rounded to it" (tenths: Tenths) {
  least = F64(tenths) / 10.0 - each(0.0, 0.001, 0.099)
  needed = needed_to_show(least)
  expect shows_at_least(needed + 1e-8, least) and not shows_at_least(needed - 1e-8, least)
}

test "no overlap is shown as enough if it's less than what's needed" (overlap: F64) {
  shown = figure(overlap).to_float() else return
  expect overlap >= needed_to_show(shown) and overlap >= needed_to_show(-F64.max_value())
}
