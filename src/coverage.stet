// The share of the equator that evenly spaced strips cover, and how it's labeled.

pub const whole = 1_000_000_000

// In billionths, rounded down, so that only strips that meet have all of them.
pub type Coverage = Int where 0 <= it <= whole

// The coverage by strips that stretch `half_width` along the equator on each side of their tracks,
// which are `spacing` apart.
pub fn of(half_width: F64, spacing: F64) -> Coverage {
  claim (result == whole) == (half_width + half_width >= spacing)
  claim is_share(result, half_width + half_width, spacing)

  // Any place that's out of reach of the tracks on both sides of it rules out the label.
  claim every place: F64 {
    if place > half_width and place + half_width < spacing { label(result) != "full" }
  }

  width = half_width + half_width
  if width >= spacing { return whole }
  share = (width / spacing * F64(whole)).floor().to_int(0, whole) else panic("not a width")

  // The division may round a sliver of a gap away.
  min(share, whole - 1)
}

// Where there's a gap, coverage is the share of the spacing that a strip takes in, to a billionth.
pub spec fn is_share(coverage: Coverage, width: F64, spacing: F64) -> Bool {
  not (0.0 <= width < spacing) or (F64(coverage) - width / spacing * 1e9).abs() <= 1.001
}

pub fn label(coverage: Coverage) -> Str {
  claim (result == "full") == (coverage == whole)

  if coverage == whole { "full" } else { "gaps" }
}

// Rounds down, so that a gap never shows as 100.0%.
pub fn percent(coverage: Coverage) -> Text {
  tenths = coverage / (whole / 1000)
  "{tenths / 10}.{tenths % 10}%"
}

test "strips that just meet are full, and overlap adds nothing" {
  expect of(each(86.0, 500.0), 172.0) == whole
  expect label(whole) == "full"
  expect percent(whole) == "100.0%"
}

test "the thinnest gap is still a gap" {
  coverage = of(86.0.nextafter(0.0), 172.0)
  expect label(coverage) == "gaps"
  expect percent(coverage) == "99.9%"
}

expect percent(of(21.5, 172.0)) == "25.0%"
expect percent(of(0.0, 172.0)) == "0.0%"
