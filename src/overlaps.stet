// What neighboring strips share along the equator, in km, as the analyst sees it in the table.

// Keeps the sign of a gap that's too thin to show.
pub fn figure(overlap: F64) -> Text {
  "{if overlap < 0.0 { "-" } else { "+" }}{overlap.abs().to_fixed(1)}"
}

// Reads the printed figure back, since `round_to` may take a near tie the other way.
pub fn shows_at_least(overlap: F64, least: F64) -> Bool {
  claim if result { overlap >= needed_to_show(least) }

  shown = figure(overlap).to_float() else panic("not an overlap")

  // This can't happen, since `to_fixed` rounds to the nearest tenth, but the prover doesn't know
  // that. The claim above rests on this check, and so does the proof that `sizing` passes over no
  // fleet that would show the overlap.
  if shown >= least and not (overlap >= needed_to_show(least)) { panic("it was rounded too far") }
  shown >= least
}

// No smaller overlap is shown as this much. It's half a tenth under the first figure that's enough.
pub fn needed_to_show(least: F64) -> F64 {
  just_under((just_under(least * 10.0).ceil() - 0.5) / 10.0)
}

// Leaves room for rounding.
fn just_under(number: F64) -> F64 { min(number * (1.0 - 1e-14), number * (1.0 + 1e-14)) }
