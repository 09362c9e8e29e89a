// What neighboring strips share along the equator, in km, as the analyst sees it in the table.

// Keeps the sign of a gap that's too thin to show.
pub fn figure(overlap: F64) -> Text {
  "{if overlap < 0.0 { "-" } else { "+" }}{overlap.abs().to_fixed(1)}"
}

// Reads the printed figure back, since `round_to` may take a near tie the other way.
pub fn shows_at_least(overlap: F64, least: F64) -> Bool {
  shown = figure(overlap).to_float() else panic("not an overlap")
  shown >= least
}
