// Takes a printed table apart.

// The words in one orbit's row, as they're printed.
pub data Row {
  rank: Text,
  cycle: Text,
  revisit_and_tracks: List<Text>,  // empty for a lone satellite
  altitude: Text,
  tilt: Text,
  swath: Text,
  spacing: Text,
  overlap: Text,
  percent: Text,
  label: Text,
  pixel: Text,
}

pub fn table_rows(output: Str) -> List<Row> {
  output.lines().filter(line => line.contains("% ")).map(read_row)
}

fn read_row(line: Str) -> Row {
  words = line.words().map(word => "{word}")
  [rank, cycle, .., altitude, tilt, swath, spacing, overlap, percent, label, pixel] =
    words else panic("not a row")
  revisit_and_tracks = copy words[2..words.size - 8]
  Row {
    rank,
    cycle,
    revisit_and_tracks,
    altitude,
    tilt,
    swath,
    spacing,
    overlap,
    percent,
    label,
    pixel,
  }
}

// It's a whole number, so that comparing two takes no rounding.
pub fn Row.overlap_tenths(self) -> Int {
  @overlap.replace(".", "").to_int() else panic("not a figure")
}

pub fn number(word: Str) -> F64 { word.trim_suffix("%").to_float() else panic("not a number") }
