import ./catalog
import ./samples

const twenty = Span { first: 1, last: 20 }

fn plain(runs: [Run]) -> Text { runs.map(run => run.text).join("") }

fn drawn(layers: List<Text>, width: Size) -> Text {
  folded = catalog.fold(samples.overnight(), _ => shots.Choices {})
  plain(faults(folded.shots[0].versions[0], layers, twenty, width))
}

test "each fault has a mark of its own" {
  expect drawn(["beauty"], 20) == "▇▇▇▇×××▇▇▇▇▇▇▇▇▇▇▇▇▇"
  expect drawn(["depth"], 20) == "▇▇▇▇▇▇▇▇▇0▇▇▇▇▂▇▇▒▇▇"
  expect drawn(["absent"], 3) == "×××"
}

test "a crowded cell shows its worst fault" { expect drawn(["beauty", "depth"], 2) == "×▂" }

test "a few frames are stretched across the strip" {
  expect plain(supply(FrameSet.of([2]), Span { first: 1, last: 3 }, 6)) == "  ━━  "
}

test "no frame falls between cells" (whole: Span, extra: u8) {
  width = Int(extra) + 1
  cells = List.filled_by(width, column => frames_at(whole, width, column))
  expect cells[0].first == whole.first and cells[width - 1].last == whole.last
  for at in 1..width { expect cells[at].first - cells[at - 1].last is 0 | 1 }
}

test "the ruler names the frames under its ticks" {
  expect ruler(twenty, 20) == "▏1   ▏6   ▏11   ▏17"
  expect ruler(Span { first: 7, last: 8 }, 20) == "▏7        ▏8"
}
