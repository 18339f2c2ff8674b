import ./catalog
import ./numbering
import ./samples
import ./suspects

const twenty = Span { first: 1, last: 20 }

fn plain(runs: [Run]) -> Text { runs.map(run => run.text).join("") }

fn drawn(layers: List<Text>, width: Size, need: Need = Need.of_span(twenty)) -> Text {
  folded = catalog.fold(samples.overnight())
  plain(faults(folded.shots[0].versions[0], Map.of(layers, layer => (layer, need)), twenty, width))
}

test "each fault has a mark of its own" {
  expect drawn(["beauty"], 20) == "▇▇▇▇×××▇▇▇▇▇▇▇▇▇▇▇▇▇"
  expect drawn(["depth"], 20) == "▇▇▇▇▇▇▇▇▇0▇▇▇▇▂▇▇▒▇▇"
  expect drawn(["absent"], 3) == "×××"
}

test "a crowded cell shows its worst fault" { expect drawn(["beauty", "depth"], 2) == "×▂" }

test "a cell with no needed frame is blank, and only needed frames mark a crowded one" {
  need = Need { frames: Frozen.of(FrameSet.of([1, 3, 5, 11, 18])) }
  expect drawn(["beauty", "depth"], 20, need) == "▇ ▇ ×     ▇      ▒  "
  expect drawn(["depth"], 2, need) == "▇▒"
}

test "a hold's state fills its strip" {
  (frame, strip) = each((1, "▇▇▇"), (99, "×××"), (10, "000"), (15, "▂▂▂"), (18, "▒▒▒"))
  hold = Need { frames: Frozen.of(FrameSet.of([frame])), is_hold: true }
  expect drawn(["depth"], 3, hold) == strip
}

type Mark = absent | empty | tiny | early | whole
type Marks = List<(Mark, Mark)> where 1 <= it.size <= 40

fn layer_of(marks: [Mark]) -> sequence.Sequence {
  // The files after the strip's end make the tiny and early ones stand out.
  all = marks + List.filled(marks.size + 1, Mark.whole)
  var files = List<suspects.FrameFile>()
  for frame, mark in all {
    if mark is :absent { continue }
    size = if mark is :empty { 0 } else if mark is :tiny { 1 } else { 1000 }
    modified = Moment.epoch() + if mark is :early { 0s } else { 24h }
    files.push(suspects.FrameFile { frame, size, modified })
  }

  sequence.Sequence.new("#.exr", files)
}

test "every cell shows the worst of its frames in any layer" (marks: Marks, extra: u8) {
  layers: Map<Text, sequence.Sequence> = Map.of_pairs([
    ("a", layer_of(marks.map(pair => pair.0))),
    ("b", layer_of(marks.map(pair => pair.1))),
  ])
  version = Version { number: numbering.VersionNumber {}, label: "", layers }
  (whole, width) = (Span { first: 0, last: marks.size - 1 }, Int(extra) % 50 + 1)
  needs = Map.of(layers.keys(), layer => (layer, Need.of_span(whole)))
  for column, run in faults(version, needs, whole, width) {
    span = frames_at(whole, width, column)
    worst = marks[span.first..span.last + 1].map(((a, b)) => min(Int(a), Int(b))).min()
    expect run.text == ["×", "0", "▂", "▒", "▇"][worst else panic("a cell has a frame")]
  }
}

test "a few frames are stretched across the strip" {
  expect plain(supply(FrameSet.of([2]), Span { first: 1, last: 3 }, 6)) == "  ━━  "
}

test "no frame falls between cells" (whole: Span, extra: u8) {
  width = Int(extra) + 1
  cells = List.filled_by(width, column => frames_at(whole, width, column))
  expect cells[0].first == whole.first and cells[width - 1].last == whole.last
  for at in 1..width { expect cells[at].first - cells[at - 1].last is 0 | 1 }
}

test "the ruler names the frames under its ticks" {
  expect ruler(twenty, 20) == "▏1   ▏6   ▏11   ▏17"
  expect ruler(Span { first: 7, last: 8 }, 20) == "▏7        ▏8"
}
