// Squeezes or stretches a shot's frames into one row of cells.
import extra/tui { Run, Style }
import ./ranges { FrameSet, Span }
import ./requirements { Need }
import ./sequence { Fault }
import ./shots { Version }

table glyph(fault: Fault?) -> (Str, tui.Color) {
  none           => ("▇", :green)
  some(:missing) => ("×", :red)
  some(:empty)   => ("0", :magenta)
  some(:small)   => ("▂", :yellow)
  some(:stale)   => ("▒", :blue)
}

fn cell(fault: Fault?) -> Run {
  (text, color) = glyph(fault)
  Run { text, style: Style { color } }
}

fn blank_cell() -> Run { Run { text: " " } }

fn supplied_cell() -> Run { Run { text: "━", style: Style { color: :cyan } } }

// The frames that one column of a strip stands for.
fn frames_at(whole: Span, width: Size, column: Size) -> Span {
  require column < width

  first = Int(i128(whole.count()) * column / width)
  next = Int(i128(whole.count()) * (column + 1) / width)
  Span { first: whole.first + first, last: whole.first + max(first, next - 1) }
}

// A cell shows the worst fault of any of its needed frames, in any of `layers`, so one missing
// frame among thousands still shows.
pub fn faults(version: Version, layers: Map<Text, Need>, whole: Span, width: Size) -> List<Run> {
  by_fault = Fault.all.map(fault => layers.map((layer, need) => {
    frames = version.frames_with(fault, layer, need.frames)
    if need.is_hold and not frames.is_empty() { FrameSet.of_span(whole) } else { frames }
  }))

  List.filled_by(width, column => {
    span = frames_at(whole, width, column)
    if not layers.any((_, need) => need.is_hold or need.frames.overlaps(span)) {
      return blank_cell()
    }

    worst = by_fault.find_where(sets => sets.any(frames => frames.overlaps(span)))
    cell(worst.map(at => Fault.all[at]))
  })
}

pub fn supply(supplied: FrameSet, whole: Span, width: Size) -> List<Run> {
  List.filled_by(width, column => {
    if supplied.overlaps(frames_at(whole, width, column)) { supplied_cell() } else { blank_cell() }
  })
}

// Each tick stands on the first column of the frame that's written after it.
pub fn ruler(whole: Span, width: Size) -> Text {
  var line = "", used = 0
  for column in 0..width {
    frame = frames_at(whole, width, column).first
    label = "▏{frame}"
    has_room = (column == 0 or column >= used + 3) and column + label.char_count() <= width
    if has_room and (column == 0 or frames_at(whole, width, column - 1).last < frame) {
      line.add(" ".repeat(column - used) + label)
      used = column + label.char_count()
    }
  }

  line
}

pub fn legend() -> List<Run> {
  var runs: List<Run> = [cell(none), Run { text: " good  " }]
  for fault in Fault.all { runs += [cell(fault), Run { text: " {fault.word}  " }] }
  runs + [supplied_cell(), Run { text: " take from this version" }]
}
