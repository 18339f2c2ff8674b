// The answers that can be read on the screen, and then printed.
import printf
import ./catalog { Catalog }
import ./ranges { FrameSet, expands_to }
import ./sequence { has_nonempty_file, is_suspect }
import ./shots { Shot, Version, asked_of, has_frame, no_version }

part report_rules, proofs/reports

pub data Report {
  title: Text,
  // Every row has the same number of fields.
  rows: List<List<Text>>,
  // This is shown when there are no rows, but not printed.
  if_empty: Text = "There are no shots.",
  // This is shown above the rows, and printed to standard error.
  warning: Text? = none,
}

fn one_frame_warning(shots: [Frozen<Shot>]) -> Text? {
  count = shots.count(shot => shot.has_one_frame_only())
  if count == 0 { return none }
  "{count.with_noun("shot has", "shots have")} one frame only, and may need a range or a pattern."
}

// Tabs go between the fields, so a tab or a line break in a name is replaced.
pub fn Report.printed(self) -> Text {
  // Cutting it at line breaks and then at tabs gives back the rows.
  claim result.parts('\n').size == @rows.size + 1 and result.parts('\n')[@rows.size] == ""
  claim every at, row in @rows {
    result.parts('\n').get(at) is some(line) and is_line_of(line, row)
  }

  var text = ""
  for done, row in @rows {
    invariant text.parts('\n').size == done + 1 and text.parts('\n')[done] == ""

    line = printed_row(row)
    proof one_more_line(text, line)
    text.add(line + "\n")
  }

  text
}

fn printed_row(row: [Text]) -> Text {
  claim is_line_of(result, row) and not result.has('\n')

  var line = ""
  for done, field in row {
    invariant if done == 0 { line == "" } else { is_line_of(line, row[..done]) }

    shown = printf.replace_control_chars(field)
    if done > 0 { line.push('\t') }
    line.add(shown)
  }

  line
}

// `version` is a position in each shot's versions, so 0 is the newest.
pub fn to_render(shots: [Frozen<Shot>], version: Size, with_suspects: Bool) -> Report {
  // Every frame that needs rendering is in its layer's row.
  claim every shot in shots {
    shot.versions.get(version) is some(chosen)
      and asks_for_all(result.rows, shot, chosen, with_suspects)
  }

  // Whatever the sheet asks of a layer that isn't excused is a nonempty file, or is in a row.
  claim every shot in shots {
    shot.versions.get(version) is some(chosen) and accounts_for_sheet(result.rows, shot, chosen)
  }

  // Every row has just the frames that its layer needs.
  claim every row in result.rows {
    any shot in shots {
      shot.versions.get(version) is some(chosen) and is_render_row(row, shot, chosen, with_suspects)
    }
  }

  var rows = List<List<Text>>()
  for shot in shots {
    rows += rows_to_render(shot, shot.versions[version], with_suspects)
  }

  faults = if with_suspects { "missing, empty, small or old" } else { "missing or empty" }
  Report {
    title: "Frames to render again: {faults}",
    rows,
    if_empty: "There's nothing to render again.",
    warning: one_frame_warning(shots),
  }
}

fn rows_to_render(shot: Shot, version: Version, with_suspects: Bool) -> List<List<Text>> {
  claim asks_for_all(result, shot, version, with_suspects)
  claim every row in result { is_render_row(row, shot, version, with_suspects) }

  var rows = List<List<Text>>()
  for layer, need in shot.required.layers {
    frames = ranges_to_render(shot, version, layer, need.frames, with_suspects)
    if not frames.is_empty() { rows.push([shot.name, version.label, layer, frames]) }
  }

  rows
}

fn ranges_to_render(
  shot: Shot,
  version: Version,
  layer: Str,
  required: FrameSet,
  with_suspects: Bool,
) -> Text {
  // Rendering what's printed leaves no hole. Nor does it spend time on a frame that's there, unless
  // the suspects were asked for.
  claim every frame: Int {
    expands_to(result, frame) == needs_render(version, layer, required, with_suspects, frame)
  }

  if with_suspects and version.layers.get(layer) is some(found) {
    return shot.ranges(found.gaps_and_suspects(required))
  }

  shot.ranges(version.gaps(layer, required))
}

pub fn newest_complete(shots: [Frozen<Shot>]) -> Report {
  claim result.rows.size == shots.size
  claim every at, row in result.rows { shots.get(at) is some(shot) and is_newest_row(row, shot) }

  var rows = List<List<Text>>()
  for shot in shots {
    label = shot.newest_complete().map(at => shot.versions[at].label) else no_version
    rows.push([shot.name, label, shot.ranges(shot.required.frames)])
  }

  Report { title: "Newest complete version", rows, warning: one_frame_warning(shots) }
}

pub fn stretches(shots: [Frozen<Shot>]) -> Report {
  claim every row in result.rows {
    any shot in shots { is_stretch_row(row, shot) }
  }

  claim every shot in shots {
    every frame: Int {
      if shot.required.frames.has(frame) { names_frame(result.rows, shot, frame) }
    }
  }

  var rows = List<List<Text>>()
  for shot in shots { rows += stretch_rows(shot) }
  Report {
    title: "Newest version that can supply each stretch",
    rows,
    warning: one_frame_warning(shots),
  }
}

fn stretch_rows(shot: Shot) -> List<List<Text>> {
  claim every row in result { is_stretch_row(row, shot) }
  claim every frame: Int {
    if shot.required.frames.has(frame) { names_frame(result, shot, frame) }
  }

  var rows = List<List<Text>>()
  supply = shot.supply()
  for at, frames in supply.by_version {
    invariant every frame: Int {
      if shot.required.frames.has(frame) {
        shot.is_unsupplied_by(at, frame) or names_frame(rows, shot, frame)
      }
    }

    if not frames.is_empty() {
      rows.push([shot.name, shot.versions[at].label, shot.ranges(frames)])
    }
  }

  if not supply.unsupplied.is_empty() {
    rows.push([shot.name, no_version, shot.ranges(supply.unsupplied)])
  }

  rows
}

pub fn left_out(catalog: Catalog) -> Report {
  claim every entry in catalog.unreadable + catalog.skipped {
    any row in result.rows {
      row.size == 2 and row[0] == entry.path and row[1] == entry.reason
    }
  }

  var rows = List<List<Text>>()
  for entry in catalog.unreadable + catalog.skipped { rows.push([entry.path, entry.reason]) }
  Report { title: "Left out", rows, if_empty: "Every file is in a sequence." }
}
