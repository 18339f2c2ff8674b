// The answers that can be read on the screen, and then printed.
import printf
import ./catalog { Catalog }
import ./ranges { Span, expands_to }
import ./sequence { has_nonempty_file }
import ./shots { Shot, Version, no_version }

// Every row has the same number of fields. `if_empty` is shown when there are none, but not
// printed.
pub data Report { title: Text, rows: List<List<Text>>, if_empty: Text = "There are no shots." }

// Tabs go between the fields, so a tab or a line break in a name is replaced.
pub fn Report.printed(self) -> Text {
  @rows.map(row => row.map(field => printf.replace_control_chars(field)).join("\t") + "\n").join("")
}

// `version` is a position in each shot's versions, so 0 is the newest.
pub fn to_render(shots: [Frozen<Shot>], version: Size, with_suspects: Bool) -> Report {
  faults = if with_suspects { "missing, empty, small or old" } else { "missing or empty" }
  Report {
    title: "Frames to render again: {faults}",
    rows: shots.flat_map(shot => rows_to_render(shot, shot.versions[version], with_suspects)),
    if_empty: "There's nothing to render again.",
  }
}

fn rows_to_render(shot: Shot, version: Version, with_suspects: Bool) -> List<List<Text>> {
  var rows = List<List<Text>>()
  for layer in shot.required.layers {
    frames = ranges_to_render(version, layer, shot.required.frames, with_suspects)
    if not frames.is_empty() { rows.push([shot.name, version.label, layer, frames]) }
  }

  rows
}

spec fn is_gap(version: Version, layer: Str, required: Span, frame: Int) -> Bool {
  required.first <= frame <= required.last
    and not (version.layers.get(layer) is some(found) and has_nonempty_file(found.files, frame))
}

fn ranges_to_render(version: Version, layer: Str, required: Span, with_suspects: Bool) -> Text {
  // Rendering what's printed leaves no hole.
  claim every frame: Int {
    if is_gap(version, layer, required, frame) { expands_to(result, frame) }
  }

  // Nor does it spend time on a frame that's there, unless the suspects were asked for.
  claim every frame: Int {
    if expands_to(result, frame) and not with_suspects { is_gap(version, layer, required, frame) }
  }

  if with_suspects and version.layers.get(layer) is some(found) {
    return found.gaps_and_suspects(required).text()
  }

  version.gaps(layer, required).text()
}

pub fn newest_complete(shots: [Frozen<Shot>]) -> Report {
  var rows = List<List<Text>>()
  for shot in shots {
    label = shot.newest_complete().map(at => shot.versions[at].label) else no_version
    rows.push([shot.name, label, shot.required.frames.text()])
  }

  Report { title: "Newest complete version", rows }
}

pub fn stretches(shots: [Frozen<Shot>]) -> Report {
  var rows = List<List<Text>>()
  for shot in shots {
    supply = shot.supply()
    for at, frames in supply.by_version {
      if not frames.is_empty() {
        rows.push([shot.name, shot.versions[at].label, frames.text()])
      }
    }

    if not supply.unsupplied.is_empty() {
      rows.push([shot.name, no_version, supply.unsupplied.text()])
    }
  }

  Report { title: "Newest version that can supply each stretch", rows }
}

pub fn left_out(catalog: Catalog) -> Report {
  var rows = List<List<Text>>()
  for entry in catalog.unreadable + catalog.skipped { rows.push([entry.path, entry.reason]) }
  Report { title: "Left out", rows, if_empty: "Every file is in a sequence." }
}
