// The terms that the reports' claims are stated in.
part of reports

spec fn is_gap(version: Version, layer: Str, required: FrameSet, frame: Int) -> Bool {
  required.has(frame)
    and not (version.layers.get(layer) is some(found) and has_nonempty_file(found.files, frame))
}

spec fn needs_render(
  version: Version,
  layer: Str,
  required: FrameSet,
  with_suspects: Bool,
  frame: Int,
) -> Bool {
  opaque
  is_gap(version, layer, required, frame)
    or (with_suspects
      and required.has(frame)
      and version.layers.get(layer) is some(found)
      and is_suspect(found.files, frame))
}

spec fn is_about(row: [Text], shot: Shot, version: Version, layer: Str) -> Bool {
  row.size == 4 and row[0] == shot.name and row[1] == version.label and row[2] == layer
}

spec fn asks_for_all(
  rows: [List<Text>],
  shot: Shot,
  version: Version,
  with_suspects: Bool,
) -> Bool {
  every layer, need in shot.required.layers {
    every frame: Int {
      if needs_render(version, layer, need.frames, with_suspects, frame) {
        any row in rows {
          is_about(row, shot, version, layer) and expands_to(row[3], frame)
        }
      }
    }
  }
}

spec fn accounts_for_sheet(rows: [List<Text>], shot: Shot, version: Version) -> Bool {
  plan = shot.plan else return true
  every layer: Text {
    if asked_of(plan, shot.versions, layer) is some(need) and not shot.choices.excused.has(layer) {
      every frame: Int {
        if need.frames.has(frame) and not version.is_filled(layer, frame) {
          any row in rows {
            is_about(row, shot, version, layer) and expands_to(row[3], frame)
          }
        }
      }
    }
  }
}

spec fn is_render_row(row: [Text], shot: Shot, version: Version, with_suspects: Bool) -> Bool {
  any layer, need in shot.required.layers {
    is_about(row, shot, version, layer) and row[3].size > 0 and every frame: Int {
      expands_to(row[3], frame) == needs_render(version, layer, need.frames, with_suspects, frame)
    }
  }
}

spec fn is_newest_row(row: [Text], shot: Shot) -> Bool {
  row.size == 3
    and row[0] == shot.name
    and shot.is_newest_complete(row[1])
    and every frame: Int { expands_to(row[2], frame) == shot.required.frames.has(frame) }
}

// The frame is required, and `label` is that of the newest version that has it, or else "none".
spec fn is_supplier(shot: Shot, label: [u8], frame: Int) -> Bool {
  opaque
  (label == "none" and shot.is_unsupplied_by(shot.versions.size, frame))
    or any at, version in shot.versions {
      version.label == label
        and has_frame(version, shot.required, frame)
        and shot.is_unsupplied_by(at, frame)
    }
}

spec fn is_stretch_row(row: [Text], shot: Shot) -> Bool {
  row.size == 3 and row[0] == shot.name and every frame: Int {
    if expands_to(row[2], frame) { is_supplier(shot, row[1], frame) }
  }
}

spec fn names_frame(rows: [List<Text>], shot: Shot, frame: Int) -> Bool {
  any row in rows {
    row.size == 3 and row[0] == shot.name and expands_to(row[2], frame)
  }
}

// A field is only changed if it has a character that's unsafe to print.
spec fn is_line_of(line: [u8], row: [Text]) -> Bool {
  fields = line.parts('\t')
  fields.size == max(row.size, 1)
    and every at, field in row { fields[at] == field or is_unsafe(field) }
}

spec fn is_unsafe(field: Str) -> Bool {
  opaque
  field.chars.remaining().any(char => char.is_unsafe_to_print())
}
