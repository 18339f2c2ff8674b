// The screen for one shot: a strip for each layer of each version, and the numbers behind one.
part of view

// The heading cuts a sheet's frames short here, so that they can't push the rows off the screen.
const heading_frames_width = 80

fn shot_detail(edit app: App, shot: Shot) {
  shot_heading(shot)
  supply = shot.supply()
  ui.with_size((columns, _) => {
    name_width = columns / 5

    // The last column is kept for a scrollbar, so that the strips always line up with the ruler.
    strip_width = max(columns - name_width - verdict_width - 3, 0)
    ui.row(gap: 1, () => {
      ui.label("", width: :fixed(name_width + 1 + verdict_width))
      ui.label(strips.ruler(shot.required.extent, strip_width), style: muted)
    })

    app.row = ui.list("rows", row_count(shot), app.row, takes_focus: false, at => {
      row = row_at(shot, at)
      version = shot.versions[row.version]
      ui.row(gap: 1, () => if row.layer is some(layer) {
        row_name("  {layer}", at == app.row, name_width)
        layer_cells(shot, version, layer, strip_width)
      } else {
        row_name(version.label, at == app.row, name_width, heading)
        version_cells(version, supply.by_version[row.version], shot.required, strip_width)
      })
    })
  })

  ui.separator()
  row = row_at(shot, app.row)
  ui.column(height: :fixed(1 + Fault.all.size), () => if row.layer is some(layer) {
    layer_numbers(shot, shot.versions[row.version], layer)
  } else {
    version_numbers(shot, row.version, supply)
  })

  ui.styled_text(strips.legend(), wraps: false)

  if app.typed_range is some(typed) { return range_prompt(edit app, typed) }
  if ui.is_pressed(:escape, help: "back") or ui.is_pressed(:left) { app.close() }
  if ui.is_pressed(:char('f'), help: "frames") { app.ask_for_range() }
  if ui.is_pressed(:char('x'), help: "excuse") { app.toggle_layer() }
}

fn range_prompt(edit app: App, take typed: Text) {
  ui.row(() => {
    ui.label("Required frames: ")
    is_entered = ui.text_input("range", edit typed, placeholder: "FIRST-LAST, or blank to guess")
    app.typed_range = typed
    if is_entered { app.enter_range(typed) }
  })

  if ui.is_pressed(:escape, help: "cancel") { app.typed_range = none }
}

fn shot_heading(shot: Shot) {
  source = if shot.plan is not none {
    "from the sheet"
  } else if shot.is_guessed() {
    "guessed from the files"
  } else {
    "as given"
  }

  frames = unicode.truncate(shot.ranges(shot.required.frames), heading_frames_width)
  ui.label(shot.name, style: heading)
  ui.styled_text([
    Run { text: "Newest complete version: " },
    newest_complete(shot),
    Run { text: "   Frames {frames}" },
    Run { text: ", {source}", style: muted },
  ])

  if shot.has_one_frame_only() {
    ui.text(
      "This shot has one frame only. Press f to give a range, or use --pattern.",
      style: doubtful,
    )
  }
}

fn version_cells(version: Version, supplied: FrameSet, required: Requirement, width: Size) {
  ui.styled_text([verdict(version, required)], wraps: false, width: :fixed(verdict_width))
  ui.styled_text(strips.supply(supplied, required.extent, width), wraps: false)
}

fn layer_cells(shot: Shot, version: Version, layer: Text, width: Size) {
  if shot.frames_of(layer) is none { return ui.label(off_sheet, style: muted) }
  need = shot.required.layers.get(layer) else return ui.label("excused", style: muted)
  alone = Requirement.of(Map.of_pairs([(layer, need)]))
  ui.styled_text([verdict(version, alone)], wraps: false, width: :fixed(verdict_width))
  ui.styled_text(strips.faults(version, alone.layers, shot.required.extent, width), wraps: false)
}

fn version_numbers(shot: Shot, at: Size, supply: Supply) {
  ui.label("{shot.versions[at].label} supplies {ranges_or_nothing(shot, supply.by_version[at])}")
  if not supply.unsupplied.is_empty() {
    ui.label("No version can supply {shot.ranges(supply.unsupplied)}", style: bad)
  }
}

fn ranges_or_nothing(shot: Shot, frames: FrameSet) -> Text {
  if frames.is_empty() { "nothing" } else { shot.ranges(frames) }
}

fn layer_numbers(shot: Shot, version: Version, layer: Str) {
  ui.label(version.layers.get(layer)?.path else "This version has no file of this layer.")
  required = shot.frames_of(layer) else return
  for fault in Fault.all {
    frames = version.frames_with(fault, layer, required)
    if not frames.is_empty() {
      ui.label("{frames.count().with_commas()} {fault.word}: {shot.ranges(frames)}")
    }
  }
}
