// The first screen: a row for each shot, about its newest version.
part of view

const min_width = 8
const verdict_width = 15

fn shot_list(edit app: App) {
  totals(app)
  if not app.is_typing_filter and (ui.is_pressed(:enter, help: "open") or ui.is_pressed(:right)) {
    app.open()
  }

  filter_line(edit app)
  ui.with_size((columns, _) => {
    longest_name = app.catalog.shots.map(shot => shot.name.size).max() else 0
    name_width = min(max(longest_name, min_width), columns / 3)

    // Only the oldest version can have the long label "unversioned".
    longest_label =
      app.catalog.shots.filter_map(shot => shot.versions.last()?.label.size).max() else 0
    label_width = max(longest_label, min_width)

    // There's room for 1001-1100, or with a sheet, for 1001-1100x2 or 1001-1003,1008.
    range_width = if app.sheet is none { 10 } else { 14 }
    ui.row(gap: 1, style: muted, () => {
      ui.label("Shot", width: :fixed(name_width))
      ui.label("Frames", width: :fixed(range_width))
      ui.label("Complete", width: :fixed(label_width))
      ui.label("Newest version")
    })

    if app.shown.is_empty() {
      ui.text(
        if app.catalog.shots.is_empty() {
          "There are no numbered images here."
        } else {
          "No shot passes the filter."
        }
      )
    }

    app.selected = ui.list("shots", app.shown.size, app.selected, takes_focus: false, row => {
      shot_row(app, row, name_width, range_width, label_width)
    })
  })
}

fn totals(app: App) {
  frames = app.catalog.frame_count.with_noun("file", "files")
  sequences = app.catalog.sequence_count.with_noun("sequence", "sequences")
  left_out = app.catalog.skipped.size + app.catalog.unreadable.size
  all = app.catalog.shots.size.with_noun("shot", "shots")
  shown = if app.filter == Filter {} { all } else { "{app.shown.size.with_commas()} of {all}" }
  ui.styled_text(
    runs: [
      Run { text: shown, style: heading },
      Run { text: if app.filter.only_troubled { " with problems" } else { "" }, style: doubtful },
      Run { text: "   {frames} in {sequences}, {left_out.with_commas()} left out", style: muted },
    ],
    wraps: false,
  )
}

fn filter_line(edit app: App) {
  var filter = copy app.filter
  if app.is_typing_filter {
    ui.row(() => {
      ui.label("Filter: ")
      if ui.text_input("filter", edit filter.words, placeholder: "shot, version or layer") {
        app.is_typing_filter = false
      }
    })

    if ui.is_pressed(:escape, help: "clear") { (filter.words, app.is_typing_filter) = ("", false) }
  } else {
    ui.label(if filter.words.is_empty() { "" } else { "Filter: {filter.words}" })
    if ui.is_pressed(:char('/'), help: "filter") { app.is_typing_filter = true }
    if ui.is_pressed(:char('!'), help: "problems") {
      filter.only_troubled = not filter.only_troubled
    }

    if ui.is_pressed(:escape) { filter = Filter {} }
  }

  if filter != app.filter { app.set_filter(filter) }
}

fn shot_row(app: App, row: Size, name_width: Size, range_width: Size, label_width: Size) {
  shot = app.shot_at(row)
  newest = shot.versions[0]
  ui.row(gap: 1, () => {
    // Shots in one folder differ at the ends of their names.
    row_name(unicode.truncate_start(shot.name, name_width), row == app.selected, name_width)
    ui.label(shot.ranges(shot.required.frames), width: :fixed(range_width))
    ui.styled_text([newest_complete(shot)], wraps: false, width: :fixed(label_width))
    ui.label(newest.label, width: :fixed(label_width))
    ui.styled_text(
      [newest_verdict(shot, has_sheet: app.sheet is not none)],
      wraps: false,
      width: :fixed(verdict_width),
    )
    ui.canvas(height: :fixed(1), (edit frame) => {
      frame.put_row(
        0,
        0,
        strips.faults(newest, shot.required.layers, shot.required.extent, frame.columns),
      )
    })
  })
}

fn newest_verdict(shot: Shot, has_sheet: Bool) -> Run {
  claim if result.text == "complete" {
    has_every_frame(shot.versions[0], shot.required)
      and (shot.plan is not none or not has_sheet)
      and (shot.plan is not none
        or shot.choices.range is not none
        or shot.required.extent.first < shot.required.extent.last)
  }

  claim (result.text == "not started") == (shot.versions[0].layers.size == 0)
  claim (result.text.ends_with(" to render") or result.text == "not started")
    == not has_every_frame(shot.versions[0], shot.required)

  if shot.versions[0].layers.is_empty() { return Run { text: "not started", style: bad } }
  usual = verdict(shot.versions[0], shot.required)
  if usual.text != "complete" { return usual }
  if shot.has_one_frame_only() { return Run { text: "one frame only", style: doubtful } }
  if has_sheet and shot.plan is none { Run { text: off_sheet, style: doubtful } } else { usual }
}
