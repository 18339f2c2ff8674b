// The screen that shows a report before it's printed, and the keys that ask for one.
part of view

const key_list = Report {
  title: "Keys",
  rows: [
    ["↑ ↓", "move. So do Page Up and Page Down or Home and End"],
    ["Enter →", "open the shot"],
    ["Esc ←", "close the shot. In the list Esc clears the filter"],
    ["/", "filter by the names of shots and their versions and layers"],
    ["!", "show only the shots whose newest version has problems"],
    ["", ""],
    ["p", "ranges to render again: missing and empty frames"],
    ["P", "the same with small and old frames too"],
    ["n", "the newest complete version"],
    ["s", "which version can supply each stretch"],
    ["", "These cover the open shot or all that are listed."],
    ["", ""],
    ["f", "set the frames that the open shot needs"],
    ["x", "excuse the selected layer or require it again"],
    ["o", "list the files that were left out"],
    ["r", "scan the folder again"],
    ["q", "quit"],
  ],
}

fn report_keys(edit app: App) {
  if ui.is_pressed(:char('p'), help: "re-render") {
    app.show(reports.to_render(app.shots_in_view(), app.version_in_view(), with_suspects: false))
  }

  if ui.is_pressed(:char('P')) {
    app.show(reports.to_render(app.shots_in_view(), app.version_in_view(), with_suspects: true))
  }

  if ui.is_pressed(:char('n'), help: "newest") {
    app.show(reports.newest_complete(app.shots_in_view()))
  }

  if ui.is_pressed(:char('s')) { app.show(reports.stretches(app.shots_in_view())) }
  if ui.is_pressed(:char('o')) { app.show(reports.left_out(app.catalog)) }
  if ui.is_pressed(:char('?'), help: "keys") { app.show(key_list) }
}

fn report_page(edit app: App, report: Report) {
  ui.label(report.title, style: heading)
  if report.warning is some(warning) { ui.text(warning, style: doubtful) }
  ui.separator()
  if report.rows.is_empty() { ui.text(report.if_empty) }

  // The last field holds the ranges, which wrap in the room that the others leave.
  ui.with_size((columns, _) => {
    widths = leading_widths(report, columns)
    ui.scroll_list("report", report.rows.size, at => {
      row = report.rows[at]
      ui.row(gap: 2, () => {
        for field, width in widths {
          ui.label(unicode.truncate_start(row[field], width), width: :fixed(width))
        }

        ui.text(row[widths.size].replace(",", ", "), width: :fill)
      })
    })
  })

  if ui.is_pressed(:enter, help: "print this and quit") {
    app.output = report.printed()
    app.output_warning = report.warning
    ui.quit()
  }

  if ui.is_pressed(:escape, help: "back") { app.report = none }
}

fn leading_widths(report: Report, columns: Size) -> List<Size> {
  first = report.rows.first() else return []
  limit = columns / first.size
  var widths = List.filled(first.size - 1, Size(0))
  for row in report.rows {
    for field, edit width in widths { width = min(max(width, row[field].size), limit) }
  }

  widths
}
