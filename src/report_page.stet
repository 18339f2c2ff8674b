// The screen that shows a report before it's printed, and the keys that ask for one.
part of view

fn report_keys(edit app: App) {
  if ui.is_pressed(:char('p'), help: "re-render") {
    app.show(reports.to_render(app.shots_in_view(), app.version_in_view(), with_suspects: false))
  }

  if ui.is_pressed(:char('P')) {
    app.show(reports.to_render(app.shots_in_view(), app.version_in_view(), with_suspects: true))
  }

  if ui.is_pressed(:char('n'), help: "newest") {
    app.show(reports.newest_complete(app.shots_in_view()))
  }

  if ui.is_pressed(:char('s')) { app.show(reports.stretches(app.shots_in_view())) }
  if ui.is_pressed(:char('o')) { app.show(reports.left_out(app.catalog)) }
}

fn report_page(edit app: App, report: Report) {
  ui.label(report.title, style: heading)
  ui.separator()
  if report.rows.is_empty() { ui.text(report.if_empty) }

  // The last field holds the ranges, which wrap in the room that the others leave.
  ui.with_size((columns, _) => {
    widths = leading_widths(report, columns)
    ui.scroll_list("report", report.rows.size, at => {
      row = report.rows[at]
      ui.row(gap: 2, () => {
        for field, width in widths {
          ui.label(unicode.truncate_start(row[field], width), width: :fixed(width))
        }

        ui.text(row[widths.size].replace(",", ", "), width: :fill)
      })
    })
  })

  if ui.is_pressed(:enter, help: "print this and quit") {
    app.output = report.printed()
    ui.quit()
  }

  if ui.is_pressed(:escape, help: "back") { app.report = none }
}

fn leading_widths(report: Report, columns: Size) -> List<Size> {
  first = report.rows.first() else return []
  limit = columns / first.size
  var widths = List.filled(first.size - 1, Size(0))
  for row in report.rows {
    for field, edit width in widths { width = min(max(width, row[field].size), limit) }
  }

  widths
}
