// What the screen shows, and what each key does.
import unicode
import extra/term_ui as ui
import extra/tui { Run, Style }
import ./app { App, Filter, row_at, row_count }
import ./ranges { FrameSet }
import ./reports { Report }
import ./requirements { Requirement }
import ./sequence { Fault }
import ./shots { Shot, Supply, Version, has_every_frame }
import ./strips

part shot_list, shot_detail, report_page

// Reversing a whole row would turn its strip inside out, so only the row's name is reversed.
pub const theme = ui.Theme {
  selection: Style { bold: true },
  inactive_selection: Style { bold: true },
}

const heading = Style { bold: true }
const muted = Style { dim: true }
const good = Style { color: :green }
const doubtful = Style { color: :yellow }
const bad = Style { color: :red }

const off_sheet = "not on sheet"

// This runs again after every key, so the state only changes inside a handler.
pub fn show(edit app: App) {
  ui.intercept_keys(_ => {
    app.notice.clear()
    false
  })

  ui.column(height: :fill, padding: (1, 0), () => {
    shown = copy app.report
    if shown is some(report) { report_page(edit app, report) } else { browser(edit app) }
    if not app.notice.is_empty() { ui.text(app.notice, style: doubtful) }
    if app.catalog.warning() is some(warning) { ui.label("{warning} Press o.", style: bad) }
  })

  if ui.is_pressed(:char('q'), help: "quit") { ui.quit() }
  ui.row(padding: (1, 0), () => ui.key_help())
}

fn browser(edit app: App) {
  if app.open_shot() is some(shot) { shot_detail(edit app, shot) } else { shot_list(edit app) }
  if app.is_typing() { return }
  report_keys(edit app)

  // The scan is left to main. A `hand_over` would lose the keys that were typed after this one.
  if ui.is_pressed(:char('r')) { app.wants_scan = true }
}

fn row_name(name: Str, is_selected: Bool, width: Size, style: Style = Style {}) {
  ui.label(name, style: Style { ..style, reverse: is_selected }, width: :fixed(width))
}

fn verdict(version: Version, required: Requirement) -> Run {
  claim result.text.ends_with(" to render") == not has_every_frame(version, required)

  gaps = version.gap_count(required)
  if gaps > 0 {
    return Run { text: "{gaps.with_commas()} to render", style: bad }
  }

  suspects = version.suspect_count(required)
  if suspects > 0 {
    return Run { text: "{suspects.with_commas()} suspect", style: doubtful }
  }

  Run { text: "complete", style: good }
}

fn newest_complete(shot: Shot) -> Run {
  claim shot.is_newest_complete(result.text)

  at = shot.newest_complete() else return Run { text: shots.no_version, style: bad }
  Run { text: shot.versions[at].label, style: if at == 0 { good } else { doubtful } }
}
