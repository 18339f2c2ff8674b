// Types into the real view, with no terminal. Tests of any module use these to see what the user
// would.
import extra/term_ui as ui
import extra/tui
import ./app { App, Settings }
import ./ranges { Span }
import ./scan { Listing }
import ./sheet
import ./view

pub const down = "\x1b[B"
pub const right = "\x1b[C"
pub const left = "\x1b[D"
pub const escape = "\x1b"

pub fn with_sheet(listing: Listing, text: Str, range: Span? = none) -> App {
  App.new(listing, Settings { range }, sheet.parse(text))
}

pub fn render(edit session: ui.Session, edit app: App) -> tui.Frame {
  session.render((edit provider) => with ui.View = edit provider { view.show(edit app) })
}

// Returns the screen after each group of keys has been typed, with its runs of spaces closed up.
pub fn type_into(edit app: App, groups: [Str]) -> Text {
  var session = ui.Session.new((80, 24), theme: view.theme)
  for keys in groups {
    session.send_keys(keys)
    _ = render(edit session, edit app)
  }

  render(edit session, edit app)
    .text()
    .lines()
    .map(line => line.words().list().join(" "))
    .join("\n")
}

// These type into a copy, so one App serves for several questions.
pub fn screen_of(take app: App, groups: [Str] = []) -> Text { type_into(edit app, groups) }

pub fn printed_by(take app: App, groups: [Str]) -> Text {
  _ = type_into(edit app, groups)
  app.output
}

pub fn listed_by(take app: App, groups: [Str]) -> List<Text> {
  _ = type_into(edit app, groups)
  List.filled_by(app.shown.size, row => app.shot_at(row).name)
}
