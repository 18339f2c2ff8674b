// frames FOLDER
//
// Browses the rendered frames below FOLDER on the terminal.
import cli
import io
import screen_io { ScreenIo }
import system
import terminal
import extra/term_ui as ui
import ./app { App, Settings }
import ./patterns { Pattern }
import ./ranges { Span }
import ./scan
import ./view

// Only names, sizes and dates are looked at.
claim never uses files except [io.walk, io.stat]

// Folds the numbered images below FOLDER into shots, versions and layers, and shows their gaps.
data Options {
  folder: cli.File,
  range: Span?,       // the frames that every shot needs
  pattern: Pattern?,  // how the files are named, as in {shot}_{layer}_{version}.{frame}
}

Options is cli.Cli {
  folder as "FOLDER", range as "--range FIRST-LAST", pattern as "--pattern PATTERN"
}

// How long the program has to finish after a signal such as SIGTERM.
const time_to_stop = 5s

fn rescan(edit app: App, folder: Path) {
  listing = scan.list(folder) catch e {
    app.notice = "This is still the earlier scan, since the new one failed: {e}"
    return
  }

  app.load(listing)
  app.notice = "Scanned again: {app.catalog.frame_count.with_noun("file", "files")}."
}

// Takes over the terminal, runs the view until it ends, and then puts the terminal back. Standard
// output is kept for the report, so it can be a file or a pipe.
fn run_on_screen(edit app: App, folder: Path) -> ui.Ending {
  // With the mouse left to the terminal, ranges can be selected and copied from the screen.
  options = ui.Options { theme: view.theme, uses_mouse: false, uses_alt: false }
  (ending, received) = terminal.take_over_output(() => {
    terminal.full_screen(time_to_stop, screen => with ScreenIo = screen.io() {
      ui.run(edit app, options, (edit draft, edit provider) => with ui.View = edit provider {
        view.show(edit draft)
        if replace(edit draft.wants_scan, false) { rescan(edit draft, folder) }
      })
    })
  })

  // If a signal stopped the program, it exits by that signal once main has returned.
  if received is some(signal) { Signals.exit_with_signal(signal) }
  ending
}

fn finish(app: App) -> u8 {
  io.write_stdout(app.output) catch e { return io.report(1, "frames: the report was lost: {e}") }
  if app.output_warning is some(warning) { Log.line("frames: {system.unquoted_line(warning)}") }
  warning = app.catalog.warning() else return 0
  io.report(1, "frames: {system.unquoted_line(warning)}")
}

fn main() -> u8 {
  options = cli.read<Options>("frames") catch e { return cli.report(e) }
  folder = options.folder.path()
  listing = scan.list(folder) catch e { return io.report(1, "frames: {e}") }
  var app = App.new(listing, Settings { range: options.range, pattern: options.pattern })
  ending = run_on_screen(edit app, folder) catch e {
    return io.report(1, "frames: can't use the terminal: {e}")
  }

  match ending {
    :quit => finish(app)
    :interrupted => 130  // as a shell reports Ctrl-C
  }
}
