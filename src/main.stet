// frames FOLDER
//
// Browses the rendered frames below FOLDER on the terminal.
import cli
import io
import screen_io { ScreenIo }
import system
import terminal
import extra/term_ui as ui
import ./app { App, Settings }
import ./naming
import ./patterns { Pattern }
import ./ranges { Span }
import ./scan
import ./sheet { Sheet }
import ./view

// Only the sheet is opened, and never under an image's name. Of the rest, only names, sizes and
// dates are looked at.
claim never uses files except [io.walk, io.stat, io.read_text]
claim never uses io.read_text except [sheet.read]
claim before io.read_text(file, _) { not naming.is_image(file.display()) }

// Folds the numbered images below FOLDER into shots, versions and layers, and shows their gaps.
data Options {
  folder: cli.File,
  range: Span?,       // the frames that every shot needs, unless it's on the sheet
  pattern: Pattern?,  // how the files are named, as in {shot}_{layer}_{version}.{frame}
  sheet: cli.File?,   // a CSV with the columns shot and frames, and optionally layer and version
}

Options is cli.Cli {
  folder as "FOLDER",
  range as "--range FIRST-LAST",
  pattern as "--pattern PATTERN",
  sheet as "--sheet FILE"
}

// How long the program has to finish after a signal such as SIGTERM.
const time_to_stop = 5s

fn read_sheet(file: Path?) -> Sheet? { sheet.read(try file) }

// If only one of the sheet and the folder can be read, that one is still used.
fn rescan(edit app: App, folder: Path, sheet_file: Path?) {
  var failures = List<Text>()
  written = read_sheet(sheet_file) catch e {
    failures.push("This is still the earlier sheet, since the new one failed: {e.message()}")
    none
  }

  listing = (some(scan.list(folder))) catch e {
    failures.push("This is still the earlier scan, since the new one failed: {e}")
    none
  }

  app.load(listing, written)
  app.notice = if failures.is_empty() {
    "Scanned again: {app.catalog.frame_count.with_noun("file", "files")}."
  } else {
    failures.join("\n")
  }
}

// Takes over the terminal, runs the view until it ends, and then puts the terminal back. Standard
// output is kept for the report, so it can be a file or a pipe.
fn run_on_screen(edit app: App, folder: Path, sheet_file: Path?) -> ui.Ending {
  // With the mouse left to the terminal, ranges can be selected and copied from the screen.
  options = ui.Options { theme: view.theme, uses_mouse: false, uses_alt: false }
  (ending, received) = terminal.take_over_output(() => {
    terminal.full_screen(time_to_stop, screen => with ScreenIo = screen.io() {
      ui.run(edit app, options, (edit draft, edit provider) => with ui.View = edit provider {
        view.show(edit draft)
        if replace(edit draft.wants_scan, false) { rescan(edit draft, folder, sheet_file) }
      })
    })
  })

  // If a signal stopped the program, it exits by that signal once main has returned.
  if received is some(signal) { Signals.exit_with_signal(signal) }
  ending
}

fn finish(app: App) -> u8 {
  io.write_stdout(app.output) catch e { return io.report(1, "frames: the report was lost: {e}") }
  if app.output_warning is some(warning) { Log.line("frames: {system.unquoted_line(warning)}") }
  warning = app.catalog.warning() else return 0
  io.report(1, "frames: {system.unquoted_line(warning)}")
}

fn main() -> u8 {
  options = cli.read<Options>("frames") catch e { return cli.report(e) }
  (folder, sheet_file) = (options.folder.path(), options.sheet?.path())
  written = read_sheet(sheet_file) catch e {
    return io.report(1, "frames: can't use the sheet: {system.unquoted_line(e.message())}")
  }

  listing = scan.list(folder) catch e { return io.report(1, "frames: {e}") }
  var app = App.new(listing, Settings { range: options.range, pattern: options.pattern }, written)
  ending = run_on_screen(edit app, folder, sheet_file) catch e {
    return io.report(1, "frames: can't use the terminal: {e}")
  }

  match ending {
    :quit => finish(app)
    :interrupted => 130  // as a shell reports Ctrl-C
  }
}
