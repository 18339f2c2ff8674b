// These tests run the real main on a fake terminal. Time is simulated, so waiting takes no time.
import file_details
import io
import sockets { FakeSignals }
import system { FakeDisk, FakeEnv, FakeLog, FakeStdin, FakeStdout }
import tasks
import unix { FakeTerminal }
import extra/tui
import ./samples
import ./sessions { down, left, right }

// v001 is whole. In v002, frame 2 is missing and frame 3 is empty.
fn disk_with_renders() -> FakeDisk {
  var disk = FakeDisk.new()
  for frame in 1..=4 {
    disk.write_file("renders/intro_v001.000{frame}.exr", "pixels")
  }

  for frame in [1, 4] {
    disk.write_file("renders/intro_v002.000{frame}.exr", "pixels")
  }

  disk.write_file("renders/intro_v002.0003.exr", "")
  disk
}

with Env = FakeEnv { vars: Map(), arguments: ["renders"] },
  Fs, Disk, FileInfo, FileControl = disk_with_renders(),
  Log = FakeLog.new(),
  Signals = FakeSignals.new(),
  Stdin = FakeStdin { input: [], stays_open: true },
  Stdout, Console = FakeStdout.new(),
  Terminal = FakeTerminal.new()

// What the terminal showed just before the program left its screen.
fn last_screen() -> Text {
  var pane = tui.Pane.new(80, 24, 0)
  output = Stdout.out
  _ = pane.push(output.cut_bytes("\x1b[?1049l").0)
  pane.frame(0).text()
}

// What was printed after that.
fn printed() -> Text { Stdout.out.cut_bytes("\x1b[?1049l").1?.utf8_lossy() else "" }

test "q quits, and the terminal is put back" {
  // If the q were lost, the program would rightly keep running.
  run_as_written()
  Stdin.after(2s, "q")
  expect main() == 0 and Terminal.mode is :normal
  expect last_screen().contains("7 files")
}

test "Ctrl-C isn't a success" {
  run_as_written()
  Stdin.after(1s, "\x03")
  expect main() == 130
}

test "the terminal is put back after SIGTERM" {
  run_as_written()  // If the signal were lost, the program would rightly keep running.
  Signals.after(1s, :term)
  _ = main()
  expect Terminal.mode is :normal and Signals.exit_signal == :term
}

test "it says so if there's no terminal" {
  Terminal.attached = false
  expect main() == 1 and Log.lines.any(line => line.contains("can't use the terminal"))
}

test "it says so if the folder isn't there" {
  Env.arguments = ["nowhere"]
  expect main() == 1 and Log.lines.any(line => line.contains("no such file or folder"))
}

test "a report is printed after the screen has closed" {
  run_as_written()
  Stdin.after(1s, "p\r")
  expect main() == 0 and Stdout.out.ends_with("intro\tv002\tmain\t2-3\n")
}

test "a report that's only looked at isn't printed" {
  run_as_written()
  Stdin.after(1s, "pq")
  expect main() == 0 and not Stdout.out.contains("intro\t")
}

test "a folder that can't be read is warned of, on the screen and after it" {
  run_as_written()
  Fs.write_file("renders/locked/intro_depth_v001.0001.exr", "pixels")
  file_details.chmod("renders/locked", 0)
  Stdin.after(1s, "n\r")
  expect main() == 1 and last_screen().contains("1 path couldn't be read")
  expect Log.lines.any(line => line.contains("1 path couldn't be read"))
}

test "--range reveals frames that every version lacks" {
  run_as_written()
  Env.arguments = ["renders", "--range=-1-6"]
  Stdin.after(1s, "p\r")
  expect main() == 0 and Stdout.out.ends_with("intro\tv002\tmain\t-1-0,2-3,5-6\n")
}

test "a backward range is refused" {
  Env.arguments = ["renders", "--range", "6-1"]
  expect main() == 2 and Log.lines.any(line => line.contains("such as 1001-1100"))
}

test "r sees the frames that were rendered meanwhile" {
  run_as_written()
  Stdin.after(2s, "r")
  Stdin.after(3s, "n\r")
  tasks.all(
    () => { expect main() == 0 },
    () => {
      _ = tasks.sleep(1s)
      for frame in [2, 3] { Fs.write_file("renders/intro_v002.000{frame}.exr", "pixels") }
    },
  )
  expect Stdout.out.ends_with("intro\tv002\t1-4\n")
}

test "--pattern replaces the guess, and leaves out what doesn't match" {
  run_as_written()
  for name in ["0001.7", "0002.7", "0002.8"] { Fs.write_file("renders/end.{name}.exr", "pixels") }
  Env.arguments = ["renders", "--pattern", `{shot}.{frame}.{version}`]
  Stdin.after(1s, "n\r")
  expect main() == 0 and Stdout.out.ends_with("end\tv7\t1-2\n") and not Stdout.out.contains("intro")
}

test "keys that are typed straight after r aren't lost" {
  run_as_written()
  Stdin.after(1s, "rn\r")
  expect main() == 0 and Stdout.out.ends_with("intro\tv001\t1-4\n")
}

fn browse(renders: scan.Listing) {
  for render in renders.files { Fs.write_file("night/{render.path}", "pixels") }
  Env.arguments = ["night"]
}

test "o prints each file that was left out, and why" {
  run_as_written()
  browse(samples.sequences(["intro_v1.#.exr", ".DS_Store", "notes.txt", "poster.png"]))
  has_pattern = each(false, true)
  if has_pattern {
    Env.arguments = ["night", "--pattern", `{shot}_v{version}.{frame}`]
  }

  reason = if has_pattern { "doesn't match the pattern" } else { "no frame number" }
  Stdin.after(1s, "o\r")
  expect main() == 0
    and printed() == ".DS_Store\thidden\nnotes.txt\tnot an image\nposter.png\t{reason}\n"
}

test "the arrows open and close a shot, which stays open through r" {
  run_as_written()
  browse(samples.sequences(["intro_v1.#.exr"], without_1004: ["outro_v1.#.exr"]))
  Stdin.after(500ms, down + right + "x")
  Stdin.after(2s, "r")
  Stdin.after(4s, left)
  Stdin.after(6s, "p\r")
  notices: List<Str> = ["Select a layer first.", "Scanned again: 19 files.", "2 shots"]
  run_with_changes(3, at => {
    expect last_screen().contains(notices[at])
    expect last_screen().contains("v1 supplies 1001-1003,1005-1010") == (at < 2)
  })

  expect printed() == "outro\tv1\tmain\t1004\n"
}

test "shots of one frame are counted on a report's page and on standard error" {
  run_as_written()
  browse(samples.single_frames())
  Stdin.after(1s, "n")
  Stdin.after(2s, "\r")
  expect main() == 0
  expect Stdout.out.ends_with("sh010\tv1\t1001-1010\nsh050\tv1\t2\nsh060\tv1\t1001\n")
  expect last_screen().contains("2 shots have one frame only")
  expect Log.lines.size == 1 and Log.lines[0].contains("2 shots have one frame only")
}

test "a report doesn't warn of shots that it doesn't cover" {
  run_as_written()
  browse(samples.single_frames())
  Stdin.after(1s, "/sh010\rn")
  Stdin.after(2s, "\r")
  expect main() == 0 and Stdout.out.ends_with("sh010\tv1\t1001-1010\n")
  expect not last_screen().contains("one frame only") and Log.lines.is_empty()
}

test "a warning that's only looked at isn't printed" {
  run_as_written()
  browse(samples.single_frames())
  Stdin.after(1s, "nq")
  expect main() == 0 and Log.lines.is_empty()
}

test "--range ends the warning, even if it's of one frame" {
  run_as_written()
  Fs.write_file("still/sh060_v1.1001.exr", "pixels")
  Env.arguments = ["still", "--range", "1001-1001"]
  Stdin.after(1s, "n\r")
  expect main() == 0 and Stdout.out.ends_with("sh060\tv1\t1001\n") and Log.lines.is_empty()
}

fn use_sheet(text: Str, file: Str = "sheet.csv", renders: scan.Listing = samples.short_night()) {
  browse(renders)
  Fs.write_file(file, text)
  Env.arguments = ["night", "--sheet", file]
}

test "--sheet reveals what died or never started, and no file is changed" {
  run_as_written()
  use_sheet(samples.short_night_sheet)
  before = copy Fs.files
  Stdin.after(1s, "p\r")
  expect main() == 0 and Log.lines.is_empty() and Fs.files == before
  expect Stdout.out.ends_with("sh010\tv1\tmain\t1006-1010\nsh030\t-\tmain\t1001-1004\n")
}

test "a bad row is refused before any screen" {
  row = each(
    "sh010,beauty,11-20,",
    "sh010,depth,1-10,v3",
    ",depth,1-10,",
    "sh020,,,",
    "sh020,,1-10x0,",
    "sh020,,hold 1-2,",
    "sh020,,1-200001x2,",
    "sh020,,1-10,final",
  )
  use_sheet("shot,layer,frames,version\nsh010,beauty,1-10,v2\n{row}\n")
  expect main() == 1 and Stdout.out.is_empty() and Log.lines[0].contains("row 3: ")
}

test "a sheet that's missing, a folder or not text is refused" {
  Fs.files["latin.csv"] = concat(["shot,frames\ncaf", [0xe9], ",1"])
  Env.arguments = ["renders", "--sheet", each("nowhere.csv", "renders", "latin.csv")]
  expect main() == 1 and Stdout.out.is_empty() and Log.lines[0].contains("can't be read")
}

test "a good sheet with an image's name is refused" {
  use_sheet(samples.short_night_sheet, "sh010_v1.1001.EXR")
  expect main() == 1 and Stdout.out.is_empty() and Log.lines[0].contains("image's extension")
}

// Runs main, and calls `change` after 1 s with 0, after 3 s with 1, and so on.
fn run_with_changes<E>(count: Size, change: fn(Size) fails E) {
  tasks.all(
    () => { expect main() == 0 },
    () => for at in 0..count {
      _ = tasks.sleep(if at == 0 { 1s } else { 2s })
      change(at)
    },
  )
}

test "r rereads the sheet, and keeps the earlier one if that fails" {
  run_as_written()
  use_sheet(samples.short_night_sheet)
  Stdin.after(2s, "r")
  Stdin.after(4s, "r")
  Stdin.after(6s, "n\r")
  run_with_changes(3, at => {
    screen = last_screen().words().list().join(" ")
    expect screen.contains("sh010 1001-1005 v1 v1 complete") == (at > 0)
    expect screen.contains("row 2: the frames run backward") == (at == 2)
    frames = if at == 0 { "1001-1005" } else { "1005-1001" }
    Fs.write_file("sheet.csv", samples.short_night_sheet.replace("1001-1010", frames))
  })

  expect Stdout.out.contains("sh010\tv1\t1001-1005\n")
}

test "a bad sheet doesn't stop r from scanning" {
  run_as_written()
  use_sheet("shot,frames\nsh010,1001-1007\nsh020,1003-1008")
  Stdin.after(2s, "rp\r")
  run_with_changes(1, _ => {
    Fs.write_file("sheet.csv", "")
    Fs.write_file("night/sh010_v1.1006.exr", "pixels")
  })

  expect Stdout.out.ends_with("sh010\tv1\tmain\t1007\n")
}

test "a failed scan doesn't stop r from rereading the sheet" {
  run_as_written()
  use_sheet("shot,frames\nsh010,1001-1007\nsh020,1003-1008")
  Stdin.after(2s, "r")
  Stdin.after(3s, "p\r")
  run_with_changes(1, _ => {
    Fs.write_file("sheet.csv", "shot,frames\nsh010,1001-1008\nsh020,1003-1008")
    file_details.chmod("night", 0)
  })

  expect Stdout.out.contains("still the earlier scan")
  expect Stdout.out.ends_with("sh010\tv1\tmain\t1006-1008\n")
}

test "if both fail at r, the screen says so of each, and the earlier answer is printed" {
  run_as_written()
  renders = samples.sequences(without_1004: ["intro_v1.#.exr"])
  use_sheet("shot,frames\nintro,1001-1012", renders: renders)
  Stdin.after(2s, "r")
  Stdin.after(4s, "p\r")
  run_with_changes(2, at => if at == 0 {
    io.remove("sheet.csv")
    io.rename("night", "moved")
  } else {
    expect last_screen().contains("This is still the earlier sheet")
    expect last_screen().contains("This is still the earlier scan")
  })

  expect printed() == "intro\tv1\tmain\t1004,1011-1012\n"
}

test "a row finds a held layer, whose one frame is then no cause for a warning" {
  run_as_written()
  renders = samples.sequences(["intro_v1.#.exr", "intro-sky_v1.0001.exr", "intro-sky_v2.0001.exr"])
  use_sheet("shot,layer,frames\nintro,,1001-1010\nintro,sky,hold 1\n", renders: renders)
  (keys, wanted) = each(("p\r", "intro\tv2\tmain\t1001-1010\n"), ("n\r", "intro\tv1\t1001-1010\n"))
  Stdin.after(1s, keys)
  expect main() == 0 and Log.lines.is_empty()
  expect Stdout.out.ends_with(wanted)
    and Stdout.out.count(byte => byte == '\t') == wanted.count("\t")
}

test "r gives a layer back when its row is deleted, and finds it again when that's restored" {
  run_as_written()
  use_sheet(samples.named_logo_sheet, renders: samples.named_logo())
  Stdin.after(2s, "rn")
  Stdin.after(3500ms, "\x1b")
  Stdin.after(4s, "rn\r")
  run_with_changes(2, at => {
    screen = last_screen().words().list().join(" ")
    expect screen.contains("intro v2 1001-1010 intro_logo v1 1001-1010") == (at == 1)
    deleted = if at == 0 { "intro,logo,1001-1010\n" } else { "" }
    Fs.write_file("sheet.csv", samples.named_logo_sheet.trim_suffix(deleted))
  })

  expect Stdout.out.ends_with("intro\tv1\t1001-1010\n") and not Stdout.out.contains("intro_logo\t")
}
