// Compares the whole way from names and keys to the screen and the printed reports with a model
// that looks at one file at a time. Shots, versions and frames share their numbers, so that a
// mix-up shows.
import extra/term_ui as ui
import ./view

type Number = Int where 9 <= it <= 10
type FrameNumber = Int where 8 <= it <= 12
type Pass = fog | trees
type Condition = good | empty | tiny | early
type Layout = flat | lone_v | nested | patterned
type RangeEnd = Int where 7 <= it <= 13
data Range { first: RangeEnd, last: RangeEnd } where first <= last

data Rendered {
  shot: Number,
  version: Number,
  layer: Pass,
  frame: FrameNumber,
  condition: Condition,
}

// A part that's none stands for them all.
data Removal { version: Number?, layer: Pass?, frame: FrameNumber? }

type Step =
  | write(Rendered)
  | remove(Number, Removal)
  | keep_only(Number, FrameNumber)
  | set_range(Number, Range?)
  | toggle(Number, Pass)

type Steps = List<Step> where it.size <= 8

data Model { files: List<Rendered>, ranges: Map<Int, Range>, excused: Set<(Int, Pass)> }

const numbers: List<Number> = [9, 10]

fn Model.whole(range: Range?) -> Model {
  var model = Model { files: [], ranges: Map(), excused: Set() }
  for shot in numbers {
    if range is some(given) { model.ranges[shot] = given }
    for version in numbers {
      for layer in Pass.all {
        for frame in 8..=12 {
          model.write(Rendered { shot, version, layer, frame, condition: :good })
        }
      }
    }
  }

  model
}

fn Model.write(edit self, file: Rendered) {
  @files.retain(other => Rendered { ..other, condition: file.condition } != file)
  @files.push(file)
}

fn Model.versions(self, shot: Int) -> List<Number> {
  numbers.filter(n => @files.any(file => file.shot == shot and file.version == n)).reversed()
}

fn Model.layers(self, shot: Int) -> List<Pass> {
  Pass.all.filter(layer => @files.any(file => file.shot == shot and file.layer == layer))
}

fn Model.required_layers(self, shot: Int) -> List<Pass> {
  @layers(shot).filter(layer => not @excused.has((shot, layer)))
}

fn Model.required_frames(self, shot: Int) -> List<Int> {
  seen = @files.filter(file => file.shot == shot and not @excused.has((shot, file.layer)))
  List.filled_by(20, n => Int(n)).filter(n => {
    if @ranges.get(shot) is some(given) { return given.first <= n <= given.last }
    seen.any(file => file.frame <= n) and seen.any(file => file.frame >= n)
  })
}

fn Model.has_one_frame(self, shot: Int) -> Bool {
  not @ranges.has(shot) and @required_frames(shot).size == 1
}

fn Model.nonempty(self, shot: Int, version: Int, layer: Pass) -> List<Rendered> {
  @files
    .filter(file => file.shot == shot and file.version == version and file.layer == layer)
    .filter(file => file.condition is not :empty)
    .sorted_by(file => file.frame)
}

fn Model.has(self, shot: Int, version: Int, frame: Int) -> Bool {
  @required_layers(shot)
    .all(layer => @nonempty(shot, version, layer).any(file => file.frame == frame))
}

fn needs_render(files: [Rendered], frame: Int, with_suspects: Bool) -> Bool {
  at = files.find_where(file => file.frame == frame) else return true

  // Among five files, two late ones are a render, and so are two late neighbors.
  with_suspects and match files[at].condition {
    :tiny => files.count(file => file.condition is not :tiny) * 2 >= files.size
    :early => files.count(file => file.condition is not :early) >= 2
    else => false
  }
}

fn compact(frames: [Int]) -> Text {
  firsts = frames.filter(frame => not frames.has(frame - 1))
  lasts = frames.filter(frame => not frames.has(frame + 1))
  List
    .filled_by(firsts.size, at => {
      if firsts[at] == lasts[at] { "{firsts[at]}" } else { "{firsts[at]}-{lasts[at]}" }
    })
    .join(",")
}

fn line(shot: Int, fields: Str, frames: [Int]) -> Text {
  if frames.is_empty() { "" } else { "sh{shot}\t{fields}\t{compact(frames)}\n" }
}

fn label(version: Number?, layout: Layout) -> Text {
  number = version else return "none"
  if layout is :lone_v { "v_{number.zero_pad(4)}" } else { "v{number}" }
}

fn Model.report(self, key: Str, shot: Int, version: Number, layout: Layout) -> Text {
  (frames, versions) = (@required_frames(shot), @versions(shot))
  if key == "n" {
    complete = versions.first_where(n => frames.all(frame => @has(shot, n, frame)))
    return line(shot, label(complete, layout), frames)
  }

  if key == "s" {
    return (versions.map(n => some(n)) + [none])
      .map(supplier => {
        supplied =
          frames.filter(frame => versions.first_where(n => @has(shot, n, frame)) == supplier)
        line(shot, label(supplier, layout), supplied)
      })
      .join("")
  }

  @required_layers(shot)
    .map(layer => {
      files = @nonempty(shot, version, layer)
      again = frames.filter(frame => needs_render(files, frame, with_suspects: key == "P"))
      line(shot, "{label(version, layout)}\t{layer.name}", again)
    })
    .join("")
}

fn Model.listing(self, layout: Layout) -> Listing {
  Listing {
    files: @files.map(file => {
      (shot, version, layer) = ("sh{file.shot}", label(file.version, layout), file.layer.name)
      scan.File {
        path: match layout {
          :flat => "{shot}_{layer}_{version}_{file.frame}.png"
          :lone_v => "{shot}_{layer}_{file.frame.zero_pad(4)}_{version}.png"
          :nested => "{shot}/{version}/{layer}/{file.frame.zero_pad(4)}.png"
          :patterned => "{layer}/{shot}.{file.frame}.{file.version}.png"
        },
        size: match file.condition {
          :empty => 0
          :tiny => 1
          else => 1000
        },
        modified: Moment.epoch() + if file.condition is :early { 0s } else { 24h },
      }
    }),
  }
}

const down = "\x1b[B"
const escape = "\x1b"

// Returns the screen, with its runs of spaces closed up.
fn type_into(edit app: App, groups: [Text]) -> Text {
  var session = ui.Session.new((80, 24)), screen = ""
  for keys in groups {
    session.send_keys(keys)
    screen =
      session.render((edit provider) => with ui.View = edit provider { view.show(edit app) }).text()
  }

  screen.words().list().join(" ")
}

fn keys_to_open(shot: Int, row: Size) -> List<Text> {
  ["/sh{shot}\r\r"] + List.filled(row, "{down}")
}

fn printed_by(take app: App, key: Str) -> Text {
  _ = type_into(edit app, ["{key}\r"])
  app.output
}

fn take_step(edit app: App, edit model: Model, step: Step, layout: Layout) {
  match step {
    :write(file) => model.write(file)
    :remove(shot, Removal { version, layer, frame }) => model.files.retain(file => {
      file.shot != shot
        or file.version != (version else file.version)
        or file.layer != (layer else file.layer)
        or file.frame != (frame else file.frame)
    })
    :keep_only(shot, frame) => model.files.retain(file => file.shot != shot or file.frame == frame)
    :set_range(shot, range) => {
      typed = range.map(given => "{given.first}-{given.last}") else ""
      _ = type_into(edit app, keys_to_open(shot, 0) + ["f{typed}\r", escape, escape])
      if range is some(given) {
        model.ranges[shot] = given
      } else {
        _ = model.ranges.swap_remove(shot)
      }
    }
    :toggle(shot, layer) => {
      row = model.layers(shot).find(layer) else return
      _ = type_into(edit app, keys_to_open(shot, row + 1) + ["x", escape, escape])
      if model.excused.has((shot, layer)) {
        model.excused.swap_remove((shot, layer))
      } else if model.required_layers(shot).size > 1 {
        model.excused.add((shot, layer))
      }
    }
  }

  if step is :write(_) | :remove(_, _) | :keep_only(_, _) { app.load(model.listing(layout)) }
}

// A shot that's gone loses its choices, and one with only excused layers left requires them again.
fn Model.forget_lost_choices(edit self, usual: Range?) {
  for shot in numbers {
    if @required_layers(shot).is_empty() { @excused.retain(((other, _)) => other != shot) }
    if not @layers(shot).is_empty() { continue }
    if usual is some(given) { @ranges[shot] = given } else { _ = @ranges.swap_remove(shot) }
  }
}

test "the program agrees with a plain model" (
  damaged: List<Rendered>,
  steps: Steps,
  layout: Layout,
  range: Range?,
) {
  set_time_limit(120s)
  compare_with_model(damaged, steps, layout, range)
}

test "a shot that's down to one frame agrees with the model" {
  set_time_limit(120s)
  last = Rendered { shot: 9, version: 10, layer: :fog, frame: 8, condition: each(:good, :empty) }
  one_frame = Range { first: 8, last: 8 }
  extra = Rendered { ..last, layer: :trees, frame: 9 }
  endings: List<List<Step>> = [
    [],
    [:keep_only(10, 12)],
    [:set_range(9, one_frame)],
    [:set_range(9, none)],
    [:write(extra)],
    [:write(extra), :toggle(9, :trees)],
  ]

  steps = [Step.keep_only(9, 8)] + endings[each(0..endings.size)]
  compare_with_model([last], steps, :flat, each(none, some(one_frame)))
}

fn compare_with_model(damaged: [Rendered], steps: [Step], layout: Layout, range: Range?) {
  var model = Model.whole(range)
  for file in damaged { model.write(file) }
  var app = App.new(model.listing(layout), Settings {
    range: range.map(given => Span { first: given.first, last: given.last }),
    pattern: if layout is :patterned {
      Pattern.read(`{layer}/{shot}.{frame}.{version}`)
    } else {
      none
    },
  })

  for step in steps {
    take_step(edit app, edit model, step, layout)
    model.forget_lost_choices(range)
  }

  listed = numbers.filter(shot => not model.layers(shot).is_empty())
  for key in ["p", "P", "n", "s"] {
    expect printed_by(app, key)
      == listed.map(shot => model.report(key, shot, model.versions(shot)[0], layout)).join("")

    var shown = copy app
    page = type_into(edit shown, [key])
    doubtful = listed.count(shot => model.has_one_frame(shot))
    expect page.contains("one frame only") == (doubtful > 0)
    expect page.contains("{doubtful} shot") == (doubtful > 0)
  }

  var filtered = copy app
  problems = type_into(edit filtered, ["!"])
  for shot in listed {
    is_clean = model.report("P", shot, model.versions(shot)[0], layout).is_empty()
    expect problems.contains("sh{shot}") == (not is_clean or model.has_one_frame(shot))

    var alone = copy app
    expect type_into(edit alone, ["/sh{shot}\r"]).contains("one frame only")
      == (is_clean and model.has_one_frame(shot))

    for at, version in model.versions(shot) {
      var opened = copy app
      screen = type_into(edit opened, keys_to_open(shot, at * (model.layers(shot).size + 1)))
      gaps = model.required_frames(shot).count(frame => not model.has(shot, version, frame))
      again = model.report("P", shot, version, layout)
      expect screen.contains("{label(version, layout)} {gaps} to render") == (gaps > 0)
      expect screen.contains("{label(version, layout)} complete") == again.is_empty()
      expect screen.contains("--pattern") == model.has_one_frame(shot)
      expect printed_by(opened, "P") == again
    }
  }
}
