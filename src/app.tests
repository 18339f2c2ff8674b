// Compares the whole way from names and keys to the screen and the printed reports with a model
// that looks at one file at a time. Shots, versions and frames share their numbers, so that a
// mix-up shows.
import ./sessions { down, escape, printed_by, screen_of, type_into }

type Number = Int where 9 <= it <= 10
type FrameNumber = Int where 8 <= it <= 12
type Pass = fog | main | trees
type Condition = good | empty | tiny | early
type Layout = flat | lone_v | nested | patterned | uncoded
type RangeEnd = Int where 7 <= it <= 13
data Range { first: RangeEnd, last: RangeEnd } where first <= last

data Rendered {
  shot: Number,
  version: Number,
  layer: Pass,
  frame: FrameNumber,
  condition: Condition,
}

// A part that's none stands for them all.
data Removal { version: Number?, layer: Pass?, frame: FrameNumber? }

type DueNumber = Int where 8 <= it <= 11
type StepSize = Int where 1 <= it <= 3
type Asked = plain(Range) | stepped(Range, StepSize) | with_stray(Range, RangeEnd) | hold(RangeEnd)
data SheetRow { shot: Number, layer: Pass?, frames: Asked, due: DueNumber? }

type Step =
  | write(Rendered)
  | remove(Number, Removal)
  | keep_only(Number, FrameNumber)
  | set_range(Number, Range?)
  | toggle(Number, Pass)
  | edit_sheet(List<SheetRow>)

type Steps = List<Step> where it.size <= 8

data Model {
  // What comes before a shot's number.
  prefix: Text,
  files: List<Rendered>,
  ranges: Map<Int, Range>,
  excused: Set<(Int, Pass)>,
  sheet: List<SheetRow>? = none,
}

const numbers: List<Number> = [9, 10]

fn Model.whole(range: Range?, layout: Layout) -> Model {
  prefix = if layout is :uncoded { "splash" } else { "sh" }
  var model = Model { prefix, files: [], ranges: Map(), excused: Set() }
  for shot in numbers {
    if range is some(given) { model.ranges[shot] = given }
    for version in numbers {
      for layer in [Pass.fog, :trees] {
        for frame in 8..=12 {
          model.write(Rendered { shot, version, layer, frame, condition: :good })
        }
      }
    }
  }

  model
}

fn Model.write(edit self, file: Rendered) {
  @files.retain(other => Rendered { ..other, condition: file.condition } != file)
  @files.push(file)
}

fn Asked.has(self, frame: Int) -> Bool {
  match self {
    :plain(range) => range.first <= frame <= range.last
    :stepped(range, step) =>
      range.first <= frame <= range.last and (frame - range.first) % step == 0
    :with_stray(range, stray) => range.first <= frame <= range.last or frame == stray
    :hold(held) => frame == held
  }
}

fn SheetRow.csv(self, prefix: Str) -> Text {
  frames = match @frames {
    :plain(range) => "{range.first}-{range.last}"
    :stepped(range, step) => "{range.first}-{range.last}x{step}"
    :with_stray(range, stray) => "\"{range.first}-{range.last},{stray}\""
    :hold(held) => "hold {held}"
  }

  "{prefix}{@shot},{@layer?.name else ""},{frames},{@due.map(due => "v0{due}") else ""}\n"
}

// Rows that would be refused beside an earlier one are left out.
fn Model.write_sheet(edit self, rows: [SheetRow]) -> Sheet {
  var kept = List<SheetRow>()
  for row in rows {
    clashes = kept.filter(other => other.shot == row.shot).any(other => {
      other.layer == row.layer
        or (row.due is not none and other.due is not none and other.due != row.due)
    })

    if not clashes { kept.push(row) }
  }

  @sheet = kept
  sheet.parse("shot,layer,frames,version\n" + kept.map(row => row.csv(@prefix)).join(""))
}

fn Model.rows(self, shot: Int) -> List<SheetRow> {
  (@sheet else []).filter(row => row.shot == shot)
}

fn Model.is_started(self, shot: Int, version: Int) -> Bool {
  @files.any(file => file.shot == shot and file.version == version)
}

// 0 stands for the version "-".
fn Model.versions(self, shot: Int) -> List<Int> {
  listed = [11, 10, 9, 8].filter(
    n => @is_started(shot, n) or @rows(shot).any(row => row.due is some(due) and due == n)
  )
  if listed.is_empty() { [0] } else { listed }
}

fn Model.rendered_layers(self, shot: Int) -> List<Pass> {
  Pass.all.filter(layer => @files.any(file => file.shot == shot and file.layer == layer))
}

fn Model.asked(self, shot: Int, layer: Pass) -> Asked? {
  rows = @rows(shot)
  if rows.first_where(row => row.layer == layer) is some(named) { return named.frames }
  blank = try rows.first_where(row => row.layer is none)
  unnamed = @rendered_layers(shot).filter(other => rows.all(row => row.layer != other))
  if unnamed.has(layer) or (unnamed.is_empty() and layer is :main) { blank.frames } else { none }
}

fn Model.layers(self, shot: Int) -> List<Pass> {
  rendered = @rendered_layers(shot)
  Pass.all.filter(layer => rendered.has(layer) or @asked(shot, layer) is not none)
}

fn Model.is_off_sheet(self, shot: Int, layer: Pass) -> Bool {
  not @rows(shot).is_empty() and @asked(shot, layer) is none
}

fn Model.required_layers(self, shot: Int) -> List<Pass> {
  @layers(shot).filter(layer => not @excused.has((shot, layer)) and not @is_off_sheet(shot, layer))
}

fn frames_where(keep: fn(Int) -> Bool) -> List<Int> { List.filled_by(20, n => Int(n)).filter(keep) }

fn Model.needed(self, shot: Int, layer: Pass) -> List<Int> {
  if @asked(shot, layer) is some(asked) { return frames_where(n => asked.has(n)) }
  if @ranges.get(shot) is some(given) { return frames_where(n => given.first <= n <= given.last) }
  seen = @files.filter(file => file.shot == shot and not @excused.has((shot, file.layer)))
  frames_where(n => seen.any(file => file.frame <= n) and seen.any(file => file.frame >= n))
}

fn Model.required_frames(self, shot: Int) -> List<Int> {
  layers = @required_layers(shot)
  moving = layers.filter(layer => @asked(shot, layer) is not some(:hold(_)))
  needed = (if moving.is_empty() { layers } else { moving }).flat_map(layer => @needed(shot, layer))
  frames_where(n => needed.has(n))
}

fn Model.has_one_frame(self, shot: Int) -> Bool {
  @rows(shot).is_empty() and not @ranges.has(shot) and @required_frames(shot).size == 1
}

fn Model.nonempty(self, shot: Int, version: Int, layer: Pass) -> List<Rendered> {
  @files
    .filter(file => file.shot == shot and file.version == version and file.layer == layer)
    .filter(file => file.condition is not :empty)
    .sorted_by(file => file.frame)
}

// `frame` is one of the shot's.
fn Model.has(self, shot: Int, version: Int, frame: Int) -> Bool {
  @required_layers(shot).all(layer => {
    wanted: Int = match @asked(shot, layer) {
      some(:hold(held)) => held
      some(asked) if not asked.has(frame) => return true
      else => frame
    }

    @nonempty(shot, version, layer).any(file => file.frame == wanted)
  })
}

fn Model.to_render(self, shot: Int, version: Int, layer: Pass, with_suspects: Bool) -> List<Int> {
  files = @nonempty(shot, version, layer)
  @needed(shot, layer).filter(frame => needs_render(files, frame, with_suspects))
}

fn Model.gap_count(self, shot: Int, version: Int) -> Int {
  Set.of(@required_layers(shot).flat_map(layer => @to_render(shot, version, layer, false))).size
}

fn needs_render(files: [Rendered], frame: Int, with_suspects: Bool) -> Bool {
  at = files.find_where(file => file.frame == frame) else return true

  // Among five files, two late ones are a render, and so are two late neighbors.
  with_suspects and match files[at].condition {
    :tiny => files.count(file => file.condition is not :tiny) * 2 >= files.size
    :early => files.count(file => file.condition is not :early) >= 2
    else => false
  }
}

fn compact(frames: [Int], with_steps: Bool) -> Text {
  lone = frames.filter(frame => not frames.has(frame - 1) and not frames.has(frame + 1))
  var parts = List<Text>(), at = 0
  while at < frames.size {
    (first, step) = (frames[at], (frames.get(at + 1) else frames[at]) - frames[at])
    var end = at
    while frames.get(end + 1) == frames[end] + step and (step == 1 or lone.has(frames[end + 1])) {
      end += 1
    }

    if step > 1 and (not with_steps or end - at < 2) { end = at }
    suffix = if step > 1 { "x{step}" } else { "" }
    parts.push(if end == at { "{first}" } else { "{first}-{frames[end]}{suffix}" })
    at = end + 1
  }

  parts.join(",")
}

fn Model.line(self, shot: Int, fields: Str, frames: [Int]) -> Text {
  with_steps = @rows(shot).any(row => row.frames is :stepped(_, _))
  if frames.is_empty() { "" } else { "{@prefix}{shot}\t{fields}\t{compact(frames, with_steps)}\n" }
}

fn label(version: Int, layout: Layout) -> Text {
  if layout is :lone_v { "v_{version.zero_pad(4)}" } else { "v{version}" }
}

fn Model.label(self, shot: Int, version: Int?, layout: Layout) -> Text {
  number = version else return "none"
  if @is_started(shot, number) { return label(number, layout) }
  if number == 0 { "-" } else { "v0{number}" }
}

fn Model.report(self, key: Str, shot: Int, version: Int, layout: Layout) -> Text {
  if key == "p" or key == "P" {
    return @required_layers(shot)
      .map(layer => {
        again = @to_render(shot, version, layer, with_suspects: key == "P")
        @line(shot, "{@label(shot, version, layout)}\t{layer.name}", again)
      })
      .join("")
  }

  (frames, versions) = (@required_frames(shot), @versions(shot))
  if key == "n" {
    complete = versions.first_where(n => frames.all(frame => @has(shot, n, frame)))
    return @line(shot, @label(shot, complete, layout), frames)
  }

  (versions.map(n => some(n)) + [none])
    .map(supplier => {
      supplied = frames.filter(frame => versions.first_where(n => @has(shot, n, frame)) == supplier)
      @line(shot, @label(shot, supplier, layout), supplied)
    })
    .join("")
}

fn Model.listing(self, layout: Layout) -> Listing {
  Listing {
    files: @files.map(file => {
      (shot, version, layer) =
        ("{@prefix}{file.shot}", label(file.version, layout), file.layer.name)
      has_row = @rows(file.shot).any(row => row.layer == file.layer)
      scan.File {
        path: match layout {
          :flat => "{shot}_{layer}_{version}_{file.frame}.png"
          :lone_v => "{shot}_{layer}_{file.frame.zero_pad(4)}_{version}.png"
          :nested => "{shot}/{version}/{layer}/{file.frame.zero_pad(4)}.png"
          :patterned => "{layer}/{shot}.{file.frame}.{file.version}.png"
          // With no code to end the shot's name, only a row can tell that this is a layer.
          :uncoded if has_row => "{shot}_{layer}_{version}.{file.frame}.png"
          :uncoded => "{shot}_{version}_{layer}.{file.frame}.png"
        },
        size: match file.condition {
          :empty => 0
          :tiny => 1
          else => 1000
        },
        modified: Moment.epoch() + if file.condition is :early { 0s } else { 24h },
      }
    }),
  }
}

fn keys_to_open(shot: Int, row: Size) -> Text { "/sh{shot}\r\r" + down.repeat(row) }

fn take_step(edit app: App, edit model: Model, step: Step, layout: Layout) {
  match step {
    :write(file) => model.write(file)
    :remove(shot, Removal { version, layer, frame }) => model.files.retain(file => {
      file.shot != shot
        or file.version != (version else file.version)
        or file.layer != (layer else file.layer)
        or file.frame != (frame else file.frame)
    })
    :keep_only(shot, frame) => model.files.retain(file => file.shot != shot or file.frame == frame)
    :set_range(shot, range) => {
      typed = range.map(given => "{given.first}-{given.last}") else ""
      _ = type_into(edit app, [keys_to_open(shot, 0), "f{typed}\r", escape, escape])
      if not model.rows(shot).is_empty() { return }
      if range is some(given) {
        model.ranges[shot] = given
      } else {
        _ = model.ranges.swap_remove(shot)
      }
    }
    :toggle(shot, layer) => {
      row = model.layers(shot).find(layer) else return
      _ = type_into(edit app, [keys_to_open(shot, row + 1), "x", escape, escape])
      if model.is_off_sheet(shot, layer) { return }
      if model.excused.has((shot, layer)) {
        model.excused.swap_remove((shot, layer))
      } else if model.required_layers(shot).size > 1 {
        model.excused.add((shot, layer))
      }
    }
    :edit_sheet(rows) => if model.sheet is not none {
      written = model.write_sheet(rows)
      app.load(if layout is :uncoded { some(model.listing(layout)) } else { none }, written)
    }
  }

  if step is :write(_) | :remove(_, _) | :keep_only(_, _) { app.load(model.listing(layout)) }
}

// A shot or a layer that's gone loses its choices, and a shot with only excused layers left
// requires them again.
fn Model.forget_lost_choices(edit self, usual: Range?) {
  @excused = Set.of(@excused.keys().filter(((shot, layer)) => @layers(shot).has(layer)))
  for shot in numbers {
    if @required_layers(shot).is_empty() { @excused.retain(((other, _)) => other != shot) }
    if not @layers(shot).is_empty() { continue }
    if usual is some(given) { @ranges[shot] = given } else { _ = @ranges.swap_remove(shot) }
  }
}

test "the program agrees with a plain model" (
  damaged: List<Rendered>,
  steps: Steps,
  layout: Layout,
  range: Range?,
) {
  set_time_limit(120s)
  compare_with_model(damaged, steps, layout, range)
}

test "with a sheet, the program agrees with the model" (
  rows: List<SheetRow>,
  damaged: List<Rendered>,
  steps: Steps,
  layout: Layout,
  range: Range?,
) {
  set_time_limit(120s)
  compare_with_model(damaged, steps, layout, range, rows)
}

test "layers that only their rows can find agree with the model" (
  rows: List<SheetRow>,
  damaged: List<Rendered>,
  steps: Steps,
) {
  set_time_limit(120s)
  compare_with_model(damaged, steps, :uncoded, none, rows)
}

test "a shot that's down to one frame agrees with the model" {
  set_time_limit(120s)
  last = Rendered { shot: 9, version: 10, layer: :fog, frame: 8, condition: each(:good, :empty) }
  one_frame = Range { first: 8, last: 8 }
  extra = Rendered { ..last, layer: :trees, frame: 9 }
  endings: List<List<Step>> = [
    [],
    [:keep_only(10, 12)],
    [:set_range(9, one_frame)],
    [:set_range(9, none)],
    [:write(extra)],
    [:write(extra), :toggle(9, :trees)],
  ]

  steps = [Step.keep_only(9, 8)] + endings[each(0..endings.size)]
  compare_with_model([last], steps, :flat, each(none, some(one_frame)))
}

test "an excused layer that leaves the files or the sheet and comes back agrees with the model" {
  set_time_limit(120s)
  trees = SheetRow { shot: 9, layer: :trees, frames: :hold(8), due: none }
  sheets: List<List<SheetRow>> = [[trees], [trees, SheetRow { ..trees, layer: :fog }]]
  steps: List<Step> = [
    :toggle(9, :fog),
    :remove(9, Removal { version: each(none, some(9)), layer: :fog, frame: none }),
    :edit_sheet(sheets[each(0, 1)]),
    :write(Rendered { shot: 9, version: 10, layer: :fog, frame: 8, condition: :empty }),
    :edit_sheet([SheetRow { ..trees, layer: none }]),
  ]

  compare_with_model([], steps, :flat, none, sheets.get(each(0..=2)))
}

fn compare_with_model(
  damaged: [Rendered],
  steps: [Step],
  layout: Layout,
  range: Range?,
  rows: List<SheetRow>? = none,
) {
  var model = Model.whole(range, layout)
  for file in damaged { model.write(file) }
  settings = Settings {
    range: range.map(given => Span { first: given.first, last: given.last }),
    pattern: if layout is :patterned {
      Pattern.read(`{layer}/{shot}.{frame}.{version}`)
    } else {
      none
    },
  }

  written = rows.map(given => model.write_sheet(given))
  var app = App.new(model.listing(layout), settings, written)
  for step in steps {
    take_step(edit app, edit model, step, layout)
    model.forget_lost_choices(range)
  }

  listed = numbers.filter(shot => not model.layers(shot).is_empty())
  for key in ["p", "P", "n", "s"] {
    expect printed_by(app, ["{key}\r"])
      == listed.map(shot => model.report(key, shot, model.versions(shot)[0], layout)).join("")

    page = screen_of(app, [key])
    doubtful = listed.count(shot => model.has_one_frame(shot))
    expect page.contains("one frame only") == (doubtful > 0)
    expect page.contains("{doubtful} shot") == (doubtful > 0)
  }

  problems = screen_of(app, ["!"])
  for shot in listed {
    is_clean = model.report("P", shot, model.versions(shot)[0], layout).is_empty()
    expect problems.contains("sh{shot}") == (not is_clean or model.has_one_frame(shot))

    list = screen_of(app, ["/sh{shot}\r"])
    is_unlisted = model.sheet is not none and model.rows(shot).is_empty()
    expect list.contains("one frame only") == (is_clean and model.has_one_frame(shot))
    expect list.contains("not on sheet")
      == (is_clean and is_unlisted and not model.has_one_frame(shot))
    expect list.contains("not started") == not model.is_started(shot, model.versions(shot)[0])

    for at, version in model.versions(shot) {
      var opened = copy app
      screen = type_into(edit opened, [keys_to_open(shot, at * (model.layers(shot).size + 1))])
      (name, gaps) = (model.label(shot, version, layout), model.gap_count(shot, version))
      again = model.report("P", shot, version, layout)
      expect screen.contains("{name} {gaps} to render") == (gaps > 0)
      expect screen.contains("{name} complete") == again.is_empty()
      expect screen.contains("--pattern") == model.has_one_frame(shot)
      expect screen.contains("from the sheet") == not model.rows(shot).is_empty()
      expect printed_by(opened, ["P\r"]) == again
    }
  }
}
