import unicode
import ./catalog
import ./patterns { Pattern }
import ./reports
import ./samples
import ./scan { Listing }
import ./sessions { down, escape, printed_by, screen_of, type_into, with_sheet }
import ./shots { Shot }

// An é as one character, and as an e with an accent.
const e_whole = "\u{e9}"
const e_split = "e\u{301}"

// An ệ has two accents, so it can be composed in a third way.
const whole = "\u{1ec7}"
const split = "e\u{323}\u{302}"
const half_split = "\u{ea}\u{323}"

fn detail_sheet(e: Str) -> Text { "shot,layer,frames\ng{e}n{e}rique,d{e}tail,1001-1010" }

// The layer is either named after the version, or has to be found by its row.
fn detail_path(e: Str, version: Str, is_found: Bool) -> Text {
  if is_found {
    "g{e}n{e}rique_d{e}tail_{version}.#.exr"
  } else {
    "g{e}n{e}rique_{version}_d{e}tail.#.exr"
  }
}

test "a row matches files whose accents are composed the other way" {
  (e, on_sheet) = each((e_split, e_whole), (e_whole, e_split))
  path = detail_path(e, "v1", is_found: each(false, true))
  app = with_sheet(samples.sequences(without_1004: [path[..]]), detail_sheet(on_sheet))
  expect screen_of(app).contains("1 shot ")
  expect printed_by(app, ["p\r"]) == "g{e}n{e}rique\tv1\td{e}tail\t1004\n"
}

test "a respelled shot keeps its steps, and its due version as the sheet spells it" {
  (on_sheet, shot) = ("g{e_whole}n{e_whole}rique", "g{e_split}n{e_split}rique")
  listing = samples.listing_of(["{shot}_v1.1001.exr", "{shot}_v1.1003.exr"])
  app = with_sheet(listing, "shot,frames,version\n{on_sheet},1001-1009x2,V02")
  expect printed_by(app, ["p\r"]) == "{shot}\tV02\tmain\t1001-1009x2\n"
  expect printed_by(app, ["s\r"]) == "{shot}\tv1\t1001,1003\n{shot}\tnone\t1005-1009x2\n"
}

test "files that are spelled in both ways stay apart, and the row goes to the exact ones" {
  exact = detail_path(e_whole, "v2", is_found: each(false, true))
  other = detail_path(e_split, "v1", is_found: false)
  app = with_sheet(samples.sequences([exact[..]], without_1004: [other[..]]), detail_sheet(e_whole))
  expect app.shots_in_view().map(shot => (shot.name, shot.versions[0].label, shot.plan is none))
    == [("g{e_split}n{e_split}rique", "v1", true), ("g{e_whole}n{e_whole}rique", "v2", false)]
}

test "an excuse stays with its row as files in the other spelling come and go" {
  (on_sheet, in_files) = ("g{e_whole}n{e_whole}rique", "g{e_split}n{e_split}rique")
  var app = with_sheet(Listing {}, "{detail_sheet(e_whole)}\n{on_sheet},fog,1")
  _ = type_into(edit app, ["\r", down, "x", escape])
  app.load(samples.listing_of(["{in_files}_v1_d{e_split}tail.1001.exr"]))
  expect printed_by(app, ["p\r"]) == "{in_files}\tv1\tfog\t1\n"
  app.load(Listing {})
  expect printed_by(app, ["p\r"]) == "{on_sheet}\t-\tfog\t1\n"
}

test "an excuse doesn't pass to files in the other spelling, beside those that were excused" {
  (excused, added) =
    each(("{e_split}_v1_a", "{e_whole}_v1_a"), ("e_v1_a{e_split}", "e_v1_a{e_whole}"))
  text = "shot,layer,frames\n{e_whole},a,1-2\n{e_whole},fog,1\ne,a{e_whole},1-2\ne,fog,1"
  var app = with_sheet(samples.listing_of(["{excused}.1.exr"]), text)
  app.selected =
    app.shots_in_view().find_where(shot => shot.versions[0].label == "v1") else panic("no file")
  _ = type_into(edit app, ["\r", down, "x", escape])
  expect not printed_by(app, ["p\r"]).contains("\t2\n")

  app.load(samples.listing_of(["{excused}.1.exr", "{added}.1.exr"]))
  expect printed_by(app, ["p\r"]).lines().has(added.replace("_", "\t") + "\t2")
}

// What p prints for these files and rows.
fn gaps_of(paths: [Str], rows: [Str]) -> Text {
  text = "shot,layer,frames,version\n" + rows.join("\n")
  printed_by(with_sheet(samples.listing_of(paths), text), ["p\r"])
}

test "a row that's spelled exactly comes before one that isn't, which is then missing" {
  expect gaps_of(["a_v1_{split}.1.exr"], ["a,{whole},1-2", "a,{split},1-3"])
    == "a\tv1\t{split}\t2-3\na\tv1\t{whole}\t1-2\n"
  expect gaps_of(["{split}_v1_{split}.1.exr"], ["{whole},{whole},1-2", "{split},{split},1-3"])
    == "{split}\tv1\t{split}\t2-3\n{whole}\t-\t{whole}\t1-2\n"
  expect gaps_of(["{split}_v1.1.exr"], ["{whole},,1-2", "{split},,1-3"])
    == "{split}\tv1\tmain\t2-3\n{whole}\t-\tmain\t1-2\n"
  expect gaps_of(["{split}_v1_a.1.exr"], ["{whole},b,1,v2", "{split},a,1,v1"])
    == "{whole}\tv2\tb\t1\n"
}

test "rows that are joined use a step if either does, and the exact ones spell the version" {
  (inexact, exact) = each(("1-5x2", "\"1,3,5\""), ("\"1,3,5\"", "1-5x2"))
  expect gaps_of(["{split}_v1_a.1.exr"], ["{whole},b,{inexact},v2", "{split},a,{exact},V02"])
    == "{split}\tV02\ta\t1-5x2\n{split}\tV02\tb\t1-5x2\n"
}

test "a row that spells a name exactly finds it before one with a longer shot" {
  paths: List<Str> = ["a_{split}_b_v1.1.exr", "a_{split}_v1_c.1.exr"]
  expect gaps_of(paths, ["a,{split}_b,1-2", "a_{whole},b,1-3"])
    == "a\tv1\t{split}_b\t2\na_{split}\tv1\tb\t1-3\n"
}

test "a row takes only the exact spelling of a layer that the files have in both" {
  (first, second) = (each("a_v1_{whole}", "a_{whole}_v1"), each("a_v2_{split}", "a_{split}_v2"))
  listing = samples.listing_of(["{first}.1.exr", "{second}.2.exr"])
  printed = printed_by(with_sheet(listing, "shot,layer,frames\na,{whole},1-2"), ["s\r"])
  expect printed.lines().filter(line => line.starts_with("a\t")) == ["a\tv1\t1", "a\tnone\t2"]
}

test "a shot keeps its main by a row in the other spelling, and a row with no file keeps its own" {
  expect gaps_of(["{split}_b_v1.1.exr"], ["{whole},b,1", "{whole}_b,,1-2"])
    == "{split}_b\tv1\tmain\t2\n{whole}\t-\tb\t1\n"
}

test "a row matches no name that differs in its accents, capitals or widths" {
  name = each("e", "\u{ea}", "\u{1ec6}", "\u{ff45}\u{323}\u{302}")
  expect gaps_of(["{name}_v1.1.exr"], ["{whole},,1"]) == "{whole}\t-\tmain\t1\n"
}

table Composition | letter: Str {
  in_one          | whole
  in_three        | split
  in_two          | half_split
}

fn accented_paths(e: Str) -> List<Text> {
  [
    "{e}_v1.#.exr",
    "{e}_v1_fog{e}.#.exr",
    "{e}_v2_fog{e}.#.jpg",
    "{e}_v2_fog{e}.#.exr",
    "{e}_logo{e}_v2.#.exr",
    "{e}_logo{e}_v1_fog{e}.#.exr",
    "{e}/{e}/v1/#.exr",
    "{e}/logo{e}/v3/#.exr",
    "a_v1_{e}.#.exr",
    "a_{e}_v2.#.exr",
  ]
}

fn accented_rows(e: Str) -> List<(Text, Text)> {
  [
    ("{e}", ""),
    ("{e}", "fog{e}"),
    ("{e}", "fog{e}.exr"),
    ("{e}", "logo{e}"),
    ("{e}", "logo{e}_fog{e}"),
    ("{e}_logo{e}", ""),
    ("{e}_logo{e}", "fog{e}"),
    ("a", "{e}"),
    ("a{e}", ""),
  ]
}

type PathChoice = Int where 0 <= it <= 9
type RowChoice = Int where 0 <= it <= 8

test "however each field of the sheet is composed, the answers are those for the files' spelling" (
  paths: Set<PathChoice>,
  rows: Map<RowChoice, (Composition, Composition)>,
  in_files: Composition,
  is_patterned: Bool,
) {
  set_time_limit(120s)
  names = paths.map(at => accented_paths(in_files.letter)[at])
  listing = samples.sequences(without_1004: names.map(name => name[..]))
  pattern = if is_patterned { Pattern.read(`{shot}_v{version}_{layer}.{frame}`) } else { none }
  [drawn, alike] = [false, true].map(is_alike => {
    lines = rows.map((at, compositions) => {
      (in_shot, in_layer) = if is_alike { (in_files, in_files) } else { compositions }
      (shot, layer) = (accented_rows(in_shot.letter)[at].0, accented_rows(in_layer.letter)[at].1)
      "{shot},{layer},1001-{1010 + at}\n"
    })

    catalog.fold(listing, pattern, sheet.parse("shot,layer,frames\n" + lines.join(""))).shots
  }) else panic("there are two sheets")

  // What has no file is spelled as the sheet is, and its rows may be apart.
  (drawn_files, alike_files) =
    (drawn.filter(shot => has_files(shot)), alike.filter(shot => has_files(shot)))
  expect sequences_in(drawn_files) == sequences_in(alike_files)
  expect composed_gaps(drawn_files) == composed_gaps(alike_files)
}

fn has_files(shot: Shot) -> Bool { not shot.versions[0].layers.is_empty() }

fn composed_gaps(all: [Frozen<Shot>]) -> List<Text> {
  reports.to_render(all, 0, with_suspects: false).rows
    .map(row => unicode.nfc(row.join(" ")))
    .sorted()
}

fn sequences_in(all: [Frozen<Shot>]) -> List<Text> {
  all.flat_map(shot => shot.versions.flat_map(version => {
    version.layers.map((layer, found) => "{shot.name} {layer} {found.path}")
  }))
}
