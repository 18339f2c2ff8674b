import ./app { App, Settings }
import ./catalog { fold }
import ./numbering { VersionNumber }
import ./patterns { Pattern }
import ./samples { layers_of }
import ./scan { File, Listing }
import ./sessions { down, listed_by, printed_by, screen_of, with_sheet }

fn row_that_spells(name: Str, rows: [Str]) -> Text? {
  written = sheet.parse("shot,layer,frames\n" + rows.map(row => "{row},1\n").join(""))
  find_row(written, name).map(((shot, layer)) => "{shot},{layer}")
}

test "a row spells its shot, one separator and its layer" {
  gap = each("_", "-", ".", " ", "/")
  expect row_that_spells("intro{gap}logo", ["intro,logo"]) == "intro,logo"
  expect row_that_spells("ep 1/café{gap}é_2", ["ep 1/café,é_2"]) == "ep 1/café,é_2"
}

test "a row spells nothing else, and one with a blank layer spells nothing" {
  name = each(
    "intro",
    "intro_",
    "logo",
    "intrologo",
    "intro__logo",
    "intro+logo",
    "intro_Logo",
    "Intro_logo",
    "intro_logo2",
    "intro_logo_b",
    "my_intro_logo",
    "intro_main",
    "intro_sky",
    "",
  )
  expect row_that_spells(name, ["intro,logo", "intro,", "outro,sky"]) is none
}

test "of two rows that spell a name, the one with the longer shot is found" {
  expect row_that_spells("a_b_c", ["a,b_c", "a_b,c"]) == "a_b,c"
  expect row_that_spells("a_b_c", ["a_b,c", "a,b_c"]) == "a_b,c"
  expect row_that_spells("a_b_c", ["a_b,d", "a,b_c"]) == "a,b_c"
}

test "a row takes only main from a shot, and only once" {
  expect layers_of(["a_b_v1.1.exr", "a_b_depth_v1.2.exr", "a_b_main_v1.3.exr"], ["a,b"])
    == ["a v1 b 1", "a_b v1 depth 2", "a_b_main v1 main 3"]
  expect layers_of(["a_b_main_v1.3.exr"], ["a,b", "a_b,main"]) == ["a_b v1 main 3"]
}

test "a shot keeps main just if it has a row for that, or for a twin" {
  kept = each("", "main", "main.exr", "main.JPG", "main~a_b_v*.*.exr")
  expect layers_of(["a_b_v1.1.exr", "a_b_v1.2.jpg"], ["a_b,{kept}", "a,b"])
    == ["a_b v1 main.exr 1", "a_b v1 main.jpg 2"]

  other = each("depth", "Main", "main2", "main.final", "main.left.exr", "depth.exr")
  expect layers_of(["a_b_v1.1.exr"], ["a_b,{other}", "a,b"]) == ["a v1 b 1"]
}

test "a row spells a shot's name once its repeated versions are cut" {
  expect layers_of(["exr_v1/a_b_v1.1.exr", "exr_v2/a_b_v2.2.exr"], ["exr/a,b"])
    == ["exr/a v2 b 2", "exr/a v1 b 1"]
}

test "no version is cut from a row's layer" {
  expect layers_of(["a_v1_b.1.exr", "a_b_v2_v2.2.exr", "a_b_v2_v3.3.exr"], ["a,b_v2"])
    == ["a v3 b_v2 3", "a v2 b_v2 2", "a v1 b 1"]
}

test "two sequences that one row takes are twins, and fill no gap" {
  expect layers_of(["a_b_v1.1.exr", "a_b_v1.2.jpg", "a_b_v2.3.exr"], ["a,b"])
    == ["a v2 b.exr 3", "a v1 b.exr 1", "a v1 b.jpg 2"]
  expect layers_of(["a_b_v1.1.exr", "a-b_v1.2.exr"], ["a,b"])
    == ["a v1 b~a_b_v*.*.exr 1", "a v1 b~a-b_v*.*.exr 2"]
}

test "a layer may be found by its row in one version, and by its own name in another" {
  expect layers_of(["a_v1_b.1.exr", "a_b_v2.2.exr"], ["a,b"]) == ["a v2 b 2", "a v1 b 1"]
}

test "a shot's own layer keeps its name and its label beside one that a row takes" {
  expect layers_of(["a_b_v01.2.jpg", "a_v1_b.1.exr", "a_b_v02.3.jpg"], ["a,b"])
    == ["a v02 b.jpg 3", "a v1 b 1", "a v1 b.jpg 2"]
  expect layers_of(["a_b_v1.2.exr", "a_v1_b.1.exr"], ["a,b"])
    == ["a v1 b 1", "a v1 b~a_b_v*.*.exr 2"]
}

// Where each file is listed, by its size.
fn places_of(listing: Listing, written: Sheet) -> Map<Int, (Text, VersionNumber, Text)> {
  var places = Map<Int, (Text, VersionNumber, Text)>()
  for shot in fold(listing, none, written).shots {
    for version in shot.versions {
      for layer, found in version.layers {
        for file in found.files { places[file.size] = (shot.name, version.number, layer) }
      }
    }
  }

  places
}

type Number = Int where 9 <= it <= 10

const stems: List<Text> = [
  "a_vN", "a_vN_b", "a/vN/b/", "a_b_vN", "a-b_vN", "a/b/vN/", "a_B_vN", "a_b_depth_vN", "a_b_c_vN",
  "a_b_vN_c", "a_main_vN", "a_b_vN_vN",
]

const row_names: List<(Text, Text)> = [
  ("a", "b"),
  ("a", "main"),
  ("a", "b_c"),
  ("a_b", "c"),
  ("a_b", ""),
  ("a_b", "main.exr"),
  ("a_b_c", "main"),
]

test "a sheet moves just the main layers that its rows spell" (
  names: Set<(u8, Number, Bool)>,
  choices: List<u8>,
) {
  var listing = Listing {}
  for (choice, version, is_exr) in names {
    (size, stem) = (listing.files.size, stems[choice % stems.size].replace("N", "{version}"))
    path = "{stem}.{1000 + size}.{if is_exr { "exr" } else { "jpg" }}"
    listing.files.push(File { path, size, modified: Moment.epoch() })
  }

  rows = row_names.filter(row => choices.any(choice => row_names[choice % row_names.size] == row))
  text = "shot,layer,frames\n" + rows.map(((shot, layer)) => "{shot},{layer},1\n").join("")
  moved = places_of(listing, sheet.parse(text))
  expect moved.size == listing.files.size

  for size, (shot, version, layer) in places_of(listing, Map()) {
    after = moved.get(size) else panic("a file was lost")
    spelling = rows.last_where(row => ["_", "-", "/"].any(gap => shot == "{row.0}{gap}{row.1}"))
    is_kept = rows.any(row => row.0 == shot and (row.1 == "" or without_suffix(row.1) == "main"))
    if spelling is some(row) and without_suffix(layer) == "main" and not is_kept {
      expect (after.0, after.1, without_suffix(after.2)) == (row.0, version, row.1)
    } else {
      expect after == (shot, version, layer)
    }
  }
}

fn without_suffix(layer: Str) -> Text { layer.cut('~').0.cut('.').0 }

test "a layer that a row has found counts as any other does" {
  app = with_sheet(samples.named_logo(), samples.named_logo_sheet)
  expect screen_of(app).contains("1 shot 39 files in 4 sequences")
  expect screen_of(app).contains("intro 1001-1010 v1 v2 1 to render")
  expect screen_of(app, ["\r"]).contains("logo 1 to render {"▇".repeat(14)}×")
  expect printed_by(app, ["p\r"]) == "intro\tv2\tlogo\t1004\n"
  expect printed_by(app, ["n\r"]) == "intro\tv1\t1001-1010\n"
  expect printed_by(app, ["s\r"]) == "intro\tv2\t1001-1003,1005-1010\nintro\tv1\t1004\n"
  expect printed_by(app, ["\r", down, down, "xn\r"]) == "intro\tv2\t1001-1010\n"
}

test "a row finds a layer in a folder of its own" {
  listing = samples.sequences([
    "intro/beauty/v002/intro_beauty_v002.#.exr", "intro/logo/v002/intro_logo_v002.#.exr",
  ])

  app = with_sheet(listing, samples.named_logo_sheet)
  expect printed_by(app, ["p\r"]).is_empty() and listed_by(app, ["!"]).is_empty()
  expect printed_by(app, ["n\r"]) == "intro\tv002\t1001-1010\n"
}

test "a row finds a layer whose name has spaces" {
  paths = [1001, 1002, 1006, 1008, 1009, 1010].map(n => "Title Card lower third v3_{n}.png")
  app = with_sheet(
    samples.listing_of(paths.map(path => path[..])),
    "shot,layer,frames\nTitle Card,lower third,1001-1009x2",
  )
  expect printed_by(app, ["p\r"]) == "Title Card\tv3\tlower third\t1003-1007x2\n"
  expect printed_by(app, ["n\r"]) == "Title Card\tnone\t1001-1009x2\n"
}

test "a row leaves alone the names that it doesn't spell, and the layers besides main" {
  listing = samples.sequences([
    "intro_v1.#.exr", "intro_Logo_v1.#.exr", "intro_logo2_v1.#.exr", "intro_logo_depth_v1.#.exr",
    "intro_trees_v1.#.exr", "intrologo_v1.#.exr",
  ])

  app = with_sheet(listing, "shot,layer,frames\nintro,,1001-1010\nintro,logo,1001-1010")
  expect printed_by(app, ["p\r"]) == "intro\tv1\tlogo\t1001-1010\n"
  for shot in ["intro_Logo", "intro_logo", "intro_logo2", "intro_trees", "intrologo"] {
    expect screen_of(app).contains("\n{shot} 1001-1010 v1 v1 not on sheet")
  }
}

test "no layer is found without a sheet, or with a pattern" {
  expect printed_by(App.new(samples.named_logo()), ["n\r"])
    == "intro\tv2\t1001-1010\nintro_logo\tv1\t1001-1010\n"

  settings = Settings { pattern: Pattern.read(`{shot}_v{version}.{frame}`) }
  app = App.new(samples.named_logo(), settings, sheet.parse(samples.named_logo_sheet))
  expect printed_by(app, ["n\r"])
    == "intro\tnone\t1001-1010\nintro_beauty\tv2\t1001-1010\nintro_logo\tv1\t1001-1010\n"
}

test "a shot with a row for its main keeps it, though another row spells the shot" {
  text = "shot,layer,frames\nintro,logo,1001-1010\nintro_logo,{each("", "main")},1001-1010"
  both = with_sheet(samples.sequences(["intro_v2_logo.#.exr", "intro_logo_v5.#.exr"]), text)
  expect printed_by(both, ["p\r"]).is_empty()
  expect printed_by(both, ["n\r"]) == "intro\tv2\t1001-1010\nintro_logo\tv5\t1001-1010\n"

  one = with_sheet(samples.sequences(["intro_logo_v2.#.exr"]), text)
  expect printed_by(one, ["p\r"]) == "intro\t-\tlogo\t1001-1010\n"
  expect printed_by(one, ["n\r"]) == "intro\tnone\t1001-1010\nintro_logo\tv2\t1001-1010\n"
}

test "a shot whose rows are for other layers still gives up its main" {
  app = with_sheet(
    samples.sequences(["intro_logo_v2.#.exr", "intro_logo_depth_v2.#.exr"]),
    "shot,layer,frames\nintro,logo,1001-1010\nintro_logo,depth,1001-1010",
  )
  expect printed_by(app, ["p\r"]).is_empty()
  expect printed_by(app, ["n\r"]) == "intro\tv2\t1001-1010\nintro_logo\tv2\t1001-1010\n"
}
