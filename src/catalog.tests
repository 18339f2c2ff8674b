import ./ranges
import ./samples { layers_of, listing_of }

test "files are grouped by shot, version and layer" {
  expect layers_of([
    "sh10_v1.1.exr", "sh2_v9_a.1.exr", "sh2_v9_a.2.exr", "sh2_v9_b.2.exr", "sh2_v10_a.4.exr",
  ]) == ["sh2 v10 a 4", "sh2 v9 a 1-2", "sh2 v9 b 2", "sh10 v1 main 1"]
}

test "a padded version after v and a separator doesn't make each file a shot" {
  expect layers_of([
    "intro_0001_v_0003.exr", "intro_0003_v_0003.exr", "intro_0004_v_0003.exr",
    "intro_0002_v_0002.exr",
  ]) == ["intro v_0003 main 1,3-4", "intro v_0002 main 2"]
}

test "a layer that ends in v stays in its shot, after a labeled version" {
  expect layers_of(["shot_0010_v003_beauty_0001.exr", "shot_0010_v003_motion_v_0002.exr"])
    == ["shot_0010 v003 beauty 1", "shot_0010 v003 motion_v 2"]
}

test "a version that's in both the folder and the file makes no new shot or layer" {
  expect layers_of(["render_v7/intro_v7.1.exr", "render_v8/intro_v8.2.exr"])
    == ["render/intro v8 main 2", "render/intro v7 main 1"]
  expect layers_of(["sh010_v7/beauty_v7.1.exr", "sh010_v8/beauty_v8.2.exr"])
    == ["sh010 v8 beauty 2", "sh010 v7 beauty 1"]
}

test "paths that differ only in their version are one layer of one shot" {
  top = each("", "exr_vN/", "vN/", "promo_v9/")
  shot = each("intro", "sh010")
  folder = each("", "{shot}_vN/", "{shot}/light_vN/", "{shot}_light_V00N/")
  name = each("{shot}_vN", "{shot}_vN_depth_vN", "trees_v_N", "{shot}_anim_v9_fog_vN")
  paths = [9, 10].map(n => "{top}{folder}{name}.0001.exr".replace("N", "{n}"))
  shots = fold(listing_of(paths.map(path => path[..]))).shots
  expect shots.map(found => (found.versions.size, found.layers.size)) == [(2, 1)]
}

test "a version in a name stays there, unless it follows the files' own" {
  expect layers_of(["promo_v2/a_v2.1.exr"]) == ["promo_v2/a v2 main 1"]
  expect layers_of(["promo_v1/a_v1.1.exr", "promo_v2/a_v1.2.exr", "promo_v2/a_v2.3.exr"])
    == ["promo_v1/a v1 main 1", "promo_v2/a v2 main 3", "promo_v2/a v1 main 2"]
}

const outer_folders: List<Text> = ["ep1", "ep2", "sh01", "depth_tests", "promo_v5", "v5_v6", "main"]
const own_folders: List<Text> = ["sh010", "old_sh010_v1", "depth", "v1", "V_0002", "_ver 1.2b"]

// `inner` begins with a folder of the shot's own, and may go on with any.
data Folders { outer: List<u8>, inner: List<u8> } where outer.size <= 2

fn Folders.above(self) -> Text {
  @outer.map(choice => outer_folders[choice % outer_folders.size] + "/").join("")
}

fn Folders.path(self) -> Text {
  var path = @above()
  for at, choice in @inner {
    names = if at == 0 { own_folders } else { own_folders + outer_folders }
    path.add(names[choice % names.size] + "/")
  }

  path
}

test "under a pattern, only the folders above a shot's own tell it from another" (
  first: Folders,
  second: Folders,
) {
  layouts: List<(Str, Str)> = [
    (`{shot}_{layer}_v{version}.{frame}`, "sh010_depth_vN.1.exr"),
    (`{layer}/{shot}/{version}/{frame}.exr`, "depth/sh010/N/1.exr"),
    (`*/{shot}_{layer}.{version}.{frame}`, "dayN/sh010_depth.N.1.exr"),
  ]

  for (pattern, ending) in layouts {
    paths = [first.path() + ending.replace("N", "1"), second.path() + ending.replace("N", "2")]
    catalog = fold(listing_of(paths.map(path => path[..])), Pattern.read(pattern))
    expect Set.of(catalog.shots.map(shot => shot.name))
      == Set.of(["{first.above()}sh010", "{second.above()}sh010"])
  }
}

test "a shot is kept when all its layers were excused" {
  shot = fold(listing_of(["a.1.png"])).shots[0]
  expect shot.inheriting(Choices { excused: Set.of(["main"]) }).required.layers.keys() == ["main"]
}

test "a shot whose layers are required again keeps its given range" {
  choices = Choices { range: ranges.Span { first: 1, last: 9 }, excused: Set.of(["main"]) }
  expect fold(listing_of(["a.1.png"])).shots[0].inheriting(choices).required.frames.text() == "1-9"
}

const pieces: List<Text> = ["sh1", "v2", "v02", "_", ".", "/", "01", "1", "2", "depth", "a"]

test "every file is in one sequence, or is named as skipped" (names: List<(List<u8>, Bool)>) {
  var listing = Listing {}
  for size, (choices, is_exr) in names {
    path = choices.map(choice => pieces[choice % pieces.size]).join("")
      + if is_exr { ".exr" } else { ".png" }
    listing.files.push(scan.File { path, size, modified: Moment.epoch() })
  }

  // Each file has a size of its own, which tells it from the others.
  catalog = fold(listing)
  sizes = catalog.shots.flat_map(shot => shot.versions.flat_map(version => {
    version.layers.values().flat_map(found => found.files.map(file => file.size))
  }))

  expect sizes.size == catalog.frame_count
  for file in listing.files {
    is_skipped = catalog.skipped.any(entry => entry.path == file.path)
    expect sizes.count(size => size == file.size) == Int(not is_skipped)
  }
}
