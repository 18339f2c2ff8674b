import ./patterns { Pattern }
import ./samples
import ./scan
import ./sheet

fn shots_in(listing: scan.Listing, pattern: Str? = none) -> List<Frozen<Shot>> {
  given = pattern.map(text => Pattern.read(text) else panic("not a pattern"))
  catalog.fold(listing, given).shots
}

fn Report.lines(self) -> List<Text> { @rows.map(row => row.join(" ")) }

test "suspects are only rendered again on request" {
  all = shots_in(samples.overnight())
  expect to_render(all, 0, with_suspects: false).printed()
    == "sh010\tv002\tbeauty\t5-7\nsh010\tv002\tdepth\t10\ntitle\tv003\tmain\t3\n"
  expect to_render(all, 0, with_suspects: true).rows[1] == ["sh010", "v002", "depth", "10,15,18"]
}

test "a name can't add a field, a line or an escape code" {
  all = shots_in(samples.listing_of(["a\tb\nc\x1b_v1.1.png"]))
  expect newest_complete(all).printed() == "a\u{fffd}b\u{fffd}c\u{fffd}\tv1\t1\n"
}

test "a pattern keeps two episodes' shots apart, unless its * matches their folders" {
  apart: List<Text> = ["ep1/sh010 v1 1001-1010", "ep2/sh010 none 1001-1010"]
  flat = samples.sequences(["ep1/sh010_v1.#.exr"], without_1004: ["ep2/sh010_v2.#.exr"])
  expect newest_complete(shots_in(flat, `{shot}_v{version}.{frame}`)).lines() == apart
  expect newest_complete(shots_in(flat, `*/{shot}_v{version}.{frame}`)).lines()
    == ["sh010 v1 1001-1010"]

  nested = samples.sequences(["ep1/sh010/v1/#.exr"], without_1004: ["ep2/sh010/v2/#.exr"])
  pattern = each(`{shot}/v{version}/{frame}`, `v{version}/{frame}`)
  expect newest_complete(shots_in(nested, pattern)).lines() == apart
}

test "under a pattern, the folders of a shot, a version or a layer don't split the shot" {
  listing = samples.sequences(
    [
      "ep1/sh010/v1/sh010_beauty_v1.#.exr", "ep1/sh010/v1/aovs/sh010_depth_v1.#.exr",
      "ep1/v2/sh010_beauty_v2.#.exr",
    ],
    without_1004: ["ep1/depth/sh010_depth_v2.#.exr"],
  )

  all = shots_in(listing, `{shot}_{layer}_v{version}.{frame}`)
  expect newest_complete(all).lines() == ["ep1/sh010 v1 1001-1010"]
  expect to_render(all, 0, with_suspects: false).lines() == ["ep1/sh010 v2 depth 1004"]
}

test "under a pattern, a repeated version is cut from the folders" {
  listing = samples.sequences(["exr_v1/sh010_v1.#.exr"], without_1004: ["exr_v2/sh010_v2.#.exr"])
  expect newest_complete(shots_in(listing, `{shot}_v{version}.{frame}`)).lines()
    == ["exr/sh010 v1 1001-1010"]
}

test "below a version's folder, a V for vertical doesn't turn frames into versions" {
  all = shots_in(samples.sequences(["promo/v2/promo_2027_H_#.png"], without_1004: [
    "promo/v2/promo_2027_V_#.png",
  ]))

  expect newest_complete(all).lines() == ["promo none 1001-1010"]
  expect to_render(all, 0, with_suspects: false).lines() == ["promo v2 2027_V 1004"]

  alone = shots_in(samples.sequences(without_1004: ["v003/abc_0010_motion_v_#.exr"]))
  expect to_render(alone, 0, with_suspects: false).lines() == [". v003 abc_0010_motion_v 1004"]
}

test "below other folders, a v and a separator still label a version" {
  paths: List<Str> = ["v_0003/intro_#_v_0003.exr", "promo_v2/sh010_#_v_0003.exr"]
  all = shots_in(samples.sequences(without_1004: paths))
  expect to_render(all, 0, with_suspects: false).lines()
    == [". v_0003 intro 1004", "promo_v2/sh010 v_0003 main 1004"]
}

test "an overwrite that died early leaves the rest old, but a repair doesn't" {
  overwritten: List<(Str, Int, Int)> = [
    ("sh010", 1001, 1030),
    ("sh020", 1101, 1130),
    ("sh030", 1001, 1001),
  ]
  var listing = scan.Listing {}
  for (shot, first, last) in overwritten {
    for frame in 1001..=1200 {
      listing.files.push(scan.File {
        path: "{shot}_v1.{frame}.exr",
        size: 1000,
        modified: Moment.epoch() + 1m * frame + if first <= frame <= last { 24h } else { 0s },
      })
    }
  }

  all = shots_in(listing)
  expect to_render(all, 0, with_suspects: true).lines() == ["sh010 v1 main 1031-1200"]
  expect to_render(all, 0, with_suspects: false).rows.is_empty()
  expect newest_complete(all).lines()
    == ["sh010 v1 1001-1200", "sh020 v1 1001-1200", "sh030 v1 1001-1200"]
}

test "two shots in folders that differ only in their version stay apart" {
  listing =
    samples.sequences(["render_v1/sh010_v1.#.exr"], without_1004: ["render_v2/sh020_v2.#.exr"])
  expect newest_complete(shots_in(listing)).lines()
    == ["render_v1/sh010 v1 1001-1010", "render_v2/sh020 none 1001-1010"]
}

fn on_sheet(listing: scan.Listing, text: Str) -> List<Frozen<Shot>> {
  catalog.fold(listing, none, sheet.parse(text)).shots
}

fn gap_lines(all: [Frozen<Shot>]) -> List<Text> { to_render(all, 0, with_suspects: false).lines() }

test "the sheet shows a render that died or never started, and no gap for a trim" {
  all = on_sheet(samples.short_night(), samples.short_night_sheet)
  expect gap_lines(all) == ["sh010 v1 main 1006-1010", "sh030 - main 1001-1004"]
  expect newest_complete(all).lines()
    == ["sh010 none 1001-1010", "sh020 v2 1003-1008", "sh030 none 1001-1004", "sh090 v1 1001-1010"]
}

test "each layer needs its own row's frames, and a blank one stands for the rest" {
  listing = samples.sequences(["sh010_beauty_v1.#.exr"], without_1004: ["sh010_depth_v1.#.exr"])
  text = "shot,layer,frames\nsh010,beauty,1001-1010\nsh010,matte,\"1001-1003,1008\""
  expect gap_lines(on_sheet(listing, text)) == ["sh010 v1 matte 1001-1003,1008"]
  expect stretches(on_sheet(listing, text)).lines()
    == ["sh010 v1 1004-1007,1009-1010", "sh010 none 1001-1003,1008"]
  expect gap_lines(on_sheet(listing, text.replace("beauty", "")))
    == ["sh010 v1 depth 1004", "sh010 v1 matte 1001-1003,1008"]
}

test "a blank layer stands for nothing if main and all the others are named" {
  all = on_sheet(scan.Listing {}, "shot,layer,frames\na,,1-9\na,main,1-2")
  expect gap_lines(all) == ["a - main 1-2"]
}

test "only a shot whose rows use a step prints one, and frames between steps don't count" {
  all = on_sheet(samples.on_twos(), samples.on_twos_sheet)
  expect to_render(all, 0, with_suspects: each(false, true)).lines() == [
    "sh010 v1 main 1003-1007x2,1013,1017-1021x2",
    "sh020 - main -9--1x4,3-4",
    "sh030 - main 1,3,5",
  ]
  expect newest_complete(all).lines()[0] == "sh010 none 1001-1021x2"
}

test "a version without its hold supplies nothing" {
  all = on_sheet(samples.held_background(), samples.held_background_sheet)
  expect gap_lines(all) == ["sh010 v3 bg 1"]
  expect newest_complete(all).lines() == ["sh010 v1 1001-1010"]
  expect stretches(all).lines() == ["sh010 v2 1001-1003,1005-1010", "sh010 v1 1004"]

  alone = on_sheet(samples.listing_of(["sh010_bg_v1.0001.exr"]), samples.held_background_sheet)
  expect gap_lines(alone) == ["sh010 v1 main 1001-1010"]
}

test "a due version with no file is listed as it's written, in its place by number" {
  listing = samples.sequences(["sh010_v003.#.exr", "sh020_v004.#.exr"])
  all = on_sheet(listing, "shot,frames,version\nsh010,1001-1010,v4\nsh020,1001-1010,v4")
  expect gap_lines(all) == ["sh010 v4 main 1001-1010"]
  expect newest_complete(all).lines() == ["sh010 v003 1001-1010", "sh020 v004 1001-1010"]

  others = on_sheet(listing, "shot,frames,version\nsh010,1001-1010,V02\nsh030,1,v7")
  expect others.map(shot => shot.versions.map(version => version.label).join(" "))
    == ["v003 V02", "v004", "v7"]
}

test "a huge range on the sheet is as cheap as any" {
  expect gap_lines(on_sheet(scan.Listing {}, "shot,frames\nsh010,1-999999999999"))
    == ["sh010 - main 1-999999999999"]
}

// The rest compares the whole way from names to reports with a model that looks at one file at a
// time. Versions and frames share their numbers, so that a mix-up shows.
type Number = Int where 8 <= it <= 11
type Pass = fog | trees
data Rendered { version: Number, layer: Pass, frame: Number, is_empty: Bool }
type Layout = flat | version_last | nested

fn path_of(file: Rendered, layout: Layout) -> Text {
  (version, layer, frame) = ("v{file.version}", file.layer.name, file.frame.zero_pad(4))
  match layout {
    :flat => "sh9_{layer}_{version}_{file.frame}.png"
    :version_last => "sh9_{layer}.{frame}.{version}.png"
    :nested => "sh9/{version}/{layer}/{frame}.png"
  }
}

fn expand(text: Str) -> List<Int> {
  text.split(',').list().flat_map(range => {
    ends = range.split('-').map(number => number.to_int() else panic("not a number"))
    List.filled_by(ends[ends.size - 1] - ends[0] + 1, step => ends[0] + step)
  })
}

test "the reports agree with a plain model" (drawn: List<Rendered>, layout: Layout) {
  files = Map.of(drawn, file => (path_of(file, layout), file)).values()
  all = shots_in(scan.Listing {
    files: files.map(file => scan.File {
      path: path_of(file, layout),
      size: Int(not file.is_empty),
      modified: Moment.epoch(),
    }),
  })

  expect all.size == min(files.size, 1)
  if files.is_empty() { return }

  numbers: List<Int> = [8, 9, 10, 11]
  required =
    numbers.filter(n => files.any(file => file.frame <= n) and files.any(file => file.frame >= n))
  versions = numbers.filter(n => files.any(file => file.version == n)).reversed()
  layers = Pass.all.filter(layer => files.any(file => file.layer == layer))

  again = layers.map(
    layer => ("{layer.name}", required.filter(frame => not has(files, versions[0], [layer], frame)))
  )
  expect to_render(all, 0, with_suspects: false).rows.map(row => (row[2], expand(row[3])))
    == again.filter(((_, frames)) => not frames.is_empty())

  complete =
    versions.first_where(version => required.all(frame => has(files, version, layers, frame)))
  expect newest_complete(all).rows[0][1] == label(complete)

  for frame in numbers {
    suppliers = stretches(all).rows.filter(row => expand(row[2]).has(frame)).map(row => row[1])
    newest = versions.first_where(version => has(files, version, layers, frame))
    if required.has(frame) {
      expect suppliers == [label(newest)]
    } else {
      expect suppliers.is_empty()
    }
  }
}

fn has(files: [Rendered], version: Int, layers: [Pass], frame: Int) -> Bool {
  layers.all(layer => files.has(Rendered { version, layer, frame, is_empty: false }))
}

fn label(version: Int?) -> Text {
  if version is some(number) { "v{number}" } else { "none" }
}
