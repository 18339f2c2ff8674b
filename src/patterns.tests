import ./app { App, Settings }
import ./catalog
import ./samples
import ./scan { Listing }
import ./sessions { printed_by }

fn applied(pattern: Str, path: Str) -> Text {
  Name { identity, frame } = (Pattern.read(pattern) else panic("not a pattern")).apply(path)
  "{identity.shot} | {identity.version_label} | {identity.layer} | {frame}"
}

test "a pattern tells an unlabeled version from the frame, on either side of it" {
  expect applied(`{shot}.{frame}.{version}`, "x/intro.0012.0003.exr")
    == "x/intro | v0003 | main | 12"
  expect applied(`{shot}_{layer}_{version}_{frame}`, "café_night_trees_003_-012.exr")
    == "café_night | v003 | trees | -12"
}

test "a pattern may name folders and an extension, and pass over text" {
  expect applied(`{shot}/take{version}/*{frame}.png`, "a/intro/take2/b_0012.png")
    == "a/intro | v2 | main | 12"
}

test "with no shot in the pattern, the folders above it are the whole name" {
  expect applied(`{layer}.{frame}`, "ep1/intro/fog/left/fog.1.exr").starts_with("ep1/intro |")
  expect applied(`{layer}.{frame}`, each("fog.1.exr", "v2/intro/fog.1.exr")).starts_with(". |")
}

test "a field that's repeated has to be the same each time" {
  expect applied(`{shot}/{shot}_{layer}.{frame}`, "a/a_b_c.1.exr") == "a | unversioned | b_c | 1"
  expect applied(`{shot}/{shot}_{layer}.{frame}`, "a/b_c.1.exr") fails :unmatched
}

test "a number is never cut in two" {
  expect applied(`{shot}_v{version}{frame}`, "a_v0030001.exr") fails :unmatched
}

test "a pattern needs one frame, and no unknown field" {
  expect Pattern.read(each("", `{shot}`, `{frame}{frame}`, `{frame}{take}`, `{frame`)) is none
}

test "any name can be tried" (name: Text) {
  _ = applied(`{shot}*{version}_{frame}`, "{name.first_bytes(255)}.exr") catch :unmatched { "" }
}

test "a loose pattern passes over a labeled version" {
  pattern = each(`*{frame}*`, `{shot}_{frame}*`, `{shot}_*{frame}*`)
  marked = each("v003", "V0003", "v_3", "v_0003", "v-0003", "ver_3", "version 0003")
  expect applied(pattern, "intro_0012_{marked}.exr").ends_with("| 12")
}

test "a still's version isn't a frame, unless the pattern spells out its label" {
  expect applied(`{shot}{frame}`, each("intro_v003.exr", "intro_ver-3.exr")) fails :unmatched
  expect applied(`{shot}_v{frame}`, "motion_v0012.exr") == "motion | unversioned | main | 12"
}

test "a pattern can say that a lone v ends the layer" {
  expect applied(`{shot}_v{version}_{layer}_{frame}`, "shot_0010_v3_motion_v_12.exr")
    == "shot_0010 | v3 | motion_v | 12"
}

test "a plus sign isn't part of a frame, so a.+002 can't pass for a.0002" {
  expect applied(`{shot}.{frame}`, "a.+002.exr") fails :unmatched
  expect applied(`{shot}.+{frame}`, "a.+002.exr") == "a | unversioned | main | 2"
}

test "a * doesn't swallow a frame's minus sign" {
  expect applied(`{shot}/v{version}/*{frame}`, "a/v1/a.-003.exr") == "a | v1 | main | -3"
}

test "a pattern reads a frame's sign, whatever comes before it" (frame: i16) {
  pattern =
    each(`*{frame}`, `*{frame}*`, `{shot}*{frame}`, `{shot}_{layer}{frame}`, `*v{version}*{frame}`)
  number = (if frame < 0 { "-" } else { "" }) + Int(frame).abs().zero_pad(3)
  for gap in [".", "_"] {
    expect applied(pattern, "x/a_v1_fog{gap}{number}.exr").ends_with("| {frame}")
  }

  expect applied(`*{frame}`, "x/{number}.exr").ends_with("| {frame}")
}

test "a dash after a word, or one that the pattern spells out, is no sign" {
  expect applied(`*{frame}`, each("a-003.exr", "a - 003.exr")).ends_with("| 3")
  expect applied(`*_-{frame}`, "a_-003.exr").ends_with("| 3")
}

test "names that don't match a loose pattern are refused quickly" {
  for frame in 1001..=1500 {
    path = "big_client_spot_12_wide_camera_evening_light_beauty_denoised_v003.{frame}.exr"
    expect applied(`*{shot}*{layer}*_take{version}.{frame}`, path) fails :unmatched
  }
}

// Trying every way to place so many pieces would never end.
test "a long pattern fits a name that was written from it, and refuses another" (
  choices: [u8; 24],
) {
  pieces: List<(Str, Str)> = [("*", "ab"), ("*", ""), ("*", "_"), ("_", "_"), (`{shot}`, "a_b")]
  chosen = choices.map(choice => pieces[choice % pieces.size])
  (pattern, name) = (chosen.map(piece => piece.0).join(""), chosen.map(piece => piece.1).join(""))
  expect applied(pattern + `.{frame}`, "{name}.12.exr").ends_with("| 12")
  expect applied(pattern + `.{frame}`, "{name}_12.exr") fails :unmatched
}

test "a name that was written from a pattern reads back, however the pattern ends" (
  shot_parts: List<u8>,
  version_parts: List<u8>,
  major: u16,
  frame: i16,
) {
  shot = "intro" + shot_parts.first_items(3).map(n => ".{n}").join("")
  version = "{major}" + version_parts.first_items(3).map(n => ".{n}").join("")
  for (pattern, stem, label) in [
    (`{shot}_v{version}.{frame}`, "{shot}_v{version}.{frame}", "v{version}"),
    (`{shot}.{frame}`, "{shot}.{frame}", "unversioned"),
    (`{shot}_{frame}_v{version}`, "{shot}_{frame}_v{version}", "v{version}"),
    (`v{version}/{shot}.{frame}`, "v{version}/{shot}.{frame}", "v{version}"),
  ] {
    for extension in [".exr", ".JP2"] {
      for ending in ["", extension, ".*"] {
        expect applied(pattern + ending, stem + extension) == "{shot} | {label} | main | {frame}"
      }
    }
  }
}

fn under_pattern(listing: Listing, pattern: Str) -> App {
  App.new(listing, Settings { pattern: Pattern.read(pattern) })
}

test "a final .* stands for the extension if it can, and otherwise for more" {
  versions = samples.sequences(without_1004: [
    "intro_v1.1.#.exr", "intro_v1.2.#.exr", "outro_v1.#.final.exr",
  ])
  expect printed_by(under_pattern(versions, `{shot}_v{version}.{frame}.*`), ["p\r"])
    == "intro\tv1.2\tmain\t1004\noutro\tv1\tmain\t1004\n"

  numbered = samples.sequences(without_1004: ["intro.01.#.exr", "intro.02.#.exr"])
  expect printed_by(under_pattern(numbered, `{shot}.{frame}.*`), ["p\r"])
    == "intro.01\tunversioned\tmain\t1004\nintro.02\tunversioned\tmain\t1004\n"
}

test "a final .* stands for more than the extension, sooner than make a version the frame" {
  version = each("v1.2", "v.0003", "v.3")
  expect applied(`{shot}.{frame}.*`, "x/a.1001.{version}.exr") == "x/a | unversioned | main | 1001"
  expect applied(`{shot}_{frame}.*`, "a_1001.v_0003.exr") == "a | unversioned | main | 1001"
}

test "any other number before the extension is the frame" {
  expect applied(`{shot}.{frame}.*`, "a.1001.2.exr") == "a.1001 | unversioned | main | 2"
  expect applied(`{shot}.{frame}.*`, "a.01.motion_v.1001.exr").ends_with("| 1001")
  expect applied(`{shot}_v{version}.{frame}.*`, "a.101_v1.2.12.exr") == "a.101 | v1.2 | main | 12"
  expect applied(`{shot}_v{version}.{frame}.*`, "a.100_v0.100.0.exr") == "a.100 | v0.100 | main | 0"
}

test "under a pattern, a version can end as a size does" {
  paths: List<Str> = [
    "v1.4k/a_v1.4k.1.exr", "v1.4k/a_v1.4k.01.exr", "v2.4k/a_v2.4k.1.exr", "v2.4k/a_v2.4k.01.exr",
  ]

  shots = catalog.fold(samples.listing_of(paths), Pattern.read(`{shot}_v{version}.{frame}`)).shots
  expect shots.map(shot => (shot.name, shot.versions[0].label, shot.layers.size))
    == [("a", "v2.4k", 2)]
}
