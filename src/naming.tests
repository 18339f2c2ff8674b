import ./app { App }
import ./samples { layers_of }
import ./sessions { printed_by, screen_of, with_sheet }

fn read(path: Str) -> Text {
  Name { identity, frame } = guess(path)
  "{identity.shot} | {identity.version_label} | {identity.layer} | {frame}"
}

test "the usual layouts of a coded shot all read alike" {
  path = each(
    "sh010/v003/trees/sh010_trees_v003.1001.exr",
    "sh010/trees/v003/sh010_trees_v003.1001.exr",
    "sh010/sh010_trees_v003/sh010_trees_v003.1001.exr",
    "sh010/v003/trees/frame_1001.PNG",
    "sh010_trees_v003.1001.exr",
    "sh010_v003_trees1001.tif",
    "sh010v003.1001.trees.exr",
    "sh010_trees.1001.v003.exr",
    "v003/sh010/trees/1001.exr",
    "v003/trees/sh010_trees_v003.1001.exr",
  )
  expect read(path) == "sh010 | v003 | trees | 1001"
}

test "a shot with no code ends at its version or at a pass" {
  path = each(
    "logo reveal/v2/depth/0007.png",
    "logo reveal/depth/v2/0007.png",
    "logo reveal/depth/logo_reveal_depth_v2.0007.png",
    "logo reveal_depth_v2.0007.png",
    "logo reveal_v2/logo reveal_depth_v2.0007.png",
    "logo reveal v2 depth 0007.png",
  )
  expect read(path) == "logo reveal | v2 | depth | 7"
}

test "the folders above a shot are part of its name" {
  expect read("ep_01/sh_01/v1/0001.png") == "ep_01/sh_01 | v1 | main | 1"
  expect read("2027-01-07/intro/v1/0001.png") == "2027-01-07/intro | v1 | main | 1"
  expect read("project_v2/intro_v7.0001.png") == "project_v2/intro | v7 | main | 1"
}

test "words that only look like a code or a version stay in the name" {
  expect read("shot_010_020_fog_v1.0001.png") == "shot_010_020 | v1 | fog | 1"
  expect read("ship_wide_v1.0001.png") == "ship_wide | v1 | main | 1"
  expect read("v8_engine_v002.0001.png") == "v8_engine | v002 | main | 1"
}

test "a version's folder overrules the files that were copied into it" {
  expect read("intro/v004/intro_v003.0001.png") == "intro | v004 | main | 1"
}

test "a project's version doesn't overrule a shot's" {
  expect read("promo_v2/sh010/v007/promo_sh010_v007.0001.png")
    == "promo_v2/sh010 | v007 | promo | 1"
  expect read("v8_engine/v007/0001.png") == "v8_engine | v007 | main | 1"
}

test "a project's folder changes nothing but the start of the shot's name" {
  project = each("promo_v2", "promo_v7", "promo v2 final", "other_v2")
  path = each(
    "intro/v7/0001.png",
    "intro/v7/promo_intro_v7.0001.png",
    "intro/v7/depth/promo_intro_v6.0001.png",
    "promo_sh010_v7.0001.png",
    "promo_sh010_v7/0001.png",
    "promo_sh010_v7/promo_sh010_depth_v6.0001.png",
    "sh010/promo_sh010_v7.0001.png",
  )
  expect read("{project}/{path}") == "{project}/{read(path)}"
}

test "a short number doesn't take the place of a frame that the name points out" {
  expect read("sh010_frame0001_v1.2.exr") == "sh010 | v1.2 | main | 1"
  expect read("sh010_v003.1001.light_01.exr") == "sh010 | v003 | light_01 | 1001"
  expect read("sh010_v003.1002 2.exr") == "sh010 | v003 | 2 | 1002"
}

test "a word that only says that a number is the frame makes no layer" {
  app = App.new(samples.sequences(["intro_v1_f#.png"], without_1004: ["intro_v2_img_#.png"]))
  expect printed_by(app, ["p\r"]) == "intro\tv2\tmain\t1004\n"
  expect printed_by(app, ["n\r"]) == "intro\tv1\t1001-1010\n"
}

test "parts that are left out get stand-ins" {
  expect read("0001.png") == ". | unversioned | main | 1"
  expect read("intro/beauty/intro.-002.png") == "intro | unversioned | beauty | -2"
}

test "other files are refused with a reason" {
  expect guess(each("notes", "intro.0001.txt", "a.0001.exr.tmp", "a.png/b1")) fails :not_an_image
  expect guess(each("sh010_v003.exr", "0001/poster.png")) fails :unnumbered
}

const pieces: List<Text> = [
  "sh010", "shot", "v2", "V", "version", "_", ".", "-", "/", " ", "0001", "7", "depth", "é",
  "frame",
]

test "a path is its head, its frame and its tail" (choices: List<u8>) {
  path = choices.map(choice => pieces[choice % pieces.size]).join("") + ".exr"
  Name { identity, frame } = guess(path) catch :unnumbered { return }
  expect path.strip_prefix(identity.head)?.strip_suffix(identity.tail)?.to_int() == frame
  expect not identity.shot.is_empty() and not identity.layer.is_empty()
}

test "a size or a rate after a version's dot is a layer" {
  (whole, short) =
    each(("1920x1080", "1080x1080"), ("4K", "2k"), ("1080p", "720p"), ("30fps", "25fps"))
  app = App.new(samples.sequences(["intro_v01.{whole}.#.exr"], without_1004: [
    "intro_v01.{short}.#.exr",
  ]))
  expect printed_by(app, ["p\r"]) == "intro\tv01\t{short}\t1004\n"
  expect printed_by(app, ["n\r"]) == "intro\tnone\t1001-1010\n"
}

test "two whole sizes make one complete version" {
  app = App.new(samples.sequences(["intro_v01.1920x1080.#.exr", "intro_v01.3840x2160.#.exr"]))
  expect printed_by(app, ["p\r"]).is_empty()
  expect printed_by(app, ["n\r"]) == "intro\tv01\t1001-1010\n"
}

test "a version keeps its own dots and letter before a size" {
  app = App.new(samples.sequences(["intro_v1.2.4k.#.exr", "outro_v2.#.exr"], without_1004: [
    "intro_v1.10b.4k.#.exr", "outro_v2k.#.exr",
  ]))

  expect printed_by(app, ["p\r"]) == "intro\tv1.10b\t4k\t1004\noutro\tv2k\tmain\t1004\n"
  expect printed_by(app, ["n\r"]) == "intro\tv1.2\t1001-1010\noutro\tv2\t1001-1010\n"
}

test "only a whole word is a size or a rate" {
  version = each("v1.4", "v1.4b", "v1.4x", "v4k", "v_1080p")
  expect read("a_{version}.0001.exr") == "a | {version} | main | 1"
  expect read("a_v1.4kg.0001.exr") == "a | v1.4 | kg | 1"
  expect read("a_v1.16x9b.0001.exr") == "a | v1.16 | x9b | 1"
  expect read("a_v1.29.97fps.0001.exr") == "a | v1.29 | 97fps | 1"
  expect read("a_1.4k_v2_b.4k.0001.exr") == "a_1.4k | v2 | b.4k | 1"
}

test "a frame that's pointed out stays so after 4k" {
  expect read("a_v1.4k.1001.light_01.exr") == "a | v1 | 4k_light_01 | 1001"
}

test "a size is no part of the version, even if its end is taken for the frame" {
  expect read("a.0001.v9.0x100.exr") == read("a.0001.v9_0x100.exr")
  expect read("a_v1.2x1001.exr") == "a | v1 | 2x | 1001"
}

test "a size is no part of the version, even if the frame is joined to it" {
  expect read("a_v1.1080p0001.exr") == "a | v1 | 1080p | 1"
}

// N is a version, and S a size or a rate.
const sized_paths: List<Text> = [
  "a_vN.S.0001",
  "a_depth_vN.S.0001",
  "sh010_fog_V00N.S_0001",
  "a_ver N.S.left.0001",
  "a_v_000N.S.0001",
  "a.0001.vN.S",
  "a_vN.S.25fps.0001",
  "a/vN.S/0001",
  "a/vN.S/a_vN.S.0001",
  "exr_vN.S/a_vN.0001",
  "sh010_vN.S/fog_vN.S.0001",
  "vN.S/a_0001_v_0003",
]

test "a size or a rate is read alike after a version's dot and after an underscore" (
  width: u16,
  height: u16,
) {
  set_time_limit(120s)
  for size in ["{width}x{height}", "{height}X{width}", "{width}k", "{width}P", "{width}Fps"] {
    for path in sized_paths {
      for versions in [["9", "10"], ["1.2", "1.10b"]] {
        (dotted, apart) = (
          versions.map(n => path.replace("N", n).replace("S", size) + ".exr"),
          versions.map(
            n => path.replace("N.S", "{n}_S").replace("N", n).replace("S", size) + ".exr"
          ),
        )

        expect layers_of(dotted.map(one => one[..])) == layers_of(apart.map(one => one[..]))
      }
    }
  }
}

test "a row can ask for one size, and leave the other off the sheet" {
  listing =
    samples.sequences(["intro_v01.1920x1080.#.exr"], without_1004: ["intro_v01.1080x1080.#.exr"])
  app = with_sheet(listing, "shot,layer,frames\nintro,1920x1080,1001-1010")
  expect printed_by(app, ["p\r"]).is_empty()
  expect printed_by(app, ["n\r"]) == "intro\tv01\t1001-1010\n"
  expect screen_of(app, ["\r"]).contains("1080x1080 not on sheet")
}
