fn frame_in(stem: Str) -> Frame? { find_frame(stem, [])?.frame }

fn version(text: Str) -> VersionNumber { VersionNumber.read(text) else panic("not a version") }

fn versions_in(name: Str) -> List<VersionNumber> { find_versions(name).map(mark => mark.number) }

test "the frame is found among other numbers" {
  stem = each(
    "12",
    "0012",
    "sh010_v003.0012",
    "sh010_v003_0012",
    "sh010.0012.v003",
    "sh010_0012v003",
    "shot_0010_beauty0012",
    "shot_010_frame12",
    "frame0012_v2",
    "a.0012.mask2",
    "a.12.depth",
    "a.0012_1920x1080",
    "a.0012.4k",
    "a.0012_24fps",
    "env0012",
    "UV0012",
    "motion_v.0012",
    "a-0012",
    "a - 0012",
    "a_v1.2.0012",
    "é0012",
    "a.0012.version_0007",
  )
  expect frame_in(stem) == 12
}

test "the tail of a dotted version isn't a frame, if one comes before it" {
  expect frame_in(each("a.0012.v1.2", "a.012_v1.2.3", "shot_0010_v1.12")) == 12
}

test "a frame that the name points out is found, whatever short numbers follow" (
  frame: u16,
  endings: List<(u8, u8)>,
) {
  labels: List<Str> = [" ", "_", ".light_", "_take", "_v1.", "_ver 2.0.", "_v_", "-copy-"]
  tail =
    endings.first_items(4).map(((label, n)) => "{labels[label % labels.size]}{n % 100}").join("")
  for head in ["frame", "sh010_frame_", "heroFrame ", "abc_0010_v003.", "a_v1.2.", "a_v_2b."] {
    expect frame_in("{head}{Int(frame).zero_pad(4)}{tail}") == Int(frame)
  }
}

test "a long number still takes the place of a held frame or a version's date" {
  expect frame_in(each("frame0050_hold.012", "a_v1.20270108.0012", "keyframe0050_12")) == 12
}

test "a frame may be negative" {
  expect frame_in(each("a.-005", "a_-5", "-005", "a.-005.v2")) == -5
}

test "a still has no frame" {
  stem = each(
    "",
    "poster",
    "sh010_v003",
    "v0003",
    "logoV0003",
    "sh010v3",
    "a_ver12",
    "a_Version 0012",
    "a_v_003",
    "a_v2b",
    "sh010_beauty",
    "a_1920x1080",
    "a.1000000000000000000",
  )
  expect frame_in(stem) is none
}

test "a number that belongs to a folder's name isn't a frame" {
  expect find_frame("shot_0010_v003", ["shot_0010", "v003"]) is none
  expect find_frame("shot_0010.0010", ["shot_0010", "0010"])?.start == 10
}

test "a frame that equals its shot's number isn't a repeat of the folder" {
  expect find_frame("0010_0010_0010", ["0010_0010"])?.start == 10
}

test "any frame can follow a folder's name" {
  (scene, shot, frame) = (each("1", "01", "010"), each("1", "01", "010"), each("1", "01", "010"))
  folder = "{each("", "sh_")}{scene}{each("_", ".")}{shot}"
  head = "{each("", "ep_")}{folder}{each("_", ".")}"
  expect find_frame(head + frame, [folder])?.start == head.size
}

test "a version and a frame are told apart in either order" (number: u16, frame: u32) {
  for label in ["v", "V", "ver", "version_"] {
    for gap in [".", "_", "-", " "] {
      for width in [1, 4] {
        marked = "{label}{Int(number).zero_pad(width)}"
        padded = Int(frame).zero_pad(width)
        expect frame_in("sh010{gap}{marked}{gap}{padded}") == Int(frame)
        expect frame_in("sh010{gap}{padded}{gap}{marked}") == Int(frame)
        expect frame_in("sh010{gap}{marked}") is none
        expect versions_in("sh010{gap}{marked}") == [VersionNumber { numbers: [number] }]
      }
    }
  }
}

test "a v with a separator labels a version, if another number can be the frame" {
  (gap, apart) = (each(".", "_", "-", " "), each(".", "_", "-", " "))
  marked = "{each("v", "V")}{apart}{each("3", "003", "0003", "00003")}"
  frame = each("12", "012", "0012", "frame0012")
  expect frame_in("intro{gap}{frame}{gap}{marked}") == 12
  expect frame_in("intro{gap}{marked}{gap}{frame}") == 12
  expect frame_in("intro{gap}{marked}{gap}{frame}{gap}depth") == 12
  expect versions_in("intro{gap}{marked}") == [version("3")]
}

test "the v of a layer's name is no label" {
  expect frame_in(each("motion_v_0012", "sh010_v003_motion_v_0012", "shot_0010_motion_v.0012"))
    == 12
  expect frame_in("motion_v.-012") == -12
  expect frame_in(each("a_0012_motion_v_0003", "a.0012.motion.v.0003")) == 12
  expect versions_in("promo_v_1080x1920").is_empty()
}

test "a shot's numbers don't change the frame that follows its version and layer" {
  shot =
    each("intro", "sh010", "shot_010", "abc_0010", "abc.0010.0020", "promo 2027", "v8_engine_1")
  label = each("v3", "V0003", "ver_3", "v1.2")
  layer = each("beauty", "v", "motion_v", "motion.V", "uv", "mask2")
  gap = each(".", "_", "-", " ")
  expect frame_in("{shot}{gap}{label}{gap}{layer}{gap}0012") == 12
}

test "below a version's folder, no words before a lone v displace the frame" (
  choices: List<u8>,
  frame: u32,
) {
  words: List<Str> = ["promo", "2027", "0010", "frame0001", "v3.0002", "v_0003", "1.2", "1920x1080"]
  number = Int(frame).zero_pad(4)
  for gap in [".", "_", "-", " "] {
    head = choices.first_items(5).map(choice => words[choice % words.size] + gap).join("")
    for folder in ["v2", "V0003", "ver3", "Version1.2b", "_v2_"] {
      for stem in ["{head}v{gap}{number}", "{head}tallV_{number}"] {
        expect find_frame(stem, [folder])?.frame == Int(frame)
        expect find_frame(stem, ["promo", folder, stem])?.frame == Int(frame)
      }
    }
  }
}

test "no other folder makes a version the frame" {
  folder = each("v_2", "ver 2", "version_0002", "promo_v2", "v2_final", "v2_v3", "v", "2", "uv2")
  expect find_frame("intro_0012_v_0003", [folder])?.frame == 12
}

test "a version's folder makes no other ending the frame" {
  ending = each("v_003", "v0003", "ver_0003", "v_0003_depth", "v_0003b")
  expect find_frame("intro_0012_{ending}", ["v3"])?.frame == 12
}

test "an earlier version or code doesn't make the last version a frame" {
  expect frame_in(each("v8_engine_0012_v_0003", "promo_v2_intro_0012_v_0003", "sh010.12_v_0003"))
    == 12
}

test "ver and version may have several separators after them" {
  marked = each("ver. 3", "Version - 0003", "ver__3")
  expect frame_in("intro 0012 {marked}") == 12
  expect versions_in("intro {marked}") == [version("3")]
}

test "versions are read with their dots and letters" {
  expect versions_in("a_v1.2_b_V03C") == [version("1.2"), version("3c")]
  expect versions_in("a_v2beauty") == [version("2")]
  expect versions_in("env2_aov3_server4").is_empty()
}

test "versions are ordered by their numbers" {
  ordered = [
    VersionNumber {},
    version("0"),
    version("2"),
    version("2b"),
    version("2.1"),
    version("010"),
  ]
  for at in 1..ordered.size { expect ordered[at - 1] < ordered[at] }
}

expect natural_key("sh2") < natural_key("SH10")

test "any name can be looked at" (name: Text) {
  _ = (find_frame(name, []), find_versions(name), natural_key(name))
}
