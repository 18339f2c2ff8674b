import ./app { App }
import ./catalog { fold }
import ./samples { layers_of, listing_of }
import ./sessions { printed_by, screen_of }

test "shots that have their folder's name in different places are two shots" {
  (first, second) = ("title/title_end_v1.#.exr", "title/end_title_v2.#.exr")
  app = App.new(samples.sequences([second], without_1004: [first]))
  expect screen_of(app).contains("2 shots")
  expect printed_by(app, ["p\r"]) == "title/end\tv1\tmain\t1004\n"
  expect printed_by(App.new(samples.sequences([first], without_1004: [second])), ["s\r"])
    == "title/end\tv1\t1001-1010\ntitle/end_title\tv2\t1001-1003,1005-1010\ntitle/end_title\tnone\t1004\n"
}

test "a layer is asked for again if it has its folder's name in another place" {
  app = App.new(samples.sequences(["intro/v1/fog_intro_v1.#.exr", "intro/v2/intro_fog_v2.#.exr"]))
  expect printed_by(app, ["p\r"]) == "intro\tv2\tfog~intro/v*/fog_intro_v*.*.exr\t1001-1010\n"
  expect printed_by(app, ["n\r"]) == "intro\tnone\t1001-1010\n"
}

type NameWord = title | end | card

type Words = List<NameWord> where 1 <= it.size <= 4

test "names that are apart in no folder are apart in one that they repeat" (drawn: List<Words>) {
  all = Set.of(drawn.map(words => words.map(word => word.name).join("_")))

  // In that folder, end is short for title_end.
  names = all.keys().filter(name => name.contains("title") or not all.has("title_{name}"))
  for folder in ["", "title/", "Title/", "exr_vN/title/", "title/vN/"] {
    var paths = List<Text>()
    for name in names {
      for _ in 0..2 {
        paths.push("{folder}{name}_vN.1.exr".replace("N", "{paths.size}"))
      }
    }

    // Each name has two versions of its own, which are one layer of one shot.
    shots = fold(listing_of(paths.map(path => path[..]))).shots
    expect shots.sum(shot => shot.layers.size) == names.size
    if folder != "title/vN/" { expect shots.size == names.size }
  }
}

test "a shot is named in full only beside one that would have its name" {
  expect layers_of(["t/end_t_v2.1.exr"]) == ["t/end v2 main 1"]
  expect layers_of(["t/a_t_b_v1.1.exr", "t/a_b_t_v2.2.exr"])
    == ["t/a_b_t v2 main 2", "t/a_t_b v1 main 1"]
  expect layers_of(["t/t_end_v1.1.exr", "t/end_t_v2.2.exr", "t/t_end_t_v3.3.exr"])
    == ["t/end v1 main 1", "t/end_t v3 main 3", "t/end_t~ v2 main 2"]
}

test "a shot that's named in full keeps its passes and its own folders" {
  expect layers_of([
    "t/t_end_v1.1.exr", "t/end_t_depth_v2.2.exr", "t/end_mask_t_v2.3.exr", "t/end_t/v2/fog/4.exr",
    "t/end_t/end_t_v2.5.exr",
  ])
    == [
      "t/end v1 main 1", "t/end_t v2 depth 2", "t/end_t v2 mask 3", "t/end_t v2 fog 4",
      "t/end_t v2 main 5",
    ]
}

test "a folder's name beside a code, a pass or a version splits no shot or layer" {
  (first, second) = each(
    ("t/t_end_v1", "t/end_v2"),
    ("t/end_v1", "t/end_v2_t"),
    ("ep1/ep1_sh010_v1", "ep1/sh010_ep1_v2"),
    ("sh010/sh010_fog_v1", "sh010/fog_sh010_v2"),
    ("intro/intro_depth_v1", "intro/depth_intro_v2"),
    ("depth/intro_v1", "depth/intro_depth_v2"),
    ("acme/intro/acme_intro_v1", "acme/intro/intro_acme_v2"),
  )
  shots = fold(listing_of(["{first}.1.exr"[..], "{second}.1.exr"[..]])).shots
  expect shots.map(shot => (shot.versions.size, shot.layers.size)) == [(2, 1)]
}
