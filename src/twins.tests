import ./app { App }
import ./catalog { fold }
import ./patterns { Pattern }
import ./samples { layers_of }
import ./scan { File, Listing }
import ./sessions { down, printed_by, type_into, with_sheet }

test "a preview in another format fills no gap" {
  expect layers_of(["a_v1.1.exr", "a_v1.2.jpg", "a_v2.1.exr"])
    == ["a v2 main.exr 1", "a v1 main.exr 1", "a v1 main.jpg 2"]
}

test "a layer may change its format from one version to the next" {
  expect layers_of(["a_v1.1.jpg", "a_v2.1.exr"]) == ["a v2 main 1", "a v1 main 1"]
}

test "a sequence that's spelled differently fills no gap" {
  (other, name) = each(("a_v1_0002.exr", "a_v*_*.exr"), ("a/a_v1.0002.exr", "a/a_v*.*.exr"))
  expect layers_of(["a_v1.0001.exr", "a_v1.0003.exr", other])
    == ["a v1 main~a_v*.*.exr 1,3", "a v1 main~{name} 2"]
}

test "a sequence whose version is padded differently fills no gap" {
  expect layers_of(["a_v1.0001.exr", "a_v1.0003.exr", "a_v01.0002.exr"])
    == ["a v1 main~a_v1.####.exr 1,3", "a v1 main~a_v01.####.exr 2"]
}

// Ways to render one layer, with N for the version. All but the last are in the same format.
const guessed_sources: List<Text> = [
  "a/vN/a_vN.0001.exr", "a/vN/a_vN_0001.exr", "a/vN/a_vN-N.exr", "a/vN/a_v2.0001.exr",
  "a/vN/a.0001.V00N.exr", "a/vN/a_vN.0001.jpg",
]

const patterned_sources: List<Text> = [
  "cam9/takeN/a_takeN.1.exr", "cam10/takeN/a_takeN.1.exr", "retake9/takeN/a_takeN.1.exr",
  "take90/takeN/a_takeN.1.exr", "vN/takeN/a_takeN.1.exr", "cam9/takeN/a_takeN.1.jpg",
]

type Source = Int where 0 <= it <= 5
type Number = Int where 9 <= it <= 10

// Returns each layer's name and source, for every version. A file's size says where it came from.
fn named_sources(rendered: Set<(Number, Source)>, is_patterned: Bool) -> List<(Text, Int)> {
  sources = if is_patterned { patterned_sources } else { guessed_sources }
  pattern = if is_patterned {
    Pattern.read(`take{version}/{shot}_take{version}.{frame}`)
  } else {
    none
  }

  files = rendered.map(((version, source)) => File {
    path: sources[source].replace("N", "{version}"),
    size: source,
    modified: Moment.epoch(),
  })

  fold(Listing { files }, pattern).shots.flat_map(shot => shot.versions.flat_map(version => {
    version.layers.map((layer, found) => (copy layer, found.files[0].size))
  }))
}

test "a twin's name stands for one source, in every version and every scan" (
  first: Set<(Number, Source)>,
  second: Set<(Number, Source)>,
  is_patterned: Bool,
) {
  has_twins = [9, 10].any(n => first.count(((version, source)) => version == n and source < 5) > 1)
  if not has_twins { return }

  named = named_sources(first, is_patterned)
  for (name, source) in named {
    expect named.all(other => (other.0 == name) == (other.1 == source))
    expect named_sources(second, is_patterned).all(other => other.0 != name or other.1 == source)
  }
}

test "twins with a size have the same names in every version" {
  expect layers_of(["a_v1.4k.1.exr", "a_v1_4k.2.exr", "a_v2.4k.3.exr"])
    == ["a v2 4k~a_v*.4k.*.exr 3", "a v1 4k~a_v*.4k.*.exr 1", "a v1 4k~a_v*_4k.*.exr 2"]
}

test "an excused twin doesn't stand in for the one that a version lacks" {
  var app = App.new(samples.listing_of(["a/a_v1.1.exr", "a_v1.1.exr", "a_v2.1.exr"]))
  _ = type_into(edit app, ["\r", down, down, "xn\r"])
  expect app.output == "a\tv1\t1\n"
}

test "a row can ask for one twin, in every version" {
  listing =
    samples.sequences(["intro_v1.#.exr"], without_1004: ["intro_v1.#.jpg", "intro_v2.#.exr"])
  app = with_sheet(listing, "shot,layer,frames\nintro,main.exr,1001-1010")
  expect printed_by(app, ["p\r"]) == "intro\tv2\tmain.exr\t1004\n"
  expect printed_by(app, ["s\r"]) == "intro\tv2\t1001-1003,1005-1010\nintro\tv1\t1004\n"
}
