import ./ranges
import ./samples { listing_of }

fn layers_of(paths: [Str]) -> List<Text> {
  fold(listing_of(paths), _ => Choices {}).shots
    .flat_map(shot => shot.versions.flat_map(version => {
      version.layers.map(
        (layer, found) => "{shot.name} {version.label} {layer} {found.filled.text()}"
      )
    }))
}

test "files are grouped by shot, version and layer" {
  expect layers_of([
    "sh10_v1.1.exr", "sh2_v9_a.1.exr", "sh2_v9_a.2.exr", "sh2_v9_b.2.exr", "sh2_v10_a.4.exr",
  ]) == ["sh2 v10 a 4", "sh2 v9 a 1-2", "sh2 v9 b 2", "sh10 v1 main 1"]
}

test "a padded version after v and a separator doesn't make each file a shot" {
  expect layers_of([
    "intro_0001_v_0003.exr", "intro_0003_v_0003.exr", "intro_0004_v_0003.exr",
    "intro_0002_v_0002.exr",
  ]) == ["intro v_0003 main 1,3-4", "intro v_0002 main 2"]
}

test "a preview in another format fills no gap" {
  expect layers_of(["a_v1.1.exr", "a_v1.2.jpg", "a_v2.1.exr"])
    == ["a v2 main.exr 1", "a v1 main.exr 1", "a v1 main.jpg 2"]
}

test "a layer may change its format from one version to the next" {
  expect layers_of(["a_v1.1.jpg", "a_v2.1.exr"]) == ["a v2 main 1", "a v1 main 1"]
}

test "a sequence that's spelled or padded differently fills no gap" {
  other = each("a_v1_0002.exr", "a_v01.0002.exr", "a/a_v1.0002.exr", "a_v1.02.exr", "a_v1.2.exr")
  expect layers_of(["a_v1.0001.exr", "a_v1.0003.exr", other]) == ["a v1 main 1,3", "a v1 main~2 2"]
}

test "numbers may outgrow their padding, or go below zero" {
  expect layers_of(["a.0.png", "a.9.png", "a.10.png"]) == ["a unversioned main 0,9-10"]
  expect layers_of(["a.099.png", "a.100.png", "a.1000.png"]) == ["a unversioned main 99-100,1000"]
  expect layers_of([each("a.-001.png", "a.-0001.png"), "a.0000.png"]) == ["a unversioned main -1-0"]
  expect layers_of(["a.-10.png", "a.000.png"]) == ["a unversioned main -10,0"]
}

test "a negative number that's padded differently fills no gap" {
  paths: List<Str> = ["a.-003.exr", "a.-001.exr", "a.0000.exr"]
  other = each("a.-2.exr", "a.-02.exr", "a.-0002.exr", "a.-00002.exr")
  expect layers_of(paths + [other]) == ["a unversioned main -3,-1-0", "a unversioned main~2 -2"]
}

test "one renderer's numbers are one sequence, whether or not the sign takes a digit's place" {
  (width, sign_width) = (each(1..=4), each(0, 1))
  paths = List.filled_by(241, at => {
    if at < 120 {
      "a.-{(120 - at).zero_pad(width - sign_width)}.exr"
    } else {
      "a.{(at - 120).zero_pad(width)}.exr"
    }
  })

  expect layers_of(paths.map(path => path[..])) == ["a unversioned main -120-120"]
}

test "a shot is kept when all its layers were excused" {
  catalog = fold(listing_of(["a.1.png"]), _ => Choices { excused: Set.of(["main"]) })
  expect catalog.shots[0].required.layers == ["main"]
}

test "a shot whose layers are required again keeps its given range" {
  choices = Choices { range: ranges.Span { first: 1, last: 9 }, excused: Set.of(["main"]) }
  expect fold(listing_of(["a.1.png"]), _ => copy choices).shots[0].required.frames.text() == "1-9"
}

const pieces: List<Text> = ["sh1", "v2", "v02", "_", ".", "/", "01", "1", "2", "depth", "a"]

test "every file is in one sequence, or is named as skipped" (names: List<(List<u8>, Bool)>) {
  var listing = Listing {}
  for size, (choices, is_exr) in names {
    path = choices.map(choice => pieces[choice % pieces.size]).join("")
      + if is_exr { ".exr" } else { ".png" }
    listing.files.push(scan.File { path, size, modified: Moment.epoch() })
  }

  // Each file has a size of its own, which tells it from the others.
  catalog = fold(listing, _ => Choices {})
  sizes = catalog.shots.flat_map(shot => shot.versions.flat_map(version => {
    version.layers.values().flat_map(found => found.files.map(file => file.size))
  }))

  expect sizes.size == catalog.frame_count
  for file in listing.files {
    is_skipped = catalog.skipped.any(entry => entry.path == file.path)
    expect sizes.count(size => size == file.size) == Int(not is_skipped)
  }
}
