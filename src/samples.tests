// Listings that several modules' tests share, and a short way to say how one is folded.
import ./catalog
import ./scan { File, Listing }
import ./sheet

pub fn listing_of(paths: [Str]) -> Listing {
  Listing { files: paths.map(path => File { path, size: 1000, modified: Moment.epoch() }) }
}

// Returns each sequence's shot, version, layer and frames. Each of `rows` is a sheet's shot and
// layer.
pub fn layers_of(paths: [Str], rows: [Str] = []) -> List<Text> {
  written = sheet.parse("shot,layer,frames\n" + rows.map(row => "{row},1\n").join(""))
  catalog.fold(listing_of(paths), none, written).shots
    .flat_map(shot => shot.versions.flat_map(version => {
      version.layers.map(
        (layer, found) => "{shot.name} {version.label} {layer} {found.filled.text()}"
      )
    }))
}

// A # in a path stands for the frames 1001 to 1010.
pub fn sequences(whole: [Str] = [], without_1004: [Str] = []) -> Listing {
  var paths = List<Text>()
  for frame in 1001..=1010 {
    for path in whole + without_1004.filter(_ => frame != 1004) {
      paths.push_unique(path.replace("#", "{frame}"))
    }
  }

  listing_of(paths.map(path => path[..]))
}

// sh010 is whole, sh050's names are all read as frame 2, and sh060 died after one frame.
pub fn single_frames() -> Listing {
  sequences(["sh010_v1.#.exr", "sh060_v1.1001.exr"], without_1004: ["sh050_beauty_#_v1.2.exr"])
}

// sh010 has a whole v001. In its v002, beauty lacks 5 to 7, and depth has an empty 10, a small 15
// and an old 18. sh020 is whole, and title's only version lacks frame 3.
pub fn overnight() -> Listing {
  var listing = listing_of(["notes.txt"])
  for name in [
    "sh010_beauty_v001", "sh010_depth_v001", "sh010_beauty_v002", "sh010_depth_v002", "sh020_v001",
    "title_v003",
  ] {
    for frame in 1..=20 {
      var file = File {
        path: "{name}.{frame.zero_pad(4)}.exr",
        size: 1000,
        modified: Moment.epoch() + 48h,
      }

      match (name, frame) {
        ("sh010_beauty_v002", 5..=7) | ("title_v003", 3) => continue
        ("sh010_depth_v002", 10) => file.size = 0
        ("sh010_depth_v002", 15) => file.size = 50
        ("sh010_depth_v002", 18) => file.modified = Moment.epoch()
        else => {}
      }

      listing.files.push(file)
    }
  }

  listing
}

// sh010 died halfway, sh020 was trimmed in its v2, sh030 never started, and sh090 isn't on the
// sheet.
pub fn short_night() -> Listing {
  var listing = sequences(["sh020_v1.#.exr", "sh090_v1.#.exr"])
  for frame in 1001..=1005 { listing.files += listing_of(["sh010_v1.{frame}.exr"]).files }
  for frame in 1003..=1008 { listing.files += listing_of(["sh020_v2.{frame}.exr"]).files }
  listing
}

pub const short_night_sheet = "shot,frames\nsh010,1001-1010\nsh030,1001-1004\nsh020,1003-1008\n"

fn sized(path: Str, size: Int) -> File { File { path, size, modified: Moment.epoch() } }

// The empty 1002 and the small 1010 are between sh010's steps.
pub fn on_twos() -> Listing {
  sizes = [(1001, 1000), (1002, 0), (1009, 1000), (1010, 10), (1011, 1000), (1015, 1000)]
  Listing { files: sizes.map(((frame, size)) => sized("sh010_v1.{frame}.exr", size)) }
}

pub const on_twos_sheet = "shot,frames\nsh010,1001-1022x2\nsh020,\"3-4,-9-3x4\"\nsh030,\"1,3,5\"\n"

// v2's beauty lacks 1004, and v3's held background is empty.
pub fn held_background() -> Listing {
  var listing = sequences(
    [
      "sh010_beauty_v1.#.exr", "sh010_beauty_v3.#.exr", "sh010_bg_v1.0001.exr",
      "sh010_bg_v2.0001.exr",
    ],
    without_1004: ["sh010_beauty_v2.#.exr"],
  )
  listing.files.push(sized("sh010_bg_v3.0001.exr", 0))
  listing
}

pub const held_background_sheet = "shot,layer,frames\nsh010,,1001-1010\nsh010,bg,hold 1\n"

// By their names alone, the logos are a shot of their own. The newer one lacks 1004.
pub fn named_logo() -> Listing {
  sequences(
    ["intro_beauty_v1.#.exr", "intro_logo_v1.#.exr", "intro_beauty_v2.#.exr"],
    without_1004: ["intro_logo_v2.#.exr"],
  )
}

pub const named_logo_sheet = "shot,layer,frames\nintro,beauty,1001-1010\nintro,logo,1001-1010\n"
