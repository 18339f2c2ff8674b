// A naming pattern that the user spells out, for names that would be guessed wrongly.
import ./naming { Identity, Name, NotAFrame, spells }
import ./numbering { VersionNumber, follows_lone_v, is_labeled_version }
import ./ranges { Frame }

part pattern_fitting, pattern_search, proofs/patterns

type Field = shot | version | layer | frame

type Piece = literal(u8) | field(Field) | anything

pub type Pattern { source: Text, pieces: List<Piece> }
  claim @pieces.count(piece => piece is :field(:frame)) == 1

// Where each field starts and ends in a path.
type Places = Map<Field, (Size, Size)>

pub Pattern is Shown, FromText {
  misfit = `must have {frame} once, and may have {shot}, {version}, {layer} and *`

  fn text(self) -> Text { @source }

  fn read(text: Str) -> Pattern? {
    var pieces = List<Piece>(), rest = text.bytes
    while rest.first() is some(byte) {
      if byte == '{' {
        (name, some(after)) = rest[1..].cut('}') else return none
        pieces.push(:field(try Field.from_name(try name.utf8())))
        rest = after
      } else {
        pieces.push(if byte == '*' { :anything } else { :literal(byte) })
        rest = rest[1..]
      }
    }

    if pieces.count(piece => piece is :field(:frame)) != 1 { return none }
    Pattern { source: text, pieces }
  }
}

// What was read from a path.
spec data Reading { frame_start: Int, frame_end: Int, version_label: List<u8> }

// Some stretch of the path fits the pieces.
spec fn matches(pieces: [Piece], path: [u8], reading: Reading) -> Bool {
  any end in 0..=path.size {
    any start in 0..=end { lies_over(pieces, path[..end], start, reading) }
  }
}

// The pieces cover the path from `start` on, with {frame} on the frame and {version} on the
// version.
spec fn lies_over(pieces: [Piece], path: [u8], start: Int, reading: Reading) -> Bool {
  piece = pieces.first() else return start == path.size
  any end in start..=path.size {
    covers(piece, path, start, end, reading) and lies_over(pieces[1..], path, end, reading)
  }
}

spec fn covers(piece: Piece, path: [u8], start: Int, end: Int, reading: Reading) -> Bool {
  0 <= start <= end <= path.size and match piece {
    :literal(byte) => end == start + 1 and path[start] == byte
    :field(:frame) => start == reading.frame_start and end == reading.frame_end
    :field(:version) => ['v'] + path[start..end] == reading.version_label
    else => true
  }
}

// The number at `start`, after any minus sign, has a version's label.
spec fn is_on_version(path: [u8], start: Int) -> Bool {
  is_labeled_version(path, if path.get(start) == '-' { start + 1 } else { start })
}

// The pattern stands for the file's name, with or without its extension, and for as many of the
// folders above it as it has slashes.
pub fn Pattern.apply(self, path: Str) -> Name {
  claim if succeeds { spells(path, result) }
  claim if succeeds {
    @labels_frame() or not is_on_version(path, result.identity.head.size)
  }

  // The frame and the version come from where the pattern has them.
  claim if succeeds {
    matches(@pieces, path, Reading {
      frame_start: result.identity.head.size,
      frame_end: path.size - result.identity.tail.size,
      version_label: result.identity.version_label.bytes,
    })
  }

  (bare, extension) = naming.cut_extension(path)
  places = @fit_narrow_star_first(path, bare) else fail NotAFrame.unmatched
  (frame_start, frame_end) = places[:frame]
  version = field_text(path, places, :version)
  prefix = places.get(:version).map(((start, _)) => numbering.letters_before(path, start))
  layer = field_text(path, places, :layer)
  identity = Identity {
    shot: shot_name(path[..@match_start(bare)], field_text(path, places, :shot), layer),
    version: if version is some(text) {
      VersionNumber.read(text) else panic("only a version is placed")
    } else {
      VersionNumber {}
    },
    version_label: if version is some(text) { "v{text}" } else { naming.unversioned },
    version_source: :pattern(prefix),
    layer: layer else naming.main_layer,
    extension,
    head: path[..frame_start],
    tail: path[frame_end..],
  }

  Name {
    identity,
    frame: frame_without_plus(path[frame_start..frame_end]) else panic("only a frame is placed"),
  }
}

// The folders `above` the match tell ep1/sh010 from ep2/sh010. They stop before one of the shot's
// own, which would split it by version or by layer.
fn shot_name(above: Str, shot: Str?, layer: Str?) -> Text {
  var names = List<Str>()
  for folder in above.split('/') {
    is_own = (shot is some(name) and folder.contains(name))
      or layer == folder
      or numbering.only_version(folder) is not none
    if is_own { break }
    if not folder.is_empty() { names.push(folder) }
  }

  if shot is some(name) { names.push(name) }
  if names.is_empty() { naming.unnamed_shot } else { names.join("/") }
}

// Returns where the part of a path that the pattern stands for begins.
fn Pattern.match_start(self, path: Str) -> Size {
  names = path.split('/').list()
  path.size - names.last_items(@source.count("/") + 1).join("/").size
}

fn field_text(path: Str, places: Places, field: Field) -> Str? {
  (start, end) = try places.get(field)
  path[start..end]
}

// A plus sign is no part of a frame, or a.+002 could pass for a.0002.
fn frame_without_plus(text: Str) -> Frame? {
  if text.starts_with("+") { none } else { ranges.read_frame(text) }
}
