// A naming pattern that the user spells out, for names that would be guessed wrongly.
import ./naming { Identity, Name, NotAFrame, spells }
import ./numbering { VersionNumber, follows_lone_v, is_labeled_version }
import ./ranges { Frame }

type Field = shot | version | layer | frame

type Piece = literal(u8) | field(Field) | anything

pub type Pattern { source: Text, pieces: List<Piece> }

// The version labels that the frame may come after.
type Tolerance = no_label | lone_v | any_label

// Where each field starts and ends in a path.
type Places = Map<Field, (Size, Size)>

pub Pattern is Shown, FromText {
  misfit = `must have {frame} once, and may have {shot}, {version}, {layer} and *`

  fn text(self) -> Text { @source }

  fn read(text: Str) -> Pattern? {
    var pieces = List<Piece>(), rest = text.bytes
    while rest.first() is some(byte) {
      if byte == '{' {
        (name, some(after)) = rest[1..].cut('}') else return none
        pieces.push(:field(try Field.from_name(try name.utf8())))
        rest = after
      } else {
        pieces.push(if byte == '*' { :anything } else { :literal(byte) })
        rest = rest[1..]
      }
    }

    if pieces.count(piece => piece is :field(:frame)) != 1 { return none }
    Pattern { source: text, pieces }
  }
}

// The pattern itself puts a version's label before the frame, as {shot}_motion_v{frame} does.
fn Pattern.labels_frame(self) -> Bool {
  claim result == (@source.find_bytes(`{frame}`) is some(at) and is_labeled_version(@source, at))

  @source.find_bytes(`{frame}`) is some(at) and numbering.label_start(@source, at) is not none
}

// The pattern stands for the file's name, with or without its extension, and for as many of the
// folders above it as it has slashes.
pub fn Pattern.apply(self, path: Str) -> Name {
  (rest, extension) = naming.cut_extension(path)
  places = @find_places(path, rest) else fail NotAFrame.unmatched
  (frame_start, frame_end) = places[:frame]
  version = field_text(path, places, :version)
  identity = Identity {
    shot: field_text(path, places, :shot) else naming.unnamed_shot,
    version: if version is some(text) {
      VersionNumber.read(text) else panic("only a version is placed")
    } else {
      VersionNumber {}
    },
    version_label: if version is some(text) { "v{text}" } else { naming.unversioned },
    layer: field_text(path, places, :layer) else naming.main_layer,
    extension,
    head: path[..frame_start],
    tail: path[frame_end..],
  }

  Name {
    identity,
    frame: read_frame(path[frame_start..frame_end]) else panic("only a frame is placed"),
  }
}

// `rest` is the path without its extension.
fn Pattern.find_places(self, path: Str, rest: Str) -> Places? {
  names = rest.split('/').list()
  start = rest.size - names.last_items(@source.count("/") + 1).join("/").size
  @lay_over(rest, start) else @lay_over(path, start)
}

// The frame only follows a lone v, as in motion_v_0012, if the pattern fits in no other way.
fn Pattern.lay_over(self, path: Str, start: Size) -> Places? {
  if @labels_frame() { return place(@pieces, path, start, Map(), :any_label) }
  places = try place(@pieces, path, start, Map(), :lone_v)
  if is_tolerated(path, places[:frame].0, :no_label) { return places }
  place(@pieces, path, start, Map(), :no_label) else places
}

fn field_text(path: Str, places: Places, field: Field) -> Str? {
  (start, end) = try places.get(field)
  path[start..end]
}

fn read_frame(text: Str) -> Frame? { Frame.of(try text.to_int()) }

// Lays `pieces` over the path from `start` to its end. Each takes as much as it can.
fn place(pieces: [Piece], path: Str, start: Size, placed: Places, tolerance: Tolerance) -> Places? {
  piece = pieces.first() else return if start == path.size { copy placed } else { none }
  if piece is :literal(byte) {
    return if path.get(start) == byte {
      place(pieces[1..], path, start + 1, placed, tolerance)
    } else {
      none
    }
  }

  for end in reverse start..=start + path.bytes[start..].find_or_end('/') {
    var tried = copy placed
    if piece is :field(field) {
      if not fits(field, path, start, end) { continue }
      if field is :frame and not is_tolerated(path, start, tolerance) { continue }
      if field_text(path, placed, field) is some(earlier) and earlier != path[start..end] {
        continue
      }

      tried[field] = (start, end)
    }

    if place(pieces[1..], path, end, tried, tolerance) is some(places) { return places }
  }

  none
}

fn is_tolerated(path: [u8], frame_start: Size, tolerance: Tolerance) -> Bool {
  digit = if path[frame_start] == '-' { frame_start + 1 } else { frame_start }
  match tolerance {
    :any_label => true
    :lone_v => numbering.label_start(path, digit) is none
    :no_label =>
      numbering.label_start(path, digit) is none and not numbering.is_after_lone_v(path, digit)
  }
}

fn fits(field: Field, path: [u8], start: Size, end: Size) -> Bool {
  text = path[start..end].utf8() else return false
  is_whole_number = not splits_number(path, start) and not splits_number(path, end)
  match field {
    :shot | :layer => not text.is_empty()
    :version => is_whole_number and VersionNumber.read(text) is not none
    :frame => is_whole_number and read_frame(text) is not none
  }
}

fn splits_number(path: [u8], at: Size) -> Bool {
  0 < at < path.size and path[at - 1].is_digit() and path[at].is_digit()
}
