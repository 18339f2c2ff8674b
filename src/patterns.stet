// A naming pattern that the user spells out, for names that would be guessed wrongly.
import ./naming { Identity, Name, NotAFrame, spells }
import ./numbering { VersionNumber, follows_lone_v, is_labeled_version }
import ./ranges { Frame }

part proofs/patterns

type Field = shot | version | layer | frame

type Piece = literal(u8) | field(Field) | anything

pub type Pattern { source: Text, pieces: List<Piece> }
  claim @pieces.count(piece => piece is :field(:frame)) == 1

// The version labels that the frame may come after.
type Tolerance = no_label | lone_v | any_label

// Where each field starts and ends in a path.
type Places = Map<Field, (Size, Size)>

// How many pieces were left, where they began, and the earlier places of the fields among them.
// That's all that their fit depends on, so it's only tried once.
type Attempts = Set<(Size, Size, List<(Size, Size)>)>

pub Pattern is Shown, FromText {
  misfit = `must have {frame} once, and may have {shot}, {version}, {layer} and *`

  fn text(self) -> Text { @source }

  fn read(text: Str) -> Pattern? {
    var pieces = List<Piece>(), rest = text.bytes
    while rest.first() is some(byte) {
      if byte == '{' {
        (name, some(after)) = rest[1..].cut('}') else return none
        pieces.push(:field(try Field.from_name(try name.utf8())))
        rest = after
      } else {
        pieces.push(if byte == '*' { :anything } else { :literal(byte) })
        rest = rest[1..]
      }
    }

    if pieces.count(piece => piece is :field(:frame)) != 1 { return none }
    Pattern { source: text, pieces }
  }
}

// What was read from a path.
spec data Reading { frame_start: Int, frame_end: Int, version_label: List<u8> }

// Some stretch of the path fits the pieces.
spec fn matches(pieces: [Piece], path: [u8], reading: Reading) -> Bool {
  any end in 0..=path.size {
    any start in 0..=end { lies_over(pieces, path[..end], start, reading) }
  }
}

// The pieces cover the path from `start` on, with {frame} on the frame and {version} on the
// version.
spec fn lies_over(pieces: [Piece], path: [u8], start: Int, reading: Reading) -> Bool {
  piece = pieces.first() else return start == path.size
  any end in start..=path.size {
    covers(piece, path, start, end, reading) and lies_over(pieces[1..], path, end, reading)
  }
}

spec fn covers(piece: Piece, path: [u8], start: Int, end: Int, reading: Reading) -> Bool {
  0 <= start <= end <= path.size and match piece {
    :literal(byte) => end == start + 1 and path[start] == byte
    :field(:frame) => start == reading.frame_start and end == reading.frame_end
    :field(:version) => ['v'] + path[start..end] == reading.version_label
    else => true
  }
}

// The number at `start`, after any minus sign, has a version's label.
spec fn is_on_version(path: [u8], start: Int) -> Bool {
  is_labeled_version(path, if path.get(start) == '-' { start + 1 } else { start })
}

// The pattern itself puts a version's label before the frame, as {shot}_motion_v{frame} does.
fn Pattern.labels_frame(self) -> Bool {
  claim result == (@source.find_bytes(`{frame}`) is some(at) and is_labeled_version(@source, at))

  @source.find_bytes(`{frame}`) is some(at) and numbering.label_start(@source, at) is not none
}

// The pattern stands for the file's name, with or without its extension, and for as many of the
// folders above it as it has slashes.
pub fn Pattern.apply(self, path: Str) -> Name {
  claim if succeeds { spells(path, result) }
  claim if succeeds {
    @labels_frame() or not is_on_version(path, result.identity.head.size)
  }

  // The frame and the version come from where the pattern has them.
  claim if succeeds {
    matches(@pieces, path, Reading {
      frame_start: result.identity.head.size,
      frame_end: path.size - result.identity.tail.size,
      version_label: result.identity.version_label.bytes,
    })
  }

  (rest, extension) = naming.cut_extension(path)
  places = @find_places(path, rest) else fail NotAFrame.unmatched
  (frame_start, frame_end) = places[:frame]
  version = field_text(path, places, :version)
  prefix = places.get(:version).map(((start, _)) => numbering.letters_before(path, start))
  layer = field_text(path, places, :layer)
  identity = Identity {
    shot: shot_name(path[..@match_start(rest)], field_text(path, places, :shot), layer),
    version: if version is some(text) {
      VersionNumber.read(text) else panic("only a version is placed")
    } else {
      VersionNumber {}
    },
    version_label: if version is some(text) { "v{text}" } else { naming.unversioned },
    version_source: :pattern(prefix),
    layer: layer else naming.main_layer,
    extension,
    head: path[..frame_start],
    tail: path[frame_end..],
  }

  Name {
    identity,
    frame: read_frame(path[frame_start..frame_end]) else panic("only a frame is placed"),
  }
}

// The folders `above` the match tell ep1/sh010 from ep2/sh010. They stop before one of the shot's
// own, which would split it by version or by layer.
fn shot_name(above: Str, shot: Str?, layer: Str?) -> Text {
  var names = List<Str>()
  for folder in above.split('/') {
    is_own = (shot is some(name) and folder.contains(name))
      or layer == folder
      or numbering.only_version(folder) is not none
    if is_own { break }
    if not folder.is_empty() { names.push(folder) }
  }

  if shot is some(name) { names.push(name) }
  if names.is_empty() { naming.unnamed_shot } else { names.join("/") }
}

// Returns where the part of a path that the pattern stands for begins.
fn Pattern.match_start(self, path: Str) -> Size {
  names = path.split('/').list()
  path.size - names.last_items(@source.count("/") + 1).join("/").size
}

// `rest` is the path without its extension. A final .* stands for just that extension if it can,
// unless that would make a version the frame, as in a.1001.v1.2 under {shot}.{frame}.*.
fn Pattern.find_places(self, path: Str, rest: Str) -> Places? {
  proved require rest.bytes.is_prefix_of(path.bytes)
  claim if result is some(places) { @is_placed(@pieces, path, places) }

  exact = @fit_with_extension(path, rest) else return @fit(@pieces, path, rest)
  if numbering.frame_before_version(rest, exact[:frame].0) is some(frame_start)
      and @fit(@pieces, path, rest) is some(loose)
      and loose[:frame].0 == frame_start {
    return loose
  }

  exact
}

// Fits the pattern with the path's own extension in place of a final .*, if it has one.
fn Pattern.fit_with_extension(self, path: Str, rest: Str) -> Places? {
  proved require rest.bytes.is_prefix_of(path.bytes)
  claim if result is some(places) { @is_placed(@pieces, path, places) }

  if not @pieces.ends_with([:literal('.'), :anything]) { return none }
  extension = path.bytes[rest.size + 1..].map(byte => Piece.literal(byte))
  spec ending = extension
  places = try @fit(@pieces[..@pieces.size - 1] + extension, path, rest)
  proof star_matches_any_ending(@pieces, ending, path, reading_of(path, places))
  places
}

// Tries the path without its extension, and then with it.
fn Pattern.fit(self, pieces: [Piece], path: Str, rest: Str) -> Places? {
  proved require rest.bytes.is_prefix_of(path.bytes), frame_count(pieces) == 1
  claim if result is some(places) { @is_placed(pieces, path, places) }

  start = @match_start(rest)
  places = @lay_over(pieces, rest, start) else return @lay_over(pieces, path, start)
  proof is_placed_in_longer_path(self, pieces, rest, path, places)
  places
}

// The frame only follows a lone v, as in motion_v_0012, if the pattern fits in no other way.
fn Pattern.lay_over(self, pieces: [Piece], path: Str, start: Size) -> Places? {
  proved require frame_count(pieces) == 1
  claim if result is some(found) { @is_placed(pieces, path, found) }

  if @labels_frame() { return place_all(pieces, path, start, :any_label) }
  places = try place_all(pieces, path, start, :lone_v)
  if is_tolerated(path, places[:frame].0, :no_label) { return places }
  place_all(pieces, path, start, :no_label) else places
}

fn place_all(pieces: [Piece], path: Str, start: Size, tolerance: Tolerance) -> Places? {
  // A pattern that ends in an extension is first tried on a path without one.
  if pieces.last() is some(:literal(byte)) and path.bytes.last() != byte { return none }

  var attempts: Attempts = Set()
  place(pieces, path, start, Map(), tolerance, edit attempts)
}

fn field_text(path: Str, places: Places, field: Field) -> Str? {
  (start, end) = try places.get(field)
  path[start..end]
}

fn read_frame(text: Str) -> Frame? {
  if text.starts_with("+") { none } else { Frame.of(try text.to_int()) }
}

// Lays `pieces` over the path from `start` to its end. Each takes as much as it can.
fn place(
  pieces: [Piece],
  path: Str,
  start: Size,
  placed: Places,
  tolerance: Tolerance,
  edit attempts: Attempts,
) -> Places? {
  claim if result is some(places) and are_sound(path, placed, tolerance) {
    are_sound(path, places, tolerance)
  }

  claim if result is some(places) and are_sound(path, placed, tolerance) and placed.has(:version) {
    reading_of(path, places).version_label == reading_of(path, placed).version_label
  }

  claim if result is some(places) and frame_count(pieces) == 0 {
    places.get(:frame) == placed.get(:frame)
  }

  claim if result is some(places)
      and are_sound(path, placed, tolerance)
      and frame_count(pieces) <= 1 {
    start <= path.size and lies_over(pieces, path, start, reading_of(path, places))
  }

  piece = pieces.first() else return if start == path.size { copy placed } else { none }
  if piece is :literal(byte) {
    return if path.get(start) == byte {
      place(pieces[1..], path, start + 1, placed, tolerance, edit attempts)
    } else {
      none
    }
  }

  repeated = pieces.filter_map(left => if left is :field(field) { placed.get(field) } else { none })
  if not attempts.add((pieces.size, start, repeated)) { return none }

  for end in reverse start..=start + path.bytes[start..].find_or_end('/') {
    if pieces.get(1) is some(:field(:frame)) and numbering.follows_minus(path, end) { continue }

    var tried = copy placed
    if piece is :field(field) {
      if not fits(field, path, start, end) { continue }
      if field is :frame and not is_tolerated(path, start, tolerance) { continue }
      if field_text(path, placed, field) is some(earlier) and earlier != path[start..end] {
        continue
      }

      tried[field] = (start, end)
    }

    if place(pieces[1..], path, end, tried, tolerance, edit attempts) is some(places) {
      return places
    }
  }

  none
}

fn is_tolerated(path: [u8], frame_start: Size, tolerance: Tolerance) -> Bool {
  digit = if path[frame_start] == '-' { frame_start + 1 } else { frame_start }
  match tolerance {
    :any_label => true
    :lone_v => numbering.label_start(path, digit) is none
    :no_label =>
      numbering.label_start(path, digit) is none and not numbering.is_after_lone_v(path, digit)
  }
}

fn fits(field: Field, path: [u8], start: Size, end: Size) -> Bool {
  text = path[start..end].utf8() else return false
  is_whole_number = not splits_number(path, start) and not splits_number(path, end)
  match field {
    :shot | :layer => not text.is_empty()
    :version => is_whole_number and VersionNumber.read(text) is not none
    :frame => is_whole_number and read_frame(text) is not none
  }
}

fn splits_number(path: [u8], at: Size) -> Bool {
  0 < at < path.size and path[at - 1].is_digit() and path[at].is_digit()
}
