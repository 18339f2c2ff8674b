// Finds where a pattern's fields lie in a path, for one way of reading the two.
part of patterns

// The version labels that the frame may come after.
type Tolerance = no_label | lone_v | any_label

// How many pieces were left, where they began, and the earlier places of the fields among them.
// That's all that their fit depends on, so it's only tried once.
type Attempts = Set<(Size, Size, List<(Size, Size)>)>

// Lays `pieces` over the path from `start` to its end. Each takes as much as it can, from the left.
fn search(pieces: [Piece], path: Str, start: Size, tolerance: Tolerance) -> Places? {
  // A pattern that ends in an extension is first tried on a path without one.
  if pieces.last() is some(:literal(byte)) and path.bytes.last() != byte { return none }

  var attempts: Attempts = Set()
  search_rest(pieces, path, start, Map(), tolerance, edit attempts)
}

// `placed` has the fields that come before `pieces`.
fn search_rest(
  pieces: [Piece],
  path: Str,
  start: Size,
  placed: Places,
  tolerance: Tolerance,
  edit attempts: Attempts,
) -> Places? {
  claim if result is some(places) and are_sound(path, placed, tolerance) {
    are_sound(path, places, tolerance)
  }

  claim if result is some(places) and are_sound(path, placed, tolerance) and placed.has(:version) {
    reading_of(path, places).version_label == reading_of(path, placed).version_label
  }

  claim if result is some(places) and frame_count(pieces) == 0 {
    places.get(:frame) == placed.get(:frame)
  }

  claim if result is some(places)
      and are_sound(path, placed, tolerance)
      and frame_count(pieces) <= 1 {
    start <= path.size and lies_over(pieces, path, start, reading_of(path, places))
  }

  piece = pieces.first() else return if start == path.size { copy placed } else { none }
  if piece is :literal(byte) {
    return if path.get(start) == byte {
      search_rest(pieces[1..], path, start + 1, placed, tolerance, edit attempts)
    } else {
      none
    }
  }

  repeated = pieces.filter_map(left => if left is :field(field) { placed.get(field) } else { none })
  if not attempts.add((pieces.size, start, repeated)) { return none }

  for end in reverse start..=start + path.bytes[start..].find_or_end('/') {
    if pieces.get(1) is some(:field(:frame)) and numbering.follows_minus(path, end) { continue }

    var tried = copy placed
    if piece is :field(field) {
      if not fits(field, path, start, end) { continue }
      if field is :frame and not is_tolerated(path, start, tolerance) { continue }
      if field_text(path, placed, field) is some(earlier) and earlier != path[start..end] {
        continue
      }

      tried[field] = (start, end)
    }

    if search_rest(pieces[1..], path, end, tried, tolerance, edit attempts) is some(places) {
      return places
    }
  }

  none
}

fn is_tolerated(path: [u8], frame_start: Size, tolerance: Tolerance) -> Bool {
  digit = if path[frame_start] == '-' { frame_start + 1 } else { frame_start }
  match tolerance {
    :any_label => true
    :lone_v => numbering.label_start(path, digit) is none
    :no_label =>
      numbering.label_start(path, digit) is none and not numbering.is_after_lone_v(path, digit)
  }
}

fn fits(field: Field, path: [u8], start: Size, end: Size) -> Bool {
  text = path[start..end].utf8() else return false
  is_whole_number = not splits_number(path, start) and not splits_number(path, end)
  match field {
    :shot | :layer => not text.is_empty()
    :version => is_whole_number and VersionNumber.read(text) is not none
    :frame => is_whole_number and frame_without_plus(text) is not none
  }
}

fn splits_number(path: [u8], at: Size) -> Bool {
  0 < at < path.size and path[at - 1].is_digit() and path[at].is_digit()
}
