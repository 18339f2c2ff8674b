// What's known of the places that a pattern's fields are given.
part of patterns

spec fn frame_count(pieces: [Piece]) -> Int { pieces.count(piece => piece is :field(:frame)) }

spec fn reading_of(path: [u8], places: Places) -> Reading {
  (frame_start, frame_end) = places.get(:frame) else (0, 0)
  version_label = if places.get(:version) is some((start, end)) and start <= end <= path.size {
    ['v'] + path[start..end]
  } else {
    naming.unversioned.bytes
  }

  Reading { frame_start, frame_end, version_label }
}

spec fn are_sound(path: [u8], places: Places, tolerance: Tolerance) -> Bool {
  (if places.get(:version) is some((start, end)) { start <= end <= path.size })
    and if places.get(:frame) is some((start, end)) {
      start < end <= path.size and (tolerance is :any_label or not is_on_version(path, start))
    }
}

spec fn Pattern.is_placed(self, pieces: [Piece], path: [u8], places: Places) -> Bool {
  are_sound(path, places, if @labels_frame() { :any_label } else { :lone_v })
    and matches(pieces, path, reading_of(path, places))
}

proof fn is_placed_in_longer_path(
  pattern: Pattern,
  pieces: [Piece],
  path: [u8],
  longer: [u8],
  places: Places,
) {
  require path.is_prefix_of(longer), pattern.is_placed(pieces, path, places)
  claim pattern.is_placed(pieces, longer, places)
}

// Whatever fits with `ending` in place of a final * also fits with the *.
proof fn star_matches_any_ending(pieces: [Piece], ending: [Piece], path: [u8], reading: Reading) {
  require pieces.last() is some(:anything)
  require matches(pieces[..pieces.size - 1] + ending, path, reading)
  claim matches(pieces, path, reading)

  prove every end in 0..=path.size {
    every start in 0..=end {
      if lies_over(pieces[..pieces.size - 1] + ending, path[..end], start, reading) {
        lies_over(pieces, path[..end], start, reading)
      }
    }
  } by {
    star_lies_over(pieces, ending, path[..end], start, reading)
  }
}

proof fn star_lies_over(
  pieces: [Piece],
  ending: [Piece],
  path: [u8],
  start: Int,
  reading: Reading,
) {
  require pieces.last() is some(:anything), 0 <= start <= path.size
  decreases pieces.size
  claim if lies_over(pieces[..pieces.size - 1] + ending, path, start, reading) {
    lies_over(pieces, path, start, reading)
  }

  // A * that's left alone covers the rest of the path.
  if pieces.size > 1 {
    prove every end in start..=path.size {
      if lies_over(pieces[1..][..pieces.size - 2] + ending, path, end, reading) {
        lies_over(pieces[1..], path, end, reading)
      }
    } by {
      star_lies_over(pieces[1..], ending, path, end, reading)
    }
  }
}
