// What's known of the places that a pattern's fields are given.
part of patterns

spec fn frame_count(pieces: [Piece]) -> Int { pieces.count(piece => piece is :field(:frame)) }

spec fn reading_of(path: [u8], places: Places) -> Reading {
  (frame_start, frame_end) = places.get(:frame) else (0, 0)
  version_label = if places.get(:version) is some((start, end)) and start <= end <= path.size {
    ['v'] + path[start..end]
  } else {
    naming.unversioned.bytes
  }

  Reading { frame_start, frame_end, version_label }
}

spec fn are_sound(path: [u8], places: Places, tolerance: Tolerance) -> Bool {
  (if places.get(:version) is some((start, end)) { start <= end <= path.size })
    and if places.get(:frame) is some((start, end)) {
      start < end <= path.size and (tolerance is :any_label or not is_on_version(path, start))
    }
}

spec fn Pattern.is_placed(self, path: [u8], places: Places) -> Bool {
  are_sound(path, places, if @labels_frame() { :any_label } else { :lone_v })
    and @matches(path, reading_of(path, places))
}

proof fn is_placed_in_longer_path(pattern: Pattern, path: [u8], longer: [u8], places: Places) {
  require path.is_prefix_of(longer), pattern.is_placed(path, places)
  claim pattern.is_placed(longer, places)

  prove reading_of(path, places) == reading_of(longer, places)
}
