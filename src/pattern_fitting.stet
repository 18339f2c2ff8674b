// A pattern may fit a path in several ways. Each function here makes one choice, and is named for
// the reading that it tries first. An earlier choice outranks a later one:
// 1. A final .* is just the extension, or else more.
// 2. The pattern ends before the extension, or else at the end of the path.
// 3. The frame has no label, or else follows a lone v.
// Throughout, `bare` is the path without its extension.
part of patterns

// A wide .* would take the 1001 of a_v1.2.1001.exr, and leave the 2 for the frame. It only wins if
// the narrow one would make a version the frame, as in a.1001.v1.2 under {shot}.{frame}.*.
fn Pattern.fit_narrow_star_first(self, path: Str, bare: Str) -> Places? {
  proved require bare.bytes.is_prefix_of(path.bytes)
  claim if result is some(places) { @is_placed(@pieces, path, places) }

  if not @pieces.ends_with([:literal('.'), :anything]) {
    return @fit_bare_path_first(@pieces, path, bare)
  }

  extension = path.bytes[bare.size + 1..].map(byte => Piece.literal(byte))
  spec ending = extension
  narrow = @fit_bare_path_first(@pieces[..@pieces.size - 1] + extension, path, bare)
    else return @fit_bare_path_first(@pieces, path, bare)
  proof star_matches_any_ending(@pieces, ending, path, reading_of(path, narrow))

  if numbering.frame_before_version(bare, narrow[:frame].0) is some(frame_start)
      and @fit_bare_path_first(@pieces, path, bare) is some(wide)
      and wide[:frame].0 == frame_start {
    return wide
  }

  narrow
}

// A pattern needn't spell out the extension, and then its last field mustn't take that.
fn Pattern.fit_bare_path_first(self, pieces: [Piece], path: Str, bare: Str) -> Places? {
  proved require bare.bytes.is_prefix_of(path.bytes), frame_count(pieces) == 1
  claim if result is some(places) { @is_placed(pieces, path, places) }

  start = @match_start(bare)
  places = @fit_unlabeled_frame_first(pieces, bare, start)
    else return @fit_unlabeled_frame_first(pieces, path, start)
  proof is_placed_in_longer_path(self, pieces, bare, path, places)
  places
}

// The 0012 of motion_v_0012 may be a version, so it's only the frame if nothing else can be.
fn Pattern.fit_unlabeled_frame_first(self, pieces: [Piece], path: Str, start: Size) -> Places? {
  proved require frame_count(pieces) == 1
  claim if result is some(found) { @is_placed(pieces, path, found) }

  if @labels_frame() { return search(pieces, path, start, :any_label) }

  // The tolerant search runs first for speed. If it finds nothing, or a frame with no label, so
  // would the strict one.
  tolerant = try search(pieces, path, start, :lone_v)
  if is_tolerated(path, tolerant[:frame].0, :no_label) { return tolerant }
  search(pieces, path, start, :no_label) else tolerant
}

// The pattern itself puts a version's label before the frame, as {shot}_motion_v{frame} does.
fn Pattern.labels_frame(self) -> Bool {
  claim result == (@source.find_bytes(`{frame}`) is some(at) and is_labeled_version(@source, at))

  @source.find_bytes(`{frame}`) is some(at) and numbering.label_start(@source, at) is not none
}
