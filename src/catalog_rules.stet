// The terms that the claims of `fold` are stated in.
part of catalog

// How many times the shots' sequences hold the file that was listed at `at`.
spec fn times_held(shots: [Frozen<Shot>], at: Int) -> Int {
  shots.sum(shot => times_in_versions(shot.versions, at))
}

spec fn times_in_versions(versions: [Version], at: Int) -> Int {
  versions.sum(version => times_in_layers(version.layers, at))
}

spec fn times_in_layers(layers: Map<Text, Sequence>, at: Int) -> Int {
  layers.values().sum(found => times_in(found.files, at))
}

// The file has the frame, size and date of the one that was listed, whose name has this identity.
spec fn is_as_listed(
  file: FrameFile,
  identity: Identity,
  listed: [File],
  pattern: Pattern?,
) -> Bool {
  listed.get(file.listed_at) is some(original)
    and file.size == original.size
    and file.modified == original.modified
    and name_of(original.path, pattern) is some(name)
    and name.identity == identity
    and name.frame == file.frame
    and spells(original.path, name)
}

spec fn number_of(file: FrameFile, identity: Identity, listed: [File]) -> [u8] {
  original = listed.get(file.listed_at) else return []
  (start, end) = (identity.head.size, original.path.size - identity.tail.size)
  if start <= end { original.path.bytes[start..end] } else { [] }
}

// The files' paths differ only in their frames, which are padded alike.
spec fn is_one_sequence(
  files: [FrameFile],
  identity: Identity,
  listed: [File],
  pattern: Pattern?,
) -> Bool {
  opaque
  every file in files {
    is_as_listed(file, identity, listed, pattern) and every other in files {
      not is_padded_wider(number_of(file, identity, listed), number_of(other, identity, listed))
    }
  }
}

// The layer that was read is main, and the row for this shot and layer spells the shot that was
// read.
spec fn is_rows_place(shot: Str, layer: Str, identity: Identity, sheet: Sheet) -> Bool {
  any spelled: Text {
    row_finds(sheet, shot, layer, spelled) and is_own_place(spelled, main_layer, identity)
  }
}

spec fn is_right_place(
  shot: Str,
  layer: Str,
  identity: Identity,
  pattern: Pattern?,
  sheet: Sheet,
) -> Bool {
  if pattern is not none { return is_own_place(shot, layer, identity) }
  is_rows_place(shot, layer, identity, sheet)
    or (is_own_place(shot, layer, identity) and not is_taken_by_row(shot, layer, sheet))
}

spec fn left_out(skipped: [LeftOut], files: [File], pattern: Pattern?) -> [Text] {
  skipped.map(entry => entry.path)
    + files.filter(file => name_of(file.path, pattern) is none).map(file => file.path)
}

fn name_of(path: Str, pattern: Pattern?) -> Name? {
  read_name(path, pattern) catch _ { return none }
}

spec fn has_own_plan(shot: Shot, sheet: Sheet) -> Bool {
  plan = shot.plan else return not sheet.has(shot.name)
  sheet.get(shot.name) is some(listed) and identical(plan, listed)
}
