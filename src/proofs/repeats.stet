// Why each step of cutting a name leaves the rest of it alone.
part of repeats

proof fn version_bounds(name: [u8], start: Int, end: Int) {
  require is_version_at(name, start, end)
  claim 0 <= start < end <= name.size and (name[end - 1].is_digit() or name[end - 1].is_letter())
}

proof fn keeps(kept: [u8], name: [u8], start: Int, end: Int) {
  require 0 <= start <= end <= name.size, is_left_of(kept, name, start)
  claim is_left_of(kept + name[start..end], name, end)
}

proof fn cuts(kept: [u8], name: [u8], start: Int, middle: Int, mark: VersionMark, end: Int) {
  require is_left_of(kept, name, start)
  require is_gap(name, start, mark.start)
    or (start <= mark.start <= middle < end and is_cut(name, start, middle, kept))
  require is_version_at(name, mark.start, mark.end), can_follow_cut(name, mark.end, end, kept)
  claim is_cut(name, start, end, kept)
  claim is_left_of(kept, name, end)
}
