// What may be cut from a shot's or a layer's name.
part of repeats

// Only versions and their separators are cut from `name`. A slash that's left at its end can go
// too, and `stand_in` is for a name with nothing left.
pub spec fn can_stand_for(short: [u8], name: [u8], stand_in: [u8]) -> Bool {
  opaque
  is_left_of(short, name, name.size)
    or is_left_of(short + "/", name, name.size)
    or (short == stand_in and is_left_of([], name, name.size))
}

// Each stretch of `name[..end]` is either in `kept`, unchanged and in order, or is a cut.
spec fn is_left_of(kept: [u8], name: [u8], end: Int) -> Bool {
  decreases end

  0 <= end <= name.size
    and (kept == name[..end] or any start in 0..end {
      (kept.ends_with(name[start..end])
          and is_left_of(kept[..kept.size - (end - start)], name, start))
        or (is_cut(name, start, end, kept) and is_left_of(kept, name, start))
    })
}

// `start..end` is a version and its separators, or several that overlap, as in v3v_4.
spec fn is_cut(name: [u8], start: Int, end: Int, kept: [u8]) -> Bool {
  decreases end - start

  any first in start..end {
    (is_gap(name, start, first) or any middle in first..end { is_cut(name, start, middle, kept) })
      and any last in first..=end {
        is_version_at(name, first, last) and can_follow_cut(name, last, end, kept)
      }
  }
}

// What's after a version only goes with it if that would otherwise begin a folder or the name.
spec fn can_follow_cut(name: [u8], start: Int, end: Int, kept: [u8]) -> Bool {
  start == end
    or ((kept.is_empty() or kept.ends_with("/"))
      and (is_gap(name, start, end) or (is_gap(name, start, end - 1) and name.get(end - 1) == '/')))
}
