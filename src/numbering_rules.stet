// The terms that the claims about frames and versions in a name are stated in.
part of numbering

spec fn is_digit_run(name: [u8], run: Digits) -> Bool {
  run.start < run.end <= name.size
    and (run.start == 0 or not name[run.start - 1].is_digit())
    and (run.end == name.size or not name[run.end].is_digit())
    and every i in run.start..run.end { name[i].is_digit() }
}

pub spec fn is_gap(name: [u8], start: Int, end: Int) -> Bool {
  0 <= start <= end <= name.size and every i in start..end { name[i] is '.' | '_' | '-' | ' ' }
}

// The label ends at `end`, in capitals or not, and isn't the tail of a word, as v is in "env".
pub spec fn is_label_at(name: [u8], label: [u8], end: Int) -> Bool {
  start = end - label.size
  0 <= start < end <= name.size
    and name[start..end].equals_no_case_ascii(label)
    and (start == 0
      or not name[start - 1].is_letter()
      or (name[start - 1] is 'a'..='z' and name[start] is 'A'..='Z'))
}

// The label comes before the number at `at`, with nothing but separators between them.
spec fn follows_label(name: [u8], label: [u8], at: Int) -> Bool {
  any end in 0..=at { is_label_at(name, label, end) and is_gap(name, end, at) }
}

// The name leaves no doubt that the number at `at` is a version.
pub spec fn is_labeled_version(name: [u8], at: Int) -> Bool {
  is_label_at(name, "v", at) or follows_label(name, "ver", at) or follows_label(name, "version", at)
}

// The number at `at` follows a v and a separator. That v may be a label, or end a layer's name.
pub spec fn follows_lone_v(name: [u8], at: Int) -> Bool {
  is_gap(name, at - 1, at) and is_label_at(name, "v", at - 1)
}

// `start..end` is a version's label and its number, as in v003, v_3 or ver 1.2b.
pub spec fn is_version_at(name: [u8], start: Int, end: Int) -> Bool {
  opaque
  any at in start..end {
    is_label_between(name, start, at) and is_number_between(name, at, end)
  }
}

spec fn is_label_between(name: [u8], start: Int, end: Int) -> Bool {
  (is_label_at(name, "v", start + 1) and is_gap(name, start + 1, end) and end <= start + 2)
    or (is_label_at(name, "ver", start + 3) and is_gap(name, start + 3, end))
    or (is_label_at(name, "version", start + 7) and is_gap(name, start + 7, end))
}

spec fn is_number_between(name: [u8], start: Int, end: Int) -> Bool {
  0 <= start < end <= name.size
    and name[start].is_digit()
    and (end == name.size or not name[end].is_digit())
    and every i in start..end {
      name[i].is_digit()
        or (name[i] == '.' and i + 1 < end and name[i + 1].is_digit())
        or (name[i].is_letter()
          and i + 1 == end
          and (end == name.size or not name[end].is_letter()))
    }
}

// The number at `start..end` is a version, as far as the name can tell. After a lone v, it's only
// let off if it's padded like a frame, and has no rival, ends a name like motion_v.0012, or ends
// any name below a version's folder.
pub spec fn is_version(name: [u8], folders: [Str], start: Int, end: Int) -> Bool {
  is_let_off = not has_bare_number(name, folders)
    or ends_like_motion_v(name, start, end)
    or (end == name.size and any folder in folders { is_joined_version(folder) })
  is_labeled_version(name, start)
    or (follows_lone_v(name, start) and (end - start < 4 or not is_let_off))
}

spec fn has_bare_number(name: [u8], folders: [Str]) -> Bool {
  opaque
  any start in 0..name.size {
    any end in 0..=name.size { is_bare_number(name, folders, start, end) }
  }
}

// `start..end` is a number with no label, and is a word by itself. It isn't the 2 of v1.2, doesn't
// end a repeat of a folder's name, and has no labeled version after it.
spec fn is_bare_number(name: [u8], folders: [Str], start: Int, end: Int) -> Bool {
  0 <= start < end <= name.size
    and every i in start..end { name[i].is_digit() }
    and (start == 0 or is_gap(name, start - 1, start))
    and (end == name.size or is_gap(name, end, end + 1))
    and not is_labeled_version(name, start)
    and not follows_lone_v(name, start)
    and not (end - start < 3
      and start >= 2
      and name[start - 1] == '.'
      and name[start - 2].is_digit())
    and every folder in folders { not name[..end].ends_with(folder) }
    and every at in start..name.size { not (name[at].is_digit() and is_labeled_version(name, at)) }
}

// The name ends as motion_v.0012 does: the v is joined to a word, and a dot sets the number apart.
spec fn ends_like_motion_v(name: [u8], start: Int, end: Int) -> Bool {
  4 <= start < end
    and end == name.size
    and name[start - 4].is_letter()
    and name[start - 3] != '.'
    and name[start - 1] == '.'
}

// The folder is only a version, with its number straight after its label.
spec fn is_joined_version(folder: [u8]) -> Bool {
  opaque
  (any at in 1..folder.size { folder[at - 1].is_letter() and folder[at].is_digit() })
    and any start in 0..folder.size {
      any end in 0..=folder.size {
        is_gap(folder, 0, start)
          and is_version_at(folder, start, end)
          and is_gap(folder, end, folder.size)
      }
    }
}
