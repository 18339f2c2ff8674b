// Chooses which of a name's numbers is its frame.
part of numbering

// `start..end` is where the name has the number, with any minus sign.
pub data FrameMark { start: Size, end: Size, frame: Frame }

// Finds the frame number in a file's name, less its extension. `folders` are those above the file.
pub fn find_frame(stem: Str, folders: [Str]) -> FrameMark? {
  claim if result is some(mark) {
    mark.start < mark.end <= stem.size
      and parsed_int(stem.bytes[mark.start..mark.end]) == mark.frame
  }

  claim if result is some(mark) {
    first_digit = if stem[mark.start] == '-' { mark.start + 1 } else { mark.start }
    not is_version(stem, folders, first_digit, mark.end)
  }

  // Nor is a frame the tail of a longer number, such as a version's.
  claim if result is some(mark) { mark.start == 0 or not stem[mark.start - 1].is_digit() }

  possible = frame_candidates(stem, folders)
  is_settled = possible.any(run => is_pointed_out(stem, run))
  candidates = possible.filter(run => not is_settled or run.end - run.start >= 3)
  run = try (candidates.last_where(run => likeness(stem, run) is :strong) else candidates.last())

  start = if follows_minus(stem, run.start) { run.start - 1 } else { run.start }
  FrameMark { start, end: run.end, frame: try Frame.of(try stem[start..run.end].to_int()) }
}

// Returns where the frame starts in a path with no extension, if the number at `at` is in a version
// after it, like the 2 of a.1001.v1.2 or the 0003 of a_1001_v_0003.
pub fn frame_before_version(path: Str, at: Size) -> Size? {
  var folders = path.split('/').list()
  stem = folders.pop() else panic("a split has at least one part")
  stem_start = path.size - stem.size
  run = try digit_runs(stem).first_where(digits => stem_start + digits.start == at)
  if not is_after_lone_v(stem, run.start) and not continues_version(stem, run) { return none }

  version = try find_versions(stem).first_where(mark => mark.start < run.start < mark.end)
  frame = try find_frame(stem, folders)
  if frame.start < version.start { stem_start + frame.start } else { none }
}

// A dash is a minus sign after a dot or an underscore, or at the start of a name.
pub fn follows_minus(path: [u8], at: Size) -> Bool {
  at >= 1 and path[at - 1] == '-' and (at == 1 or path[at - 2] is '.' | '_' | '/')
}

// The digits are padded, and come after the word "frame", or after a version and a dot.
fn is_pointed_out(stem: Str, run: Digits) -> Bool {
  if run.end - run.start < usual_frame_digits or run.start == 0 { return false }
  end = if separators.has(stem[run.start - 1]) { run.start - 1 } else { run.start }
  word_before(stem, end, "frame") is not none
    or (stem[end] == '.' and find_versions(stem[..end]).last()?.end == end)
}

fn frame_candidates(stem: Str, folders: [Str]) -> List<Digits> {
  claim every run in result {
    is_digit_run(stem, run) and not is_version(stem, folders, run.start, run.end)
  }

  runs = digit_runs(stem)
  if runs.last() is some(run) and is_settled_by_folder(stem, run, folders) { return [run] }

  possible = runs.filter(run => could_be_frame(stem, run, folders))
  version = runs.last_where(run => label_start(stem, run.start) is not none)
  has_rival = possible.any(run => is_rival(stem, run, version))
  prove every start in 0..stem.size {
    every end in 0..=stem.size {
      if is_bare_number(stem, folders, start, end) {
        any run in runs { run.start == start and run.end == end }
      }
    }
  }

  prove every run in runs {
    if is_bare_number(stem, folders, run.start, run.end) { has_rival }
  }

  prove if has_bare_number(stem, folders) { has_rival }
  possible.filter(
    run => not has_rival or not is_after_lone_v(stem, run.start) or ends_layer(stem, run)
  )
}

// In v2/promo_2027_V_1001 the folder gives the version, so the V labels none.
fn is_settled_by_folder(stem: Str, run: Digits, folders: [Str]) -> Bool {
  claim if result { not is_version(stem, folders, run.start, run.end) }

  run.end == stem.size
    and run.end - run.start >= usual_frame_digits
    and is_after_lone_v(stem, run.start)
    and folders.any(folder => is_plain_version(folder))
}

// This is so of v003, but not of v_0003, whose files may well spell their version the same way. Nor
// is it so of v003.4k, which is a version and a size.
fn is_plain_version(folder: Str) -> Bool {
  claim if result { is_joined_version(folder) }

  if only_version(folder) is none { return false }
  number = digit_runs(folder)[0]
  folder[number.start - 1].is_letter() and dot_before_size(folder, number) is none
}

// This number could be the frame, and leave one after a lone v to be the version. That isn't so for
// the 0010 of abc_0010_v3_motion_v_0012, which already has a labeled `version` after it.
fn is_rival(stem: Str, run: Digits, version: Digits?) -> Bool {
  if is_after_lone_v(stem, run.start) { return false }
  labeled = version else return true
  run.start > if is_short_decimal(stem, run) { version_end(stem, labeled) } else { labeled.start }
}

// The digits could be the 2 of v1.2.
fn is_short_decimal(stem: Str, run: Digits) -> Bool {
  run.end - run.start < 3
    and run.start >= 2
    and stem[run.start - 1] == '.'
    and stem[run.start - 2].is_digit()
}

fn could_be_frame(stem: Str, run: Digits, folders: [Str]) -> Bool {
  claim if is_bare_number(stem, folders, run.start, run.end) { result }
  claim if is_labeled_version(stem, run.start) { not result }
  claim if follows_lone_v(stem, run.start) and run.end - run.start < 4 { not result }

  is_padded = run.end - run.start >= usual_frame_digits
  label_start(stem, run.start) is none
    and (is_padded or not is_after_lone_v(stem, run.start))
    and not continues_version(stem, run)
    and not is_resolution(stem, run)
    and not repeats_folder(stem, run, folders)
    and likeness(stem, run) is not :unlike
}

// The lone v before these digits is that of motion_v.0012.
fn ends_layer(stem: [u8], run: Digits) -> Bool {
  run.start >= 4
    and run.end == stem.size
    and stem[run.start - 4].is_letter()
    and stem[run.start - 3] != '.'
    and stem[run.start - 1] == '.'
}

// The digits are the 2 of intro.0001.v1.2. In intro_v1.2 nothing else could be the frame.
fn continues_version(stem: Str, run: Digits) -> Bool {
  if not is_short_decimal(stem, run) { return false }
  marks = find_versions(stem)
  version = marks.first_where(mark => mark.start < run.start < mark.end) else return false
  digit_runs(stem[..version.start]).any(earlier => {
    earlier.end - earlier.start >= 3
      and stem.get(earlier.start - 1) == '.'
      and earlier.end + 1 == version.start
  })
}

// The digits are the 1080 of 1920x1080.
fn is_resolution(name: [u8], run: Digits) -> Bool {
  run.start >= 3
    and name[run.start - 1] is 'x' | 'X'
    and name[run.start - 3..run.start - 1].all(byte => byte.is_digit())
}

// The digits are the second 0010 of shot_0010/shot_0010_poster.jpg. Repeats don't overlap, so the
// last 01 of 01_01/01_01_01.jpg isn't in one.
fn repeats_folder(stem: Str, run: Digits, folders: [Str]) -> Bool {
  head = stem[..run.end]
  folders.any(folder => {
    folder.size > run.end - run.start
      and head.ends_with(folder)
      and head.split_text(folder).last() == ""
  })
}

type Likeness = strong | weak | unlike

// How much a number's place and padding make it look like a frame.
fn likeness(stem: [u8], run: Digits) -> Likeness {
  digits = run.end - run.start
  starts_word = run.start == 0 or not stem[run.start - 1].is_letter()
  if run.end == stem.size {
    return if starts_word or digits >= 3 { :strong } else { :weak }
  }

  if not is_word_end(stem, run.end) and stem[run.end] is not 'v' | 'V' { return :unlike }
  if digits >= usual_frame_digits { :strong } else if starts_word { :weak } else { :unlike }
}
