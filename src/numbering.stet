// Tells the frame number in a name from its version, its shot number and its resolution.
import ./ranges { Frame }

// v1.2b has the numbers 1 and 2, and the letter b. A name with no version has no numbers, which
// makes it the oldest.
pub data VersionNumber { numbers: List<Int> = [], letter: Text = "" }

pub VersionNumber is Ordered

// `start..end` is where the name has the label and its number.
pub data VersionMark { start: Size, end: Size, number: VersionNumber }

// `start..end` is where the name has the number, with any minus sign.
pub data FrameMark { start: Size, end: Size, frame: Frame }

data Digits { start: Size, end: Size }

pub const separators = ascii_set("._- ")
const decimal_digits = ascii_set("0123456789")
const word_bytes = ascii_set_where(byte => byte.is_letter() or byte.is_digit())

// Frames are nearly always padded to at least this, and versions nearly never.
const usual_frame_digits = 4

// The label ends at `end`, in capitals or not, and isn't the tail of a word, as v is in "env".
pub spec fn is_label_at(name: [u8], label: [u8], end: Int) -> Bool {
  start = end - label.size
  0 <= start < end <= name.size
    and name[start..end].equals_no_case_ascii(label)
    and (start == 0
      or not name[start - 1].is_letter()
      or (name[start - 1] is 'a'..='z' and name[start] is 'A'..='Z'))
}

// The label comes before the number at `at`, with nothing but separators between them.
spec fn follows_label(name: [u8], label: [u8], at: Int) -> Bool {
  any end in 0..=at { is_label_at(name, label, end) and is_gap(name, end, at) }
}

pub spec fn is_gap(name: [u8], start: Int, end: Int) -> Bool {
  0 <= start <= end <= name.size and every i in start..end { name[i] is '.' | '_' | '-' | ' ' }
}

// The name leaves no doubt that the number at `at` is a version.
pub spec fn is_labeled_version(name: [u8], at: Int) -> Bool {
  is_label_at(name, "v", at) or follows_label(name, "ver", at) or follows_label(name, "version", at)
}

// The number at `at` follows a v and a separator. That v may be a label, or end a layer's name.
pub spec fn follows_lone_v(name: [u8], at: Int) -> Bool {
  is_gap(name, at - 1, at) and is_label_at(name, "v", at - 1)
}

// The name ends as motion_v.0012 does: the v is joined to a word, and a dot sets the number apart.
spec fn ends_like_motion_v(name: [u8], start: Int, end: Int) -> Bool {
  4 <= start < end
    and end == name.size
    and name[start - 4].is_letter()
    and name[start - 3] != '.'
    and name[start - 1] == '.'
}

// `start..end` is a number with no label, and is a word by itself. It isn't the 2 of v1.2, doesn't
// end a repeat of a folder's name, and has no labeled version after it.
spec fn is_bare_number(name: [u8], folders: [Str], start: Int, end: Int) -> Bool {
  0 <= start < end <= name.size
    and every i in start..end { name[i].is_digit() }
    and (start == 0 or is_gap(name, start - 1, start))
    and (end == name.size or is_gap(name, end, end + 1))
    and not is_labeled_version(name, start)
    and not follows_lone_v(name, start)
    and not (end - start < 3
      and start >= 2
      and name[start - 1] == '.'
      and name[start - 2].is_digit())
    and every folder in folders { not name[..end].ends_with(folder) }
    and every at in start..name.size { not (name[at].is_digit() and is_labeled_version(name, at)) }
}

// The number at `start..end` is a version, as far as the name can tell. After a lone v, it's only
// let off if it's padded like a frame, and has no rival, ends a name like motion_v.0012, or ends
// any name below a version's folder.
pub spec fn is_version(name: [u8], folders: [Str], start: Int, end: Int) -> Bool {
  is_let_off = not has_bare_number(name, folders)
    or ends_like_motion_v(name, start, end)
    or (end == name.size and any folder in folders { is_joined_version(folder) })
  is_labeled_version(name, start)
    or (follows_lone_v(name, start) and (end - start < 4 or not is_let_off))
}

// The folder is only a version, with its number straight after its label.
spec fn is_joined_version(folder: [u8]) -> Bool {
  opaque
  (any at in 1..folder.size { folder[at - 1].is_letter() and folder[at].is_digit() })
    and any start in 0..folder.size {
      any end in 0..=folder.size {
        is_gap(folder, 0, start)
          and is_version_at(folder, start, end)
          and is_gap(folder, end, folder.size)
      }
    }
}

// `start..end` is a version's label and its number, as in v003, v_3 or ver 1.2b.
pub spec fn is_version_at(name: [u8], start: Int, end: Int) -> Bool {
  opaque
  any at in start..end {
    is_label_between(name, start, at) and is_number_between(name, at, end)
  }
}

spec fn is_label_between(name: [u8], start: Int, end: Int) -> Bool {
  (is_label_at(name, "v", start + 1) and is_gap(name, start + 1, end) and end <= start + 2)
    or (is_label_at(name, "ver", start + 3) and is_gap(name, start + 3, end))
    or (is_label_at(name, "version", start + 7) and is_gap(name, start + 7, end))
}

spec fn is_number_between(name: [u8], start: Int, end: Int) -> Bool {
  0 <= start < end <= name.size
    and name[start].is_digit()
    and (end == name.size or not name[end].is_digit())
    and every i in start..end {
      name[i].is_digit()
        or (name[i] == '.' and i + 1 < end and name[i + 1].is_digit())
        or (name[i].is_letter()
          and i + 1 == end
          and (end == name.size or not name[end].is_letter()))
    }
}

spec fn has_bare_number(name: [u8], folders: [Str]) -> Bool {
  opaque
  any start in 0..name.size {
    any end in 0..=name.size { is_bare_number(name, folders, start, end) }
  }
}

// Finds the frame number in a file's name, less its extension. `folders` are those above the file.
pub fn find_frame(stem: Str, folders: [Str]) -> FrameMark? {
  claim if result is some(mark) {
    mark.start < mark.end <= stem.size
      and parsed_int(stem.bytes[mark.start..mark.end]) == mark.frame
  }

  claim if result is some(mark) {
    first_digit = if stem[mark.start] == '-' { mark.start + 1 } else { mark.start }
    not is_version(stem, folders, first_digit, mark.end)
  }

  // Nor is a frame the tail of a longer number, such as a version's.
  claim if result is some(mark) { mark.start == 0 or not stem[mark.start - 1].is_digit() }

  possible = frame_candidates(stem, folders)
  is_settled = possible.any(run => is_pointed_out(stem, run))
  candidates = possible.filter(run => not is_settled or run.end - run.start >= 3)
  run = try (candidates.last_where(run => likeness(stem, run) is :strong) else candidates.last())

  start = if follows_minus(stem, run.start) { run.start - 1 } else { run.start }
  FrameMark { start, end: run.end, frame: try Frame.of(try stem[start..run.end].to_int()) }
}

// Returns where the frame starts in a path with no extension, if the number at `at` is in a version
// after it, like the 2 of a.1001.v1.2 or the 0003 of a_1001_v_0003.
pub fn frame_before_version(path: Str, at: Size) -> Size? {
  var folders = path.split('/').list()
  stem = folders.pop() else panic("a split has at least one part")
  stem_start = path.size - stem.size
  run = try digit_runs(stem).first_where(digits => stem_start + digits.start == at)
  if not is_after_lone_v(stem, run.start) and not continues_version(stem, run) { return none }

  version = try find_versions(stem).first_where(mark => mark.start < run.start < mark.end)
  frame = try find_frame(stem, folders)
  if frame.start < version.start { stem_start + frame.start } else { none }
}

// A dash is a minus sign after a dot or an underscore, or at the start of a name.
pub fn follows_minus(path: [u8], at: Size) -> Bool {
  at >= 1 and path[at - 1] == '-' and (at == 1 or path[at - 2] is '.' | '_' | '/')
}

// The digits are padded, and come after the word "frame", or after a version and a dot.
fn is_pointed_out(stem: Str, run: Digits) -> Bool {
  if run.end - run.start < usual_frame_digits or run.start == 0 { return false }
  end = if separators.has(stem[run.start - 1]) { run.start - 1 } else { run.start }
  word_before(stem, end, "frame") is not none
    or (stem[end] == '.' and find_versions(stem[..end]).last()?.end == end)
}

fn frame_candidates(stem: Str, folders: [Str]) -> List<Digits> {
  claim every run in result {
    is_digit_run(stem, run) and not is_version(stem, folders, run.start, run.end)
  }

  runs = digit_runs(stem)
  if runs.last() is some(run) and is_settled_by_folder(stem, run, folders) { return [run] }

  possible = runs.filter(run => could_be_frame(stem, run, folders))
  version = runs.last_where(run => label_start(stem, run.start) is not none)
  has_rival = possible.any(run => is_rival(stem, run, version))
  prove every start in 0..stem.size {
    every end in 0..=stem.size {
      if is_bare_number(stem, folders, start, end) {
        any run in runs { run.start == start and run.end == end }
      }
    }
  }

  prove every run in runs {
    if is_bare_number(stem, folders, run.start, run.end) { has_rival }
  }

  prove if has_bare_number(stem, folders) { has_rival }
  possible.filter(
    run => not has_rival or not is_after_lone_v(stem, run.start) or ends_layer(stem, run)
  )
}

// In v2/promo_2027_V_1001 the folder gives the version, so the V labels none.
fn is_settled_by_folder(stem: Str, run: Digits, folders: [Str]) -> Bool {
  claim if result { not is_version(stem, folders, run.start, run.end) }

  run.end == stem.size
    and run.end - run.start >= usual_frame_digits
    and is_after_lone_v(stem, run.start)
    and folders.any(folder => is_plain_version(folder))
}

// This is so of v003, but not of v_0003, whose files may well spell their version the same way.
fn is_plain_version(folder: Str) -> Bool {
  claim if result { is_joined_version(folder) }

  only_version(folder) is not none
    and folder[digit_runs(folder)[0].start - 1].is_letter()
    and with_sizes_apart(folder) == folder
}

// This number could be the frame, and leave one after a lone v to be the version. That isn't so for
// the 0010 of abc_0010_v3_motion_v_0012, which already has a labeled `version` after it.
fn is_rival(stem: Str, run: Digits, version: Digits?) -> Bool {
  if is_after_lone_v(stem, run.start) { return false }
  labeled = version else return true
  run.start > if is_short_decimal(stem, run) { version_end(stem, labeled) } else { labeled.start }
}

// The digits could be the 2 of v1.2.
fn is_short_decimal(stem: Str, run: Digits) -> Bool {
  run.end - run.start < 3
    and run.start >= 2
    and stem[run.start - 1] == '.'
    and stem[run.start - 2].is_digit()
}

fn could_be_frame(stem: Str, run: Digits, folders: [Str]) -> Bool {
  claim if is_bare_number(stem, folders, run.start, run.end) { result }
  claim if is_labeled_version(stem, run.start) { not result }
  claim if follows_lone_v(stem, run.start) and run.end - run.start < 4 { not result }

  is_padded = run.end - run.start >= usual_frame_digits
  label_start(stem, run.start) is none
    and (is_padded or not is_after_lone_v(stem, run.start))
    and not continues_version(stem, run)
    and not is_resolution(stem, run)
    and not repeats_folder(stem, run, folders)
    and likeness(stem, run) is not :unlike
}

// Finds the versions in a name, whose frame number has been taken out.
pub fn find_versions(name: Str) -> List<VersionMark> {
  claim every mark in result { is_version_at(name, mark.start, mark.end) }

  digit_runs(name).filter_map(run => {
    is_apart = is_after_lone_v(name, run.start)
    start = if is_apart { run.start - 2 } else { try label_start(name, run.start) }
    end = version_end(name, run)

    // In promo_v_1080x1920 the v stands for vertical.
    if is_apart and run.end - run.start >= usual_frame_digits and not is_word_end(name, end) {
      return none
    }

    VersionMark { start, end, number: try VersionNumber.read(name[run.start..end]) }
  })
}

// Finds the version of a folder that has nothing else in its name, such as v003.
pub fn only_version(folder: Str) -> VersionMark? {
  claim if result is some(mark) {
    is_gap(folder, 0, mark.start)
      and is_version_at(folder, mark.start, mark.end)
      and is_gap(folder, mark.end, folder.size)
  }

  find_versions(folder).first_where(mark => {
    folder.skip(0, separators) == mark.start and folder.skip(mark.end, separators) == folder.size
  })
}

// A version goes on through its dots and its letter, as in 1.2b.
fn version_end(name: Str, run: Digits) -> Size {
  claim if is_digit_run(name, run) { is_number_between(name, run.start, result) }

  var end = run.end
  while end + 1 < name.size and name[end] == '.' and name[end + 1].is_digit() {
    invariant if is_digit_run(name, run) {
      is_number_between(name, run.start, end) and name[end - 1].is_digit()
    }

    end = name.skip(end + 1, decimal_digits)
  }

  if end < name.size and name[end].is_letter() and is_word_end(name, end + 1) { end += 1 }
  end
}

// Puts an underscore for each dot between a version and a size or a rate, as in v01.1920x1080.
pub fn with_sizes_apart(name: Str) -> Text {
  var apart = "", done = 0
  for run in digit_runs(name) {
    if has_label(name, run) and dot_before_size(name, run) is some(dot) {
      apart.add(name[done..dot] + "_")
      done = dot + 1
    }
  }

  apart + name[done..]
}

fn has_label(name: Str, run: Digits) -> Bool {
  label_start(name, run.start) is not none or is_after_lone_v(name, run.start)
}

// `run` is a version's first number.
fn dot_before_size(name: Str, run: Digits) -> Size? {
  for at in run.end..=version_end(name, run) {
    if name.get(at) == '.' and starts_with_size(name[at + 1..]) { return at }
  }

  none
}

// The first word is such as 1920x1080, 4k, 720p or 25fps.
fn starts_with_size(text: [u8]) -> Bool {
  start = text.skip(0, decimal_digits)
  unit = text[start..text.skip(start, word_bytes)].lower_ascii()
  start > 0 and match unit {
    "k" | "p" | "fps" => true
    else => unit.size > 1 and unit[0] == 'x' and unit.skip(1, decimal_digits) == unit.size
  }
}

// Puts a * for this version's number, wherever it follows a usual label or the letters `prefix`.
// Only a pattern gives a prefix, and under one a size can be part of the number.
pub fn hide_version(name: Str, number: VersionNumber, prefix: Text?) -> Text {
  var hidden = "", done = 0
  for run in digit_runs(name) {
    dot = if prefix is none { dot_before_size(name, run) } else { none }
    end = dot else version_end(name, run)
    is_labeled = has_label(name, run) or prefix == letters_before(name, run.start)
    if is_labeled and done <= run.start and VersionNumber.read(name[run.start..end]) == number {
      hidden.add(name[done..run.start] + "*")
      done = end
    }
  }

  hidden + name[done..]
}

pub fn letters_before(name: Str, end: Size) -> Text {
  var start = end
  while start > 0 and name[start - 1].is_letter() { start -= 1 }
  name[start..end]
}

// Reads a version without its label, such as "003", "1.2" or "4b".
pub fn VersionNumber.read(text: Str) -> VersionNumber? {
  end = if (try text.bytes.last()).is_letter() { text.size - 1 } else { text.size }
  var numbers = List<Int>()
  for digits in text[..end].split('.') { numbers.push(try digits.parse_digits(10)) }
  VersionNumber { numbers, letter: text[end..].lower_ascii() }
}

// Sorting by this puts sh2 before sh10.
pub fn natural_key(name: Str) -> Text {
  var key = "", done = 0
  for run in digit_runs(name) {
    key.add(name[done..run.start].lower_ascii() + name[run.start..run.end].pad_start(20, '0'))
    done = run.end
  }

  key + name[done..].lower_ascii()
}

spec fn is_digit_run(name: [u8], run: Digits) -> Bool {
  run.start < run.end <= name.size
    and (run.start == 0 or not name[run.start - 1].is_digit())
    and (run.end == name.size or not name[run.end].is_digit())
    and every i in run.start..run.end { name[i].is_digit() }
}

fn digit_runs(name: Str) -> List<Digits> {
  claim every run in result { is_digit_run(name, run) }
  claim every start in 0..name.size {
    if name[start].is_digit() and (start == 0 or not name[start - 1].is_digit()) {
      any run in result { run.start == start }
    }
  }

  var runs = List<Digits>()
  for start in 0..name.size {
    if name[start].is_digit() and (start == 0 or not name[start - 1].is_digit()) {
      runs.push(Digits { start, end: name.skip(start + 1, decimal_digits) })
    }
  }

  runs
}

// Returns where the label begins, if the number at `at` is surely a version.
pub fn label_start(name: [u8], at: Size) -> Size? {
  require at <= name.size
  claim (result is not none) == is_labeled_version(name, at)
  claim if result is some(start) { is_label_between(name, start, at) }

  var end = at
  while end > 0 and separators.has(name[end - 1]) {
    invariant is_gap(name, end, at)

    end -= 1
  }

  word_before(name, end, "version")
    else word_before(name, end, "ver")
    else word_before(name, at, "v")
}

pub fn is_after_lone_v(name: [u8], at: Size) -> Bool {
  require at <= name.size
  claim result == follows_lone_v(name, at)

  at > 0 and separators.has(name[at - 1]) and word_before(name, at - 1, "v") is not none
}

// The lone v before these digits is that of motion_v.0012.
fn ends_layer(stem: [u8], run: Digits) -> Bool {
  run.start >= 4
    and run.end == stem.size
    and stem[run.start - 4].is_letter()
    and stem[run.start - 3] != '.'
    and stem[run.start - 1] == '.'
}

fn word_before(name: [u8], end: Size, word: [u8]) -> Size? {
  start = try Size.of(end - word.size)
  if not name[start..end].equals_no_case_ascii(word) { return none }
  is_word_start = start == 0
    or not name[start - 1].is_letter()
    or (name[start - 1] is 'a'..='z' and name[start] is 'A'..='Z')
  if is_word_start { start } else { none }
}

fn is_word_end(name: [u8], at: Size) -> Bool {
  at == name.size or not (name[at].is_letter() or name[at].is_digit())
}

// The digits are the 2 of intro.0001.v1.2. In intro_v1.2 nothing else could be the frame.
fn continues_version(stem: Str, run: Digits) -> Bool {
  if not is_short_decimal(stem, run) { return false }
  marks = find_versions(stem)
  version = marks.first_where(mark => mark.start < run.start < mark.end) else return false
  digit_runs(stem[..version.start]).any(earlier => {
    earlier.end - earlier.start >= 3
      and stem.get(earlier.start - 1) == '.'
      and earlier.end + 1 == version.start
  })
}

// The digits are the 1080 of 1920x1080.
fn is_resolution(name: [u8], run: Digits) -> Bool {
  run.start >= 3
    and name[run.start - 1] is 'x' | 'X'
    and name[run.start - 3..run.start - 1].all(byte => byte.is_digit())
}

// The digits are the second 0010 of shot_0010/shot_0010_poster.jpg. Repeats don't overlap, so the
// last 01 of 01_01/01_01_01.jpg isn't in one.
fn repeats_folder(stem: Str, run: Digits, folders: [Str]) -> Bool {
  head = stem[..run.end]
  folders.any(folder => {
    folder.size > run.end - run.start
      and head.ends_with(folder)
      and head.split_text(folder).last() == ""
  })
}

type Likeness = strong | weak | unlike

// How much a number's place and padding make it look like a frame.
fn likeness(stem: [u8], run: Digits) -> Likeness {
  digits = run.end - run.start
  starts_word = run.start == 0 or not stem[run.start - 1].is_letter()
  if run.end == stem.size {
    return if starts_word or digits >= 3 { :strong } else { :weak }
  }

  if not is_word_end(stem, run.end) and stem[run.end] is not 'v' | 'V' { return :unlike }
  if digits >= usual_frame_digits { :strong } else if starts_word { :weak } else { :unlike }
}
