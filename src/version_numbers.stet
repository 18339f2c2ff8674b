// Finds and reads the versions in a name.
part of numbering

// v1.2b has the numbers 1 and 2, and the letter b. A name with no version has no numbers, which
// makes it the oldest.
pub data VersionNumber { numbers: List<Int> = [], letter: Text = "" }

pub VersionNumber is Ordered

// Reads a version without its label, such as "003", "1.2" or "4b".
pub fn VersionNumber.read(text: Str) -> VersionNumber? {
  end = if (try text.bytes.last()).is_letter() { text.size - 1 } else { text.size }
  var numbers = List<Int>()
  for digits in text[..end].split('.') { numbers.push(try digits.parse_digits(10)) }
  VersionNumber { numbers, letter: text[end..].lower_ascii() }
}

// `start..end` is where the name has the label and its number.
pub data VersionMark { start: Size, end: Size, number: VersionNumber }

// Finds the versions in a name, whose frame number has been taken out.
pub fn find_versions(name: Str) -> List<VersionMark> {
  claim every mark in result { is_version_at(name, mark.start, mark.end) }

  digit_runs(name).filter_map(run => {
    is_apart = is_after_lone_v(name, run.start)
    start = if is_apart { run.start - 2 } else { try label_start(name, run.start) }
    end = version_end(name, run)

    // In promo_v_1080x1920 the v stands for vertical.
    if is_apart and run.end - run.start >= usual_frame_digits and not is_word_end(name, end) {
      return none
    }

    VersionMark { start, end, number: try VersionNumber.read(name[run.start..end]) }
  })
}

// Finds the version of a folder that has nothing else in its name, such as v003.
pub fn only_version(folder: Str) -> VersionMark? {
  claim if result is some(mark) {
    is_gap(folder, 0, mark.start)
      and is_version_at(folder, mark.start, mark.end)
      and is_gap(folder, mark.end, folder.size)
  }

  find_versions(folder).first_where(mark => {
    folder.skip(0, separators) == mark.start and folder.skip(mark.end, separators) == folder.size
  })
}

// A version goes on through its dots and its letter, as in 1.2b.
fn version_end(name: Str, run: Digits) -> Size {
  claim if is_digit_run(name, run) { is_number_between(name, run.start, result) }

  var end = run.end
  while end + 1 < name.size and name[end] == '.' and name[end + 1].is_digit() {
    invariant if is_digit_run(name, run) {
      is_number_between(name, run.start, end) and name[end - 1].is_digit()
    }

    end = name.skip(end + 1, decimal_digits)
  }

  if end < name.size and name[end].is_letter() and is_word_end(name, end + 1) { end += 1 }
  end
}

fn has_label(name: Str, run: Digits) -> Bool {
  label_start(name, run.start) is not none or is_after_lone_v(name, run.start)
}

// Returns where the label begins, if the number at `at` is surely a version.
pub fn label_start(name: [u8], at: Size) -> Size? {
  require at <= name.size
  claim (result is not none) == is_labeled_version(name, at)
  claim if result is some(start) { is_label_between(name, start, at) }

  var end = at
  while end > 0 and separators.has(name[end - 1]) {
    invariant is_gap(name, end, at)

    end -= 1
  }

  word_before(name, end, "version")
    else word_before(name, end, "ver")
    else word_before(name, at, "v")
}

pub fn is_after_lone_v(name: [u8], at: Size) -> Bool {
  require at <= name.size
  claim result == follows_lone_v(name, at)

  at > 0 and separators.has(name[at - 1]) and word_before(name, at - 1, "v") is not none
}

// How a path's version was found. `prefix` is the letters before a pattern's {version}, such as
// "take". It's none if the pattern has no such field.
pub type VersionSource = guess | pattern(prefix: Text?)

// Returns where the version ends, if `run` begins one.
fn VersionSource.end_of(self, name: Str, run: Digits) -> Size? {
  match self {
    :guess if has_label(name, run) => dot_before_size(name, run) else version_end(name, run)
    :pattern(prefix) if has_label(name, run) or prefix == letters_before(name, run.start) =>
      version_end(name, run)
    else => none
  }
}

// Puts a * wherever the name has this version's number.
pub fn hide_version(name: Str, number: VersionNumber, source: VersionSource) -> Text {
  var hidden = "", done = 0
  for run in digit_runs(name) {
    end = source.end_of(name, run) else continue
    if done <= run.start and VersionNumber.read(name[run.start..end]) == number {
      hidden.add(name[done..run.start] + "*")
      done = end
    }
  }

  hidden + name[done..]
}
