// Tells the frame number in a name from its version, its shot number and its resolution.
import ./ranges { Frame }

// v1.2b has the numbers 1 and 2, and the letter b. A name with no version has no numbers, which
// makes it the oldest.
pub data VersionNumber { numbers: List<Int> = [], letter: Text = "" }

pub VersionNumber is Ordered

// `start..end` is where the name has the label and its number.
pub data VersionMark { start: Size, end: Size, number: VersionNumber }

// `start..end` is where the name has the number, with any minus sign.
pub data FrameMark { start: Size, end: Size, frame: Frame }

data Digits { start: Size, end: Size }

pub const separators = ascii_set("._- ")
const decimal_digits = ascii_set("0123456789")

// Frames are nearly always padded to at least this, and versions nearly never.
const usual_frame_digits = 4

// The label ends at `end`, in capitals or not, and isn't the tail of a word, as v is in "env".
pub spec fn is_label_at(name: [u8], label: [u8], end: Int) -> Bool {
  start = end - label.size
  0 <= start < end <= name.size
    and name[start..end].equals_no_case_ascii(label)
    and (start == 0
      or not name[start - 1].is_letter()
      or (name[start - 1] is 'a'..='z' and name[start] is 'A'..='Z'))
}

// The name says that the number at `at` is a version.
pub spec fn is_labeled_version(name: [u8], at: Int) -> Bool {
  is_label_at(name, "v", at)
    or is_label_at(name, "ver", at)
    or is_label_at(name, "version", at)
    or (0 < at <= name.size
      and name[at - 1] is '.' | '_' | '-' | ' '
      and (is_label_at(name, "ver", at - 1) or is_label_at(name, "version", at - 1)))
}

// Finds the frame number in a file's name, less its extension. `folders` are those above the file.
pub fn find_frame(stem: Str, folders: [Str]) -> FrameMark? {
  claim if result is some(mark) {
    mark.start < mark.end <= stem.size
      and parsed_int(stem.bytes[mark.start..mark.end]) == mark.frame
  }

  claim if result is some(mark) {
    first_digit = if stem[mark.start] == '-' { mark.start + 1 } else { mark.start }
    not is_labeled_version(stem, first_digit)
  }

  // Nor is a frame the tail of a longer number, such as a version's.
  claim if result is some(mark) { mark.start == 0 or not stem[mark.start - 1].is_digit() }

  candidates = digit_runs(stem).filter(run => {
    label_start(stem, run) is none
      and not continues_version(stem, run)
      and not is_resolution(stem, run)
      and not repeats_folder(stem, run, folders)
  })

  run = try (candidates.last_where(run => likeness(stem, run) is :strong)
    else candidates.last_where(run => likeness(stem, run) is :weak))

  is_negative = run.start >= 2 and stem[run.start - 1] == '-' and stem[run.start - 2] is '.' | '_'
  start = if is_negative or (run.start == 1 and stem[0] == '-') { run.start - 1 } else { run.start }
  FrameMark { start, end: run.end, frame: try Frame.of(try stem[start..run.end].to_int()) }
}

// Finds the versions in a name, whose frame number has been taken out.
pub fn find_versions(name: Str) -> List<VersionMark> {
  digit_runs(name).filter_map(run => {
    start = try label_start(name, run)
    var end = run.end
    while end + 1 < name.size and name[end] == '.' and name[end + 1].is_digit() {
      end = name.skip(end + 1, decimal_digits)
    }

    if end < name.size and name[end].is_letter() and is_word_end(name, end + 1) { end += 1 }
    VersionMark { start, end, number: try VersionNumber.read(name[run.start..end]) }
  })
}

// Reads a version without its label, such as "003", "1.2" or "4b".
pub fn VersionNumber.read(text: Str) -> VersionNumber? {
  end = if (try text.bytes.last()).is_letter() { text.size - 1 } else { text.size }
  var numbers = List<Int>()
  for digits in text[..end].split('.') { numbers.push(try digits.parse_digits(10)) }
  VersionNumber { numbers, letter: text[end..].lower_ascii() }
}

// Sorting by this puts sh2 before sh10.
pub fn natural_key(name: Str) -> Text {
  var key = "", done = 0
  for run in digit_runs(name) {
    key.add(name[done..run.start].lower_ascii() + name[run.start..run.end].pad_start(20, '0'))
    done = run.end
  }

  key + name[done..].lower_ascii()
}

fn digit_runs(name: Str) -> List<Digits> {
  claim every run in result {
    run.start < run.end <= name.size
      and name[run.start].is_digit()
      and (run.start == 0 or not name[run.start - 1].is_digit())
  }

  var runs = List<Digits>()
  for start in 0..name.size {
    if name[start].is_digit() and (start == 0 or not name[start - 1].is_digit()) {
      runs.push(Digits { start, end: name.skip(start + 1, decimal_digits) })
    }
  }

  runs
}

// Returns where the label begins, if these digits have a version's label before them.
fn label_start(name: [u8], run: Digits) -> Size? {
  claim if is_labeled_version(name, run.start) { result is not none }

  is_apart = run.start > 0 and separators.has(name[run.start - 1])
  end = if is_apart { run.start - 1 } else { run.start }
  if word_before(name, end, "version") is some(start) { return start }
  if word_before(name, end, "ver") is some(start) { return start }

  // In motion_v.0001 the v is part of a layer's name.
  if is_apart and run.end - run.start >= usual_frame_digits { return none }
  word_before(name, end, "v")
}

fn word_before(name: [u8], end: Size, word: [u8]) -> Size? {
  start = try Size.of(end - word.size)
  if not name[start..end].equals_no_case_ascii(word) { return none }
  is_word_start = start == 0
    or not name[start - 1].is_letter()
    or (name[start - 1] is 'a'..='z' and name[start] is 'A'..='Z')
  if is_word_start { start } else { none }
}

fn is_word_end(name: [u8], at: Size) -> Bool {
  at == name.size or not (name[at].is_letter() or name[at].is_digit())
}

// The digits are the 2 of intro.0001.v1.2. In intro_v1.2 nothing else could be the frame.
fn continues_version(stem: Str, run: Digits) -> Bool {
  if run.end - run.start >= 3 { return false }
  marks = find_versions(stem)
  version = marks.first_where(mark => mark.start < run.start < mark.end) else return false
  digit_runs(stem[..version.start]).any(earlier => {
    earlier.end - earlier.start >= 3
      and stem.get(earlier.start - 1) == '.'
      and earlier.end + 1 == version.start
  })
}

// The digits are the 1080 of 1920x1080.
fn is_resolution(name: [u8], run: Digits) -> Bool {
  run.start >= 3
    and name[run.start - 1] is 'x' | 'X'
    and name[run.start - 3..run.start - 1].all(byte => byte.is_digit())
}

// The digits are the second 0010 of shot_0010/shot_0010_poster.jpg.
fn repeats_folder(stem: Str, run: Digits, folders: [Str]) -> Bool {
  folders.any(folder => folder.size > run.end - run.start and stem[..run.end].ends_with(folder))
}

type Likeness = strong | weak | unlike

// How much a number's place and padding make it look like a frame.
fn likeness(stem: [u8], run: Digits) -> Likeness {
  digits = run.end - run.start
  starts_word = run.start == 0 or not stem[run.start - 1].is_letter()
  if run.end == stem.size {
    return if starts_word or digits >= 3 { :strong } else { :weak }
  }

  if not is_word_end(stem, run.end) and stem[run.end] is not 'v' | 'V' { return :unlike }
  if digits >= usual_frame_digits { :strong } else if starts_word { :weak } else { :unlike }
}
