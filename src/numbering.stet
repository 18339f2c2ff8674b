// Tells the frame number in a name from its version, its shot number and its resolution. This
// file cuts a name into runs of digits and words, and each part reads one thing from those.
import ./ranges { Frame }

part frame_numbers, version_numbers, sizes, name_order, numbering_rules

data Digits { start: Size, end: Size }

pub const separators = ascii_set("._- ")
const decimal_digits = ascii_set("0123456789")

// Frames are nearly always padded to at least this, and versions nearly never.
const usual_frame_digits = 4

pub fn letters_before(name: Str, end: Size) -> Text {
  var start = end
  while start > 0 and name[start - 1].is_letter() { start -= 1 }
  name[start..end]
}

fn digit_runs(name: Str) -> List<Digits> {
  claim every run in result { is_digit_run(name, run) }
  claim every start in 0..name.size {
    if name[start].is_digit() and (start == 0 or not name[start - 1].is_digit()) {
      any run in result { run.start == start }
    }
  }

  var runs = List<Digits>()
  for start in 0..name.size {
    if name[start].is_digit() and (start == 0 or not name[start - 1].is_digit()) {
      runs.push(Digits { start, end: name.skip(start + 1, decimal_digits) })
    }
  }

  runs
}

fn word_before(name: [u8], end: Size, word: [u8]) -> Size? {
  start = try Size.of(end - word.size)
  if not name[start..end].equals_no_case_ascii(word) { return none }
  is_word_start = start == 0
    or not name[start - 1].is_letter()
    or (name[start - 1] is 'a'..='z' and name[start] is 'A'..='Z')
  if is_word_start { start } else { none }
}

fn is_word_end(name: [u8], at: Size) -> Bool {
  at == name.size or not (name[at].is_letter() or name[at].is_digit())
}
