// Tells a size or a rate from the version before it, as in v01.1920x1080.
part of numbering

const word_bytes = ascii_set_where(byte => byte.is_letter() or byte.is_digit())

// Where names are guessed, the version whose first number is `run` ends at this dot. A pattern and
// the sheet spell out their versions, so they take v1.4k whole.
fn dot_before_size(name: Str, run: Digits) -> Size? {
  for at in run.end..=version_end(name, run) {
    if name.get(at) == '.' and starts_with_size(name[at + 1..]) { return at }
  }

  none
}

// Puts an underscore for each dot between a version and a size or a rate, as in v01.1920x1080.
pub fn with_sizes_apart(name: Str) -> Text {
  var apart = "", done = 0
  for run in digit_runs(name) {
    if has_label(name, run) and dot_before_size(name, run) is some(dot) {
      apart.add(name[done..dot] + "_")
      done = dot + 1
    }
  }

  apart + name[done..]
}

// The first word is such as 1920x1080, 4k, 720p or 25fps.
fn starts_with_size(text: [u8]) -> Bool {
  start = text.skip(0, decimal_digits)
  unit = text[start..text.skip(start, word_bytes)].lower_ascii()
  start > 0 and match unit {
    "k" | "p" | "fps" => true
    else => unit.size > 1 and unit[0] == 'x' and unit.skip(1, decimal_digits) == unit.size
  }
}
