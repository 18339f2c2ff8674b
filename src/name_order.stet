// The order that shots and layers are listed in.
part of numbering

// Sorting by this puts sh2 before sh10.
pub fn natural_key(name: Str) -> Text {
  var key = "", done = 0
  for run in digit_runs(name) {
    key.add(name[done..run.start].lower_ascii() + name[run.start..run.end].pad_start(20, '0'))
    done = run.end
  }

  key + name[done..].lower_ascii()
}
