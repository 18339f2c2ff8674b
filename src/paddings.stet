// Splits files whose paths differ only in their frames into sequences that are each padded alike.
import ./naming { Identity }
import ./placement { Found, times_in, times_in_found }
import ./sequence { Sequence }
import ./suspects { FrameFile }

// `number` is the frame as the file's name spells it.
pub data SpelledFile { number: Text, file: FrameFile }

pub spec fn times_spelled(files: [SpelledFile], at: Int) -> Int {
  files.sum(spelled => Int(spelled.file.listed_at == at))
}

// The files all come from the group, and are padded alike.
pub spec fn is_drawn_from(files: [FrameFile], group: [SpelledFile]) -> Bool {
  every file in files {
    every other in files {
      any a in group {
        identical(a.file, file) and any b in group {
          identical(b.file, other) and not is_padded_wider(a.number, b.number)
        }
      }
    }
  }
}

// One renderer can't have written both numbers, as with 007 and 12, or -007 and -12.
pub spec fn is_padded_wider(wide: [u8], narrow: [u8]) -> Bool {
  parsed_int(narrow) is not none
    and wide.size > narrow.size
    and if narrow.starts_with("-") { wide.starts_with("-0") } else { wide.starts_with("0") }
}

// A compositor that reads a.####.exr won't find a.07.exr, so that's another sequence.
pub fn split_by_padding(identity: Identity, files: [SpelledFile]) -> List<Found> {
  claim every at: Int { times_in_found(result, at) == times_spelled(files, at) }

  claim every found in result {
    found.identity == identity and is_drawn_from(found.sequence.files, files)
  }

  paddings = Paddings {
    plain: paddings_in(files, is_negative: false),
    negative: paddings_in(files, is_negative: true),
  }

  prove every a in files {
    every b in files {
      if is_padded_wider(a.number, b.number) {
        paddings.width_of(a.number) != paddings.width_of(b.number)
      }
    }
  }

  by_width = files.group_by(spelled => paddings.width_of(spelled.number))
  var sequences = List<Found>()
  for width, members in by_width {
    invariant every found in sequences {
      found.identity == identity and is_drawn_from(found.sequence.files, files)
    }

    prove every member in members {
      paddings.width_of(member.number) == width
        and any spelled in files { identical(spelled, member) }
    }

    prove every a in members {
      every b in members { not is_padded_wider(a.number, b.number) }
    }

    made = make_sequence(identity, members)
    prove is_drawn_from(made.sequence.files, files)
    sequences.push(made)
  }

  prove every at: Int { times_in_found(sequences, at) == times_spelled(files, at) } by {
    sum_by_groups(
      files,
      spelled => paddings.width_of(spelled.number),
      by_width,
      spelled => Int(spelled.file.listed_at == at),
    )
  }

  sequences
}

fn make_sequence(identity: Identity, files: [SpelledFile]) -> Found {
  claim every at: Int {
    times_in(result.sequence.files, at) == times_spelled(files, at)
  }

  claim result.identity == identity
  claim every file in result.sequence.files {
    any spelled in files { identical(spelled.file, file) }
  }

  digits = files.map(spelled => spelled.number.size).min() else panic("a group has a member")
  path = identity.head + "#".repeat(digits) + identity.tail
  Found { identity, sequence: Sequence.new(path, files.map(spelled => spelled.file)) }
}

// How many digits the numbers of each sign are padded to. No padding counts as 1.
data Paddings { plain: List<Int>, negative: List<Int> }

fn paddings_in(files: [SpelledFile], is_negative: Bool) -> List<Int> {
  claim every spelled in files {
    if spelled.number.starts_with("-") == is_negative and shows_padding(spelled.number) {
      result.has(digit_count(spelled.number))
    }
  }

  var paddings = List<Int>()
  for SpelledFile { number, .. } in files {
    if number.starts_with("-") == is_negative and shows_padding(number) {
      paddings.push_unique(digit_count(number))
    }
  }

  paddings
}

fn shows_padding(number: Str) -> Bool {
  number.starts_with("0") or number.starts_with("-0") or digit_count(number) == 1
}

fn digit_count(number: Str) -> Int { number.size - Int(number.starts_with("-")) }

// A number with no leading zero goes with the widest padding that could have written it.
fn Paddings.width_of(self, number: Str) -> Int {
  if not number.starts_with("-") or @negative.is_empty() { return widest(@plain, number.size) }

  // Renderers disagree on whether the sign takes a digit's place, so either -001 or -0001 can go
  // with 0000, but not both.
  padding = widest(@negative, digit_count(number))
  is_sign_extra = (padding == 1 or @plain.has(padding))
    and not @plain.has(padding + 1)
    and not @negative.has(padding - 1)
  if is_sign_extra { padding } else { padding + 1 }
}

fn widest(paddings: [Int], digits: Int) -> Int {
  paddings.filter(width => width <= digits).max() else 1
}
