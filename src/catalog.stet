// Folds a listing's files into sequences, and groups those by shot, version and layer.
import ./naming { Identity }
import ./numbering
import ./patterns { Pattern }
import ./scan { LeftOut, Listing }
import ./sequence { Sequence }
import ./shots { Choices, Shot, Version }
import ./suspects { FrameFile }

pub data Catalog {
  shots: List<Frozen<Shot>> = [],
  frame_count: Int = 0,
  sequence_count: Int = 0,
  skipped: List<LeftOut> = [],
  unreadable: List<LeftOut> = [],
}

pub fn Catalog.warning(self) -> Text? {
  if @unreadable.is_empty() { return none }
  "{@unreadable.size.with_noun("path", "paths")} couldn't be read, so frames or layers may be unseen."
}

// `number` is the frame as the file's name spells it.
data SpelledFile { number: Text, file: FrameFile }

data Found { identity: Identity, sequence: Sequence }

// `choices_for` takes a shot's name.
pub fn fold(
  listing: Listing,
  pattern: Pattern? = none,
  choices_for: fn(Str) -> Choices,
) -> Catalog {
  var by_identity = Map<Identity, List<SpelledFile>>(), skipped = copy listing.skipped
  for file in listing.files {
    name = read_name(file.path, pattern) catch e {
      skipped.push(LeftOut { path: file.path, reason: e.reason })
      continue
    }

    by_identity.get_or_insert(name.identity, []).push(SpelledFile {
      number: file.path[name.identity.head.size..file.path.size - name.identity.tail.size],
      file: FrameFile { frame: name.frame, size: file.size, modified: file.modified },
    })
  }

  var sequences = List<Found>()
  for identity, files in by_identity { sequences += split_by_padding(identity, files) }

  var shots = sequences
    .group_by(found => found.identity.shot)
    .map((name, found) => { Frozen.of(make_shot(name, found, choices_for(name))) })
  shots.sort_by(shot => numbering.natural_key(shot.name))

  Catalog {
    shots,
    frame_count: sequences.sum(found => found.sequence.files.size),
    sequence_count: sequences.size,
    skipped,
    unreadable: listing.unreadable,
  }
}

fn read_name(path: Str, pattern: Pattern?) -> naming.Name {
  if pattern is some(given) { given.apply(path) } else { naming.guess(path) }
}

// A compositor that reads a.####.exr won't find a.07.exr, so that's another sequence.
fn split_by_padding(identity: Identity, files: [SpelledFile]) -> List<Found> {
  paddings = Paddings {
    plain: paddings_in(files, is_negative: false),
    negative: paddings_in(files, is_negative: true),
  }

  by_width = files.group_by(spelled => paddings.width_of(spelled.number))
  by_width.map((_, members) => {
    digits = members.map(spelled => spelled.number.size).min() else panic("a group has a member")
    path = identity.head + "#".repeat(digits) + identity.tail
    Found { identity, sequence: Sequence.new(path, members.map(spelled => spelled.file)) }
  })
}

// How many digits the numbers of each sign are padded to. No padding counts as 1.
data Paddings { plain: List<Int>, negative: List<Int> }

fn paddings_in(files: [SpelledFile], is_negative: Bool) -> List<Int> {
  var paddings = List<Int>()
  for SpelledFile { number, .. } in files {
    if number.starts_with("-") == is_negative and shows_padding(number) {
      paddings.push_unique(digit_count(number))
    }
  }

  paddings
}

fn shows_padding(number: Str) -> Bool {
  number.starts_with("0") or number.starts_with("-0") or digit_count(number) == 1
}

fn digit_count(number: Str) -> Int { number.size - Int(number.starts_with("-")) }

// A number with no leading zero goes with the widest padding that could have written it.
fn Paddings.width_of(self, number: Str) -> Int {
  if not number.starts_with("-") or @negative.is_empty() { return widest(@plain, number.size) }

  // Renderers disagree on whether the sign takes a digit's place, so either -001 or -0001 can go
  // with 0000, but not both.
  padding = widest(@negative, digit_count(number))
  is_sign_extra = (padding == 1 or @plain.has(padding))
    and not @plain.has(padding + 1)
    and not @negative.has(padding - 1)
  if is_sign_extra { padding } else { padding + 1 }
}

fn widest(paddings: [Int], digits: Int) -> Int {
  paddings.filter(width => width <= digits).max() else 1
}

fn make_shot(name: Str, sequences: [Found], choices: Choices) -> Shot {
  by_version = sequences.group_by(found => found.identity.version)
  var in_several_formats = Set<Text>()
  for _, members in by_version {
    for layer, alike in members.group_by(found => found.identity.layer) {
      if alike.any(found => found.identity.extension != alike[0].identity.extension) {
        in_several_formats.add(layer)
      }
    }
  }

  versions = by_version.map((_, members) => make_version(members, in_several_formats))

  // If only excused layers are left since an earlier scan, they're required again.
  Shot.of(name, versions, choices)
    else Shot.of(name, versions, Choices { range: choices.range })
    else panic("a shot has a sequence")
}

// Each sequence gets a layer of its own, even if several have the same name.
fn make_version(sequences: [Found], in_several_formats: Set<Text>) -> Version {
  var layers = Map<Text, Sequence>()
  for Found { identity, sequence } in sequences {
    suffix = if in_several_formats.has(identity.layer) { ".{identity.extension}" } else { "" }
    var layer = identity.layer + suffix, copies = 1
    while layers.has(layer) {
      copies += 1
      layer = "{identity.layer}{suffix}~{copies}"
    }

    layers[layer] = sequence
  }

  first = sequences[0].identity
  Version { number: first.version, label: first.version_label, layers }
}
