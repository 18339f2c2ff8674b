// Folds a listing's files into sequences, and groups those by shot, version and layer. The stages
// are, in order:
// 1. `gather` reads each name, by src/naming.stet or src/patterns.stet.
// 2. src/paddings.stet splits each group of files into sequences.
// 3. src/placement.stet puts each sequence under a shot and a layer.
// 4. src/row_matching.stet spells the sheet as the files are, and lets its rows take sequences.
// 5. `make_shots` groups them, and src/twins.stet tells apart the layers that share a name.
import ./naming { Identity, Name, main_layer, spells }
import ./numbering { VersionNumber }
import ./paddings { SpelledFile, is_drawn_from, is_padded_wider, times_spelled }
import ./patterns { Pattern }
import ./placement { Found, Placed, is_own_place, times_in, times_in_found, times_placed }
import ./ranges { Span }
import ./row_matching { is_taken_by_row, row_finds }
import ./scan { File, LeftOut, Listing }
import ./sequence { Sequence }
import ./sheet { Plan, Sheet }
import ./shot_names { ShotNames }
import ./shots { Choices, Shot, Version, unstarted_version }
import ./spellings { have_same_rows }
import ./suspects { FrameFile }
import ./twins { Contested, is_named_after }

part catalog_rules, proofs/catalog

pub data Catalog {
  shots: List<Frozen<Shot>> = [],
  // The full name of each shot that has files of its own. It stays when the listed one changes.
  full_names: Map<Text, Text> = Map(),
  // The sheet, with its names spelled as the files are.
  sheet: ProofOnly<Sheet> = proof_only(Map()),
  frame_count: Int = 0,
  sequence_count: Int = 0,
  skipped: List<LeftOut> = [],
  unreadable: List<LeftOut> = [],
}

pub fn Catalog.warning(self) -> Text? {
  if @unreadable.is_empty() { return none }
  "{@unreadable.size.with_noun("path", "paths")} couldn't be read, so frames or layers may be unseen."
}

type Groups = Map<Identity, List<SpelledFile>>

// `range` is given to every shot.
pub fn fold(
  listing: Listing,
  pattern: Pattern? = none,
  written: Sheet = Map(),
  range: Span? = none,
) -> Catalog {
  // A file whose name can be read is in exactly one sequence. Any other is named as left out.
  claim every at, file in listing.files {
    times_held(result.shots, at) == Int(name_of(file.path, pattern) is not none)
  }

  claim result.skipped.map(entry => entry.path) == left_out(listing.skipped, listing.files, pattern)
  claim result.unreadable == listing.unreadable

  // A layer holds one sequence and nothing else, under the shot, version and layer that it names.
  // Only versions and their separators are cut from those names, and a shot may be named in full.
  // The one exception is the main layer of a shot that a row spells, which goes under such a row if
  // there's no pattern.
  claim every shot in result.shots {
    every version in shot.versions {
      every layer, held in version.layers {
        any identity: Identity {
          is_one_sequence(held.files, identity, listing.files, pattern)
            and version.number == identity.version
            and any name: Text {
              is_named_after(layer, name)
                and is_right_place(shot.name, name, identity, pattern, result.sheet)
            }
        }
      }
    }
  }

  // Every shot on the sheet is listed, even with no file, and each shot has its own rows.
  claim have_same_rows(result.sheet, written)
  claim every name, _ in result.sheet {
    any shot in result.shots { shot.name == name }
  }

  claim every shot in result.shots { has_own_plan(shot, result.sheet) }

  (by_identity, skipped) = gather(listing, pattern)
  sequences = make_sequences(by_identity)
  prove every found in sequences {
    is_one_sequence(found.sequence.files, found.identity, listing.files, pattern)
  } by {
    drawn_is_one_sequence(found, by_identity, listing.files, pattern)
  }

  names = ShotNames.of(sequences.map(found => found.identity))
  placed = placement.place(sequences, names)
  matched = row_matching.match_rows(written, placed, can_find: pattern is none)

  Catalog {
    shots: make_shots(matched.sequences, matched.sheet, range),
    full_names: placement.full_names(matched.sequences, names),
    sheet: proof_only(matched.sheet),
    frame_count: sequences.sum(found => found.sequence.files.size),
    sequence_count: sequences.size,
    skipped,
    unreadable: listing.unreadable,
  }
}

// Reads each file's name, and groups the files whose paths differ only in their frames.
fn gather(listing: Listing, pattern: Pattern?) -> (Groups, List<LeftOut>) {
  claim every at, file in listing.files {
    times_in_groups(result.0, at) == Int(name_of(file.path, pattern) is not none)
  }

  claim result.1.map(entry => entry.path) == left_out(listing.skipped, listing.files, pattern)

  claim are_as_listed(result.0, listing.files, pattern)

  var by_identity: Groups = Map(), skipped = copy listing.skipped
  for done, file in listing.files {
    invariant every at, listed in listing.files {
      times_in_groups(by_identity, at)
        == Int(at < done and name_of(listed.path, pattern) is not none)
    }

    invariant skipped.map(entry => entry.path)
      == left_out(listing.skipped, listing.files[..done], pattern)

    invariant are_as_listed(by_identity, listing.files, pattern)

    name = read_name(file.path, pattern) catch e {
      skipped.push(LeftOut { path: file.path, reason: e.reason })
      continue
    }

    by_identity.get_or_insert(name.identity, []).push(SpelledFile {
      number: file.path[name.identity.head.size..file.path.size - name.identity.tail.size],
      file: FrameFile {
        frame: name.frame,
        size: file.size,
        modified: file.modified,
        listed_at: proof_only(done),
      },
    })
  }

  (by_identity, skipped)
}

fn read_name(path: Str, pattern: Pattern?) -> Name {
  claim if succeeds { spells(path, result) }

  if pattern is some(given) { given.apply(path) } else { naming.guess(path) }
}

fn make_sequences(by_identity: Groups) -> List<Found> {
  claim every at: Int {
    times_in_found(result, at) == times_in_groups(by_identity, at)
  }

  claim every found in result {
    by_identity.get(found.identity) is some(files) and is_drawn_from(found.sequence.files, files)
  }

  var sequences = List<Found>()
  for identity, files in by_identity { sequences += paddings.split_by_padding(identity, files) }
  sequences
}

// Lists each shot that has a sequence or is on the sheet.
fn make_shots(sequences: [Placed], sheet: Sheet, range: Span?) -> List<Frozen<Shot>> {
  claim every at: Int { times_held(result, at) == times_placed(sequences, at) }

  claim every shot in result {
    every version in shot.versions { is_made_of(version, shot.name, sequences) }
  }

  claim every name, _ in sheet {
    any shot in result { shot.name == name }
  }

  claim every shot in result { has_own_plan(shot, sheet) }

  by_name = sequences.group_by(placed => placed.shot)
  proof grouping_keeps_files(sequences, placed => placed.shot, by_name)
  var shots = List<Frozen<Shot>>()
  for name, members in by_name {
    invariant every shot in shots { has_own_plan(shot, sheet) }
    invariant every shot in shots {
      every version in shot.versions { is_made_of(version, shot.name, sequences) }
    }

    made = make_shot(name, members, range, sheet.get(name))
    prove every member in members {
      any placed in sequences { identical(placed, member) }
    }

    prove every version in made.versions { is_made_of(version, made.name, sequences) }
    shots.push(Frozen.of(made))
  }

  for name, plan in sheet {
    invariant every listed, _ in sheet {
      (_rest.has(listed) and not by_name.has(listed)) or any shot in shots { shot.name == listed }
    }

    invariant every shot in shots { has_own_plan(shot, sheet) }

    if not by_name.has(name) { shots.push(Frozen.of(make_shot(name, [], range, plan))) }
  }

  prove every at: Int { times_held(shots, at) == times_placed(sequences, at) }
  prove every name, _ in sheet {
    any shot in shots { shot.name == name }
  }

  shots.sort_by(shot => numbering.natural_key(shot.name))
  shots
}

fn make_shot(name: Str, sequences: [Placed], range: Span?, plan: Plan?) -> Shot {
  proved require every placed in sequences { placed.shot == name }
  claim every at: Int {
    times_in_versions(result.versions, at) == times_placed(sequences, at)
  }

  claim result.name == name and identical(result.plan, plan)
  claim every version in result.versions { is_made_of(version, name, sequences) }

  var versions = make_versions(sequences)
  if plan is some(given) and unstarted_version(versions, given) is some(version) {
    versions.push(version)
  }

  Shot.of(name, versions, Choices { range }, plan) else panic("a shot has a sequence or a row")
}

fn make_versions(sequences: [Placed]) -> List<Version> {
  claim every at: Int { times_in_versions(result, at) == times_placed(sequences, at) }

  claim every version in result {
    every layer, held in version.layers {
      any placed in sequences {
        is_layer(placed, layer, held) and placed.found.identity.version == version.number
      }
    }
  }

  by_version = sequences.group_by(placed => placed.found.identity.version)
  contested = Contested.of(by_version)
  proof grouping_keeps_files(sequences, placed => placed.found.identity.version, by_version)
  by_version.map((_, members) => make_version(members, contested))
}

// Each sequence gets a layer of its own, even if several have the same name.
fn make_version(sequences: [Placed], contested: Contested) -> Version {
  claim every at: Int {
    times_in_layers(result.layers, at) == times_placed(sequences, at)
  }

  claim every layer, held in result.layers {
    any placed in sequences { is_layer(placed, layer, held) }
  }

  claim sequences.size > 0
    and result.number == sequences[0].found.identity.version
    and result.label == sequences[0].found.identity.version_label

  var layers = Map<Text, Sequence>()
  for placed in sequences {
    layer = contested.name_layer(placed, layers)
    layers[layer] = placed.found.sequence
  }

  first = sequences[0].found.identity
  Version { number: first.version, label: first.version_label, layers }
}
