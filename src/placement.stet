// Puts each sequence under the shot and the layer that its own name gives it.
import ./naming { Identity, main_layer }
import ./repeats { Named, Repeats, can_stand_for }
import ./sequence { Sequence }
import ./shot_names { ShotNames, can_name }
import ./suspects { FrameFile }

pub data Found { identity: Identity, sequence: Sequence }

// A sequence with the shot and the layer that it goes under. Twins still share their layer's name.
// It `is_moved` if a row of the sheet took it from the place that its name gives it.
pub data Placed { found: Found, shot: Text, layer: Text, is_moved: Bool = false }

// How many times these hold the file that was listed at `at`.
pub spec fn times_in(files: [FrameFile], at: Int) -> Int {
  files.count(file => file.listed_at == at)
}

pub spec fn times_in_found(sequences: [Found], at: Int) -> Int {
  sequences.sum(found => times_in(found.sequence.files, at))
}

pub spec fn times_placed(sequences: [Placed], at: Int) -> Int {
  sequences.sum(placed => times_in(placed.found.sequence.files, at))
}

// These are the shot and the layer that were read, with nothing cut but versions.
pub spec fn is_own_place(shot: Str, layer: Str, identity: Identity) -> Bool {
  can_name(shot, identity) and can_stand_for(layer, identity.layer, main_layer)
}

// Each shot's layers have their repeated versions cut, as the shots' `names` have.
pub fn place(sequences: [Found], names: ShotNames) -> List<Placed> {
  claim every at: Int { times_placed(result, at) == times_in_found(sequences, at) }
  claim every placed in result {
    is_own_place(placed.shot, placed.layer, placed.found.identity)
      and any found in sequences { identical(found, placed.found) }
  }

  var layers = Map<Text, List<Named>>()
  for Found { identity, .. } in sequences {
    layers.get_or_insert(names.listed(identity), [])
      .push(Named { name: identity.layer, version: identity.version })
  }

  var in_layers = Map<Text, Repeats>()
  for shot, named in layers {
    invariant every _, repeated in in_layers { repeated.stand_in == main_layer }

    in_layers[shot] = Repeats.of(named, main_layer)
  }

  sequences.map(found => {
    shot = names.listed(found.identity)
    repeated = in_layers.get(shot) else panic("every shot was grouped")
    Placed { found, shot, layer: repeated.shorten(found.identity.layer) }
  })
}

// Returns the full name of each shot that has files of its own, by the name that it's listed under.
pub fn full_names(sequences: [Placed], names: ShotNames) -> Map<Text, Text> {
  var full = Map<Text, Text>()
  for placed in sequences {
    if not placed.is_moved { full[placed.shot] = names.in_full(placed.found.identity) }
  }

  full
}
