// What each stage of folding keeps true of the files that it's given.
part of catalog

spec fn times_in_groups(groups: Groups, at: Int) -> Int {
  groups.values().sum(files => times_spelled(files, at))
}

proof fn grouping_keeps_files<K: Key>(
  sequences: [Placed],
  key: fn(Placed) -> K,
  groups: Map<K, List<Placed>>,
) {
  require every placed in sequences { groups.has(key(placed)) }
  require every name, group in groups {
    identical(group, sequences.filter(placed => key(placed) == name))
  }

  claim every at: Int {
    groups.entry_list().sum(group => times_placed(group.value, at)) == times_placed(sequences, at)
  } by {
    keys_cover_files(sequences, key, groups.entry_list(), at)
  }
}

spec fn times_with_key<K: Key>(
  sequences: [Placed],
  key: fn(Placed) -> K,
  wanted: K,
  at: Int,
) -> Int {
  times_placed(sequences.filter(placed => key(placed) == wanted), at)
}

proof fn keys_cover_files<K: Key>(
  sequences: [Placed],
  key: fn(Placed) -> K,
  groups: [MapEntry<K, List<Placed>>],
  at: Int,
) {
  require every placed in sequences { groups.count(group => key(placed) == group.key) == 1 }
  claim groups.sum(group => times_with_key(sequences, key, group.key, at))
    == times_placed(sequences, at)

  if sequences.last() is some(last) {
    before = sequences[..sequences.size - 1]
    keys_cover_files(before, key, groups, at)

    sum_grows(
      groups,
      group => times_with_key(before, key, group.key, at),
      group => times_with_key(sequences, key, group.key, at),
      group => key(last) == group.key,
      times_in(last.found.sequence.files, at),
    )
  }
}

proof fn sum_grows<T: Exact>(
  items: [T],
  before: fn(T) -> Int,
  after: fn(T) -> Int,
  grows: fn(T) -> Bool,
  step: Int,
) {
  require every item in items {
    after(item) == before(item) + if grows(item) { step } else { 0 }
  }

  claim items.sum(after) == items.sum(before) + step * items.count(grows)
}

spec fn are_as_listed(groups: Groups, listed: [File], pattern: Pattern?) -> Bool {
  every identity, files in groups {
    every spelled in files {
      is_as_listed(spelled.file, identity, listed, pattern)
        and spelled.number == number_of(spelled.file, identity, listed)
    }
  }
}

proof fn drawn_is_one_sequence(found: Found, groups: Groups, listed: [File], pattern: Pattern?) {
  require are_as_listed(groups, listed, pattern)
  require groups.get(found.identity) is some(group) and is_drawn_from(found.sequence.files, group)
  claim is_one_sequence(found.sequence.files, found.identity, listed, pattern)
}

spec fn is_layer(placed: Placed, layer: Str, held: Sequence) -> Bool {
  identical(placed.found.sequence, held) and is_named_after(layer, placed.layer)
}

spec fn is_made_of(version: Version, shot: Str, sequences: [Placed]) -> Bool {
  every layer, held in version.layers {
    any placed in sequences {
      is_layer(placed, layer, held)
        and placed.found.identity.version == version.number
        and placed.shot == shot
    }
  }
}
