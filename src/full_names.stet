// A name often repeats the folders above it, as in sh010/beauty/sh010_beauty, so those repeats are
// dropped. But title/end_title and title/title_end would then both be title/end. So a shot or a
// layer also has a full name, which keeps each repeat that came after a word of its own.
part of naming

// What's dropped from after a word is noted in that word's `cut`.
fn drop_repeats(edit levels: List<Level>) {
  for inner in 1..levels.size {
    for outer in 0..inner {
      phrase = copy levels[outer].words
      edit words = levels[inner].words
      at = find_phrase(words, phrase) else continue
      if at > 0 and not words[at].is_after_version {
        cut = spell_repeat(words[at..at + phrase.size])
        words[at - 1].cut += cut
      }

      words.remove_range(at, at + phrase.size)
    }
  }
}

fn find_phrase(words: [Word], phrase: [Word]) -> Size? {
  for start in 0..=words.size - phrase.size {
    if every i in 0..phrase.size { is_same_word(words[start + i], phrase[i]) } { return start }
  }

  none
}

// A pass's folder is left out, since intro_depth is just intro in the folder depth.
fn spell_repeat(words: [Word]) -> Text {
  is_pass = words.all(word => word.is_pass())
  words.map(word => if is_pass { word.cut } else { word.gap + word.text + word.cut }).join("")
}

// Returns the full names of `shot` and `layer`. Each is none if it's the same as the short one.
fn full_names(take levels: List<Level>, shot: Text?, layer: Text?) -> (Text?, Text?) {
  if levels.all(level => level.words.all(word => word.cut.is_empty())) { return (none, none) }

  restore_cuts(edit levels)
  (full_shot, full_layer) =
    (join_words(levels, is_layer: false), join_words(levels, is_layer: true))
  (
    if full_shot == shot { none } else { full_shot },
    if full_layer == layer { none } else { full_layer },
  )
}

// What was cut after a pass goes before it, so that end_mask_title is the mask of end_title. What
// was cut after a code tells no shots apart, and stays out.
fn restore_cuts(edit levels: List<Level>) {
  code = find_last_code(levels)
  for at, edit level in levels {
    last = level.last_word_of_name() else continue
    for place in 0..level.words.size {
      owner = min(place, last)
      if code is some(code_end) and code_end <= (at, owner) { break }
      cut = replace(edit level.words[place].cut, "")
      level.words[owner].text += cut
    }
  }
}
