// A name often repeats the folders above it, as in sh010/beauty/sh010_beauty, so those repeats are
// dropped. But title/end_title and title/title_end would then both be title/end. So a shot or a
// layer also has a full name, which keeps each repeat that came after a word of its own.
part of naming

// What's dropped from after a word is noted in that word's `cut`.
fn drop_repeats(edit levels: List<Level>) {
  for inner in 1..levels.size {
    for outer in 0..inner {
      phrase = copy levels[outer].words
      edit words = levels[inner].words
      at = find_phrase(words, phrase) else continue
      if at > 0 and not words[at].is_after_version {
        cut = spell_repeat(words[at..at + phrase.size])
        words[at - 1].cut += cut
      }

      words.remove_range(at, at + phrase.size)
    }
  }
}

fn find_phrase(words: [Word], phrase: [Word]) -> Size? {
  for start in 0..=words.size - phrase.size {
    if every i in 0..phrase.size { is_same_word(words[start + i], phrase[i]) } { return start }
  }

  none
}

// A pass's folder is left out, since intro_depth is just intro in the folder depth.
fn spell_repeat(words: [Word]) -> Text {
  is_pass = words.all(word => word.is_pass())
  words.map(word => if is_pass { word.cut } else { word.gap + word.text + word.cut }).join("")
}

// Returns the shot's full name and the layer's. Each is none if it's the same as the short one.
fn full_names(levels: [Level]) -> (Text?, Text?) {
  if levels.all(level => level.words.all(word => word.cut.is_empty())) { return (none, none) }

  restored = with_cuts_restored(levels)
  (shot, layer) = (join_words(restored, is_layer: false), join_words(restored, is_layer: true))
  (
    if shot == join_words(levels, is_layer: false) { none } else { shot },
    if layer == join_words(levels, is_layer: true) { none } else { layer },
  )
}

// What was cut after a pass goes before it, so that end_mask_title is the mask of end_title. What
// was cut after a code tells no shots apart, and stays out.
fn with_cuts_restored(levels: [Level]) -> List<Level> {
  code = find_last_code(levels)
  var restored = copy levels
  for at, level in levels {
    last = level.last_word_of_name() else continue
    for place, word in level.words {
      owner = min(place, last)
      if code is some(code_end) and code_end <= (at, owner) { break }
      restored[at].words[owner].text += word.cut
    }
  }

  restored
}
