// Works out which shot, version, layer and frame a file's path stands for.
import ./numbering { FrameMark, VersionNumber, VersionSource, separators }
import ./ranges { Frame }

part full_names

// All that the files of one sequence have in common.
pub data Identity {
  shot: Text,
  version: VersionNumber,
  version_label: Text,
  version_source: VersionSource,
  layer: Text,
  // The shot and the layer in full, or none if that's no different. See src/full_names.stet.
  full_shot: Text? = none,
  full_layer: Text? = none,
  extension: Text,
  // The path on each side of the frame number.
  head: Text,
  tail: Text,
}

pub data Name { identity: Identity, frame: Frame }

// The path is the name's head, then its frame, and then its tail.
pub spec fn spells(path: [u8], name: Name) -> Bool {
  (start, end) = (name.identity.head.size, path.size - name.identity.tail.size)
  start < end
    and path[..start] == name.identity.head
    and parsed_int(path[start..end]) == name.frame
    and path[end..] == name.identity.tail
}

pub table NotAFrame | reason: Str {
  not_an_image      | "not an image"
  unnumbered        | "no frame number"
  unmatched         | "doesn't match the pattern"
}

// These stand in for a part that the path doesn't have.
pub const unnamed_shot = "."
pub const unversioned = "unversioned"
pub const main_layer = "main"

const image_extensions: Set<Text> = word_set("""
  avif bmp cin dng dpx exr gif hdr heic iff j2c j2k jp2 jpeg jpg jxl pic png ppm psb psd rgb rgba
  rla rpf sgi sxr tga tif tiff vrimg webp
  """)

// The names that renderers give to passes.
const layer_words: Set<Text> = word_set("""
  albedo alpha ao background beauty bg coat crypto cryptomatte depth diff diffuse direct emission
  fg foreground gi indirect mask matte mist motionvector motionvectors mv normal normals occlusion
  position reflection refraction rgb rgba shadow shadows spec specular sss transmission uv
  velocity z zdepth
  """)

// Just before a frame number, these say only that it is one.
const frame_words: Set<Text> = word_set("f frame image img")

fn word_set(text: Str) -> Set<Text> { Set.of(text.words().map(word => "{word}")) }

// `gap` is the separator before the word. `cut` has the folders' names that were cut after it, and
// only src/full_names.stet uses it.
data Word {
  gap: Text,
  text: Text,
  cut: Text = "",
  is_after_version: Bool = false,
  is_layer: Bool = false,
}

fn Word.is_pass(self) -> Bool { layer_words.has(@text.lower_ascii()) }

// A folder's name, or the file's without its frame number.
data Level { words: List<Word>, version: (VersionNumber, Text)? }

pub fn is_image(path: Str) -> Bool {
  path.cut_last('.').1 is some(extension) and image_extensions.has(extension.lower_ascii())
}

// The layer is named as main.exr or main~a_v*.*.exr is.
pub fn is_twin_of_main(layer: Str) -> Bool {
  layer.starts_with("main~") or (is_image(layer) and layer.cut_last('.').0 == main_layer)
}

// Returns an image's path without its extension, and that extension.
pub fn cut_extension(path: Str) -> (Str, Str) {
  (rest, some(extension)) = path.cut_last('.') else fail NotAFrame.not_an_image
  if not image_extensions.has(extension.lower_ascii()) { fail NotAFrame.not_an_image }
  (rest, extension)
}

pub fn guess(path: Str) -> Name {
  claim if succeeds { spells(path, result) }
  claim if succeeds {
    last numbering.find_frame returned some(found) and found.frame == result.frame
  }

  (rest, extension) = cut_extension(path)
  var folders = rest.split('/').list()
  stem = folders.pop() else panic("a split has at least one part")
  mark = numbering.find_frame(stem, folders) else fail NotAFrame.unnumbered

  names = level_names(folders, stem, mark)
  var levels = names.map(name => read_level(name))
  versioned = version_level(levels)
  (version, version_label) = level_version(levels, versioned) else (VersionNumber {}, unversioned)

  // Above the version, as in project_v2/intro_v7, another one is just part of a name.
  for at in 0..(versioned else 0) {
    levels[at] = Level { words: words_of(names[at]), version: none }
  }

  drop_repeats(edit levels)
  mark_layer(edit levels, versioned)
  (shot, layer) = (join_words(levels, is_layer: false), join_words(levels, is_layer: true))
  (full_shot, full_layer) = full_names(levels, shot, layer)

  stem_start = rest.size - stem.size
  identity = Identity {
    shot: shot else unnamed_shot,
    version,
    version_label,
    version_source: :guess,
    layer: layer else main_layer,
    full_shot,
    full_layer,
    extension,
    head: path[..stem_start + mark.start],
    tail: path[stem_start + mark.end..],
  }

  Name { identity, frame: mark.frame }
}

// Returns the folders' names and then the file's, without its frame. Each size is set apart from
// its version here, so that nothing later has to know of sizes.
fn level_names(folders: [Str], stem: Str, frame: FrameMark) -> List<Text> {
  // v1.2x100 only has a size while its frame is there, and v1.4k0001 only once that's gone.
  up_to_frame = numbering.with_sizes_apart(stem[..frame.end])
  file = join_around_frame(up_to_frame[..frame.start], stem[frame.end..])
  (folders + [file[..]]).map(name => numbering.with_sizes_apart(name))
}

fn join_around_frame(before: Str, after: Str) -> Text {
  var words = words_of(before)
  if words.last() is some(word) and frame_words.has(word.text.lower_ascii()) { _ = words.pop() }
  words.map(word => word.gap + word.text).join("") + "_" + after.trim_chars(separators)
}

fn words_of(name: Str) -> List<Word> {
  var words = List<Word>(), start = name.bytes.skip(0, separators), gap = "_"
  while start < name.size {
    end = start + (name[start..].find_in(separators) else (name.size - start))
    words.push(Word { gap, text: name[start..end] })
    start = name.bytes.skip(end, separators)
    gap = name[end..start]
  }

  words
}

fn read_level(name: Str) -> Level {
  marks = numbering.find_versions(name)
  mark = marks.last() else return Level { words: words_of(name), version: none }
  after = words_of(name[mark.end..]).map(word => Word { ..word, is_after_version: true })
  Level {
    words: words_of(name[..mark.start]) + after,
    version: (mark.number, "{name[mark.start..mark.end]}"),
  }
}

// Finds the level that gives the version. That's the innermost with one, unless it only repeats a
// folder above it, as in v3/intro_v3 or intro_v3/intro_trees_v3.
fn version_level(levels: [Level]) -> Size? {
  innermost = try levels.find_last_where(level => level.version is not none)
  for at, level in levels[..innermost] {
    is_repeated = level.version is not none and level.words.all(word => {
      word.is_after_version or levels[innermost].words.any(inner => is_same_word(inner, word))
    })

    if is_repeated and not is_project(levels, at) { return at }
  }

  innermost
}

// The folder has a name besides its version, and it's above a shot's code or a shot's own version
// folder, as promo_v2 is in promo_v2/promo_sh010_v7 and promo_v2/intro/v7/0001.
fn is_project(levels: [Level], at: Size) -> Bool {
  first_word = levels[at].words.first() else return false
  if levels.find_where(level => find_shot_code(level.words) is not none) is some(coded) {
    if coded <= at { return false }
    if not first_word.is_after_version { return true }
  }

  levels[at + 1..levels.size - 1].any(level => level.version is not none and level.words.is_empty())
}

fn level_version(levels: [Level], at: Size?) -> (VersionNumber, Text)? { levels[try at].version }

fn is_same_word(a: Word, b: Word) -> Bool { a.text.equals_no_case_ascii(b.text) }

// The layer is what follows the version, and any passes that end a name. A code such as sh010
// overrules both: it ends the shot's name, wherever it is.
fn mark_layer(edit levels: List<Level>, versioned: Size?) {
  code = find_last_code(levels)
  for at, edit level in levels {
    is_below_version = versioned is some(above) and above < at
    name_end = level.last_word_of_name()
    for place, edit word in level.words {
      word.is_layer = if code is some(code_end) and code_end.0 <= at {
        code_end < (at, place)
      } else {
        is_below_version or not (name_end is some(last) and place <= last)
      }
    }
  }
}

// Only passes and what follows the version come after this word.
fn Level.last_word_of_name(self) -> Size? {
  @words.find_last_where(word => not word.is_after_version and not word.is_pass())
}

// Returns the level and the word at which the path's last code ends.
fn find_last_code(levels: [Level]) -> (Size, Size)? {
  for at, level in reverse levels {
    if find_shot_code(level.words) is some(place) { return (at, place) }
  }

  none
}

// Finds the last word of a code such as sh010, shot_20 or sh_010_020.
fn find_shot_code(words: [Word]) -> Size? {
  for at, word in reverse words {
    text = word.text.lower_ascii()
    number = text.strip_prefix("shot") else text.strip_prefix("sh") else continue
    var last = at
    while words.get(last + 1) is some(next)
        and starts_with_digit(next.text)
        and not next.is_after_version {
      last += 1
    }

    if starts_with_digit(number) or (number.is_empty() and last > at) { return last }
  }

  none
}

fn starts_with_digit(text: Str) -> Bool { text.get(0) is some(byte) and byte.is_digit() }

fn join_words(levels: [Level], is_layer: Bool) -> Text? {
  var joined = ""
  for level in levels {
    level_start = joined.size
    for word in level.words {
      if word.is_layer != is_layer { continue }
      if joined.size > level_start {
        joined.add(word.gap)
      } else if level_start > 0 {
        joined.push('/')
      }

      joined.add(word.text)
    }
  }

  if joined.is_empty() { none } else { joined }
}
