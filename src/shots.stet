// A shot's versions: what they need to be complete, and which can supply each frame.
import ./numbering { VersionNumber }
import ./ranges { FrameSet, Span }
import ./sequence { Fault, Sequence, has_file, has_nonempty_file }

pub data Version { number: VersionNumber, label: Text, layers: Map<Text, Sequence> }

// Stands in for a label, where no version will do.
pub const no_version = "none"

// What the user has said about a shot. Without a range, one is guessed from the files.
pub data Choices { range: Span? = none, excused: Set<Text> = Set() }

pub data Requirement { frames: Span, layers: List<Text> }

pub type Shot {
  pub readonly name: Text,
  pub readonly versions: List<Version>,
  // Every layer that any version has, whether or not it's excused.
  pub readonly layers: List<Text>,
  pub readonly choices: Choices,
  pub readonly required: Requirement,
}
  // The newest version comes first.
  claim every i in 0..@versions.size {
    every j in i + 1..@versions.size { not (@versions[i].number < @versions[j].number) }
  }

  // A layer that one version has is asked of them all, unless the user has excused it.
  claim every version in @versions {
    every layer, _ in version.layers { @choices.excused.has(layer) or @required.layers.has(layer) }
  }

  // No other layer is asked for.
  claim every layer in @required.layers {
    not @choices.excused.has(layer) and any version in @versions { version.layers.has(layer) }
  }
  claim @required.layers.size > 0

  claim if @choices.range is some(range) {
    @required.frames == range
  } else {
    is_full_range(@versions, @choices.excused, @required.frames)
  }

// The range holds every file of a layer that isn't excused, and has such a file at each end.
spec fn is_full_range(versions: [Version], excused: Set<Text>, range: Span) -> Bool {
  is_rendered(versions, excused, range.first)
    and is_rendered(versions, excused, range.last)
    and every frame: Int {
      if is_rendered(versions, excused, frame) { range.first <= frame <= range.last }
    }
}

spec fn is_rendered(versions: [Version], excused: Set<Text>, frame: Int) -> Bool {
  any version in versions {
    any layer, found in version.layers { not excused.has(layer) and has_file(found.files, frame) }
  }
}

// Returns none if that leaves no layer to require, since any version would then be complete.
pub fn Shot.of(name: Str, found: [Version], take choices: Choices) -> Shot? {
  claim if result is some(shot) {
    shot.name == name and is_permutation(shot.versions, found) and identical(shot.choices, choices)
  }

  claim (result is none) == every version in found {
    every layer, _ in version.layers { choices.excused.has(layer) }
  }

  versions = newest_first(found)
  layers = layer_names(versions)
  required_layers = layers.filter(layer => not choices.excused.has(layer))
  if required_layers.is_empty() { return none }

  frames = choices.range else guess_range(versions, choices.excused)
  Shot {
    name,
    versions,
    layers,
    choices,
    required: Requirement { frames, layers: required_layers },
  }
}

fn newest_first(versions: [Version]) -> List<Version> {
  claim is_permutation(result, versions)
  claim every i in 0..result.size {
    every j in i + 1..result.size { not (result[i].number < result[j].number) }
  }

  versions.sorted_by(version => version.number).reversed()
}

fn layer_names(versions: [Version]) -> List<Text> {
  claim every version in versions {
    every layer, _ in version.layers { result.has(layer) }
  }

  claim every layer in result {
    any version in versions { version.layers.has(layer) }
  }

  var names = Set<Text>()
  for at, version in versions {
    invariant every done in versions[..at] {
      every layer, _ in done.layers { names.has(layer) }
    }

    for layer, _ in version.layers { names.add(layer) }
  }

  var sorted = names.keys()
  sorted.sort_by(layer => numbering.natural_key(layer))
  sorted
}

fn guess_range(versions: [Version], excused: Set<Text>) -> Span {
  claim is_full_range(versions, excused, result)

  extents = versions.flat_map(version => version.extents(excused))
  prove every extent in extents {
    is_rendered(versions, excused, extent.first) and is_rendered(versions, excused, extent.last)
  }

  prove every version in versions {
    every layer, found in version.layers { excused.has(layer) or extents.has(found.extent) }
  }

  Span {
    first: extents.map(extent => extent.first).min() else panic("a layer is required"),
    last: extents.map(extent => extent.last).max() else panic("a layer is required"),
  }
}

fn Version.extents(self, excused: Set<Text>) -> List<Span> {
  claim every layer, found in @layers { excused.has(layer) or result.has(found.extent) }
  claim every extent in result {
    any layer, found in @layers { not excused.has(layer) and found.extent == extent }
  }

  @layers.filter_map((layer, found) => if excused.has(layer) { none } else { some(found.extent) })
}

// Every required layer has a nonempty file for this frame.
pub spec fn has_frame(version: Version, required: Requirement, frame: Int) -> Bool {
  every layer in required.layers {
    version.layers.get(layer) is some(found) and has_nonempty_file(found.files, frame)
  }
}

pub spec fn has_every_frame(version: Version, required: Requirement) -> Bool {
  every frame: Int {
    if required.frames.first <= frame <= required.frames.last {
      has_frame(version, required, frame)
    }
  }
}

// The frames for which a layer has no file, or an empty one.
pub fn Version.gaps(self, layer: Str, frames: Span) -> FrameSet {
  claim every frame: Int {
    result.has(frame)
      == (frames.first <= frame <= frames.last
        and not (@layers.get(layer) is some(found) and has_nonempty_file(found.files, frame)))
  }

  if @layers.get(layer) is some(found) { found.gaps(frames) } else { FrameSet.of_span(frames) }
}

pub fn Version.frames_with(self, fault: Fault, layer: Str, frames: Span) -> FrameSet {
  if @layers.get(layer) is some(found) { return found.frames_with(fault, frames) }
  if fault is :missing { FrameSet.of_span(frames) } else { FrameSet.of([]) }
}

pub fn Version.is_complete(self, required: Requirement) -> Bool {
  claim result == has_every_frame(self, required)

  required.layers.all(layer => @gaps(layer, required.frames).is_empty())
}

// Returns a position in `versions`.
pub fn Shot.newest_complete(self) -> Size? {
  claim if result is some(at) {
    at < @versions.size and has_every_frame(@versions[at], @required)
  }

  claim every version in @versions {
    if has_every_frame(version, @required) {
      result is some(at) and not (@versions[at].number < version.number)
    }
  }

  @versions.find_where(version => version.is_complete(@required))
}

// `label` is that of the newest version with every frame, or "none" if no version has them all.
pub spec fn Shot.is_newest_complete(self, label: [u8]) -> Bool {
  if every version in @versions { not has_every_frame(version, @required) } {
    return label == "none"
  }

  any offered in @versions {
    offered.label == label and has_every_frame(offered, @required) and every other in @versions {
      if offered.number < other.number { not has_every_frame(other, @required) }
    }
  }
}

// Returns those of `wanted` that this version has in every required layer.
fn Version.usable(self, required: Requirement, wanted: FrameSet) -> FrameSet {
  claim every frame: Int {
    result.has(frame) == (wanted.has(frame) and has_frame(self, required, frame))
  }

  var usable = copy wanted
  for layer in required.layers {
    found = @layers.get(layer) else return FrameSet.of([])
    usable = usable.shared_with(found.filled)
  }

  usable
}

// How many required frames lack a nonempty file in some layer.
pub fn Version.gap_count(self, required: Requirement) -> Int {
  claim result >= 0
  claim (result == 0) == has_every_frame(self, required)

  wanted = FrameSet.of_span(required.frames)
  wanted.without(@usable(required, wanted)).count()
}

// How many of the required files are small or old.
pub fn Version.suspect_count(self, required: Requirement) -> Int {
  required.layers.sum(layer => {
    small = @frames_with(:small, layer, required.frames)
    small.count() + @frames_with(:stale, layer, required.frames).without(small).count()
  })
}

// Its range was guessed, and is a single frame. Its render may have died, or its names be misread.
pub fn Shot.has_one_frame_only(self) -> Bool {
  @choices.range is none and @required.frames.first == @required.frames.last
}

// Its range is in doubt, or its newest version is incomplete or has suspect files.
pub fn Shot.is_troubled(self) -> Bool {
  claim result or has_every_frame(@versions[0], @required)
  claim result or @choices.range is not none or @required.frames.first < @required.frames.last

  newest = @versions[0]
  @has_one_frame_only() or not newest.is_complete(@required) or newest.suspect_count(@required) > 0
}

// `by_version` has the frames to take from each of a shot's versions, in their order.
pub data Supply { by_version: List<FrameSet>, unsupplied: FrameSet }

// Gives each required frame to the newest version that has it in every layer.
pub fn Shot.supply(self) -> Supply {
  claim result.by_version.size == @versions.size
  claim every at in 0..@versions.size {
    every frame: Int {
      result.by_version[at].has(frame)
        == (@is_unsupplied_by(at, frame) and has_frame(@versions[at], @required, frame))
    }
  }

  claim every frame: Int {
    result.unsupplied.has(frame) == @is_unsupplied_by(@versions.size, frame)
  }

  var by_version = List<FrameSet>(), unsupplied = FrameSet.of_span(@required.frames)
  for done, version in @versions {
    invariant by_version.size == done

    // What's left is what none of the newer versions has.
    invariant every frame: Int { unsupplied.has(frame) == @is_unsupplied_by(done, frame) }

    supplied = version.usable(@required, unsupplied)
    unsupplied = unsupplied.without(supplied)
    by_version.push(supplied)
  }

  Supply { by_version, unsupplied }
}

// The frame is required, and none of the `newest` newest versions has it.
pub spec fn Shot.is_unsupplied_by(self, newest: Int, frame: Int) -> Bool {
  @required.frames.first <= frame <= @required.frames.last
    and every at in 0..min(newest, @versions.size) {
      not has_frame(@versions[at], @required, frame)
    }
}
