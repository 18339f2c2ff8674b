// A shot's versions: what they need to be complete, and which can supply each frame.
import ./naming { main_layer }
import ./numbering { VersionNumber }
import ./ranges { FrameSet, Span }
import ./requirements { Need, Requirement }
import ./sequence { Fault, Sequence, has_file, has_nonempty_file }
import ./sheet { Plan }

// One that never started has no layers.
pub data Version { number: VersionNumber, label: Text, layers: Map<Text, Sequence> }

// Stands in for a label, where no version will do.
pub const no_version = "none"

// What the user has said about a shot. Without a range, one is guessed from the files. The sheet
// outranks both.
pub data Choices { range: Span? = none, excused: Set<Text> = Set() }

pub type Shot {
  pub readonly name: Text,
  pub readonly versions: List<Version>,
  // Every layer that any version has or the sheet asks for, whether or not it's required.
  pub readonly layers: List<Text>,
  pub readonly choices: Choices,
  // The sheet's rows, if the shot is on it.
  pub readonly plan: Plan?,
  pub readonly required: Requirement,
}
  // The newest version comes first.
  claim every i in 0..@versions.size {
    every j in i + 1..@versions.size { not (@versions[i].number < @versions[j].number) }
  }

  claim if @plan is some(plan) {
    lists_due(@versions, plan) and follows_plan(@required, plan, @versions, @choices.excused)
  } else {
    follows_files(@required, @versions, @choices)
  }

  // No excuse waits for a layer that may come later.
  claim every layer in @choices.excused { is_layer_of(@versions, @plan, layer) }

// The layer is in the files or on the sheet.
pub spec fn is_layer_of(versions: [Version], plan: Plan?, layer: Text) -> Bool {
  has_layer(versions, layer)
    or (plan is some(given) and asked_of(given, versions, layer) is not none)
}

pub spec fn lists_due(versions: [Version], plan: Plan) -> Bool {
  due = plan.due else return true
  any version in versions { version.number == due.number }
}

spec fn has_layer(versions: [Version], layer: Text) -> Bool {
  any version in versions { version.layers.has(layer) }
}

spec fn names_every_layer(plan: Plan, versions: [Version]) -> Bool {
  every version in versions {
    every layer, _ in version.layers { plan.named.has(layer) }
  }
}

// What the sheet asks of a layer. A blank one stands for each that has files and that no row names,
// or failing that, for main.
pub spec fn asked_of(plan: Plan, versions: [Version], layer: Text) -> Need? {
  if plan.named.get(layer) is some(need) { return need }
  is_meant = has_layer(versions, layer) or (layer == "main" and names_every_layer(plan, versions))
  if is_meant { plan.others } else { none }
}

// Just what the sheet asks is required, unless the user has excused it.
spec fn follows_plan(
  required: Requirement,
  plan: Plan,
  versions: [Version],
  excused: Set<Text>,
) -> Bool {
  every layer: Text {
    if excused.has(layer) {
      not required.layers.has(layer)
    } else {
      required.layers.get(layer) == asked_of(plan, versions, layer)
    }
  }
}

// A layer that one version has is asked of them all, unless the user has excused it, and no other
// is. Each needs the whole range.
spec fn follows_files(required: Requirement, versions: [Version], choices: Choices) -> Bool {
  has_range = if choices.range is some(range) {
    required.extent == range
  } else {
    is_full_range(versions, choices.excused, required.extent)
  }

  has_range
    and every layer: Text {
      required.layers.has(layer) == (has_layer(versions, layer) and not choices.excused.has(layer))
    }
    and every _, need in required.layers {
      not need.is_hold and every frame: Int { need.frames.has(frame) == required.extent.has(frame) }
    }
}

// The range holds every file of a layer that isn't excused, and has such a file at each end.
spec fn is_full_range(versions: [Version], excused: Set<Text>, range: Span) -> Bool {
  is_rendered(versions, excused, range.first)
    and is_rendered(versions, excused, range.last)
    and every frame: Int {
      if is_rendered(versions, excused, frame) { range.first <= frame <= range.last }
    }
}

spec fn is_rendered(versions: [Version], excused: Set<Text>, frame: Int) -> Bool {
  any version in versions {
    any layer, found in version.layers { not excused.has(layer) and has_file(found.files, frame) }
  }
}

// The version with no file that the sheet adds to those `found`, if it calls for one.
pub fn unstarted_version(found: [Version], plan: Plan) -> Version? {
  due = plan.due else {
    if not found.is_empty() { return none }
    return Version { number: VersionNumber {}, label: "-", layers: Map() }
  }

  if found.any(version => version.number == due.number) { return none }
  Version { number: due.number, label: due.label, layers: Map() }
}

// An excuse for a layer that the shot lacks is dropped. Returns none if the others leave no layer
// to require, since any version would then be complete.
pub fn Shot.of(name: Str, found: [Version], choices: Choices, take plan: Plan? = none) -> Shot? {
  proved require if plan is some(given) { lists_due(found, given) }
  claim if result is some(shot) {
    shot.name == name
      and is_permutation(shot.versions, found)
      and identical(shot.plan, plan)
      and shot.choices.range == choices.range
      and every layer: Text {
        shot.choices.excused.has(layer)
          == (choices.excused.has(layer) and is_layer_of(shot.versions, plan, layer))
      }
  }

  claim (result is none)
    == if plan is some(given) {
      every layer: Text {
        asked_of(given, found, layer) is none or choices.excused.has(layer)
      }
    } else {
      every version in found {
        every layer, _ in version.layers { choices.excused.has(layer) }
      }
    }

  versions = newest_first(found)
  layers = layer_names(versions, plan)

  // Sorting the versions doesn't change what the sheet asks of them.
  prove if plan is some(given) {
    every layer: Text {
      asked_of(given, versions, layer) == asked_of(given, found, layer)
    }
  }

  current = Choices { ..choices, excused: choices.excused.intersection(Set.of(layers)) }
  kept = layers.filter(layer => not current.excused.has(layer))

  // These steps spare the proof a long search.
  prove every layer: Text {
    current.excused.has(layer) == (choices.excused.has(layer) and layers.has(layer))
  }

  prove every layer: Text {
    kept.has(layer) == (layers.has(layer) and not choices.excused.has(layer))
  }

  required = try if plan is some(given) {
    require_plan(kept, given)
  } else {
    require_range(kept, versions, current)
  }

  // This layer shows that not all of them are excused.
  spec first = required.layers.keys()[0]
  prove required.layers.has(first) and kept.has(first)

  Shot { name, versions, layers, choices: current, plan, required }
}

// The shot with the choices from an earlier scan. If only excused layers are left, they're required
// again.
pub fn Shot.inheriting(self, choices: Choices) -> Shot {
  Shot.of(@name, @versions, choices, copy @plan)
    else Shot.of(@name, @versions, Choices { range: choices.range }, copy @plan)
    else panic("a shot has a layer to require")
}

fn require_plan(layers: [Text], plan: Plan) -> Requirement? {
  claim every layer: Text {
    result?.layers.get(layer) == if layers.has(layer) { plan.need_of(layer) } else { none }
  }

  var needs = Map<Text, Need>()
  for layer in layers {
    if plan.need_of(layer) is some(need) { needs[layer] = need }
  }

  if needs.is_empty() { none } else { Requirement.of(needs) }
}

fn require_range(layers: [Text], versions: [Version], choices: Choices) -> Requirement? {
  proved require every layer: Text {
    layers.has(layer) == (has_layer(versions, layer) and not choices.excused.has(layer))
  }

  claim (result is none) == layers.is_empty()
  claim if result is some(required) { follows_files(required, versions, choices) }

  if layers.is_empty() { return none }
  need = Need.of_span(choices.range else guess_range(versions, choices.excused))
  Requirement.of(Map.of(layers, layer => (layer, need)))
}

// The frames that one of `layers` needs, or would if it weren't excused. Returns none if the shot
// is on the sheet and the layer isn't.
pub fn Shot.frames_of(self, layer: Str) -> Frozen<FrameSet>? {
  plan = @plan else return @required.frames
  (try plan.need_of(layer)).frames
}

// Writes some of the shot's frames, with steps only if its rows use one.
pub fn Shot.ranges(self, frames: FrameSet) -> Text {
  claim every frame: Int { ranges.expands_to(result, frame) == frames.has(frame) }

  frames.text(with_steps: @plan is some(plan) and plan.uses_step)
}

fn newest_first(versions: [Version]) -> List<Version> {
  claim is_permutation(result, versions)
  claim every i in 0..result.size {
    every j in i + 1..result.size { not (result[i].number < result[j].number) }
  }

  versions.sorted_by(version => version.number).reversed()
}

fn layer_names(versions: [Version], plan: Plan?) -> List<Text> {
  claim every layer: Text { result.has(layer) == is_layer_of(versions, plan, layer) }

  var names = rendered_layers(versions)
  if plan is some(given) {
    if given.others is not none and names.all(layer => given.named.has(layer)) {
      names.add(main_layer)
    }

    names.extend(given.named.keys())
  }

  var sorted = names.keys()
  sorted.sort_by(layer => numbering.natural_key(layer))
  sorted
}

fn rendered_layers(versions: [Version]) -> Set<Text> {
  claim every layer: Text { result.has(layer) == has_layer(versions, layer) }

  var names = Set<Text>()
  for at, version in versions {
    invariant every layer: Text { names.has(layer) == has_layer(versions[..at], layer) }

    for layer, _ in version.layers { names.add(layer) }
  }

  names
}

fn guess_range(versions: [Version], excused: Set<Text>) -> Span {
  claim is_full_range(versions, excused, result)

  extents = versions.flat_map(version => version.extents(excused))
  prove every extent in extents {
    is_rendered(versions, excused, extent.first) and is_rendered(versions, excused, extent.last)
  }

  prove every version in versions {
    every layer, found in version.layers { excused.has(layer) or extents.has(found.extent) }
  }

  Span {
    first: extents.map(extent => extent.first).min() else panic("a layer is required"),
    last: extents.map(extent => extent.last).max() else panic("a layer is required"),
  }
}

fn Version.extents(self, excused: Set<Text>) -> List<Span> {
  claim every layer, found in @layers { excused.has(layer) or result.has(found.extent) }
  claim every extent in result {
    any layer, found in @layers { not excused.has(layer) and found.extent == extent }
  }

  @layers.filter_map((layer, found) => if excused.has(layer) { none } else { some(found.extent) })
}

pub spec fn Version.is_filled(self, layer: Str, frame: Int) -> Bool {
  @layers.get(layer) is some(found) and has_nonempty_file(found.files, frame)
}

// The layer has a nonempty file for every frame that it needs.
pub spec fn Version.meets(self, layer: Str, need: Need) -> Bool {
  every frame: Int {
    if need.frames.has(frame) { @is_filled(layer, frame) }
  }
}

// The version has every required hold, and this frame in each layer that needs it.
pub spec fn has_frame(version: Version, required: Requirement, frame: Int) -> Bool {
  every layer, need in required.layers {
    if need.is_hold {
      version.meets(layer, need)
    } else {
      not need.frames.has(frame) or version.is_filled(layer, frame)
    }
  }
}

pub spec fn has_every_frame(version: Version, required: Requirement) -> Bool {
  every layer, need in required.layers { version.meets(layer, need) }
}

// So `n` and `s` can't disagree.
pub proof fn complete_version_supplies_all(version: Version, required: Requirement) {
  claim has_every_frame(version, required) == every frame: Int {
    if required.frames.has(frame) { has_frame(version, required, frame) }
  }
}

// Those of `frames` for which a layer has no file, or an empty one.
pub fn Version.gaps(self, layer: Str, frames: FrameSet) -> FrameSet {
  claim every frame: Int {
    result.has(frame) == (frames.has(frame) and not @is_filled(layer, frame))
  }

  if @layers.get(layer) is some(found) { found.gaps(frames) } else { frames }
}

pub fn Version.frames_with(self, fault: Fault, layer: Str, frames: FrameSet) -> FrameSet {
  if @layers.get(layer) is some(found) { return found.frames_with(fault, frames) }
  if fault is :missing { frames } else { FrameSet.of([]) }
}

pub fn Version.is_complete(self, required: Requirement) -> Bool {
  claim result == has_every_frame(self, required)

  required.layers.all((layer, need) => @gaps(layer, need.frames).is_empty())
}

// Returns a position in `versions`.
pub fn Shot.newest_complete(self) -> Size? {
  claim if result is some(at) {
    at < @versions.size and has_every_frame(@versions[at], @required)
  }

  claim every version in @versions {
    if has_every_frame(version, @required) {
      result is some(at) and not (@versions[at].number < version.number)
    }
  }

  @versions.find_where(version => version.is_complete(@required))
}

// `label` is that of the newest version with every frame, or "none" if no version has them all.
pub spec fn Shot.is_newest_complete(self, label: [u8]) -> Bool {
  if every version in @versions { not has_every_frame(version, @required) } {
    return label == "none"
  }

  any offered in @versions {
    offered.label == label and has_every_frame(offered, @required) and every other in @versions {
      if offered.number < other.number { not has_every_frame(other, @required) }
    }
  }
}

// Returns those of `wanted` that this version can supply.
fn Version.usable(self, required: Requirement, wanted: FrameSet) -> FrameSet {
  claim every frame: Int {
    result.has(frame) == (wanted.has(frame) and has_frame(self, required, frame))
  }

  var usable = copy wanted
  for layer, need in required.layers {
    gaps = @gaps(layer, need.frames)
    if need.is_hold and not gaps.is_empty() { return FrameSet.of([]) }
    usable = usable.without(gaps)
  }

  usable
}

// How many frames lack a nonempty file in some layer that needs them.
pub fn Version.gap_count(self, required: Requirement) -> Int {
  claim result >= 0
  claim (result == 0) == has_every_frame(self, required)

  var gaps = List<Span>()
  for layer, need in required.layers {
    invariant gaps.is_empty()
      == every done, needed in required.layers { _rest.has(done) or @meets(done, needed) }

    more = @gaps(layer, need.frames)
    prove more.is_empty() == @meets(layer, need)
    gaps += more.spans
  }

  prove if gaps.size > 0 { ranges.covers(gaps, gaps[0].first) }
  FrameSet.of_spans(gaps).count()
}

// How many of the required files are small or old.
pub fn Version.suspect_count(self, required: Requirement) -> Int {
  var count = 0
  for layer, need in required.layers {
    small = @frames_with(:small, layer, need.frames)
    count += small.count() + @frames_with(:stale, layer, need.frames).without(small).count()
  }

  count
}

pub fn Shot.is_guessed(self) -> Bool { @plan is none and @choices.range is none }

// Its range was guessed, and is a single frame. Its render may have died, or its names be misread.
pub fn Shot.has_one_frame_only(self) -> Bool {
  @is_guessed() and @required.extent.first == @required.extent.last
}

// Its range is in doubt, or its newest version is incomplete or has suspect files.
pub fn Shot.is_troubled(self) -> Bool {
  claim result or (has_every_frame(@versions[0], @required) and @versions[0].layers.size > 0)
  claim result
    or @plan is not none
    or @choices.range is not none
    or @required.extent.first < @required.extent.last

  newest = @versions[0]
  @has_one_frame_only() or not newest.is_complete(@required) or newest.suspect_count(@required) > 0
}

// `by_version` has the frames to take from each of a shot's versions, in their order.
pub data Supply { by_version: List<FrameSet>, unsupplied: FrameSet }

// Gives each required frame to the newest version that can supply it.
pub fn Shot.supply(self) -> Supply {
  claim result.by_version.size == @versions.size
  claim every at in 0..@versions.size {
    every frame: Int {
      result.by_version[at].has(frame)
        == (@is_unsupplied_by(at, frame) and has_frame(@versions[at], @required, frame))
    }
  }

  claim every frame: Int {
    result.unsupplied.has(frame) == @is_unsupplied_by(@versions.size, frame)
  }

  var by_version = List<FrameSet>(), unsupplied = copy @required.frames.value
  for done, version in @versions {
    invariant by_version.size == done

    // What's left is what none of the newer versions has.
    invariant every frame: Int { unsupplied.has(frame) == @is_unsupplied_by(done, frame) }

    supplied = version.usable(@required, unsupplied)
    unsupplied = unsupplied.without(supplied)
    by_version.push(supplied)
  }

  Supply { by_version, unsupplied }
}

// The frame is required, and none of the `newest` newest versions has it.
pub spec fn Shot.is_unsupplied_by(self, newest: Int, frame: Int) -> Bool {
  @required.frames.has(frame) and every at in 0..min(newest, @versions.size) {
    not has_frame(@versions[at], @required, frame)
  }
}
