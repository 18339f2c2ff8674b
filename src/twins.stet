// Names the layers of one shot. Sequences that would share a name are twins, and each gets an
// ending that tells it from the others, as beauty.exr and beauty.jpg do.
import ./numbering { VersionNumber }
import ./placement { Found, Placed }
import ./sequence { Sequence }

// A shot's sequences.
type ByVersion = Map<VersionNumber, List<Placed>>

// A twin's name goes on after that of its layer.
pub spec fn is_named_after(layer: Str, name: Str) -> Bool {
  opaque
  layer.starts_with(name) and (layer.size == name.size or layer[name.size] is '.' | '~')
}

// What can follow a layer's name, from the least telling to the most. These are the same in every
// version and every scan, so that what the user excuses never passes to a twin.
fn endings(found: Found) -> List<Text> {
  claim every ending in result { ending.is_empty() or ending[0] is '.' | '~' }

  identity = found.identity
  paths: List<Text> = ["{identity.head}*{identity.tail}", found.sequence.path]
  var all: List<Text> = ["", ".{identity.extension}"]
  for path in paths {
    all.push("~" + numbering.hide_version(path, identity.version, identity.version_source))
  }

  all
}

// Each name that the sequence could have as this layer, with or without twins.
pub fn possible_names(found: Found, layer: Str) -> List<Text> {
  endings(found).map(ending => layer + ending)
}

// The names that can't be given to a layer, since they'd fit another too.
pub type Contested { by_own_twins: Set<Text>, by_any_twins: Set<Text>, by_full_names: Set<Text> }

pub fn Contested.of(by_version: ByVersion) -> Contested {
  Contested {
    by_own_twins: shared_in_a_version(by_version, placed => not placed.is_moved),
    by_any_twins: shared_in_a_version(by_version, _ => true),
    by_full_names: shared_by_unlike_layers(by_version),
  }
}

// What a row has moved into a shot never renames a layer that was there already.
fn Contested.has(self, name: Str, is_moved: Bool) -> Bool {
  @by_full_names.has(name)
    or if is_moved { @by_any_twins.has(name) } else { @by_own_twins.has(name) }
}

// The names that would fit two sequences of one version, of those that `counts` accepts.
fn shared_in_a_version(by_version: ByVersion, counts: fn(Placed) -> Bool) -> Set<Text> {
  var shared = Set<Text>()
  for _, members in by_version {
    var seen = Set<Text>()
    for placed in members {
      if not counts(placed) { continue }
      for name in possible_names(placed.found, placed.layer) {
        if not seen.add(name) { shared.add(name) }
      }
    }
  }

  shared
}

// The names that would fit two of the shot's own layers whose full names differ, even in different
// versions. That keeps intro/v1/fog_intro apart from intro/v2/intro_fog.
fn shared_by_unlike_layers(by_version: ByVersion) -> Set<Text> {
  var shared = Set<Text>(), full_names = Map<Text, Text?>()
  has_full_name =
    by_version.any((_, members) => members.any(one => one.found.identity.full_layer is not none))
  if not has_full_name { return shared }

  for _, members in by_version {
    for placed in members {
      if placed.is_moved { continue }
      full = placed.found.identity.full_layer
      for name in possible_names(placed.found, placed.layer) {
        if full_names.get_or_insert(name, full) != full { shared.add(name) }
      }
    }
  }

  shared
}

// Returns the plainest name that's the sequence's alone. `named` has its version's layers so far.
pub fn Contested.name_layer(self, placed: Placed, named: Map<Text, Sequence>) -> Text {
  claim is_named_after(result, placed.layer) and not named.has(result)

  tried = endings(placed.found)
  ending = tried.first_where(one => not @has(placed.layer + one, placed.is_moved))
  var layer = placed.layer + (ending else "~{placed.found.sequence.path}")
  while named.has(layer) { layer.push('~') }
  layer
}
