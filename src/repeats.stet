// Finds the versions in shots' or layers' names that only repeat their files' own. One path can't
// tell, since render_v2/intro_v2 has the shape of project_v2/intro_v2, but the other versions can.
import ./numbering { VersionMark, VersionNumber, has_version, separators }

// A sequence's shot or layer, and its version.
pub data Named { name: Text, version: VersionNumber }

pub type Repeats { short_names: Map<Text, Text> }
  claim every name, _ in @short_names { has_version(name) }

type Marked { name: Text, version: VersionNumber, marks: List<VersionMark> }
  claim has_version(@name)

// `stand_in` is for a name that has nothing else in it.
pub fn Repeats.of(sequences: [Named], stand_in: Str) -> Repeats {
  names = Set.of(sequences.map(named => named.name))
  marked = sequences.filter_map(named => {
    marks = numbering.find_versions(named.name)
    if marks.is_empty() { return none }
    some(Marked { name: named.name, version: named.version, marks })
  })

  by_shape = marked.group_by(one => (cut_out(one.name, one.marks, stand_in), one.marks.size))
  var short_names = Map<Text, Text>()
  for (bare, count), alike in by_shape {
    // With one version, the numbers may agree by chance.
    if not names.has(bare) and alike.all(one => one.version == alike[0].version) { continue }

    places = List
      .filled_by(count, at => at)
      .filter(at => alike.all(one => one.marks[at].number == one.version))
    for one in alike {
      short_names[one.name] = cut_out(one.name, places.map(at => one.marks[at]), stand_in)
    }
  }

  Repeats { short_names }
}

pub fn Repeats.shorten(self, name: Str) -> Text {
  claim can_stand_for(result, name)

  @short_names.get(name) else name
}

// Only a name with a version in it is ever changed.
pub spec fn can_stand_for(short: [u8], name: [u8]) -> Bool { short == name or has_version(name) }

// Each mark goes with the separators before it, or those after it if it begins a folder or a name.
fn cut_out(name: Str, marks: [VersionMark], stand_in: Str) -> Text {
  var kept = "", done = 0
  for mark in marks {
    if done < mark.start { kept.add(name[done..mark.start]) }
    while kept.bytes.last() is some(byte) and separators.has(byte) { _ = kept.pop() }

    done = mark.end
    if kept.is_empty() or kept.ends_with("/") {
      done = name.bytes.skip(done, separators)
      if name.get(done) == '/' { done += 1 }
    }
  }

  kept.add(name[done..])
  if kept.is_empty() { stand_in } else { kept.trim_suffix("/") }
}
