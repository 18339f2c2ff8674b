// Finds the versions in shots' or layers' names that only repeat their files' own. One path can't
// tell, since render_v2/intro_v2 has the shape of project_v2/intro_v2, but the other versions can.
import ./numbering { VersionMark, VersionNumber, is_gap, is_version_at, separators }

part repeat_rules, proofs/repeats

// A sequence's shot or layer, and its version.
pub data Named { name: Text, version: VersionNumber }

pub type Repeats { pub readonly stand_in: Text, short_names: Map<Text, Text> }
  claim every name, short in @short_names { can_stand_for(short, name, @stand_in) }

type Marked { name: Text, version: VersionNumber, marks: List<VersionMark> }
  claim every mark in @marks { is_version_at(@name, mark.start, mark.end) }

// `stand_in` is for a name that has nothing else in it.
pub fn Repeats.of(sequences: [Named], stand_in: Str) -> Repeats {
  claim result.stand_in == stand_in

  names = Set.of(sequences.map(named => named.name))
  marked = sequences.filter_map(named => {
    marks = numbering.find_versions(named.name)
    if marks.is_empty() { return none }
    some(Marked { name: named.name, version: named.version, marks })
  })

  by_shape = marked.group_by(one => (cut_out(one.name, one.marks, stand_in), one.marks.size))
  var short_names = Map<Text, Text>()
  for (bare, count), alike in by_shape {
    // With one version, the numbers may agree by chance.
    if not names.has(bare) and alike.all(one => one.version == alike[0].version) { continue }

    places = List
      .filled_by(count, at => at)
      .filter(at => alike.all(one => one.marks[at].number == one.version))
    for one in alike {
      short_names[one.name] = cut_out(one.name, places.map(at => one.marks[at]), stand_in)
    }
  }

  Repeats { stand_in, short_names }
}

pub fn Repeats.shorten(self, name: Str) -> Text {
  claim can_stand_for(result, name, @stand_in)

  @short_names.get(name) else name
}

// Each mark goes with the separators before it, or those after it if it begins a folder or a name.
fn cut_out(name: Str, marks: [VersionMark], stand_in: Str) -> Text {
  proved require every mark in marks { is_version_at(name, mark.start, mark.end) }
  require every at in 1..marks.size {
    marks[at - 1].start < marks[at].start and marks[at - 1].end < marks[at].end
  }

  claim can_stand_for(result, name, stand_in)

  var kept = "", done = 0
  spec var cut_start = 0
  for at, mark in marks {
    invariant is_left_of(kept, name, cut_start) and is_left_of(kept, name, done)
    invariant 0 <= done <= name.size
    invariant not is_gap(kept, kept.size - 1, kept.size)
    invariant if at == 0 {
      done == 0
    } else {
      cut_start <= marks[at - 1].start
        and is_cut(name, cut_start, done, kept)
        and can_follow_cut(name, marks[at - 1].end, done, kept)
    }

    spec before = kept.bytes
    spec from = done
    proof version_bounds(name, mark.start, mark.end)
    if done < mark.start { kept.add(name[done..mark.start]) }
    while kept.bytes.last() is some(byte) and separators.has(byte) {
      invariant before.size <= kept.size <= before.size + max(mark.start - done, 0)
      invariant kept == before + name.bytes[done..done + kept.size - before.size]
      invariant if done <= mark.start { is_gap(name, done + kept.size - before.size, mark.start) }

      _ = kept.pop()
    }

    proof keeps(before, name, done, done + kept.size - before.size)
    spec cut_start = if done <= mark.start { done + kept.size - before.size } else { cut_start }
    done = mark.end
    if kept.is_empty() or kept.ends_with("/") {
      done = name.bytes.skip(done, separators)
      if name.get(done) == '/' { done += 1 }
    }

    proof cuts(kept, name, cut_start, from, mark, done)
  }

  proof keeps(kept, name, done, name.size)
  kept.add(name[done..])
  if kept.is_empty() { stand_in } else { kept.trim_suffix("/") }
}
