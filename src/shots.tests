import ./suspects { FrameFile }

// A layer is drawn as "name:##0.#", from frame 1: # is a file, 0 an empty one and a dot none.
fn version(number: Int, drawing: Str) -> Version {
  var layers = Map<Text, Sequence>()
  for layer in drawing.words() {
    (name, some(marks)) = layer.cut(':') else panic("a layer needs a name")
    var files = List<FrameFile>()
    for at, mark in marks.bytes {
      if mark == '.' { continue }
      files.push(FrameFile { frame: at + 1, size: Int(mark == '#'), modified: Moment.epoch() })
    }

    layers[name] = Sequence.new(name, files)
  }

  Version { number: VersionNumber { numbers: [number] }, label: "v{number}", layers }
}

fn shot(versions: [Version], choices: Choices = Choices {}) -> Shot {
  Shot.of("shot", versions, choices) else panic("it has no layer")
}

fn newest(versions: [Version], choices: Choices = Choices {}) -> Text? {
  made = shot(versions, choices)
  made.versions[try made.newest_complete()].label
}

test "the newest complete version is chosen by its number" {
  expect newest([version(9, "a:###"), version(10, "a:###"), version(2, "a:###")]) == "v10"
}

test "a gap, an empty file, a short end or an absent layer makes a version incomplete" {
  broken = each("a:### b:#.#", "a:#0# b:###", "a:### b:##.", "a:.## b:.##", "a:###")
  expect newest([version(1, "a:### b:###"), version(2, broken)]) == "v1"
}

test "a given range replaces the guess" {
  versions = [version(1, "a:####"), version(2, "a:0##.")]
  expect newest(versions, Choices { range: Span { first: 2, last: 3 } }) == "v2"
  expect newest(versions, Choices { range: Span { first: 1, last: 5 } }) is none
}

test "an excused layer isn't required, and doesn't stretch the range" {
  versions = [version(1, "a:## b:####"), version(2, "a:##")]
  expect newest(versions) is none
  expect newest(versions, Choices { excused: Set.of(["b"]) }) == "v2"
  expect Shot.of("shot", versions, Choices { excused: Set.of(["a", "b"]) }) is none
}

test "each stretch comes from the newest version that has it in every layer" {
  supply = shot([version(1, "a:#####.# b:#######"), version(2, "a:##..### b:####00#")]).supply()
  expect supply.by_version.map(frames => frames.text()) == ["1-2,7", "3-5"]
  expect supply.unsupplied.text() == "6"
}

test "a frame counts as one gap, however many layers lack it" {
  made = shot([version(1, "a:#..0# b:##.##"), version(2, "a:#####"), version(3, "a:##### b:#####")])
  expect made.versions.map(found => found.gap_count(made.required)) == [0, 5, 3]
}

test "the guess runs from the lowest file of any version to the highest, even an empty one" {
  made = shot([version(1, "a:.0## b:...#"), version(2, "a:..## b:...#.0"), version(3, "a:...#")])
  expect made.required.frames.spans == [Span { first: 2, last: 6 }]
}
