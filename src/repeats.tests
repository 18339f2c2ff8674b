fn shortened(name: Str, others: [Str] = []) -> Text {
  version = VersionNumber { numbers: [3] }
  Repeats.of((others + [name]).map(one => Named { name: one, version }), "main").shorten(name)
}

test "a repeat is cut out with its separators" {
  name = each("a_v3/b", "a/v3/b", "v3/a/b", "a/b/v003", "a/V3 - b", "v3_v3_a_v_3/b.ver3")
  expect shortened(name, ["a/b"]) == "a/b"
  expect shortened(name) == name
}

test "the words around a repeat are all kept" (first: u16, second: u16, word: Text) {
  letters = word.chars.filter(char => char is not '0'..='9').map(char => "{char}").join("")
  (a, b) = ("Ep{first}", "sh{Int(second).zero_pad(3)}é{letters}x")
  for (name, short) in [
    ("{a}_v3/{b}", "{a}/{b}"),
    ("{b}.v3_{a}", "{b}_{a}"),
    ("{a}/v3/{b}/v3", "{a}/{b}"),
    ("v3 - {a}_v3-{b} ver 3", "{a}-{b}"),
  ] {
    expect shortened(name, [short]) == short
  }
}

expect shortened("v3", ["main"]) == "main"

const pieces: List<Text> = ["v3", "v", "3", "_", ".", "/", "é"]

test "any names can be shortened" (names: List<(List<u8>, Bool)>) {
  sequences = names.map(((choices, has_letter)) => Named {
    name: choices.map(choice => pieces[choice % pieces.size]).join(""),
    version: VersionNumber { numbers: [3], letter: if has_letter { "v" } else { "" } },
  })

  repeats = Repeats.of(sequences, "main")
  for named in sequences { _ = repeats.shorten(named.name) }
}
