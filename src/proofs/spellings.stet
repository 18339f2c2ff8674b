// Why each step of respelling leaves the sheet saying the same.
part of spellings

proof fn moving_keeps_rows(before: Sheet, after: Sheet, from: Text, to: Text) {
  require nfc_spec(from) == nfc_spec(to), before.has(from), after.has(to)
  require from == to or not after.has(from)
  require every name: Text {
    if name != from and name != to { identical(after.get(name), before.get(name)) }
  }

  require every saying: Saying {
    is_kept(
      saying,
      plan_says(after[to], saying),
      plan_says(before[from], saying) or (before.has(to) and plan_says(before[to], saying)),
    )
  }

  claim have_same_rows(after, before)
}

proof fn renaming_keeps_layers(
  before: Map<Text, Need>,
  after: Map<Text, Need>,
  from: Text,
  to: Text,
) {
  require nfc_spec(from) == nfc_spec(to), before.has(from), not before.has(to)
  require after.has(to), not after.has(from), identical(after[to], before[from])
  require every name: Text {
    if name != from and name != to { identical(after.get(name), before.get(name)) }
  }

  claim have_same_layers(after, before)
}

// Respelling one shot's layers leaves the rest of its plan, and every other shot, as they were.
proof fn replacing_keeps_rows(before: Sheet, after: Sheet, shot: Text) {
  require before.has(shot), after.has(shot)
  require every name: Text {
    if name != shot { identical(after.get(name), before.get(name)) }
  }

  require identical(after[shot], Plan { ..before[shot], named: after[shot].named })
  require have_same_layers(after[shot].named, before[shot].named)
  claim have_same_rows(after, before)
}
