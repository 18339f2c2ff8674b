// Why each step of respelling leaves the sheet saying the same.
part of spellings

proof fn moving_keeps_rows(before: Sheet, after: Sheet, from: Text, to: Text) {
  require nfc_spec(from) == nfc_spec(to), before.has(from), after.has(to)
  require from == to or not after.has(from)
  require every name: Text {
    if name != from and name != to { identical(after.get(name), before.get(name)) }
  }

  require every saying: Saying {
    plan_says(after[to], saying)
      == (plan_says(before[from], saying) or (before.has(to) and plan_says(before[to], saying)))
  }

  claim have_same_rows(after, before)

  prove every shot: Text {
    every saying: Saying {
      if sheet_says(after, shot, saying) { sheet_says(before, shot, saying) }
    }
  }

  prove every shot: Text {
    every saying: Saying {
      if sheet_says(before, shot, saying) { sheet_says(after, shot, saying) }
    }
  }
}

proof fn renaming_keeps_layers(
  before: Map<Text, Need>,
  after: Map<Text, Need>,
  from: Text,
  to: Text,
) {
  require nfc_spec(from) == nfc_spec(to), before.has(from), not before.has(to)
  require after.has(to), not after.has(from), identical(after[to], before[from])
  require every name: Text {
    if name != from and name != to { identical(after.get(name), before.get(name)) }
  }

  claim have_same_layers(after, before)

  prove every layer: Text {
    every need: Need {
      if asks(after, layer, need) { asks(before, layer, need) }
    }
  }

  prove every layer: Text {
    every need: Need {
      if asks(before, layer, need) { asks(after, layer, need) }
    }
  }
}

proof fn replacing_keeps_rows(before: Sheet, after: Sheet, shot: Text) {
  require before.has(shot), after.has(shot)
  require every name: Text {
    if name != shot { identical(after.get(name), before.get(name)) }
  }

  require identical(after[shot], Plan { ..before[shot], named: after[shot].named })
  require have_same_layers(after[shot].named, before[shot].named)
  claim have_same_rows(after, before)

  prove every saying: Saying {
    plan_says(after[shot], saying) == plan_says(before[shot], saying)
  } by {
    cases saying
  }

  moving_keeps_rows(before, after, shot, shot)
}
