// The terms that the claims of `respell` are stated in.
part of spellings

// What a row can say of its shot. A layer's name is composed.
type Saying = layer(Text, Need) | others(Need) | step | due(VersionNumber) | spelled_due(Due)

// The saying is neither lost nor added. But rows that are joined may spell their one version in two
// ways, and then one label gives way to the other.
spec fn is_kept(saying: Saying, is_said: Bool, was_said: Bool) -> Bool {
  if saying is :spelled_due(_) { was_said or not is_said } else { is_said == was_said }
}

// The two sheets say the same of every shot, however its name and its layers' are composed.
pub spec fn have_same_rows(sheet: Sheet, written: Sheet) -> Bool {
  every shot: Text {
    every saying: Saying {
      is_kept(saying, sheet_says(sheet, shot, saying), sheet_says(written, shot, saying))
    }
  }
}

spec fn sheet_says(sheet: Sheet, shot: Text, saying: Saying) -> Bool {
  any name, plan in sheet { nfc_spec(name) == shot and plan_says(plan, saying) }
}

spec fn plan_says(plan: Plan, saying: Saying) -> Bool {
  match saying {
    :layer(layer, need) => asks(plan.named, layer, need)
    :others(need) => plan.others == need
    :step => plan.uses_step
    :due(number) => plan.due?.number == number
    :spelled_due(due) => plan.due == due
  }
}

spec fn asks(named: Map<Text, Need>, layer: Text, need: Need) -> Bool {
  any name, asked in named { nfc_spec(name) == layer and asked == need }
}

spec fn have_same_layers(named: Map<Text, Need>, written: Map<Text, Need>) -> Bool {
  every layer: Text {
    every need: Need { asks(named, layer, need) == asks(written, layer, need) }
  }
}
