// Spells a sheet's names as the files do, where they differ only in how their characters are
// composed. An é can be one character, or an e and an accent.
import unicode { nfc }
import ./requirements { Need }
import ./sheet { Plan, Sheet }

// Shots that rows could be about, each with the names of its layers.
pub type Spellings = Map<Text, Set<Text>>

// Each of the `written` rows is among `plans`, with the same characters in its names.
pub spec fn keeps_rows(plans: Sheet, written: Sheet) -> Bool {
  every name, rows in written {
    any shot, plan in plans { nfc(shot) == nfc(name) and has_rows(plan, rows) }
  }
}

spec fn has_rows(plan: Plan, rows: Plan) -> Bool {
  has_layers(plan.named, rows.named)
    and (rows.others is none or plan.others == rows.others)
    and (rows.due is none or plan.due?.number == rows.due?.number)
}

spec fn has_layers(named: Map<Text, Need>, written: Map<Text, Need>) -> Bool {
  every name, asked in written {
    any layer, need in named { nfc(layer) == nfc(name) and need == asked }
  }
}

// A name that the files have exactly stays as it is, and so does one that they lack.
pub fn respell(written: Sheet, spellings: Spellings) -> Sheet {
  claim keeps_rows(result, written)

  var plans = respell_shots(written, spellings)
  for shot, edit plan in plans {
    if spellings.get(shot) is some(layers) { plan.named = respell_layers(plan.named, layers) }
  }

  plans
}

fn respell_shots(written: Sheet, spellings: Spellings) -> Sheet {
  claim keeps_rows(result, written)

  alike = spellings.keys().group_by(shot => nfc(shot))
  var plans = copy written
  for name, _ in written {
    if spellings.has(name) { continue }
    shot = alike.get(nfc(name))?.first() else continue
    both = joined(plans.get(shot) else Plan {}, plans[name]) else continue
    plans.swap_remove(name)
    plans[shot] = both
  }

  plans
}

// A sheet may spell one shot in two ways. Returns none if those rows clash, so neither overrules
// the other.
fn joined(first: Plan, second: Plan) -> Plan? {
  claim if result is some(plan) { has_rows(plan, first) and has_rows(plan, second) }

  layers = Set.of(first.named.map((layer, _) => nfc(layer)))
  clashes = second.named.any((layer, _) => layers.has(nfc(layer)))
    or (first.others is not none and second.others is not none)
    or (first.due is some(due) and second.due is some(other) and due.number != other.number)
  if clashes { return none }

  var named = copy first.named
  for layer, need in second.named { named[layer] = need }
  Plan {
    named,
    others: first.others else second.others,
    due: first.due else second.due,
    uses_step: first.uses_step or second.uses_step,
  }
}

fn respell_layers(written: Map<Text, Need>, layers: Set<Text>) -> Map<Text, Need> {
  claim has_layers(result, written)

  alike = layers.keys().group_by(layer => nfc(layer))
  var named = copy written
  for name, need in written {
    if layers.has(name) { continue }
    layer = alike.get(nfc(name))?.first_where(one => not named.has(one)) else continue
    named.swap_remove(name)
    named[layer] = need
  }

  named
}
