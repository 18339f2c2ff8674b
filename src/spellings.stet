// Spells a sheet's names as the files do, where they differ only in how their characters are
// composed. An é can be one character, or an e and an accent.
import unicode { nfc, nfc_spec }
import ./numbering { VersionNumber }
import ./requirements { Need }
import ./sheet { Due, Plan, Sheet }

part spelling_rules, proofs/spellings

// Shots that rows could be about, each with the names of its layers.
pub type Spellings = Map<Text, Set<Text>>

// A name that the files have exactly stays as it is, and so does one that they lack.
pub fn respell(written: Sheet, spellings: Spellings) -> Sheet {
  claim have_same_rows(result, written)

  var spelled = respell_shots(written, spellings)
  for shot, layers in spellings {
    spec before = spelled
    edit plan = spelled.get(shot) else continue
    plan.named = respell_layers(plan.named, layers)
    proof replacing_keeps_rows(before, spelled, shot)
  }

  spelled
}

fn by_composed(names: [Text]) -> Map<Text, List<Text>> {
  claim every composed, group in result {
    every name in group { nfc_spec(name) == composed }
  }

  var groups = Map<Text, List<Text>>()
  for name in names { groups.get_or_insert(nfc(name), []).push(name) }
  groups
}

fn respell_shots(written: Sheet, spellings: Spellings) -> Sheet {
  claim have_same_rows(result, written)

  alike = by_composed(spellings.keys())
  var spelled = copy written
  for name, _ in written {
    invariant have_same_rows(spelled, written)

    if spellings.has(name) { continue }
    shot = alike.get(nfc(name))?.first() else continue
    both = joined(spelled.get(shot) else Plan {}, spelled[name]) else continue
    spec before = spelled
    spelled.swap_remove(name)
    spelled[shot] = both
    proof moving_keeps_rows(before, spelled, name, shot)
  }

  spelled
}

// A sheet may spell one shot in two ways. Returns none if those rows clash, so neither overrules
// the other.
fn joined(first: Plan, second: Plan) -> Plan? {
  claim if result is some(plan) {
    every saying: Saying {
      is_kept(
        saying,
        plan_says(plan, saying),
        plan_says(first, saying) or plan_says(second, saying),
      )
    }
  }

  layers = Set.of(first.named.map((layer, _) => nfc(layer)))
  clashes = second.named.any((layer, _) => layers.has(nfc(layer)))
    or (first.others is not none and second.others is not none)
    or (first.due is some(due) and second.due is some(other) and due.number != other.number)
  if clashes { return none }

  var named = copy first.named
  for layer, need in second.named {
    invariant every name: Text {
      named.get(name)
        == if second.named.has(name) and not _rest.has(name) {
          second.named.get(name)
        } else {
          first.named.get(name)
        }
    }

    named[layer] = need
  }

  Plan {
    named,
    others: first.others else second.others,
    due: first.due else second.due,
    uses_step: first.uses_step or second.uses_step,
  }
}

fn respell_layers(written: Map<Text, Need>, layers: Set<Text>) -> Map<Text, Need> {
  claim have_same_layers(result, written)

  alike = by_composed(layers.keys())
  var named = copy written
  for name, _ in written {
    if layers.has(name) { continue }
    layer = alike.get(nfc(name))?.first_where(one => not named.has(one)) else continue
    spec before = named
    need = named.swap_remove(name) else panic("only a file's name is added")
    named[layer] = need
    proof renaming_keeps_layers(before, named, name, layer)
  }

  named
}
