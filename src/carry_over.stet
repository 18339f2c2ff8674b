// Carries what the user has chosen with f and x from one scan to the next.
import unicode { nfc }
import ./catalog { Catalog }
import ./shots { Choices, Shot }

// Gives each shot the choices that were made for it before a new scan. A row's name is respelled
// when its files come or go, and the choices follow it.
pub fn keep_choices(edit scanned: Catalog, earlier: Catalog) {
  by_name = Map.of(earlier.shots, shot => (shot.name, shot))
  listed = Set.of(scanned.shots.map(shot => shot.name))
  left_rows = Map.of(
    earlier.shots.filter(shot => shot.plan is not none and not listed.has(shot.name)),
    shot => (nfc(shot.name), shot),
  )

  for edit shot in scanned.shots {
    before = by_name.get(shot.name)
      else (if shot.plan is none { none } else { left_rows.get(nfc(shot.name)) })
      else continue

    // title/end can pass from title/end_title to title/title_end, or back.
    is_another = earlier.full_names.get(before.name) is some(was)
      and scanned.full_names.get(shot.name) is some(now)
      and was != now
    if is_another or before.choices == shot.choices { continue }

    excused = before.choices.excused.map(layer => respelled_layer(layer, before, shot) else layer)
    shot = Frozen.of(shot.inheriting(Choices { ..before.choices, excused: Set.of(excused) }))
  }
}

// Returns the new spelling of a layer that's on the sheet both `before` and `after` a scan.
fn respelled_layer(layer: Text, before: Shot, after: Shot) -> Text? {
  if after.layers.has(layer) or not (try before.plan).named.has(layer) { return none }
  (try after.plan).named.keys()
    .first_where(name => nfc(name) == nfc(layer) and not before.layers.has(name))
}
