// The terms that the claims of `match_rows` are stated in.
part of row_matching

// The shot has a row whose layer is blank, main or one of main's twins.
spec fn has_row_for_main(sheet: Sheet, shot: Str) -> Bool {
  sheet.get(shot) is some(plan)
    and (plan.others is not none
      or any layer, _ in plan.named { layer == "main" or naming.is_twin_of_main(layer) })
}

// The sheet has a row for this shot and layer, `name` is the two with one character between, and
// the shot `name` has no row of its own for main.
pub spec fn row_finds(sheet: Sheet, shot: Str, layer: Str, name: Str) -> Bool {
  not has_row_for_main(sheet, name)
    and sheet.get(shot) is some(plan)
    and plan.named.has(layer)
    and name.size == shot.size + 1 + layer.size
    and name.starts_with(shot)
    and name[shot.size] is '_' | '-' | '.' | ' ' | '/'
    and name.ends_with(layer)
}

pub spec fn is_taken_by_row(shot: Str, layer: Str, sheet: Sheet) -> Bool {
  layer == "main" and any row_shot: Text {
    any row_layer: Text { row_finds(sheet, row_shot, row_layer, shot) }
  }
}

// A main layer goes under a row that spells its shot, if there's one. Any other sequence stays put.
pub spec fn follows_rows(before: Placed, after: Placed, sheet: Sheet) -> Bool {
  if not is_taken_by_row(before.shot, before.layer, sheet) { return identical(after, before) }
  identical(after.found, before.found) and row_finds(sheet, after.shot, after.layer, before.shot)
}
