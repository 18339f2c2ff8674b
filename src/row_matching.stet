// Matches the sheet's rows to the files. The rows are first spelled as the files are. Then each row
// takes the sequences that `row_for` gives it, as intro,logo takes intro_logo_v2.
import unicode { nfc }
import ./naming { main_layer }
import ./placement { Placed, times_placed }
import ./sheet { Sheet }
import ./spellings { Spellings, have_same_rows }
import ./twins

part row_rules

// From here on, a row is about the shot and the layer that have its names, byte for byte.
pub data Matched { sheet: Sheet, sequences: List<Placed> }

// Rows only take sequences from other shots if they `can_find` them, which isn't so under a
// pattern.
pub fn match_rows(written: Sheet, take sequences: List<Placed>, can_find: Bool) -> Matched {
  claim have_same_rows(result.sheet, written)
  claim every at: Int {
    times_placed(result.sequences, at) == times_placed(sequences, at)
  }

  claim every after in result.sequences {
    any before in sequences {
      if can_find { follows_rows(before, after, result.sheet) } else { identical(after, before) }
    }
  }

  if written.is_empty() { return Matched { sheet: written, sequences } }
  spelled = spell_as_files(written, sequences, can_find)
  if not can_find { return Matched { sheet: spelled, sequences } }
  Matched { sequences: move_to_rows(sequences, Rows { written, spelled }), sheet: spelled }
}

// The sheet's rows as they were `written`, and as they're `spelled` for the files.
data Rows { written: read Sheet, spelled: read Sheet }

// Returns the shot and the layer of the row that gets a sequence, of those that `is_row` accepts.
// Only a main layer is taken, and only from a shot with no row of its own for that. A row that was
// written just as the files are spelled comes first, and then the one with the longest shot.
inline fn Rows.row_for(self, placed: Placed, is_row: fn(Str, Str) -> Bool) -> (Text, Text)? {
  if placed.layer != main_layer or keeps_main(@spelled, placed.shot) { return none }
  if find_row(@written, placed.shot) is some(exact) and is_row(exact.0, exact.1) { return exact }
  cut_where(placed.shot, is_row)
}

// Spells the rows as the files' shots and layers are, and as those that the rows would take are.
fn spell_as_files(written: Sheet, sequences: [Placed], can_find: Bool) -> Sheet {
  claim have_same_rows(result, written)

  if is_all_ascii(written, sequences) { return written }

  var names: Spellings = Map()
  for placed in sequences { add_names(edit names, placed, placed.shot, placed.layer) }

  spelled = spellings.respell(written, names)
  if not can_find { return spelled }

  // A row with no files of its own hasn't been respelled yet, so any composition of it will do.
  composed = composed_names(written)
  rows = Rows { written, spelled }
  for placed in sequences {
    row = rows.row_for(placed, (shot, layer) => composed.has((nfc(shot), nfc(layer)))) else continue
    add_names(edit names, placed, row.0, row.1)
  }

  spellings.respell(written, names)
}

// Two ASCII names never differ only in how they're composed, so the usual sheet is spared the work
// of respelling. Both sides have to be ASCII, since the Kelvin sign composes to a K.
fn is_all_ascii(written: Sheet, sequences: [Placed]) -> Bool {
  written.all((shot, plan) => shot.is_ascii() and plan.named.all((layer, _) => layer.is_ascii()))
    and sequences.all(placed => placed.found.sequence.path.is_ascii())
}

fn add_names(edit names: Spellings, placed: Placed, shot: Str, layer: Str) {
  names.get_or_insert(shot, Set()).extend(twins.possible_names(placed.found, layer))
}

// The shot and the layer of each row that names one.
fn composed_names(sheet: Sheet) -> Set<(Text, Text)> {
  var names = Set<(Text, Text)>()
  for shot, plan in sheet {
    names.extend(plan.named.map((layer, _) => (nfc(shot), nfc(layer))))
  }

  names
}

// What's moved comes last, since a version takes its label from its first sequence.
fn move_to_rows(sequences: [Placed], rows: Rows) -> List<Placed> {
  claim every at: Int { times_placed(result, at) == times_placed(sequences, at) }
  claim every after in result {
    any before in sequences { follows_rows(before, after, rows.spelled) }
  }

  var all = sequences.map(placed => move_to_row(placed, rows))
  all.sort_by(placed => placed.is_moved)
  all
}

fn move_to_row(placed: Placed, rows: Rows) -> Placed {
  claim follows_rows(placed, result, rows.spelled)

  // A row only loses to one with a shorter shot if that one alone was written exactly.
  claim every shot: Text {
    every layer: Text {
      if placed.layer == "main" and row_finds(rows.spelled, shot, layer, placed.shot) {
        result.shot.size >= shot.size
          or (row_finds(rows.written, result.shot, result.layer, placed.shot)
            and not row_finds(rows.written, shot, layer, placed.shot))
      }
    }
  }

  row = rows.row_for(placed, (shot, layer) => has_row(rows.spelled, shot, layer)) else return placed
  Placed { found: placed.found, shot: row.0, layer: row.1, is_moved: true }
}

// Returns the shot and the layer of the row that spells `name`, as intro,logo does intro_logo. Of
// several, it's the one with the longest shot. There's none if the shot `name` keeps its main.
fn find_row(sheet: Sheet, name: Str) -> (Text, Text)? {
  claim if result is some((shot, layer)) { row_finds(sheet, shot, layer, name) }
  claim every shot: Text {
    every layer: Text {
      if row_finds(sheet, shot, layer, name) { result is some(row) and row.0.size >= shot.size }
    }
  }

  if keeps_main(sheet, name) { return none }
  cut_where(name, (shot, layer) => has_row(sheet, shot, layer))
}

fn keeps_main(sheet: Sheet, shot: Str) -> Bool {
  claim result == has_row_for_main(sheet, shot)

  plan = sheet.get(shot) else return false
  plan.need_of(main_layer) is not none
    or plan.named.any((layer, _) => naming.is_twin_of_main(layer))
}

fn has_row(sheet: Sheet, shot: Str, layer: Str) -> Bool {
  sheet.get(shot) is some(plan) and plan.named.has(layer)
}

const joiners = ascii_set("_-. /")

// Cuts `name` at the last joiner that leaves a shot and a layer which `is_row` accepts.
inline fn cut_where(name: Str, is_row: fn(Str, Str) -> Bool) -> (Text, Text)? {
  for at in reverse 0..name.size {
    if not joiners.has(name[at]) { continue }
    (shot, layer) = (name[..at], name[at + 1..])
    if is_row(shot, layer) { return (shot, layer) }
  }

  none
}
