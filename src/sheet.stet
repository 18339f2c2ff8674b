// The shot sheet, which says what was meant to be rendered.
import csv
import io
import unicode
import ./naming
import ./numbering { VersionNumber }
import ./requirements { Need }

// `label` is the version as the sheet spells it.
pub data Due { number: VersionNumber, label: Text }

// What one shot's rows say. `others` is from the row whose layer is blank.
pub data Plan {
  named: Map<Text, Need> = Map(),
  others: Need? = none,
  due: Due? = none,
  uses_step: Bool = false,
}

// `layer` has to be one of the shot's.
pub fn Plan.need_of(self, layer: Str) -> Need? { @named.get(layer) else @others }

// The keys are the shots' names.
pub type Sheet = Map<Text, Plan>

pub data Refusal { row: Int? = none, reason: Text }

pub fn Refusal.message(self) -> Text {
  if @row is some(row) { "row {row}: {@reason}" } else { @reason }
}

// `number` is the one that a spreadsheet shows beside the row.
data Record { number: Int, fields: List<Text> }

data Columns { count: Size, shot: Size, frames: Size, layer: Size?, version: Size? }

data Row { number: Int, shot: Text, layer: Text?, need: Need, due: Due?, uses_step: Bool }

pub fn read(file: Path) -> Sheet {
  // A slip on the command line mustn't open a render.
  if naming.is_image(file.display()) { fail Refusal { reason: "it has an image's extension" } }
  text = io.read_text(file) catch e { fail Refusal { reason: "it can't be read: {e.reason}" } }
  parse(text)
}

pub fn parse(text: Str) -> Sheet {
  records = nonblank_records(text)
  header = records.first() else fail Refusal { row: 1, reason: "there's no shot column" }
  columns = Columns.of(header)
  var rows = List<Row>()
  for record in records[1..] {
    if read_row(record, columns) is some(row) { rows.push(row) }
  }

  gather(rows)
}

fn nonblank_records(text: Str) -> List<Record> {
  strict = csv.repair(text.trim_prefix("\u{feff}"), ',', csv.Leniency { trim_around_quotes: true })
  var reader = csv.reader_with_blank_lines(strict, ','), records = List<Record>(), number = 1
  loop {
    has_row = reader.next() catch e {
      fail Refusal { row: number, reason: "broken CSV: {e.kind.message()}" }
    }

    if not has_row { return records }
    fields = reader.row.map(field => "{unicode.trim(field)}")
    if fields.any(field => not field.is_empty()) { records.push(Record { number, fields }) }
    number += 1
  }
}

fn Record.refusal(self, reason: Str) -> Refusal { Refusal { row: @number, reason } }

// Returns none if the field is blank, or the row or the sheet has no such column.
fn Record.field(self, column: Size?) -> Text? {
  field = try @fields.get(try column)
  if field.is_empty() { none } else { field }
}

fn Columns.of(header: Record) -> Columns {
  Columns {
    count: header.fields.size,
    shot: find_column(header, "shot") else fail header.refusal("there's no shot column"),
    frames: find_column(header, "frames") else fail header.refusal("there's no frames column"),
    layer: find_column(header, "layer"),
    version: find_column(header, "version"),
  }
}

fn find_column(header: Record, name: Str) -> Size? {
  if header.fields.count(field => field.equals_no_case_ascii(name)) > 1 {
    fail header.refusal("the {name} column is repeated")
  }

  header.fields.find_where(field => field.equals_no_case_ascii(name))
}

// Returns none for a row that's blank in all the columns that count.
fn read_row(record: Record, columns: Columns) -> Row? {
  // Otherwise the 8 of an unquoted 1-3,8 would be dropped without a word.
  if record.fields.find_last_where(field => not field.is_empty()) is some(last)
      and last >= columns.count {
    fail record.refusal("broken CSV: more fields than columns. Quote a field that has commas")
  }

  (layer, version) = (record.field(columns.layer), record.field(columns.version))
  frames = record.field(columns.frames) else ""
  shot = record.field(columns.shot) else {
    if layer is none and version is none and frames.is_empty() { return none }
    fail record.refusal("the shot is blank")
  }

  need = Need.read(frames) catch e { fail record.refusal(e.reason()) }
  due = version.map(label => {
    read_version(label) else fail record.refusal("the version must be such as v4")
  })

  Row { number: record.number, shot, layer, need, due, uses_step: requirements.has_step(frames) }
}

fn read_version(label: Str) -> Due? {
  mark = try numbering.only_version(label)
  if mark.start == 0 and mark.end == label.size { Due { number: mark.number, label } } else { none }
}

fn gather(rows: [Row]) -> Sheet {
  // No row is lost, or overruled by a later one.
  claim if succeeds {
    every row in rows { result.get(row.shot) is some(plan) and plan.includes(row) }
  }

  var sheet: Sheet = Map()
  for row in rows { sheet.get_or_insert(row.shot, Plan {}).add(row) }
  sheet
}

spec fn Plan.includes(self, row: Row) -> Bool {
  has_need = if row.layer is some(layer) {
    @named.get(layer) == row.need
  } else {
    @others == row.need
  }

  has_need and (row.due is none or @due?.number == row.due?.number)
}

fn Plan.add(edit self, row: Row) {
  is_repeat = if row.layer is some(layer) { @named.has(layer) } else { @others is not none }
  if is_repeat {
    fail Refusal { row: row.number, reason: "an earlier row has the same shot and layer" }
  }

  if @due is some(earlier) and row.due is some(due) and earlier.number != due.number {
    fail Refusal { row: row.number, reason: "this shot's version is already {earlier.label}" }
  }

  if row.layer is some(layer) { @named[layer] = row.need } else { @others = row.need }
  if @due is none { @due = row.due }
  @uses_step = @uses_step or row.uses_step
}
