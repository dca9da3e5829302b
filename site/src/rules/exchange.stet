// A sheet as a table for a spreadsheet, and back.
import csv
import ./entry { FlowText, FlowUncertaintyText, GradeText, GradeUncertaintyText }
import ./ledger { Ledger }
import ./plant
import ./rows { Row }
import ./sheet { Instrument, Quantity, Sheet, Stream, Typed }

// A table is read by position, and only up to "Set aside". The results are worked out afresh.
const headings: List<Text> = [
  "Stream", "From", "To", "Flow t/h", "Flow ±", "P2O5 %", "P2O5 ±", "Product", "Set aside",
  "Balanced t/h", "Balanced t/h ±", "Balanced P2O5 %", "Balanced P2O5 % ±", "P2O5 t/h",
  "P2O5 t/h ±",
]

pub type Unreadable =
  | no_streams
  | too_many_streams
  | too_few_columns(line: Int)
  | broken_quotes(line: Int)
  | bad_cell(line: Int, heading: Text, text: Text)

pub fn write(sheet: Sheet, ledger: Ledger?) -> Text {
  var writer = csv.Writer.for_people(',')
  writer.write_row(headings)
  for at, row in rows.rows_of(sheet, ledger) { writer.write_row(cells_of(sheet.streams[at], row)) }

  // Excel needs this mark to read the file as UTF-8.
  "\u{feff}{writer.take_text()}"
}

fn cells_of(stream: Stream, row: Row) -> List<Text> {
  typed = stream.typed
  aside = Quantity.all.filter(quantity => stream.is_aside(quantity)).map(quantity => quantity.word)
  cells: List<Text> = [
    typed.name,
    typed.from,
    typed.to,
    typed.flow,
    typed.flow_uncertainty,
    typed.grade,
    typed.grade_uncertainty,
    if stream.is_product { "yes" } else { "" },
    aside.join(" and "),
  ]

  cells + [row.flow, row.grade, row.phosphate].flat_map(result => [result.text, result.deviation])
}

// One row of a table, with a cell for every heading.
data Record { line: Int, cells: List<Text> }

// Reads all of a table or none of it. Its cells may be split by commas, semicolons or tabs.
pub fn read(text: Str, title: Str) -> Sheet fails Unreadable {
  records = records_in(text)
  machines = machines_in(records)
  var table = Sheet(title: title)
  for record in records {
    if table.streams.is_empty() and is_heading(record.cells, machines) { continue }
    if table.is_full() { fail Unreadable.too_many_streams }
    add_row(edit table, record.cells, record.line)
  }

  if table.streams.is_empty() { fail Unreadable.no_streams }
  table
}

fn records_in(text: Str) -> List<Record> fails Unreadable {
  var reader = csv.reader(text, separator_in(text)), records = List<Record>()
  while reader.next() catch error { fail Unreadable.broken_quotes(error.line) } {
    var cells = reader.row.map(cell => csv.unescape_formula(cell))
    if cells.all(cell => cell.is_blank()) { continue }
    if cells.size < 3 { fail Unreadable.too_few_columns(reader.line) }
    cells.grow_by(max(0, headings.size - cells.size), "")
    records.push(Record { line: reader.line, cells })
  }

  records
}

// An export is known by its headings, since the names in it could mislead a guess.
fn separator_in(text: Str) -> csv.Separator {
  first_line = text.cut('\n').0
  if first_line.contains(headings[..3].join(",")) { return ',' }
  if first_line.has('\t') { '\t' } else { csv.guess_separator(text) }
}

// The keys of the names that are under both From and To.
fn machines_in(records: [Record]) -> Set<Text> {
  sources = Set.of(records.map(record => plant.name_key(record.cells[1])))
  destinations = records.map(record => plant.name_key(record.cells[2]))
  Set.of(destinations.filter(name => name != "" and sources.has(name)))
}

// Headings may be in any language, so they're known by having words where the flow and its
// uncertainty go. A stream may have "n/a" there too, but it also has a reading or meets a machine.
fn is_heading(cells: [Text], machines: Set<Text>) -> Bool {
  (from, to) = (plant.name_key(cells[1]), plant.name_key(cells[2]))
  if from == "from" and to == "to" { return true }

  cells[3..5].all(cell => not cell.is_blank())
    and cells[3..7].all(cell => entry.read_uncertainty(cell) is none)
    and not (machines.has(from) or machines.has(to))
}

fn add_row(edit table: Sheet, cells: [Text], line: Int) {
  typed = Typed {
    name: cells[0],
    from: cells[1],
    to: cells[2],
    flow: FlowText.of(cells[3]) else fail bad_cell(cells, 3, line),
    flow_uncertainty: FlowUncertaintyText.of(cells[4]) else fail bad_cell(cells, 4, line),
    grade: GradeText.of(cells[5]) else fail bad_cell(cells, 5, line),
    grade_uncertainty: GradeUncertaintyText.of(cells[6]) else fail bad_cell(cells, 6, line),
  }

  table.add(typed, is_product: cells[7].trim().equals_no_case_ascii("yes"))
  stream = table.streams.last()?.id else panic("a stream was just added")
  for quantity in named_aside(cells[8].trim()) {
    table.set_aside(Instrument { stream, quantity }, true)
  }
}

// Someone else's table may have remarks in this column, such as "low grade overflow".
table named_aside(cell: Str) -> List<Quantity> {
  "flow"           => [:flow]
  "grade"          => [:grade]
  "flow and grade" => [:flow, :grade]
  else             => []
}

fn bad_cell(cells: [Text], column: Size, line: Int) -> Unreadable {
  :bad_cell(line, headings[column], cells[column].trim())
}

pub fn Unreadable.explanation(self) -> Text {
  match self {
    :no_streams => "There are no streams in this."
    :too_many_streams => "A sheet holds up to {sheet.max_streams} streams, and this has more."
    :too_few_columns(line) => "Line {line} needs at least a name, a From and a To."
    :broken_quotes(line) => "Line {line} has a quotation mark out of place."
    :bad_cell(line, heading, text) =>
      "Line {line} has “{text}” under {heading}, which can't be read there."
  }
}
