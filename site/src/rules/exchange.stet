// A sheet as a table for a spreadsheet, and back.
import csv
import ./entry { FlowText, FlowUncertaintyText, GradeText, GradeUncertaintyText }
import ./headings
import ./ledger { Ledger }
import ./plant
import ./rows { Balanced, Row }
import ./sheet { Instrument, Quantity, Sheet, Stream, Typed }

pub type Unreadable =
  | no_streams
  | too_many_streams
  | too_few_columns(line: Int)
  | broken_quotes(line: Int)
  | bad_cell(line: Int, heading: Text, text: Text)
  | repeated_heading(Text)
  // These columns count from 1.
  | misplaced_heading(heading: Text, found_in: Int, belongs_in: Int)
  | wet_heading_by_order(Text)
  | basis_by_order(line: Int, text: Text)

pub fn write(sheet: Sheet, ledger: Ledger?) -> Text {
  var writer = csv.Writer.for_people(',')
  writer.write_row(headings.all)
  for at, row in rows.rows_of(sheet, ledger) { writer.write_row(cells_of(sheet.streams[at], row)) }

  // Excel needs this mark to read the file as UTF-8.
  "\u{feff}{writer.take_text()}"
}

fn cells_of(stream: Stream, row: Row) -> List<Text> {
  typed = stream.typed
  aside = Quantity.all.filter(quantity => stream.is_aside(quantity)).map(quantity => quantity.word)
  cells: List<Text> = [
    typed.name,
    typed.from,
    typed.to,
    typed.flow,
    typed.flow_uncertainty,
    typed.grade,
    typed.grade_uncertainty,
    if stream.is_product { "yes" } else { "" },
    aside.join(" and "),
  ]

  wet_cells: List<Text> = [
    typed.basis,
    typed.solids_percent,
    typed.solids_uncertainty,
    typed.density,
  ]
  cells
    + result_cells([row.flow, row.grade, row.phosphate])
    + wet_cells
    + result_cells([row.metered, row.solids_percent, row.water])
}

fn result_cells(results: [Balanced]) -> List<Text> {
  results.flat_map(result => [result.text, result.deviation])
}

data Record { line: Int, cells: List<Text> }

// A row may leave off its last cells.
fn Record.cell(self, column: Size) -> Text { @cells.get(column) else "" }

// The cells in these columns, with a blank for each column that's missing.
fn Record.picking(self, columns: [Int?]) -> Record {
  Record { line: @line, cells: columns.map(column => column.map(at => @cell(at)) else "") }
}

// Reads all of a table or none of it. Its cells may be split by commas, semicolons, bars or tabs.
pub fn read(text: Str, title: Str) -> Sheet fails Unreadable {
  records = records_in(text)
  first = records.first() else fail Unreadable.no_streams
  streams = if headings.are_enough(first.cells) { by_heading(records) } else { by_order(records) }
  var table = Sheet(title: title)
  for record in streams {
    if table.is_full() { fail Unreadable.too_many_streams }
    add_row(edit table, record.cells, record.line)
  }

  if table.streams.is_empty() { fail Unreadable.no_streams }
  table
}

// What each heading's column is taken for, if the table is read by order.
pub fn assumptions(text: Str) -> List<Text> fails Unreadable {
  records = records_in(text)
  if records.first() is some(first) and headings.are_enough(first.cells) { return [] }
  top = records[..count_heading_rows(records)]
  var found = List<Text>()
  for column in 0..(top.map(record => record.cells.size).max() else 0) {
    words = top.map(record => record.cell(column)).filter(cell => headings.key_of(cell) != "")
    heading = words.first() else continue
    found.push(match headings.meanings.get(column) {
      some(meaning) => "“{heading.trim()}” is taken for {meaning}."
      none => "“{heading.trim()}” is ignored."
    })
  }

  found
}

fn records_in(text: Str) -> List<Record> fails Unreadable {
  var reader = csv.reader(text, separator_in(text)), records = List<Record>()
  while next_record(edit reader) is some(record) { records.push(record) }
  records
}

fn next_record(edit reader: csv.Reader) -> Record? fails Unreadable {
  while reader.next() catch error { fail Unreadable.broken_quotes(error.line) } {
    cells = reader.row.map(cell => csv.unescape_formula(cell))
    if not cells.all(cell => cell.is_blank()) { return Record { line: reader.line, cells } }
  }

  none
}

// A tie goes to the earlier, since a name is likeliest to have a comma in it.
const separators: List<csv.Separator> = ['\t', ';', '|', ',']

// Known headings settle it, since the names under them could mislead a guess.
fn separator_in(text: Str) -> csv.Separator {
  for separator in separators {
    var reader = csv.reader(text, separator)
    first = next_record(edit reader) catch _ { continue }
    if first is some(record) and headings.have_from_and_to(record.cells) { return separator }
  }

  if text.cut('\n').0.has('\t') { return '\t' }
  separators.min_by(separator => untidiness(text, separator)) else ','
}

// The wrong separator leaves the right one inside the first cells, so this counts the others there,
// in the first 20 rows. Commas among the readings may be decimal, so they aren't counted. A broken
// quote is worse than any count, and the worse the earlier it comes.
fn untidiness(text: Str, separator: csv.Separator) -> (Bool, Int) {
  var reader = csv.reader(text, separator), strays = 0
  for _ in 0..20 {
    is_row = reader.next() catch error { return (true, -error.line) }
    if not is_row { break }
    for at, cell in reader.row[..min(7, reader.row.size)] {
      others = separators.filter(it => it != separator and (at < 3 or it != ','))
      strays += others.sum(other => cell.bytes.count(byte => byte == other))
    }
  }

  (false, strays)
}

// The rows that are streams, with their cells put in Export's order.
fn by_heading(records: [Record]) -> List<Record> fails Unreadable {
  named = records[0].cells.map(cell => headings.column_of(cell))
  for column, heading in headings.all {
    if named.count(it => it == column) > 1 { fail Unreadable.repeated_heading(heading) }
  }

  // If From and To come first, a row needs no third cell.
  need_cells(records, if headings.have_from_and_to(records[0].cells[..2]) { 2 } else { 3 })
  columns = List.filled_by(headings.all.size, column => named.find_where(it => it == column))
  body = records[1..].map(record => record.picking(columns))

  // There may be a row of units under the headings.
  machines = machines_in(body)
  first = body.find_where(record => has_wet_reading(record) or not has_only_words(record, machines))
  body[(first else body.size)..]
}

// The record's cells have to be in Export's order. A row of units may have "m3" under Basis.
fn has_wet_reading(record: Record) -> Bool {
  [1, 2, 3].any(at => entry.read_uncertainty(record.cell(headings.basis_column + at)) is not none)
}

// The rows that are streams, so long as no heading says that they're in another order.
fn by_order(records: [Record]) -> List<Record> fails Unreadable {
  need_cells(records, 3)
  top = count_heading_rows(records)
  for at, record in records {
    // A title passes for a stream, so the headings may come after one.
    if at < top or headings.have_from_and_to(record.cells) { check_order(record) }
  }

  for record in records[top..] { check_dry(record) }
  columns = List.filled_by(headings.all.size, column => if column < headings.columns_by_order {
    some(column)
  } else {
    none
  })

  records[top..].map(record => record.picking(columns))
}

fn count_heading_rows(records: [Record]) -> Size {
  machines = machines_in(records)
  for at, record in records {
    is_heading = headings.have_from_and_to(record.cells)
      or has_only_words(record, machines)
      or (at == 0 and has_known_heading(record, machines))
    if not is_heading { return at }
  }

  records.size
}

fn need_cells(records: [Record], least: Int) fails Unreadable {
  for record in records {
    if record.cells.size < least { fail Unreadable.too_few_columns(record.line) }
  }
}

fn check_order(record: Record) fails Unreadable {
  for cell in record.cells {
    heading = headings.all[headings.column_of(cell) else continue]
    if headings.of_wet_cells.has(heading) { fail Unreadable.wet_heading_by_order(heading) }
  }

  for at, cell in record.cells {
    if headings.column_of(cell) is some(column)
        and column < headings.columns_by_order
        and column != at {
      fail Unreadable.misplaced_heading(headings.all[column], at + 1, column + 1)
    }
  }
}

// A Basis would be dropped, and its flow then taken for dry. Up to the seventh column, such a word
// is either a name or a reading that's refused anyway.
fn check_dry(record: Record) fails Unreadable {
  for at, cell in record.cells {
    if at >= 7 and entry.read_basis(cell) is some(basis) and basis != :dry {
      fail Unreadable.basis_by_order(record.line, cell.trim())
    }
  }
}

// The keys of the names that are under both From and To.
fn machines_in(records: [Record]) -> Set<Text> {
  sources = Set.of(records.map(record => plant.name_key(record.cell(1))))
  destinations = records.map(record => plant.name_key(record.cell(2)))
  Set.of(destinations.filter(name => name != "" and sources.has(name)))
}

// Headings may be in any language, so they're known by having words where the flow and its
// uncertainty go. A stream may have "n/a" there too.
fn has_only_words(record: Record, machines: Set<Text>) -> Bool {
  [3, 4].all(at => not record.cell(at).is_blank()) and not is_plainly_a_stream(record, machines)
}

// A stream or its outlet may be called "Product" too.
fn has_known_heading(record: Record, machines: Set<Text>) -> Bool {
  record.cells.any(cell => headings.column_of(cell) is not none)
    and not is_plainly_a_stream(record, machines)
}

// It has a reading, or meets a machine.
fn is_plainly_a_stream(record: Record, machines: Set<Text>) -> Bool {
  [3, 4, 5, 6].any(at => entry.read_uncertainty(record.cell(at)) is not none)
    or [1, 2].any(at => machines.has(plant.name_key(record.cell(at))))
}

fn add_row(edit table: Sheet, cells: [Text], line: Int) {
  wet = headings.basis_column
  typed = Typed {
    name: cells[0],
    from: cells[1],
    to: cells[2],
    flow: FlowText.of(cells[3]) else fail bad_cell(cells, 3, line),
    flow_uncertainty: FlowUncertaintyText.of(cells[4]) else fail bad_cell(cells, 4, line),
    grade: GradeText.of(cells[5]) else fail bad_cell(cells, 5, line),
    grade_uncertainty: GradeUncertaintyText.of(cells[6]) else fail bad_cell(cells, 6, line),
    basis: entry.BasisText.of(cells[wet]) else fail bad_cell(cells, wet, line),
    solids_percent: entry.SolidsText.of(cells[wet + 1]) else fail bad_cell(cells, wet + 1, line),
    solids_uncertainty: entry.SolidsUncertaintyText.of(cells[wet + 2])
      else fail bad_cell(cells, wet + 2, line),
    density: entry.DensityText.of(cells[wet + 3]) else fail bad_cell(cells, wet + 3, line),
  }

  table.add(typed, is_product: cells[7].trim().equals_no_case_ascii("yes"))
  stream = table.streams.last()?.id else panic("a stream was just added")
  for quantity in named_aside(cells[8].trim()) {
    table.set_aside(Instrument { stream, quantity }, true)
  }
}

// Someone else's table may have remarks in this column, such as "low grade overflow".
table named_aside(cell: Str) -> List<Quantity> {
  "flow"                      => [:flow]
  "grade"                     => [:grade]
  "solids"                    => [:solids]
  "flow and grade"            => [:flow, :grade]
  "flow and solids"           => [:flow, :solids]
  "grade and solids"          => [:grade, :solids]
  "flow and grade and solids" => [:flow, :grade, :solids]
  else                        => []
}

fn bad_cell(cells: [Text], column: Size, line: Int) -> Unreadable {
  :bad_cell(line, headings.all[column], cells[column].trim())
}

pub fn Unreadable.explanation(self) -> Text {
  match self {
    :no_streams => "There are no streams in this."
    :too_many_streams => "A sheet holds up to {sheet.max_streams} streams, and this has more."
    :too_few_columns(line) => "Line {line} needs at least a name, a From and a To."
    :broken_quotes(line) => "Line {line} has a quotation mark out of place."
    :bad_cell(line, heading, text) =>
      "Line {line} has “{text}” under {heading}, which can't be read there."
    :repeated_heading(heading) => "The heading “{heading}” is given twice."
    :misplaced_heading(heading, found_in, belongs_in) => "“{heading}” belongs in column {belongs_in}, but it's in column {found_in}. Move it there, or start with a row of only this page's headings, with From and To among them."
    :wet_heading_by_order(heading) => "This table would be read by order, which has no column for “{heading}”. Start with a row of only this page's headings, with From and To among them."
    :basis_by_order(line, text) => "Line {line} has “{text}”, but a Basis needs Export's headings. Start with a row of only those, with From, To and Basis among them."
  }
}
