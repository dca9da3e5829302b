// A sheet as a table for a spreadsheet, and back.
import csv
import ./entry { FlowText, FlowUncertaintyText, GradeText, GradeUncertaintyText }
import ./ledger { Ledger }
import ./plant
import ./rows { Row }
import ./sheet { Instrument, Quantity, Sheet, Stream, Typed }
import ./table_columns { Column }

pub type Unreadable =
  | no_streams
  | too_many_streams
  | too_few_columns(line: Int)
  | broken_quotes(line: Int)
  | bad_cell(line: Int, heading: Text, text: Text)
  | repeated_heading(Text)
  // These columns count from 1.
  | misplaced_heading(heading: Text, found_in: Int, belongs_in: Int)
  | wet_heading_by_order(Text)
  | basis_by_order(line: Int, text: Text)

pub fn write(sheet: Sheet, ledger: Ledger?) -> Text {
  var writer = csv.Writer.for_people(',')
  writer.write_row(Column.all.map(column => "{column.heading}"))
  for at, row in rows.rows_of(sheet, ledger) {
    writer.write_row(Column.all.map(column => cell_of(sheet.streams[at], row, column)))
  }

  // Excel needs this mark to read the file as UTF-8.
  "\u{feff}{writer.take_text()}"
}

fn cell_of(stream: Stream, row: Row, column: Column) -> Text {
  match column {
    :stream => stream.typed.name
    :from => stream.typed.from
    :to => stream.typed.to
    :flow => stream.typed.flow
    :flow_uncertainty => stream.typed.flow_uncertainty
    :grade => stream.typed.grade
    :grade_uncertainty => stream.typed.grade_uncertainty
    :product => if stream.is_product { "yes" } else { "" }
    :set_aside => aside_text(Quantity.all.filter(quantity => stream.is_aside(quantity)))
    :balanced_flow => row.flow.text
    :flow_deviation => row.flow.deviation
    :balanced_grade => row.grade.text
    :grade_deviation => row.grade.deviation
    :phosphate => row.phosphate.text
    :phosphate_deviation => row.phosphate.deviation
    :basis => stream.typed.basis
    :solids_percent => stream.typed.solids_percent
    :solids_uncertainty => stream.typed.solids_uncertainty
    :density => stream.typed.density
    :metered => row.metered.text
    :metered_deviation => row.metered.deviation
    :balanced_solids => row.solids_percent.text
    :solids_deviation => row.solids_percent.deviation
    :water => row.water.text
    :water_deviation => row.water.deviation
  }
}

// The cell under Set aside, such as "flow and grade".
fn aside_text(aside: [Quantity]) -> Text { aside.map(quantity => quantity.word).join(" and ") }

data Record { line: Int, cells: List<Text> }

// A row may leave off its last cells.
fn Record.cell_at(self, position: Size) -> Text { @cells.get(position) else "" }

// The cell that's where Export has this column.
fn Record.cell(self, column: Column) -> Text { @cell_at(column.position()) }

// The same row in Export's order, given where each of Export's columns is in it, if anywhere.
fn Record.rearranged(self, positions: [Int?]) -> Record {
  Record { line: @line, cells: positions.map(position => position.map(at => @cell_at(at)) else "") }
}

fn have_from_and_to(cells: [Text]) -> Bool {
  columns = cells.filter_map(cell => Column.headed(cell))
  columns.has(:from) and columns.has(:to)
}

// Whether this row says what every column is, so that their order doesn't matter.
fn names_every_column(record: Record) -> Bool {
  have_from_and_to(record.cells)
    and record.cells.all(
      cell => table_columns.key_of(cell) == "" or Column.headed(cell) is not none
    )
}

// Reads all of a table or none of it. Its cells may be split by commas, semicolons, bars or tabs.
pub fn read(text: Str, title: Str) -> Sheet fails Unreadable {
  records = records_in(text)
  first = records.first() else fail Unreadable.no_streams
  streams = if names_every_column(first) { by_heading(records) } else { by_order(records) }
  var table = Sheet(title: title)
  for record in streams {
    if table.is_full() { fail Unreadable.too_many_streams }
    add_row(edit table, record)
  }

  if table.streams.is_empty() { fail Unreadable.no_streams }
  table
}

// What each heading's column is taken for, if the table is read by order.
pub fn assumptions(text: Str) -> List<Text> fails Unreadable {
  records = records_in(text)
  if records.first() is some(first) and names_every_column(first) { return [] }
  top = records[..count_heading_rows(records)]
  var found = List<Text>()
  for position in 0..(top.map(record => record.cells.size).max() else 0) {
    words =
      top.map(record => record.cell_at(position)).filter(cell => table_columns.key_of(cell) != "")
    heading = words.first() else continue
    found.push(match Column.at(position)?.meaning {
      some(meaning) => "“{heading.trim()}” is taken for {meaning}."
      none => "“{heading.trim()}” is ignored."
    })
  }

  found
}

fn records_in(text: Str) -> List<Record> fails Unreadable {
  var reader = csv.reader(text, separator_in(text)), records = List<Record>()
  while next_record(edit reader) is some(record) { records.push(record) }
  records
}

fn next_record(edit reader: csv.Reader) -> Record? fails Unreadable {
  while reader.next() catch error { fail Unreadable.broken_quotes(error.line) } {
    cells = reader.row.map(cell => csv.unescape_formula(cell))
    if not cells.all(cell => cell.is_blank()) { return Record { line: reader.line, cells } }
  }

  none
}

// A tie goes to the earlier, since a name is likeliest to have a comma in it.
const separators: List<csv.Separator> = ['\t', ';', '|', ',']

// Known headings settle it, since the names under them could mislead a guess.
fn separator_in(text: Str) -> csv.Separator {
  for separator in separators {
    var reader = csv.reader(text, separator)
    first = next_record(edit reader) catch _ { continue }
    if first is some(record) and have_from_and_to(record.cells) { return separator }
  }

  if text.cut('\n').0.has('\t') { return '\t' }
  separators.min_by(separator => untidiness(text, separator)) else ','
}

// The wrong separator leaves the right one inside the names and the readings, so this counts the
// others there, in the first 20 rows. Commas among the readings may be decimal, so they aren't
// counted. A broken quote is worse than any count, and the worse the earlier it comes.
fn untidiness(text: Str, separator: csv.Separator) -> (Bool, Int) {
  var reader = csv.reader(text, separator), strays = 0
  for _ in 0..20 {
    is_row = reader.next() catch error { return (true, -error.line) }
    if not is_row { break }
    for at, cell in reader.row {
      kind = Column.at(at)?.kind
      if kind is not some(:name | :reading) { break }
      others = separators.filter(it => it != separator and (kind == some(:name) or it != ','))
      strays += others.sum(other => cell.bytes.count(byte => byte == other))
    }
  }

  (false, strays)
}

const ends: List<Column> = [:from, :to]

// The rows that are streams, with their cells put in Export's order.
fn by_heading(records: [Record]) -> List<Record> fails Unreadable {
  headed = records[0].cells.map(cell => Column.headed(cell))
  for column in Column.all {
    if headed.count(it => it == column) > 1 { fail Unreadable.repeated_heading(column.heading) }
  }

  // If From and To come first, a row needs no third cell.
  least = if have_from_and_to(records[0].cells[..ends.size]) {
    ends.size
  } else {
    table_columns.names.size
  }

  need_cells(records, least)
  positions = Column.all.map(column => headed.find_where(it => it == column))
  body = records[1..].map(record => record.rearranged(positions))

  // There may be a row of units under the headings.
  machines = machines_in(body)
  first = body.find_where(record => has_wet_reading(record) or not has_only_words(record, machines))
  body[(first else body.size)..]
}

// The record's cells have to be in Export's order. A row of units may have "m3" under Basis.
fn has_wet_reading(record: Record) -> Bool {
  table_columns.wet.any(column => column != :basis and has_number(record, column))
}

// The rows that are streams, so long as no heading says that they're in another order.
fn by_order(records: [Record]) -> List<Record> fails Unreadable {
  need_cells(records, table_columns.names.size)
  top = count_heading_rows(records)
  for at, record in records {
    // A title passes for a stream, so the headings may come after one.
    if at < top or have_from_and_to(record.cells) { check_order(record) }
  }

  for record in records[top..] { check_dry(record) }
  positions: List<Int?> = Column.all.map(column => if table_columns.read_by_order.has(column) {
    column.position()
  } else {
    none
  })

  records[top..].map(record => record.rearranged(positions))
}

fn count_heading_rows(records: [Record]) -> Size {
  machines = machines_in(records)
  for at, record in records {
    is_heading = have_from_and_to(record.cells)
      or has_only_words(record, machines)
      or (at == 0 and has_known_heading(record, machines))
    if not is_heading { return at }
  }

  records.size
}

fn need_cells(records: [Record], least: Int) fails Unreadable {
  for record in records {
    if record.cells.size < least { fail Unreadable.too_few_columns(record.line) }
  }
}

fn check_order(record: Record) fails Unreadable {
  for cell in record.cells {
    column = Column.headed(cell) else continue
    if column.kind == :wet { fail Unreadable.wet_heading_by_order(column.heading) }
  }

  for at, cell in record.cells {
    column = Column.headed(cell) else continue
    if table_columns.read_by_order.has(column) and at != column.position() {
      fail Unreadable.misplaced_heading(column.heading, at + 1, column.position() + 1)
    }
  }
}

// A Basis would be dropped, and its flow then taken for dry. In a name's column such a word is a
// name, and in a reading's it's refused anyway.
fn check_dry(record: Record) fails Unreadable {
  for at, cell in record.cells {
    if Column.at(at)?.kind is some(:name | :reading) { continue }
    if entry.read_basis(cell) is some(basis) and basis != :dry {
      fail Unreadable.basis_by_order(record.line, cell.trim())
    }
  }
}

// The keys of the names that are under both From and To.
fn machines_in(records: [Record]) -> Set<Text> {
  sources = Set.of(records.map(record => plant.name_key(record.cell(:from))))
  destinations = records.map(record => plant.name_key(record.cell(:to)))
  Set.of(destinations.filter(name => name != "" and sources.has(name)))
}

// Headings may be in any language, so they're known by having words where the flow and its
// uncertainty go. A stream may have "n/a" there too.
fn has_only_words(record: Record, machines: Set<Text>) -> Bool {
  [Column.flow, :flow_uncertainty].all(column => not record.cell(column).is_blank())
    and not is_plainly_a_stream(record, machines)
}

// A stream or its outlet may be called "Product" too.
fn has_known_heading(record: Record, machines: Set<Text>) -> Bool {
  record.cells.any(cell => Column.headed(cell) is not none)
    and not is_plainly_a_stream(record, machines)
}

// It has a reading, or meets a machine.
fn is_plainly_a_stream(record: Record, machines: Set<Text>) -> Bool {
  table_columns.readings.any(column => has_number(record, column))
    or ends.any(column => machines.has(plant.name_key(record.cell(column))))
}

// A percentage counts, and so does the word exact.
fn has_number(record: Record, column: Column) -> Bool {
  entry.read_uncertainty(record.cell(column)) is not none
}

fn add_row(edit table: Sheet, record: Record) {
  typed = Typed {
    name: record.cell(:stream),
    from: record.cell(:from),
    to: record.cell(:to),
    flow: FlowText.of(record.cell(:flow)) else fail bad_cell(record, :flow),
    flow_uncertainty: FlowUncertaintyText.of(record.cell(:flow_uncertainty))
      else fail bad_cell(record, :flow_uncertainty),
    grade: GradeText.of(record.cell(:grade)) else fail bad_cell(record, :grade),
    grade_uncertainty: GradeUncertaintyText.of(record.cell(:grade_uncertainty))
      else fail bad_cell(record, :grade_uncertainty),
    basis: entry.BasisText.of(record.cell(:basis)) else fail bad_cell(record, :basis),
    solids_percent: entry.SolidsText.of(record.cell(:solids_percent))
      else fail bad_cell(record, :solids_percent),
    solids_uncertainty: entry.SolidsUncertaintyText.of(record.cell(:solids_uncertainty))
      else fail bad_cell(record, :solids_uncertainty),
    density: entry.DensityText.of(record.cell(:density)) else fail bad_cell(record, :density),
  }

  table.add(typed, is_product: record.cell(:product).trim().equals_no_case_ascii("yes"))
  stream = table.streams.last()?.id else panic("a stream was just added")
  for quantity in named_aside(record.cell(:set_aside).trim()) {
    table.set_aside(Instrument { stream, quantity }, true)
  }
}

// Someone else's table may have remarks in this column, such as "low grade overflow". So it counts
// only if Export would say it in the same words.
fn named_aside(cell: Str) -> List<Quantity> {
  named = Quantity.all.filter(quantity => cell.contains(quantity.word))
  if cell == aside_text(named) { named } else { [] }
}

fn bad_cell(record: Record, column: Column) -> Unreadable {
  :bad_cell(record.line, column.heading, record.cell(column).trim())
}

pub fn Unreadable.explanation(self) -> Text {
  match self {
    :no_streams => "There are no streams in this."
    :too_many_streams => "A sheet holds up to {sheet.max_streams} streams, and this has more."
    :too_few_columns(line) => "Line {line} needs at least a name, a From and a To."
    :broken_quotes(line) => "Line {line} has a quotation mark out of place."
    :bad_cell(line, heading, text) =>
      "Line {line} has “{text}” under {heading}, which can't be read there."
    :repeated_heading(heading) => "The heading “{heading}” is given twice."
    :misplaced_heading(heading, found_in, belongs_in) => "“{heading}” belongs in column {belongs_in}, but it's in column {found_in}. Move it there, or start with a row of only this page's headings, with From and To among them."
    :wet_heading_by_order(heading) => "This table would be read by order, which has no column for “{heading}”. Start with a row of only this page's headings, with From and To among them."
    :basis_by_order(line, text) => "Line {line} has “{text}”, but a Basis needs Export's headings. Start with a row of only those, with From, To and Basis among them."
  }
}
