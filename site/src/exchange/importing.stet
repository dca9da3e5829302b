// Reads a sheet from a table, whose columns go either by their headings or by their order.
import ../rules/entry { FlowText, FlowUncertaintyText, GradeText, GradeUncertaintyText }
import ../rules/sheet { Instrument, Quantity, Sheet, Typed }
import ./columns { Column }
import ./exporting
import ./headings
import ./refusal { Unreadable }
import ./separators
import ./splitting { Record }

// Reads all of a table or none of it.
pub fn read(text: Str, title: Str) -> Sheet fails Unreadable {
  records = records_in(text)
  first = records.first() else fail Unreadable.no_streams
  streams = if headings.are_enough(first.cells) { by_heading(records) } else { by_order(records) }
  var table = Sheet(title: title)
  for record in streams {
    if table.is_full() { fail Unreadable.too_many_streams }
    add_row(edit table, record)
  }

  if table.streams.is_empty() { fail Unreadable.no_streams }
  table
}

// What each heading's column is taken for, if the table is read by order.
pub fn assumptions(text: Str) -> List<Text> fails Unreadable {
  records = records_in(text)
  if records.first() is some(first) and headings.are_enough(first.cells) { return [] }
  top = records[..headings.count_rows(records)]
  var found = List<Text>()
  for position in 0..(top.map(record => record.cells.size).max() else 0) {
    words = top.map(record => record.cell_at(position)).filter(cell => columns.key_of(cell) != "")
    heading = words.first() else continue
    found.push(match Column.at(position)?.meaning {
      some(meaning) => "“{heading.trim()}” is taken for {meaning}."
      none => "“{heading.trim()}” is ignored."
    })
  }

  found
}

fn records_in(text: Str) -> List<Record> fails Unreadable {
  splitting.records_in(text, separators.guess(text))
}

// The rows that are streams, with their cells put in Export's order.
fn by_heading(records: [Record]) -> List<Record> fails Unreadable {
  headed = records[0].cells.map(cell => Column.headed(cell))
  for column in Column.all {
    if headed.count(it => it == column) > 1 { fail Unreadable.repeated_heading(column.heading) }
  }

  // If From and To come first, a row needs no third cell.
  least = if headings.have_from_and_to(records[0].cells[..columns.ends.size]) {
    columns.ends.size
  } else {
    columns.names.size
  }

  need_cells(records, least)
  positions = Column.all.map(column => headed.find_where(it => it == column))
  body = records[1..].map(record => record.rearranged(positions))
  body[headings.count_unit_rows(body)..]
}

// The rows that are streams, so long as no heading says that they're in another order.
fn by_order(records: [Record]) -> List<Record> fails Unreadable {
  need_cells(records, columns.names.size)
  top = headings.count_rows(records)
  for at, record in records {
    // A title passes for a stream, so the headings may come after one.
    if at < top or headings.have_from_and_to(record.cells) { check_order(record) }
  }

  for record in records[top..] { check_dry(record) }
  positions: List<Int?> = Column.all.map(column => if columns.read_by_order.has(column) {
    column.position()
  } else {
    none
  })

  records[top..].map(record => record.rearranged(positions))
}

fn need_cells(records: [Record], least: Int) fails Unreadable {
  for record in records {
    if record.cells.size < least { fail Unreadable.too_few_columns(record.line) }
  }
}

fn check_order(record: Record) fails Unreadable {
  for cell in record.cells {
    column = Column.headed(cell) else continue
    if column.kind == :wet { fail Unreadable.wet_heading_by_order(column.heading) }
  }

  for at, cell in record.cells {
    column = Column.headed(cell) else continue
    if columns.read_by_order.has(column) and at != column.position() {
      fail Unreadable.misplaced_heading(column.heading, at + 1, column.position() + 1)
    }
  }
}

// A Basis would be dropped, and its flow then taken for dry. In a name's column such a word is a
// name, and in a reading's it's refused anyway.
fn check_dry(record: Record) fails Unreadable {
  for at, cell in record.cells {
    if Column.at(at)?.kind is some(:name | :reading) { continue }
    if entry.read_basis(cell) is some(basis) and basis != :dry {
      fail Unreadable.basis_by_order(record.line, cell.trim())
    }
  }
}

fn add_row(edit table: Sheet, record: Record) {
  typed = Typed {
    name: record.cell(:stream),
    from: record.cell(:from),
    to: record.cell(:to),
    flow: FlowText.of(record.cell(:flow)) else fail bad_cell(record, :flow),
    flow_uncertainty: FlowUncertaintyText.of(record.cell(:flow_uncertainty))
      else fail bad_cell(record, :flow_uncertainty),
    grade: GradeText.of(record.cell(:grade)) else fail bad_cell(record, :grade),
    grade_uncertainty: GradeUncertaintyText.of(record.cell(:grade_uncertainty))
      else fail bad_cell(record, :grade_uncertainty),
    basis: entry.BasisText.of(record.cell(:basis)) else fail bad_cell(record, :basis),
    solids_percent: entry.SolidsText.of(record.cell(:solids_percent))
      else fail bad_cell(record, :solids_percent),
    solids_uncertainty: entry.SolidsUncertaintyText.of(record.cell(:solids_uncertainty))
      else fail bad_cell(record, :solids_uncertainty),
    density: entry.DensityText.of(record.cell(:density)) else fail bad_cell(record, :density),
  }

  table.add(typed, is_product: record.cell(:product).trim().equals_no_case_ascii("yes"))
  stream = table.streams.last()?.id else panic("a stream was just added")
  for quantity in named_aside(record.cell(:set_aside).trim()) {
    table.set_aside(Instrument { stream, quantity }, true)
  }
}

// Someone else's table may have remarks in this column, such as "low grade overflow". So it counts
// only if Export would say it in the same words.
fn named_aside(cell: Str) -> List<Quantity> {
  named = Quantity.all.filter(quantity => cell.contains(quantity.word))
  if cell == exporting.aside_text(named) { named } else { [] }
}

fn bad_cell(record: Record, column: Column) -> Unreadable {
  :bad_cell(record.line, column.heading, record.cell(column).trim())
}
