// Splits a table into its rows, and each row into its cells.
import csv
import ./columns { Column }
import ./refusal { Unreadable }

pub data Record { line: Int, cells: List<Text> }

// A row may leave off its last cells.
pub fn Record.cell_at(self, position: Size) -> Text { @cells.get(position) else "" }

// The cell that's where Export has this column.
pub fn Record.cell(self, column: Column) -> Text { @cell_at(column.position()) }

// The same row in Export's order, given where each of Export's columns is in it, if anywhere.
pub fn Record.rearranged(self, positions: [Int?]) -> Record {
  Record { line: @line, cells: positions.map(position => position.map(at => @cell_at(at)) else "") }
}

// Blank rows are left out.
pub fn records_in(text: Str, separator: csv.Separator) -> List<Record> fails Unreadable {
  var reader = csv.reader(text, separator), found = List<Record>()
  while next_record(edit reader) is some(record) { found.push(record) }
  found
}

pub fn first_record(text: Str, separator: csv.Separator) -> Record? fails Unreadable {
  var reader = csv.reader(text, separator)
  next_record(edit reader)
}

fn next_record(edit reader: csv.Reader) -> Record? fails Unreadable {
  while reader.next() catch error { fail Unreadable.broken_quotes(error.line) } {
    cells = reader.row.map(cell => csv.unescape_formula(cell))
    if not cells.all(cell => cell.is_blank()) { return Record { line: reader.line, cells } }
  }

  none
}
