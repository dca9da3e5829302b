// Writes a sheet and its results as a table for a spreadsheet.
import csv
import ../rules/ledger { Ledger }
import ../rules/rows { Row }
import ../rules/sheet { Quantity, Sheet, Stream }
import ./columns { Column }

const heading_row = Column.all.map(column => "{column.heading}")

pub fn write(sheet: Sheet, ledger: Ledger?) -> Text {
  var writer = csv.Writer.for_people(',')
  writer.write_row(heading_row)
  for at, row in rows.rows_of(sheet, ledger) {
    writer.write_row(Column.all.map(column => cell_of(sheet.streams[at], row, column)))
  }

  // Excel needs this mark to read the file as UTF-8.
  "\u{feff}{writer.take_text()}"
}

fn cell_of(stream: Stream, row: Row, column: Column) -> Text {
  match column {
    :stream => stream.typed.name
    :from => stream.typed.from
    :to => stream.typed.to
    :flow => stream.typed.flow
    :flow_uncertainty => stream.typed.flow_uncertainty
    :grade => stream.typed.grade
    :grade_uncertainty => stream.typed.grade_uncertainty
    :product => if stream.is_product { "yes" } else { "" }
    :set_aside => aside_text(Quantity.all.filter(quantity => stream.is_aside(quantity)))
    :balanced_flow => row.flow.text
    :flow_deviation => row.flow.deviation
    :balanced_grade => row.grade.text
    :grade_deviation => row.grade.deviation
    :phosphate => row.phosphate.text
    :phosphate_deviation => row.phosphate.deviation
    :basis => stream.typed.basis
    :solids_percent => stream.typed.solids_percent
    :solids_uncertainty => stream.typed.solids_uncertainty
    :density => stream.typed.density
    :metered => row.metered.text
    :metered_deviation => row.metered.deviation
    :balanced_solids => row.solids_percent.text
    :solids_deviation => row.solids_percent.deviation
    :water => row.water.text
    :water_deviation => row.water.deviation
  }
}

// The cell under Set aside, such as "flow and grade".
pub fn aside_text(aside: [Quantity]) -> Text { aside.map(quantity => quantity.word).join(" and ") }
