// The rows of the table of streams, which put each typed reading beside what it became.
import fields { Fields }
import ./entry
import ./figure { Figure }
import ./ledger { Ledger, Line }
import ./plant { Reading }
import ./sheet { Sheet, Stream, Typed }

pub type Origin = blank | deduced | adjusted | held | exact

// `note` is the signed difference from the reading if it was adjusted, and otherwise says why not.
pub data Balanced {
  text: Text = "",
  deviation: Text = "",
  origin: Origin = :blank,
  note: Text = "",
}

// `flow` is always dry. `metered` is the flow on the stream's own basis, if that's another, and
// `unit` is that basis's.
pub data Row {
  id: Int,
  label: Text,
  typed: Typed,
  unit: Text,
  flow: Balanced = Balanced {},
  grade: Balanced = Balanced {},
  phosphate: Balanced = Balanced {},
  metered: Balanced = Balanced {},
  water: Balanced = Balanced {},
  solids_percent: Balanced = Balanced {},
}

pub Row is Fields

// There's no ledger if the plant doesn't balance, and then every result is blank.
pub fn rows_of(sheet: Sheet, ledger: Ledger?) -> List<Row> {
  claim is_table_of(result, sheet, ledger)

  sheet.streams.map(stream => row_of(stream, ledger))
}

pub spec fn is_table_of(table: [Row], sheet: Sheet, ledger: Ledger?) -> Bool {
  table.size == sheet.streams.size and every i, stream in sheet.streams {
    table[i].id == stream.id and table[i].typed == stream.typed and has_figures_of(table[i], ledger)
  }
}

spec fn has_figures_of(row: Row, found: Ledger?) -> Bool {
  if found is some(ledger) and ledger.line(row.id) is some(line) {
    is_dry = line.link.basis == :dry
    shows(row.flow, ledger.figure(line, :solids), if is_dry { line.link.flow } else { none })
      and shows(row.grade, line.grade, line.link.grade)
      and shows(row.phosphate, ledger.figure(line, :phosphate), none)
      and shows(
        row.metered,
        if is_dry { none } else { ledger.balanced(line, :flow) },
        line.link.flow,
      )
      and shows(row.water, ledger.figure(line, :water), none)
      and shows(row.solids_percent, line.solids_percent, line.link.solids_percent)
  } else {
    row == Row { id: row.id, label: row.label, typed: row.typed, unit: row.unit }
  }
}

spec fn shows(cell: Balanced, found: Figure?, reading: Reading?) -> Bool {
  figure.spells(cell.text, found)
    and (cell.origin == :blank) == (found is none)
    and (cell.origin == :exact) == (found is not none and reading?.is_exact == true)
    and (cell.note == "exact") == (cell.origin == :exact)
}

fn row_of(stream: Stream, found: Ledger?) -> Row {
  claim result.id == stream.id and result.typed == stream.typed
  claim has_figures_of(result, found)

  basis = stream.typed.flow_basis()
  unit = if basis == :dry { "" } else { basis.unit }
  var row = Row { id: stream.id, label: stream.label(), typed: stream.typed, unit }
  if found is some(ledger) and ledger.line(stream.id) is some(line) {
    flow = balanced(ledger.balanced(line, :flow), line.link.flow)
    if line.link.basis == :dry {
      row.flow = flow
    } else {
      (row.flow, row.metered) = (dry_flow(ledger, line), flow)
    }

    row.grade = balanced(line.grade, line.link.grade)
    row.solids_percent = balanced(line.solids_percent, line.link.solids_percent)

    // These have no cell of their own to be read in, so there's no point in noting that they were
    // deduced.
    row.phosphate = Balanced { ..balanced(ledger.figure(line, :phosphate), none), note: "" }
    row.water = Balanced { ..balanced(ledger.figure(line, :water), none), note: "" }
  }

  row
}

// The solids of a stream that's metered on another basis, which are no adjustment of its reading.
fn dry_flow(ledger: Ledger, line: Line) -> Balanced {
  claim shows(result, ledger.figure(line, :solids), none)

  solids = balanced(ledger.figure(line, :solids), none)
  if solids.origin == :blank { return solids }
  Balanced { ..solids, note: if line.link.is_water_line() { "water" } else { "dry" } }
}

fn balanced(found: Figure?, reading: Reading?) -> Balanced {
  claim shows(result, found, reading)

  figure = found else return Balanced {}
  (text, deviation) = (figure.text(), figure.deviation_text())
  typed = reading else return Balanced { text, deviation, origin: :deduced, note: "deduced" }
  if typed.is_exact { return Balanced { text, origin: :exact, note: "exact" } }
  if typed.is_held() { return Balanced { text, origin: :held, note: "held" } }
  Balanced { text, deviation, origin: :adjusted, note: adjustment(figure, typed) }
}

// A reading of 412.5 that shows as 413 was only rounded.
fn adjustment(shown: Figure, typed: Reading) -> Text {
  difference = shown.value() - entry.to_float(typed.amount)
  is_rounding = shown.decimals == 0 and difference.abs() <= 0.5
  signed(if is_rounding { 0.0 } else { difference }, shown.decimals)
}

// Writes a difference with its sign, unless it rounds to nothing.
pub fn signed(difference: F64, decimals: Int) -> Text {
  size = difference.abs().to_fixed(decimals)
  if size.to_float() == 0.0 { size } else if difference > 0.0 { "+{size}" } else { "−{size}" }
}
