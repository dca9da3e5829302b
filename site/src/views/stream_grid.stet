// What the two tables of streams share: how their cells are drawn, moved among and saved.
import icons { Icon }
import extra/data_table
import extra/data_table/cells
import extra/data_table/grid
import ../diagnosis
import ../rules/entry
import ../rules/rows { Balanced, Row }
import ../rules/sheet { Instrument, Quantity }
import ../workbook
import ./columns { number_column }

pub fn result_column(
  result: Str,
  label: Str,
  width: data_table.Width,
  beside: List<Text> = [],
) -> data_table.Column {
  parts: List<Text> = ["{result}.deviation", "{result}.note"]
  number_column("{result}.text", label, width, class: "result", beside: parts + beside)
}

// A table of every stream, whose typed cells are edited like a spreadsheet's.
pub view StreamGrid(table: data_table.table<Row>, cursor: grid.cursor<Row>, label: Str) {
  // The grid leaves Tab to the browser unless a cell is being edited. But blanks are everywhere
  // here, and tabbing past one shouldn't throw someone out of the table in the middle of a row.
  fn tab_along_row(event: KeyEvent) {
    if event.key != "Tab" or event.in_text_field { return }
    at = cursor.cell else return
    next = at.column + (if event.shift { -1 } else { 1 })
    if next < 0 or not is_typed(table.visible_columns.get(next)?.field else "") { return }
    event.prevent_default()
    cursor.go_to(cells.Cell { line: at.line, column: next })
  }

  <div class="frame">
    <grid.Grid
      table={table}
      cursor={cursor}
      label={label}
      empty="There are no streams yet."
      class="sheet pin-first"
      on.keydown={tab_along_row(event)}
    >
      view cell(row, field) {
        <Cell row={row} field={field} text={table.cell_text(row, field)}/>
      }
    </grid.Grid>
  </div>
}

pub fn is_typed(field: Str) -> Bool { field.starts_with("typed.") }

pub fn save(edits: [grid.Edit<Row>]) {
  workbook.change(sheet => {
    for it in edits {
      stream = sheet.stream(it.after.id) else continue
      sheet.retype(stream.id, stream.typed.edited(it.before.typed, it.after.typed))
    }
  })
}

view Cell(row: Row, field: Str, text: Str) {
  density_hint = if row.typed.flow_basis() == :m3 {
    entry.to_float(entry.usual_density).without_exponent()
  } else {
    ""
  }

  match field {
    "typed.name" => <OrHint text={text} hint={row.label}/>
    "typed.flow" => {
      <Reading text={text} stream={row.id} quantity={:flow}/>
      <Unit text={row.unit}/>
    }
    "typed.flow_uncertainty" => <OrHint text={text} hint={uncertainty_hint(row, :flow)}/>
    "typed.grade" => <Reading text={text} stream={row.id} quantity={:grade}/>
    "typed.grade_uncertainty" => <OrHint text={text} hint={uncertainty_hint(row, :grade)}/>
    "typed.basis" => <OrHint text={text} hint="dry"/>
    "typed.solids_percent" => <Reading text={text} stream={row.id} quantity={:solids_percent}/>
    "typed.solids_uncertainty" => <OrHint
      text={text}
      hint={uncertainty_hint(row, :solids_percent)}
    />
    "typed.density" => <OrHint text={text} hint={density_hint}/>
    "flow.text" => <Result balanced={row.flow}/>
    "grade.text" => <Result balanced={row.grade}/>
    "phosphate.text" => <Result balanced={row.phosphate}/>
    "metered.text" => if row.metered.origin != :blank {
      <Result balanced={row.metered}/>
      <Unit text={row.unit}/>
    }
    "solids_percent.text" => <Result balanced={row.solids_percent}/>
    "water.text" => <Result balanced={row.water}/>
    else => "{text}"
  }
}

fn uncertainty_hint(row: Row, quantity: Quantity) -> Str {
  if row.typed.cells(quantity).value.is_blank() { "" } else { quantity.usual_uncertainty }
}

view Unit(text: Str) {
  if not text.is_empty() { " " <small class="unit">{text}</small> }
}

// A blank cell shows what stands in for it.
view OrHint(text: Str, hint: Str) {
  if text.is_blank() { <i class="hint">{hint}</i> } else { "{text}" }
}

view Reading(text: Str, stream: Int, quantity: Quantity) {
  instrument = Instrument { stream, quantity }

  if workbook.readings_aside.has(instrument) {
    <s title="Set aside">{text}</s>
  } else if diagnosis.accused.has(instrument) {
    <mark title="Suspect"><Icon name={icons.triangle_alert}/>{text}</mark>
  } else {
    "{text}"
  }
}

view Result(balanced: Balanced) {
  if balanced.origin == :blank { return }
  <small class="note" data-origin={balanced.origin}>{balanced.note}</small>
  " " <b>{balanced.text}</b> " "
  <small class="deviation">
    if not balanced.deviation.is_empty() { "±{balanced.deviation}" }
  </small>
}
