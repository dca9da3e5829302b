// The table of streams, which is edited like a spreadsheet.
import icons { Icon }
import extra/data_table
import extra/data_table/cells
import extra/data_table/grid
import ../diagnosis
import ../rules/entry
import ../rules/rows { Balanced, Row }
import ../rules/sheet { Instrument, Quantity, Typed }
import ../workbook
import ./columns { fitted, number_column, text_column }

// The typed columns are side by side, so that a block from a spreadsheet can be pasted over them.
const headings = [
  text_column("typed.name", "Stream", width: 140),
  text_column("typed.from", "From", width: 116),
  text_column("typed.to", "To", width: 116),
  number_column("typed.flow", "Flow t/h", 92),
  number_column("typed.flow_uncertainty", "Flow ±", 76, class: "uncertainty"),
  number_column("typed.grade", "P₂O₅ %", 92),
  number_column("typed.grade_uncertainty", "P₂O₅ ±", 76, class: "uncertainty"),
  result_column("flow", "Balanced t/h", 182),
  result_column("grade", "Balanced P₂O₅ %", 182),
  result_column("phosphate", "P₂O₅ t/h", 120),
]

fn result_column(result: Str, label: Str, width: data_table.Width) -> data_table.Column {
  number_column("{result}.text", label, width, class: "result", beside: [
    "{result}.deviation",
    "{result}.note",
  ])
}

pub view Streams() {
  live shown_rows = rows.rows_of(workbook.sheet, workbook.balance?.ledger)
  live table =
    data_table.table(@shown_rows, row => "{row.id}", fitted(headings, @shown_rows), is_paged: false)
  live cursor = grid.cursor(@table, can_edit: (_, field) => is_typed(field), on.edit: save(value))
  live current: Row? = @table.row_at(try @cursor.cell?.line)?.record

  fn add_stream() {
    workbook.change(sheet => sheet.add(Typed {}))
    @cursor.go_to(cells.Cell { line: workbook.sheet.streams.size - 1, column: 0 })
    Window.focus(@cursor.id)
  }

  // The second click of a double click would remove the next stream too.
  fn remove_stream(click_count: Int) {
    if click_count > 1 { return }
    id = @current?.id else return
    workbook.change(sheet => sheet.remove(id))
  }

  // The grid leaves Tab to the browser unless a cell is being edited. But blanks are everywhere
  // here, and tabbing past one shouldn't throw someone out of the table in the middle of a row.
  fn tab_along_row(event: KeyEvent) {
    if event.key != "Tab" or event.in_text_field { return }
    at = @cursor.cell else return
    next = at.column + (if event.shift { -1 } else { 1 })
    if next < 0 or not is_typed(headings.get(next)?.field else "") { return }
    event.prevent_default()
    @cursor.go_to(cells.Cell { line: at.line, column: next })
  }

  <section class="panel streams" aria-labelledby="streams-title">
    <header>
      <hgroup>
        <h2 id="streams-title">"Streams"</h2>
        <p>
          "Pick a cell and type, or paste a block. Leave blank what wasn't measured, and type exact under ± to pin a reading."
        </p>
      </hgroup>
      <button class="ghost" disabled={@current is none} on.click={remove_stream(event.click_count)}>
        <Icon name={icons.trash_2}/>"Remove {@current?.label else "stream"}"
      </button>
      <button disabled={workbook.sheet.is_full()} on.click={add_stream()}>
        <Icon name={icons.plus}/>"Add stream"
      </button>
    </header>
    <grid.Grid
      table={@table}
      cursor={@cursor}
      label="Streams"
      empty="There are no streams yet."
      class="sheet pin-first"
      on.keydown={tab_along_row(event)}
    >
      view cell(row, field) {
        <Cell row={row} field={field} text={@table.cell_text(row, field)}/>
      }
    </grid.Grid>
  </section>
}

fn is_typed(field: Str) -> Bool { field.starts_with("typed.") }

fn save(edits: [grid.Edit<Row>]) {
  workbook.change(sheet => {
    for it in edits {
      stream = sheet.stream(it.after.id) else continue
      sheet.retype(stream.id, stream.typed.edited(it.before.typed, it.after.typed))
    }
  })
}

view Cell(row: Row, field: Str, text: Str) {
  flow_hint = if row.typed.flow.is_blank() { "" } else { entry.usual_flow_uncertainty }
  grade_hint = if row.typed.grade.is_blank() { "" } else { entry.usual_grade_uncertainty }

  match field {
    "typed.name" => <OrHint text={text} hint={row.label}/>
    "typed.flow" => <Reading text={text} stream={row.id} quantity={:flow}/>
    "typed.flow_uncertainty" => <OrHint text={text} hint={flow_hint}/>
    "typed.grade" => <Reading text={text} stream={row.id} quantity={:grade}/>
    "typed.grade_uncertainty" => <OrHint text={text} hint={grade_hint}/>
    "flow.text" => <Result balanced={row.flow}/>
    "grade.text" => <Result balanced={row.grade}/>
    "phosphate.text" => <Result balanced={row.phosphate}/>
    else => "{text}"
  }
}

// A blank cell shows what stands in for it.
view OrHint(text: Str, hint: Str) {
  if text.is_blank() { <i class="hint">{hint}</i> } else { "{text}" }
}

view Reading(text: Str, stream: Int, quantity: Quantity) {
  instrument = Instrument { stream, quantity }

  if workbook.readings_aside.has(instrument) {
    <s title="Set aside">{text}</s>
  } else if diagnosis.accused.has(instrument) {
    <mark title="Suspect"><Icon name={icons.triangle_alert}/>{text}</mark>
  } else {
    "{text}"
  }
}

view Result(balanced: Balanced) {
  if balanced.origin == :blank { return }
  <small class="note" data-origin={balanced.origin}>{balanced.note}</small>
  " " <b>{balanced.text}</b> " "
  <small class="deviation">
    if not balanced.deviation.is_empty() { "±{balanced.deviation}" }
  </small>
}
