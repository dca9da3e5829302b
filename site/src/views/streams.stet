// The table of streams, which is edited like a spreadsheet.
import icons { Icon }
import extra/data_table { column }
import extra/data_table/cells
import extra/data_table/grid
import ../diagnosis
import ../rules/entry
import ../rules/rows { Balanced, Row }
import ../rules/sheet { Instrument, Typed }
import ../workbook

// The typed columns are side by side, so that a block from a spreadsheet can be pasted over them.
const columns = [
  column("typed.name", "Stream", sortable: false, width: 140),
  column("typed.from", "From", sortable: false, width: 116),
  column("typed.to", "To", sortable: false, width: 116),
  number_column("typed.flow", "Flow t/h", 92, "reading"),
  number_column("typed.flow_uncertainty", "Flow ±", 76, "uncertainty"),
  number_column("typed.grade", "P₂O₅ %", 92, "reading"),
  number_column("typed.grade_uncertainty", "P₂O₅ ±", 76, "uncertainty"),
  number_column("flow.text", "Balanced t/h", 190, "result"),
  number_column("grade.text", "Balanced P₂O₅ %", 190, "result"),
  number_column("phosphate.text", "P₂O₅ t/h", 120, "result"),
]

fn number_column(
  field: Str,
  label: Str,
  width: data_table.Width,
  class: HtmlName,
) -> data_table.Column {
  column(field, label, sortable: false, width: width, numeric: true, cell_class: class)
}

pub view Streams() {
  live shown_rows = rows.rows_of(workbook.sheet, workbook.balance?.ledger)
  live table = data_table.table(@shown_rows, row => "{row.id}", columns, is_paged: false)
  live cursor = grid.cursor(@table, can_edit: (_, field) => is_typed(field), on.edit: save(value))
  live current: Row? = @table.row_at(try @cursor.cell?.line)?.record

  fn add_stream() {
    workbook.change(sheet => sheet.add(Typed {}))
    @cursor.go_to(cells.Cell { line: workbook.sheet.streams.size - 1, column: 0 })
    Window.focus(@cursor.id)
  }

  // The second click of a double click would remove the next stream too.
  fn remove_stream(click_count: Int) {
    if click_count > 1 { return }
    id = @current?.id else return
    workbook.change(sheet => sheet.remove(id))
  }

  // The grid leaves Tab to the browser unless a cell is being edited. But blanks are everywhere
  // here, and tabbing past one shouldn't throw someone out of the table in the middle of a row.
  fn tab_along_row(event: KeyEvent) {
    if event.key != "Tab" or event.in_text_field { return }
    at = @cursor.cell else return
    next = at.column + (if event.shift { -1 } else { 1 })
    if next < 0 or not is_typed(columns.get(next)?.field else "") { return }
    event.prevent_default()
    @cursor.go_to(cells.Cell { line: at.line, column: next })
  }

  <section class="panel streams" aria-labelledby="streams-title">
    <header>
      <hgroup>
        <h2 id="streams-title">"Streams"</h2>
        <p>
          "Pick a cell and type, or paste a block. Leave blank what wasn't measured, and type exact under ± to pin a reading."
        </p>
      </hgroup>
      <button class="ghost" disabled={@current is none} on.click={remove_stream(event.click_count)}>
        <Icon name={icons.trash_2}/>"Remove {@current?.label else "stream"}"
      </button>
      <button disabled={workbook.sheet.is_full()} on.click={add_stream()}>
        <Icon name={icons.plus}/>"Add stream"
      </button>
    </header>
    <grid.Grid
      table={@table}
      cursor={@cursor}
      label="Streams"
      empty="There are no streams yet."
      class="sheet pin-first"
      on.keydown={tab_along_row(event)}
    >
      view cell(row, field) {
        <Cell row={row} field={field} text={@table.cell_text(row, field)}/>
      }
    </grid.Grid>
  </section>
}

fn is_typed(field: Str) -> Bool { field.starts_with("typed.") }

fn save(edits: [grid.Edit<Row>]) {
  workbook.change(sheet => {
    for it in edits {
      stream = sheet.stream(it.after.id) else continue
      sheet.retype(stream.id, stream.typed.edited(it.before.typed, it.after.typed))
    }
  })
}

view Cell(row: Row, field: Str, text: Str) {
  match field {
    "typed.name" => <OrHint text={text} hint={row.label}/>
    "typed.flow_uncertainty" if not row.typed.flow.is_blank() => <OrHint
      text={text}
      hint={entry.usual_flow_uncertainty}
    />
    "typed.grade_uncertainty" if not row.typed.grade.is_blank() => <OrHint
      text={text}
      hint={entry.usual_grade_uncertainty}
    />
    "typed.flow" => <Reading
      text={text}
      instrument={Instrument { stream: row.id, quantity: :flow }}
    />
    "typed.grade" => <Reading
      text={text}
      instrument={Instrument { stream: row.id, quantity: :grade }}
    />
    "flow.text" => <Result balanced={row.flow}/>
    "grade.text" => <Result balanced={row.grade}/>
    "phosphate.text" => <Amount balanced={row.phosphate}/>
    else => "{text}"
  }
}

// A blank cell shows what stands in for it.
view OrHint(text: Str, hint: Str) {
  if text.is_blank() { <i class="hint">{hint}</i> } else { "{text}" }
}

view Reading(text: Str, instrument: Instrument) {
  if workbook.readings_aside.has(instrument) {
    <s title="Set aside">{text}</s>
  } else if diagnosis.accused.has(instrument) {
    <mark title="Suspect"><Icon name={icons.triangle_alert}/>{text}</mark>
  } else {
    "{text}"
  }
}

view Result(balanced: Balanced) {
  match balanced.origin {
    :blank => return
    :adjusted => <small class="origin">{balanced.shift}</small>
    :deduced | :exact => <small class="origin {balanced.origin.name}">{balanced.origin.name}</small>
  }
  <Amount balanced={balanced}/>
}

view Amount(balanced: Balanced) {
  if balanced.origin == :blank { return }
  " " <b>{balanced.text}</b> " "
  <small class="deviation">
    if not balanced.deviation.is_empty() { "±{balanced.deviation}" }
  </small>
}
