// The table of streams, which is edited like a spreadsheet.
import icons { Icon }
import extra/data_table
import extra/data_table/cells
import extra/data_table/grid
import ../findings
import ../rules/rows { Row }
import ../rules/sheet { Typed }
import ../workbook
import ./columns { fitted, number_column, text_column }
import ./stream_grid { StreamGrid, is_typed, result_column, save }

// The typed columns are side by side, so that a block from a spreadsheet can be pasted over them.
// A wet flow needs room for its unit.
fn headings(is_wet: Bool) -> List<data_table.Column> {
  [
    text_column("typed.name", "Stream", width: 140),
    text_column("typed.from", "From", width: 116),
    text_column("typed.to", "To", width: 116),
    number_column("typed.flow", "Flow t/h", if is_wet { 136 } else { 92 }, beside: ["unit"]),
    number_column("typed.flow_uncertainty", "Flow ±", 76, class: "uncertainty"),
    number_column("typed.grade", "P₂O₅ %", 92),
    number_column("typed.grade_uncertainty", "P₂O₅ ±", 76, class: "uncertainty"),
    result_column("flow", "Balanced t/h", 182),
    result_column("grade", "Balanced P₂O₅ %", 182),
    result_column("phosphate", "P₂O₅ t/h", 120),
  ]
}

pub view Streams() {
  live table = data_table.table(
    workbook.stream_rows,
    row => "{row.id}",
    fitted(headings(workbook.plant.is_wet()), workbook.stream_rows),
    is_paged: false,
  )
  live cursor = grid.cursor(@table, can_edit: (_, field) => is_typed(field), on.edit: save(value))
  live current: Row? = @table.row_at(try @cursor.cell?.line)?.record
  live why_decimals: Text? = if workbook.wants_whole_tons {
    findings.about_kept_decimals(workbook.sheet, try workbook.flows)
  } else {
    none
  }

  fn add_stream() {
    workbook.change(sheet => sheet.add(Typed {}))
    @cursor.go_to(cells.Cell { line: workbook.sheet.streams.size - 1, column: 0 })
    Window.focus(@cursor.id)
  }

  // The second click of a double click would remove the next stream too.
  fn remove_stream(click_count: Int) {
    if click_count > 1 { return }
    id = @current?.id else return
    workbook.change(sheet => sheet.remove(id))
  }

  <section class="panel streams" aria-labelledby="streams-title">
    <header>
      <hgroup>
        <h2 id="streams-title">"Streams"</h2>
        <p>
          "Pick a cell and type, or paste a block. Leave blank what wasn't measured, and type exact under ± to pin a reading."
        </p>
      </hgroup>
      // This comes first, so that it doesn't push the checkbox aside as that's ticked.
      <span class="why-decimals" role="status">
        if @why_decimals is some(reason) { "{reason}" }
      </span>
      <label>
        <input
          type="checkbox"
          checked={workbook.wants_whole_tons}
          on.change={workbook.set_whole_tons(checked)}
        />
        "Whole tons"
      </label>
      <button class="ghost" disabled={@current is none} on.click={remove_stream(event.click_count)}>
        <Icon name={icons.trash_2}/>"Remove {@current?.label else "stream"}"
      </button>
      <button disabled={workbook.sheet.is_full()} on.click={add_stream()}>
        <Icon name={icons.plus}/>"Add stream"
      </button>
    </header>
    <StreamGrid table={@table} cursor={@cursor} label="Streams"/>
  </section>
}
