// The second table of streams, for what's wet about them. It's folded away until it's needed.
import icons { Icon }
import extra/data_table
import extra/data_table/grid
import ../rules/rows { Row }
import ../workbook
import ./columns { fitted, number_column, text_column }
import ./stream_grid { StreamGrid, is_typed, result_column, save }

// The name and the flow are the same cells as in the first table.
const typed_headings = [
  text_column("typed.name", "Stream", width: 140),
  number_column("typed.flow", "Flow", 136, beside: ["unit"]),
  text_column("typed.basis", "Basis", width: 80),
  number_column("typed.solids_percent", "Solids %", 92),
  number_column("typed.solids_uncertainty", "Solids ±", 84, class: "uncertainty"),
  number_column("typed.density", "Ore density", 104),
]

const result_headings = [
  result_column("metered", "Balanced flow, as metered", 240, beside: ["unit"]),
  result_column("solids_percent", "Balanced solids %", 182),
  result_column("water", "Water t/h", 132),
]

pub view Water() {
  // Once it's been used, it stays open even if its last cell is cleared.
  var is_wanted = false
  live is_open = @is_wanted or workbook.sheet.streams.any(stream => stream.typed.has_wet_cell())

  <section class="panel water" class.folded={not @is_open} aria-labelledby="water-title">
    <header>
      <hgroup>
        <h2 id="water-title">"Wet readings and water"</h2>
        <p>
          "Basis says what a flow measures: dry or wet t/h, m3 an hour of pulp, or water for a water line. A ton of water is 1 m³."
        </p>
      </hgroup>
      if not @is_open {
        <button on.click={@is_wanted = true}>
          <Icon name={icons.droplets}/>"Enter Basis and Solids %"
        </button>
      }
    </header>
    if @is_open { <WaterGrid on.edit={@is_wanted = true}/> }
  </section>
}

view WaterGrid(on.edit) {
  live headings = typed_headings + result_headings.filter(_ => workbook.plant.is_wet())
  live table = data_table.table(
    workbook.stream_rows,
    row => "{row.id}",
    fitted(@headings, workbook.stream_rows),
    is_paged: false,
  )
  live cursor = grid.cursor(@table, can_edit: (_, field) => is_typed(field), on.edit: keep(value))

  fn keep(edits: [grid.Edit<Row>]) {
    on.edit()
    save(edits)
  }

  <StreamGrid table={@table} cursor={@cursor} label="Wet readings"/>
}
