// How much of the phosphate is recovered, and where the rest goes.
import extra/data_table
import ../rules/figure { Figure }
import ../rules/outlets
import ../rules/recovery
import ../workbook
import ./columns { fitted, number_column, text_column }
import ./parts { Bar, Panel }

const no_product = "no product ticked"

pub view Headlines() {
  live found = workbook.balance?.headlines
  live has_product = workbook.plant.links.any(link => recovery.is_product(workbook.plant, link))

  // Why a figure about the product is blank, if it is.
  live excuse = if @found is none {
    "no balance"
  } else if @has_product {
    "not determined"
  } else {
    no_product
  }

  <dl class="panel headlines">
    <Headline label="P₂O₅ recovered" shown={@found?.recovery} excuse={@excuse}/>
    <Headline label="Product grade" shown={@found?.product_grade} excuse={@excuse}/>
    <Headline label="Mass yield" shown={@found?.mass_yield} excuse={@excuse}/>
    <Headline
      label="Feed grade"
      shown={@found?.feed_grade}
      excuse={if @found is none { @excuse } else { "not determined" }}
    />
    if workbook.plant.has_water_line() {
      <Headline
        label="Water taken in"
        shown={@found?.water_taken_in}
        excuse={@excuse}
        sign=""
        unit="m³/t"
      />
    }
  </dl>
}

// `sign` follows the figure, and `unit` its deviation.
view Headline(label: Str, shown: Figure?, excuse: Str, sign: Str = "%", unit: Str = "") {
  <div>
    <dt>{label}</dt>
    if shown is some(found) {
      <dd class="value">"{found.text()}{sign}"</dd>
      <dd>
        "± {found.deviation_text()}" if not unit.is_empty() { " {unit}" }
      </dd>
    } else {
      <dd class="value">"—"</dd>
      <dd>
        if excuse == no_product { <a href="#outlets">{excuse}</a> } else { "{excuse}" }
      </dd>
    }
  </div>
}

const headings = [
  text_column("name", "Product"),
  number_column("solids", "t/h", 90),
  number_column("grade", "P₂O₅ %", 80),
  number_column("share", "Share of P₂O₅", 160),
]

pub view Outlets() {
  live rows = if workbook.balance is some(balance) and workbook.flows is some(ledger) {
    outlets.rows_of(balance.headlines, ledger)
  } else {
    []
  }

  live table = data_table.table(@rows, row => "{row.id}", fitted(headings, @rows), is_paged: false)

  <Panel
    id="outlets"
    class="outlets"
    title="Where the phosphate goes"
    hint="These streams leave the plant. Tick those that count as product."
  >
    <data_table.Table table={@table} label="Outlets" empty="There's no balance to show.">
      view cell(row, field) {
        match field {
          "name" => <label>
            <input
              type="checkbox"
              checked={row.is_product}
              on.change={workbook.mark_product(row.id, checked)}
            />
            {row.name}
          </label>
          "share" => if row.percent is some(percent) {
            <Bar
              share={percent / 100.0}
              text="{row.share}%"
              tone={if row.is_product { "primary" } else { "neutral" }}
            />
          }
          else => "{@table.cell_text(row, field)}"
        }
      }
    </data_table.Table>
  </Panel>
}
