// How much of the phosphate is recovered, and where the rest goes.
import fields { Fields }
import extra/data_table
import ../rules/balance { Balance }
import ../rules/fit { Estimate }
import ../rules/recovery
import ../workbook
import ./columns { fitted, number_column, text_column }
import ./parts { Bar, Panel }

const no_product = "no product ticked"

pub view Headlines() {
  live found = workbook.balance?.recovery
  live has_product = workbook.plant.links.any(link => recovery.is_product(workbook.plant, link))

  // Why a figure about the product is blank, if it is.
  live excuse = if @found is none {
    "no balance"
  } else if @has_product {
    "not determined"
  } else {
    no_product
  }

  <dl class="panel headlines">
    <Headline
      label="P₂O₅ recovered"
      estimate={@found?.phosphate}
      decimals={recovery.share_decimals}
      excuse={@excuse}
    />
    <Headline label="Product grade" estimate={@found?.product_grade} decimals={2} excuse={@excuse}/>
    <Headline
      label="Mass yield"
      estimate={@found?.solids}
      decimals={recovery.share_decimals}
      excuse={@excuse}
    />
    <Headline
      label="Feed grade"
      estimate={@found?.feed_grade}
      decimals={2}
      excuse={if @found is none { @excuse } else { "not determined" }}
    />
  </dl>
}

view Headline(label: Str, estimate: Estimate?, decimals: Int, excuse: Str) {
  <div>
    <dt>{label}</dt>
    if estimate is some(percent) {
      <dd class="value">{percent_text(percent.value, decimals)}</dd>
      <dd>"± {percent.deviation.to_fixed(decimals)}"</dd>
    } else {
      <dd class="value">"—"</dd>
      <dd>
        if excuse == no_product { <a href="#outlets">{excuse}</a> } else { "{excuse}" }
      </dd>
    }
  </div>
}

// Adding zero turns -0.0 into 0.0.
fn percent_text(percent: F64, decimals: Int) -> Text {
  "{(percent.round_to(decimals) + 0.0).to_fixed(decimals)}%"
}

data OutletRow { id: Int, name: Text, is_product: Bool, solids: Text, grade: Text, share: F64? }
OutletRow is Fields

const headings = [
  text_column("name", "Product"),
  number_column("solids", "t/h", 90),
  number_column("grade", "P₂O₅ %", 80),
  number_column("share", "Share of P₂O₅", 160),
]

fn outlet_rows(found: Balance?) -> List<OutletRow> {
  balance = found else return []
  balance.recovery.outlets.filter_map(outlet => {
    line = try balance.ledger.line(outlet.id)
    OutletRow {
      id: outlet.id,
      name: line.link.name,
      is_product: line.link.is_product,
      solids: balance.ledger.figure(line, :solids)?.text() else "",
      grade: line.grade?.text() else "",
      share: outlet.share?.value,
    }
  })
}

pub view Outlets() {
  live rows = outlet_rows(workbook.balance)
  live table = data_table.table(@rows, row => "{row.id}", fitted(headings, @rows), is_paged: false)

  <Panel
    id="outlets"
    class="outlets"
    title="Where the phosphate goes"
    hint="These streams leave the plant. Tick those that count as product."
  >
    <data_table.Table table={@table} label="Outlets" empty="There's no balance to show.">
      view cell(row, field) {
        match field {
          "name" => <label>
            <input
              type="checkbox"
              checked={row.is_product}
              on.change={workbook.mark_product(row.id, checked)}
            />
            {row.name}
          </label>
          "share" => if row.share is some(percent) {
            <Bar
              share={percent / 100.0}
              text={percent_text(percent, recovery.share_decimals)}
              tone={if row.is_product { "primary" } else { "neutral" }}
            />
          }
          else => "{@table.cell_text(row, field)}"
        }
      }
    </data_table.Table>
  </Panel>
}
