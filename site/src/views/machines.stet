// What enters and leaves each machine, so that anyone can see that it balances.
import extra/data_table
import ../rules/totals
import ../workbook
import ./columns { fitted, number_column, text_column }
import ./parts { Panel }

const headings = [
  text_column("name", "Machine"),
  number_column("gap", "Gap as read", 96),
  number_column("solids_in", "Solids in", 82),
  number_column("solids_out", "Solids out", 82),
  number_column("phosphate_in", "P₂O₅ in", 82),
  number_column("phosphate_out", "P₂O₅ out", 82),
]

const water_headings = [
  number_column("water_in", "Water in", 82),
  number_column("water_out", "Water out", 82),
]

pub view Machines() {
  live shown_headings = headings + water_headings.filter(_ => workbook.plant.has_water_line())
  live machines = workbook.flows.map(ledger => totals.of_machines(ledger)) else []
  live table = data_table.table(
    @machines,
    row => row.name,
    fitted(@shown_headings, @machines),
    is_paged: false,
  )

  <Panel
    class="machines"
    class.wide={workbook.plant.has_water_line()}
    title="Machines"
    hint="Balanced totals in t/h. A total is blank if one of its streams is."
  >
    <data_table.Table table={@table} label="Machines" empty="There's no balance to show."/>
  </Panel>
}
