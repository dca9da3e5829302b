// What enters and leaves each machine, so that anyone can see that it balances.
import fields { Fields }
import extra/data_table
import ../rules/entry
import ../rules/ledger { Ledger }
import ../rules/rows
import ../workbook
import ./columns { fitted, number_column, text_column }
import ./parts { Panel }

data MachineRow {
  name: Text,
  gap: Text,
  solids_in: Text,
  solids_out: Text,
  phosphate_in: Text,
  phosphate_out: Text,
}

MachineRow is Fields

const headings = [
  text_column("name", "Machine"),
  number_column("gap", "Gap as read", 96),
  number_column("solids_in", "Solids in", 82),
  number_column("solids_out", "Solids out", 82),
  number_column("phosphate_in", "P₂O₅ in", 82),
  number_column("phosphate_out", "P₂O₅ out", 82),
]

fn machine_row(ledger: Ledger, machine: Size) -> MachineRow {
  MachineRow {
    name: ledger.places[machine].name,
    gap: gap_as_read(ledger, machine) else "",
    solids_in: ledger.inflow(machine, :solids)?.text() else "",
    solids_out: ledger.outflow(machine, :solids)?.text() else "",
    phosphate_in: ledger.inflow(machine, :phosphate)?.text() else "",
    phosphate_out: ledger.outflow(machine, :phosphate)?.text() else "",
  }
}

// The solids read going in less those read coming out, if all of its streams were read.
fn gap_as_read(ledger: Ledger, machine: Size) -> Text? {
  var gap = 0.0
  for line in ledger.lines {
    direction = line.link.direction_at(machine)
    if direction != 0 {
      gap += F64(direction) * entry.to_float(try line.link.flow?.amount)
    }
  }

  rows.signed(gap, ledger.decimals)
}

pub view Machines() {
  live machines: List<MachineRow> = if workbook.balance is some(balance) {
    workbook.plant.machines().map(machine => machine_row(balance.ledger, machine))
  } else {
    []
  }

  live table =
    data_table.table(@machines, row => row.name, fitted(headings, @machines), is_paged: false)

  <Panel
    class="machines"
    title="Machines"
    hint="Balanced totals in t/h. A total is blank if one of its streams is."
  >
    <data_table.Table table={@table} label="Machines" empty="There's no balance to show."/>
  </Panel>
}
