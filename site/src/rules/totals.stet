// The rows of the table of machines.
import fields { Fields }
import ./figure
import ./ledger { Ledger }
import ./rows

// The water is blank unless it's balanced.
pub data Totals {
  name: Text,
  gap: Text,
  solids_in: Text,
  solids_out: Text,
  phosphate_in: Text,
  phosphate_out: Text,
  water_in: Text,
  water_out: Text,
}

pub Totals is Fields

pub fn of_machines(ledger: Ledger) -> List<Totals> {
  claim result.map(row => row.name)
    == ledger.places.filter(place => place.role == :machine).map(place => place.name)
  claim every row in result { is_even(row) }

  var found = List<Totals>()
  for at, place in ledger.places {
    if place.role == :machine { found.push(of_machine(ledger, at)) }
  }

  found
}

spec fn is_even(row: Totals) -> Bool {
  agree(row.solids_in, row.solids_out)
    and agree(row.phosphate_in, row.phosphate_out)
    and agree(row.water_in, row.water_out)
}

spec fn agree(entering: Str, leaving: Str) -> Bool {
  entering == leaving or entering == "" or leaving == ""
}

fn of_machine(ledger: Ledger, machine: Size) -> Totals {
  require machine < ledger.places.size and ledger.places[machine].role == :machine
  claim result.name == ledger.places[machine].name and is_even(result)
  claim figure.spells(result.solids_in, ledger.inflow(machine, :solids))
    and figure.spells(result.solids_out, ledger.outflow(machine, :solids))
    and figure.spells(result.phosphate_in, ledger.inflow(machine, :phosphate))
    and figure.spells(result.phosphate_out, ledger.outflow(machine, :phosphate))
  claim if ledger.must_balance(:water) {
    figure.spells(result.water_in, ledger.inflow(machine, :water))
      and figure.spells(result.water_out, ledger.outflow(machine, :water))
  }

  has_water = ledger.must_balance(:water)
  Totals {
    name: ledger.places[machine].name,
    gap: gap_as_read(ledger, machine) else "",
    solids_in: ledger.inflow(machine, :solids)?.text() else "",
    solids_out: ledger.outflow(machine, :solids)?.text() else "",
    phosphate_in: ledger.inflow(machine, :phosphate)?.text() else "",
    phosphate_out: ledger.outflow(machine, :phosphate)?.text() else "",
    water_in: if has_water { ledger.inflow(machine, :water)?.text() else "" } else { "" },
    water_out: if has_water { ledger.outflow(machine, :water)?.text() else "" } else { "" },
  }
}

// The solids read going in less those read coming out, if it has ore and all of that was read.
fn gap_as_read(ledger: Ledger, machine: Size) -> Text? {
  var gap = 0.0, has_ore = false
  for line in ledger.lines {
    direction = line.link.direction_at(machine)
    if direction != 0 and not line.link.is_water_line() {
      gap += F64(direction) * (try line.link.solids_as_read())
      has_ore = true
    }
  }

  if has_ore { rows.signed(gap, ledger.decimals) } else { none }
}
