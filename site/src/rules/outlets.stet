// The rows of the table of outlets.
import fields { Fields }
import ./figure
import ./headlines { Headlines, Outlet }
import ./ledger { Ledger }

// `percent` is the share as a number, for the length of its bar.
pub data Row {
  id: Int,
  name: Text,
  is_product: Bool,
  solids: Text,
  grade: Text,
  share: Text,
  percent: F64?,
}

pub Row is Fields

pub fn rows_of(found: Headlines, ledger: Ledger) -> List<Row> {
  claim result.size == found.outlets.size
  claim every at, outlet in found.outlets { has_figures_of(result[at], outlet, ledger) }

  found.outlets.map(outlet => row_of(outlet, ledger))
}

spec fn has_figures_of(row: Row, outlet: Outlet, ledger: Ledger) -> Bool {
  row.id == outlet.id
    and figure.spells(row.share, outlet.share)
    and ledger.line(outlet.id) is some(line)
    and row.is_product == line.link.is_product
    and figure.spells(row.solids, ledger.figure(line, :solids))
    and figure.spells(row.grade, line.grade)
}

fn row_of(outlet: Outlet, ledger: Ledger) -> Row {
  claim has_figures_of(result, outlet, ledger)

  line = ledger.line(outlet.id) else panic("the outlets were checked against this ledger")
  Row {
    id: outlet.id,
    name: line.link.name,
    is_product: line.link.is_product,
    solids: ledger.figure(line, :solids)?.text() else "",
    grade: line.grade?.text() else "",
    share: outlet.share?.text() else "",
    percent: outlet.share?.value(),
  }
}
