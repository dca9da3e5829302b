import ./balance { Balance, Outcome }
import ./plant { Plant }
import ./sheet { Sheet, Typed }

// Reads lines of "name | from | to | flow | ± | grade | ± | basis | solids % | ± | density", whose
// last cells may be left off. A name that ends in * is a product. The lines may be literals, or
// text that a test has built.
pub fn sheet_of<S: Shown>(lines: [S]) -> Sheet {
  var sheet = Sheet()
  for line in lines {
    var cells: List<Text> = "{line}".split('|').list().map(cell => "{cell.trim()}")
    cells.grow_by(11 - cells.size, "")
    typed = Typed {
      name: cells[0].replace("*", ""),
      from: cells[1],
      to: cells[2],
      flow: cells[3],
      flow_uncertainty: cells[4],
      grade: cells[5],
      grade_uncertainty: cells[6],
      basis: cells[7],
      solids_percent: cells[8],
      solids_uncertainty: cells[9],
      density: cells[10],
    }

    sheet.add(typed, is_product: cells[0].ends_with("*"))
  }

  sheet
}

pub fn plant_of<S: Shown>(lines: [S]) -> Plant { Plant.of(sheet_of(lines)) }

pub fn balance_of<S: Shown>(lines: [S]) -> Balance {
  :balanced(balance) = Outcome.of(plant_of(lines)) else panic("these lines should balance")
  balance
}
