// A wet flow or a volume limits a stream's solids and its water, even where both are blank. This
// finds the machines that can't balance within those limits with neither below zero, even if every
// flow that's shown at them is off by up to its leeway. Grades and Solids % play no part.
import ./estimator { Term }
import ./figure
import ./filling { Filling }
import ./ledger { Ledger, Line }
import ./unknowns { Material }

pub fn overloaded_groups(checked: Ledger) -> List<List<Size>> {
  unsplit =
    checked.lines.filter(line => line.pulp is not none and checked.figure(line, :solids) is none)
  if unsplit.is_empty() { return [] }
  materials = [Material.solids, :water].filter(material => checked.must_balance(material))
  filling.groups_in(checked, materials).filter(machines => {
    unsplit.any(line => filling.meets(line, machines))
      and is_overloaded(checked, machines, materials)
  })
}

// A stream's two unknowns are its solids and its water.
fn term(at: Size, material: Material, factor: F64 = 1.0) -> Term {
  filling.term(at, if material == :water { :second } else { :first }, factor: factor)
}

fn is_overloaded(checked: Ledger, machines: [Size], materials: [Material]) -> Bool {
  lines = checked.lines.filter(line => filling.meets(line, machines))
  var load = Filling(lines, machines, materials, (at, material) => [term(at, material)])
  for at, line in lines {
    for material in materials {
      if checked.figure(line, material) is some(shown) {
        load.keep_near([term(at, material)], shown)
      }
    }

    if line.pulp is some(shown) {
      solids = term(at, :solids, factor: line.link.metered(1.0, 0.0))
      load.keep_near([solids, term(at, :water)], shown)
    }
  }

  // Rounding may have put each of a stream's three flows out by the last digit.
  load.is_impossible(F64(3 * lines.size) * figure.last_digit(checked.decimals))
}
