// A wet flow or a volume limits a stream's solids and its water, even where both are blank. This
// finds the machines that can't balance within those limits with neither below zero, even if every
// flow that's shown at them is off by up to its leeway. Grades and Solids % play no part.
import ./blending
import ./estimator { Term }
import ./figure
import ./ledger { Ledger, Line }
import ./simplex { Demands }
import ./unknowns { Material }

pub fn overloaded_groups(checked: Ledger) -> List<List<Size>> {
  unsplit =
    checked.lines.filter(line => line.pulp is not none and checked.figure(line, :solids) is none)
  if unsplit.is_empty() { return [] }
  materials = [Material.solids, :water].filter(material => checked.balances(material))
  blending.groups_in(checked, materials).filter(machines => {
    unsplit.any(line => meets(line, machines)) and is_overloaded(checked, machines, materials)
  })
}

fn meets(line: Line, machines: [Size]) -> Bool {
  machines.has(line.link.from) or machines.has(line.link.to)
}

// The first unknowns are each stream's solids and its water.
fn term(at: Size, material: Material, factor: F64 = 1.0) -> Term {
  Term { unknown: 2 * at + Int(material == :water), factor }
}

fn is_overloaded(checked: Ledger, machines: [Size], materials: [Material]) -> Bool {
  lines = checked.lines.filter(line => meets(line, machines))
  var demands = Demands(2 * lines.size)
  for material in materials {
    for machine in machines {
      inflow = List.filled_by(
        lines.size,
        at => term(at, material, factor: F64(lines[at].link.direction_at(machine))),
      )
      demands.equate(inflow, 0.0)
    }
  }

  for at, line in lines {
    for material in materials {
      (least, most) = blending.likely_range(checked.figure(line, material) else continue)
      demands.limit([term(at, material)], least, most)
    }

    (least, most) = blending.likely_range(line.pulp else continue)
    demands.limit(
      [term(at, :solids, factor: line.link.metered(1.0, 0.0)), term(at, :water)],
      least,
      most,
    )
  }

  // Rounding may have put each of a stream's three flows out by the last digit.
  digit = 1.0 / F64(figure.units_in_one(checked.decimals))
  demands.must_miss(F64(3 * lines.size) * digit, F64(lines.size) * blending.doubt)
}
