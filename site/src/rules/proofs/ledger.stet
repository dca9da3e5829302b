// What the checks guarantee of every ledger, in the terms of what's shown.
part of ledger

pub proof fn what_enters_a_machine_leaves_it(ledger: Ledger, machine: Size, material: Material) {
  require machine < ledger.places.size and ledger.places[machine].role == :machine
  require ledger.must_balance(material)
  claim if ledger.inflow(machine, material) is some(entering)
      and ledger.outflow(machine, material) is some(leaving) {
    entering.units == leaving.units and entering.decimals == leaving.decimals
  }
}

// The same, counting the hidden value of each stream that's blank.
pub proof fn machine_balances(ledger: Ledger, machine: Size, material: Material) {
  require machine < ledger.places.size and ledger.places[machine].role == :machine
  require ledger.must_balance(material)
  claim ledger.lines.sum(line => if line.link.to == machine { units_in(line, material) } else { 0 })
    == ledger.lines.sum(line => if line.link.from == machine {
      units_in(line, material)
    } else {
      0
    })
}

pub proof fn exact_readings_never_move(ledger: Ledger, line: Line) {
  require any kept in ledger.lines { identical(kept, line) }
  claim every quantity: Quantity {
    if line.link.reading(quantity) is some(typed) and typed.is_exact {
      ledger.balanced(line, quantity) is some(figure) and figure.equals(typed.amount)
    }
  }
}

pub proof fn a_water_line_carries_no_ore(ledger: Ledger, line: Line) {
  require any kept in ledger.lines { identical(kept, line) }
  claim if line.link.basis == :water {
    units_in(line, :solids) == 0 and units_in(line, :phosphate) == 0
  }
}

pub proof fn a_held_flow_of_0_carries_nothing(ledger: Ledger, line: Line) {
  require any kept in ledger.lines { identical(kept, line) }
  claim if line.link.flow is some(flow) and flow.is_held() and flow.amount == 0 {
    units_in(line, :solids) == 0 and units_in(line, :water) == 0
  }
}

pub proof fn a_wet_row_agrees_with_itself(ledger: Ledger, line: Line) {
  require any kept in ledger.lines { identical(kept, line) }
  claim if ledger.figure(line, :solids) is some(solids)
      and ledger.figure(line, :water) is some(water)
      and line.solids_percent is some(percent) {
    is_solids_percent(percent, solids.units, water.units)
  }

  claim if ledger.figure(line, :solids) is some(solids)
      and ledger.figure(line, :water) is some(water)
      and ledger.balanced(line, :flow) is some(flow) {
    density = line.link.density.units
    is_alike = flow.decimals == ledger.decimals

    // The flow's last digit goes this many times into the others'.
    parts = if is_alike { 1 } else { pow10(flow.decimals) }
    (dry, rest) = (parts * solids.units, flow.units - parts * water.units)
    (is_alike or (ledger.decimals == 0 and line.link.has_exact_fraction()))
      and match line.link.basis {
        :dry => is_alike and flow.units == solids.units
        :wet => (rest - dry).abs() < 3 * parts
        :m3 => (rest * density - dry * 1_000_000).abs() < 3 * parts * density
        :water => is_alike and flow.units == water.units
      }
  }
}

// The bound allows for one in the last digit of each of the three figures.
pub proof fn a_grade_is_phosphate_over_solids(ledger: Ledger, line: Line) {
  require any kept in ledger.lines { identical(kept, line) }
  claim if line.grade is some(grade)
      and ledger.figure(line, :solids) is some(solids)
      and ledger.figure(line, :phosphate) is some(phosphate) {
    all = 100 * pow10(grade.decimals)
    (grade.units * solids.units - all * phosphate.units).abs()
      <= solids.units.abs() + grade.units.abs() + 1 + all
  }
}
