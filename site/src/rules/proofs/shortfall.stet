part of shortfall

proof fn group_is_even(lines: [Line], machines: [Size], flow: fn(Line) -> Int) {
  require every machine in machines { is_even(lines, machine, flow) }
  claim lines.sum(line => crossing(line, machines, 1) * flow(line)) == 0

  if machines.last() is some(last) {
    group_is_even(lines, machines[..machines.size - 1], flow)
    one_more_machine(lines, machines, flow)
  }
}

proof fn one_more_machine(lines: [Line], machines: [Size], flow: fn(Line) -> Int) {
  require machines.size > 0

  spec others = machines[..machines.size - 1]
  spec last = machines[machines.size - 1]
  claim lines.sum(line => crossing(line, machines, 1) * flow(line))
    == lines.sum(line => crossing(line, others, 1) * flow(line))
      + if others.has(last) {
        0
      } else {
        lines.sum(line => if line.link.to == last { flow(line) } else { 0 })
          - lines.sum(line => if line.link.from == last { flow(line) } else { 0 })
      }

  if lines.size > 0 { one_more_machine(lines[..lines.size - 1], machines, flow) }
}

proof fn filling_keeps_the_gap(
  lines: [Line],
  ledger: Ledger,
  found: Shortfall,
  side: Int,
  flow: fn(Line) -> Int,
  parts: Int,
) {
  require side == 1 or side == -1
  require every line in lines {
    if ledger.figure(line, found.material) is some(shown) {
      flow(line) == parts * shown.units
    } else {
      flow(line) >= 0 and crossing(line, found.machines, side) <= 0
    }
  }

  claim side * lines.sum(line => crossing(line, found.machines, 1) * flow(line))
    <= parts * lines.sum(
      line => crossing(line, found.machines, side) * shown_units(ledger, line, found.material)
    )

  if lines.size > 0 {
    filling_keeps_the_gap(lines[..lines.size - 1], ledger, found, side, flow, parts)
  }
}
