// Finds the machines whose blank streams can't carry both the solids and the phosphate, though they
// might carry either, even if every figure that's shown at them is off by up to its leeway. Each
// stream is taken as a blend of its leanest likely ore and its richest, and neither part may be
// less than nothing.
import graph
import ./estimator { Term }
import ./figure { Figure }
import ./ledger { Ledger, Line }
import ./simplex { Demands }
import ./unknowns { Material }

// The error of floats is below this share of the largest flow.
pub const doubt = 1e-7

pub fn impossible_groups(checked: Ledger) -> List<List<Size>> {
  groups_in(checked, unknowns.of_ore).filter(machines => is_impossible(checked, machines))
}

// Each group is all the machines that are joined by streams with a blank for one of these.
pub fn groups_in(checked: Ledger, materials: [Material]) -> List<List<Size>> {
  var joined = graph.UnionFind(), machines = Set<Size>()
  for line in checked.lines.filter(line => materials.any(it => checked.figure(line, it) is none)) {
    ends = [line.link.from, line.link.to].filter(at => checked.places[at].role == :machine)
    for end in ends { machines.add(end) }
    if ends is [from, to] { _ = joined.union(from, to) }
  }

  labels = joined.labels(checked.places.size)
  sorted = machines.map(at => at).sorted()
  Set.of(sorted.map(at => labels[at])).map(label => sorted.filter(at => labels[at] == label))
}

// The first unknowns are each stream's tons of lean ore and of rich.
fn is_impossible(checked: Ledger, machines: [Size]) -> Bool {
  ore = checked.lines.filter(line => not line.link.is_water_line())
  lines = ore.filter(line => machines.has(line.link.from) or machines.has(line.link.to))
  var demands = Demands(2 * lines.size)
  for material in unknowns.of_ore {
    for machine in machines { demands.equate(net_inflow(lines, machine, material), 0.0) }
  }

  // With assays alone, no flow at all would always balance, so some ore has to enter. Any amount
  // stands for a trickle, beside which a flow that may be above 0 at all has no limit.
  digit = 1.0 / F64(figure.units_in_one(checked.decimals))
  flows = lines.map(line => unknowns.of_ore.filter_map(material => checked.figure(line, material)))
  is_unscaled = flows.all(shown => shown.all(flow => flow.units == 0))
  if is_unscaled and blank_feed(checked, lines, machines) is some(feed) {
    demands.equate(feed, 1e6 * digit)
  }

  for at, line in lines {
    if is_unscaled and flows[at].any(flow => flow.leeway() > 0.0) { continue }

    // If both the solids and the grade are shown, the phosphate is whatever they multiply to.
    has_both = checked.figure(line, :solids) is not none and line.grade is not none
    for material in unknowns.of_ore {
      if material == :phosphate and has_both { continue }
      (least, most) = likely_range(checked.figure(line, material) else continue)
      demands.limit(carried(line, at, material), least, most)
    }
  }

  // Rounding may have put each stream that shows a flow out by the last digit.
  demands.must_miss(
    F64(flows.count(shown => not shown.is_empty())) * digit,
    F64(lines.size) * doubt,
  )
}

fn net_inflow(lines: [Line], machine: Size, material: Material) -> List<Term> {
  var terms = List<Term>()
  for at, line in lines {
    direction = line.link.direction_at(machine)
    if direction != 0 {
      terms.extend(carried(line, at, material, factor: F64(direction)))
    }
  }

  terms
}

// The solids that enter by blank streams, if those give them a way in and a way out.
fn blank_feed(checked: Ledger, lines: [Line], machines: [Size]) -> List<Term>? {
  var terms = List<Term>(), can_leave = false
  for at, line in lines {
    if checked.figure(line, :solids) is not none { continue }
    if not machines.has(line.link.from) { terms.extend(carried(line, at, :solids)) }
    if not machines.has(line.link.to) { can_leave = true }
  }

  if terms.is_empty() or not can_leave { none } else { terms }
}

fn carried(line: Line, at: Size, material: Material, factor: F64 = 1.0) -> List<Term> {
  (lean, rich) = if material == :solids { (1.0, 1.0) } else { likely_shares(line) }
  [
    Term { unknown: 2 * at, factor: factor * lean },
    Term { unknown: 2 * at + 1, factor: factor * rich },
  ]
}

// The least and the most of a stream's solids that could be phosphate.
fn likely_shares(line: Line) -> (F64, F64) {
  grade = line.grade else return (0.0, 1.0)

  // Any grade but an exact one may have been rounded too.
  digit = if line.link.grade?.is_exact == true {
    0.0
  } else {
    1.0 / F64(figure.units_in_one(grade.decimals))
  }

  (least, most) = likely_range(grade)
  (max(0.0, least - digit) / 100.0, min(100.0, most + digit) / 100.0)
}

pub fn likely_range(shown: Figure) -> (F64, F64) {
  (shown.value() - shown.leeway(), shown.value() + shown.leeway())
}
