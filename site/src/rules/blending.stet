// Finds the machines whose blank streams can't carry both the solids and the phosphate, though they
// might carry either, even if every figure that's shown at them is off by up to its leeway. Each
// stream is taken as a blend of its leanest likely ore and its richest, and neither part may be
// less than nothing.
import ./estimator { Term }
import ./figure
import ./filling { Filling }
import ./ledger { Ledger, Line }
import ./unknowns { Material }

pub fn impossible_groups(checked: Ledger) -> List<List<Size>> {
  filling.groups_in(checked, unknowns.of_ore).filter(machines => is_impossible(checked, machines))
}

fn is_impossible(checked: Ledger, machines: [Size]) -> Bool {
  lines =
    checked.lines.filter(line => not line.link.is_water_line() and filling.meets(line, machines))
  var blend =
    Filling(lines, machines, unknowns.of_ore, (at, material) => carried(lines[at], at, material))

  // With assays alone, no flow at all would always balance, so some ore has to enter. Any amount
  // stands for a trickle, beside which a flow that may be above 0 at all has no limit.
  digit = figure.last_digit(checked.decimals)
  flows = lines.map(line => unknowns.of_ore.filter_map(material => checked.figure(line, material)))
  is_unscaled = flows.all(shown => shown.all(flow => flow.units == 0))
  if is_unscaled and blank_feed(checked, lines, machines) is some(feed) {
    blend.hold_at(feed, 1e6 * digit)
  }

  for at, line in lines {
    if is_unscaled and flows[at].any(flow => flow.leeway() > 0.0) { continue }

    // If both the solids and the grade are shown, the phosphate is whatever they multiply to.
    has_both = checked.figure(line, :solids) is not none and line.grade is not none
    for material in unknowns.of_ore {
      if material == :phosphate and has_both { continue }
      shown = checked.figure(line, material) else continue
      blend.keep_near(carried(line, at, material), shown)
    }
  }

  // Rounding may have put each stream that shows a flow out by the last digit.
  blend.is_impossible(F64(flows.count(shown => not shown.is_empty())) * digit)
}

// The solids that enter by blank streams, if those give them a way in and a way out.
fn blank_feed(checked: Ledger, lines: [Line], machines: [Size]) -> List<Term>? {
  var terms = List<Term>(), can_leave = false
  for at, line in lines {
    if checked.figure(line, :solids) is not none { continue }
    if not machines.has(line.link.from) { terms.extend(carried(line, at, :solids)) }
    if not machines.has(line.link.to) { can_leave = true }
  }

  if terms.is_empty() or not can_leave { none } else { terms }
}

// A stream's two unknowns are its tons of lean ore and of rich.
fn carried(line: Line, at: Size, material: Material) -> List<Term> {
  (lean, rich) = if material == :solids { (1.0, 1.0) } else { likely_shares(line) }
  [filling.term(at, :first, factor: lean), filling.term(at, :second, factor: rich)]
}

// The least and the most of a stream's solids that could be phosphate.
fn likely_shares(line: Line) -> (F64, F64) {
  grade = line.grade else return (0.0, 1.0)

  // Any grade but an exact one may have been rounded too.
  digit = if line.link.grade?.is_exact == true { 0.0 } else { figure.last_digit(grade.decimals) }
  (least, most) = grade.likely_range()
  (max(0.0, least - digit) / 100.0, min(100.0, most + digit) / 100.0)
}
