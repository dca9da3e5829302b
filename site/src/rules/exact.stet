// The rules that no adjustment may bend: each machine balances, and held readings stay put.
import ./estimator { Equation, Estimator, Term }
import ./plant { Link, Plant }
import ./sheet { Instrument }
import ./unknowns { Assay, Material, Unknowns }

// Anything smaller, as a share of the largest flow, is the rounding of floats.
const negligible = 1e-12

// Held readings that can't all hold while these machines balance. None of them is a bystander:
// without any one, the rest agree. They leave `tons` an hour of `material` unaccounted for.
pub data Conflict {
  readings: List<Instrument>,
  machines: List<Size>,
  material: Material,
  tons: F64,
}

type Reason = reading(Instrument) | machine(Size)

data Rule { reason: Reason, material: Material, equation: Equation }

data Gap { material: Material, size: F64 }

// Every way for the plant to keep its exact rules, or none if there's no way. The unknowns in
// `stopped` have to be 0 too.
pub fn solutions(plant: Plant, stopped: [Size] = []) -> Estimator? {
  impose_all(rules_of(plant), plant, stopped) catch _ { return none }
}

// Drops each rule for good if the others still conflict, which leaves just the ones to blame.
pub fn find_conflict(plant: Plant) -> Conflict? {
  var rules = rules_of(plant)
  var gap = try gap_in(rules, plant)
  for at in reverse 0..rules.size {
    others = rules[..at] + rules[at + 1..]
    if gap_in(others, plant) is some(remaining) { (rules, gap) = (others, remaining) }
  }

  var readings = List<Instrument>(), machines = List<Size>()
  for rule in rules {
    match rule.reason {
      :reading(instrument) => if not readings.has(instrument) { readings.push(instrument) }
      :machine(place) => if not machines.has(place) { machines.push(place) }
    }
  }

  Conflict { readings, machines, material: gap.material, tons: gap.size * unknowns.scale_of(plant) }
}

// The readings come first, so that a contradiction shows as a gap at a machine.
fn rules_of(plant: Plant) -> List<Rule> {
  (layout, scale) = (Unknowns.of(plant), unknowns.scale_of(plant))
  var rules = List<Rule>()
  for at, link in plant.links { rules.append(reading_rules(layout, scale, at, link)) }
  for material in Material.all.filter(it => it.must_balance(plant.has_water_line())) {
    for place in plant.machines() {
      equation = zero_sum(net_inflow(plant, layout, place, material))
      rules.push(Rule { reason: :machine(place), material, equation })
    }
  }

  rules
}

fn reading_rules(layout: Unknowns, scale: F64, at: Size, link: Link) -> List<Rule> {
  var rules = List<Rule>()
  if link.flow is some(flow) and flow.is_held() {
    reason = Reason.reading(Instrument { stream: link.id, quantity: :flow })
    if flow.amount == 0 and layout.has_water {
      // It isn't enough that the two add up to 0.
      for material in [Material.solids, :water] {
        rules.push(Rule { reason, material, equation: zero_sum([layout.term(at, material)]) })
      }
    } else {
      equation = unknowns.flow_equation(layout.metered(at, link), flow, scale)
      rules.push(Rule { reason, material: unknowns.load_of(link), equation })
    }
  }

  if link.grade is some(grade) and grade.is_held() {
    reason = Reason.reading(Instrument { stream: link.id, quantity: :grade })
    rules.push(Rule { reason, material: :phosphate, equation: held(layout.grade_assay(at, grade)) })
  }

  if link.solids_percent is some(percent) and percent.is_held() {
    reason = Reason.reading(Instrument { stream: link.id, quantity: :solids_percent })
    rules.push(Rule { reason, material: :solids, equation: held(layout.solids_assay(at, percent)) })
  }

  rules
}

fn held(assay: Assay) -> Equation {
  zero_sum(unknowns.excess(assay.part, assay.whole, assay.share))
}

fn net_inflow(plant: Plant, layout: Unknowns, place: Size, material: Material) -> List<Term> {
  var terms = List<Term>()
  for at, link in plant.links {
    direction = link.direction_at(place)
    if direction != 0 {
      terms.push(layout.term(at, material, factor: F64(direction)))
    }
  }

  terms
}

fn zero_sum(terms: List<Term>) -> Equation { Equation { terms, value: 0.0, deviation: 0.0 } }

fn gap_in(rules: [Rule], plant: Plant) -> Gap? {
  _ = impose_all(rules, plant, []) catch gap { return gap }
  none
}

fn impose_all(rules: [Rule], plant: Plant, stopped: [Size]) -> Estimator {
  layout = Unknowns.of(plant)
  var known = Estimator(layout.count())

  // Nothing can contradict these, since they come first.
  for unknown in stopped { _ = known.impose(zero_sum([Term { unknown, factor: 1.0 }])) }
  for at, link in plant.links {
    if not link.is_water_line() { continue }
    for material in unknowns.of_ore { _ = known.impose(zero_sum([layout.term(at, material)])) }
  }

  for rule in rules { impose(edit known, rule.equation, rule.material) }

  // A stream with no solids carries no phosphate, whatever its grade. Saying so can shut another.
  var running = List.filled_by(plant.links.size, link => link)
  while running.find_where(link => is_shut(known, layout.index_of(link, :solids))) is some(at) {
    impose(edit known, zero_sum([layout.term(running.remove(at), :phosphate)]), :phosphate)
  }

  known
}

fn impose(edit known: Estimator, equation: Equation, material: Material) {
  size = known.impose(equation).abs()
  if size > negligible { fail Gap { material, size } }
}

// Whether the exact rules alone hold this unknown at 0.
pub fn is_shut(known: Estimator, unknown: Size) -> Bool {
  known.point[unknown].abs() <= negligible and known.determines([Term { unknown, factor: 1.0 }])
}
