// The rules that no adjustment may bend: each machine balances, and held readings stay put.
import ./estimator { Equation, Estimator, Term }
import ./plant { Plant }
import ./sheet { Instrument }
import ./unknowns { Material, term }

// Anything smaller, as a share of the largest flow, is the rounding of floats.
const negligible = 1e-12

// Held readings that can't all hold while these machines balance. None of them is a bystander:
// without any one, the rest agree. They leave `tons` an hour of `material` unaccounted for.
pub data Conflict {
  readings: List<Instrument>,
  machines: List<Size>,
  material: Material,
  tons: F64,
}

type Reason = reading(Instrument) | machine(Size)

data Rule { reason: Reason, material: Material, equation: Equation }

data Gap { material: Material, size: F64 }

// Every way for the plant to keep its exact rules, or none if there's no way. The streams at the
// positions in `stopped` have to carry nothing too.
pub fn solutions(plant: Plant, stopped: [Size] = []) -> Estimator? {
  impose_all(rules_of(plant), plant.links.size, stopped) catch _ { return none }
}

// Drops each rule for good if the others still conflict, which leaves just the ones to blame.
pub fn find_conflict(plant: Plant) -> Conflict? {
  var rules = rules_of(plant)
  var gap = try gap_in(rules, plant.links.size)
  for at in reverse 0..rules.size {
    others = rules[..at] + rules[at + 1..]
    if gap_in(others, plant.links.size) is some(remaining) { (rules, gap) = (others, remaining) }
  }

  var readings = List<Instrument>(), machines = List<Size>()
  for rule in rules {
    match rule.reason {
      :reading(instrument) => readings.push(instrument)
      :machine(place) => if not machines.has(place) { machines.push(place) }
    }
  }

  Conflict { readings, machines, material: gap.material, tons: gap.size * unknowns.scale_of(plant) }
}

// The readings come first, so that a contradiction shows as a gap at a machine.
fn rules_of(plant: Plant) -> List<Rule> {
  var rules = reading_rules(plant)
  for material in Material.all {
    for place in plant.machines() {
      equation = zero_sum(net_inflow(plant, place, material))
      rules.push(Rule { reason: :machine(place), material, equation })
    }
  }

  rules
}

fn reading_rules(plant: Plant) -> List<Rule> {
  scale = unknowns.scale_of(plant)
  var rules = List<Rule>()
  for at, link in plant.links {
    if link.flow is some(flow) and flow.is_held() {
      reason = Reason.reading(Instrument { stream: link.id, quantity: :flow })
      rules.push(Rule {
        reason,
        material: :solids,
        equation: unknowns.flow_equation(at, flow, scale),
      })
    }

    if link.grade is some(grade) and grade.is_held() {
      reason = Reason.reading(Instrument { stream: link.id, quantity: :grade })
      equation = zero_sum(unknowns.excess_over(at, unknowns.share_of(grade)))
      rules.push(Rule { reason, material: :phosphate, equation })
    }
  }

  rules
}

fn net_inflow(plant: Plant, place: Size, material: Material) -> List<Term> {
  var terms = List<Term>()
  for at, link in plant.links {
    direction = link.direction_at(place)
    if direction != 0 { terms.push(term(at, material, factor: F64(direction))) }
  }

  terms
}

fn zero_sum(terms: List<Term>) -> Equation { Equation { terms, value: 0.0, deviation: 0.0 } }

fn gap_in(rules: [Rule], links: Size) -> Gap? {
  _ = impose_all(rules, links, []) catch gap { return gap }
  none
}

fn impose_all(rules: [Rule], links: Size, stopped: [Size]) -> Estimator {
  var known = Estimator(2 * links)
  for link in stopped { impose(edit known, zero_sum([term(link, :solids)]), :solids) }
  for rule in rules { impose(edit known, rule.equation, rule.material) }

  // A stream that's shut carries no phosphate, whatever its grade. Saying so can shut another.
  var running = List.filled_by(links, link => link)
  while running.find_where(link => is_shut(known, link)) is some(at) {
    impose(edit known, zero_sum([term(running.remove(at), :phosphate)]), :phosphate)
  }

  known
}

fn impose(edit known: Estimator, equation: Equation, material: Material) {
  size = known.impose(equation).abs()
  if size > negligible { fail Gap { material, size } }
}

// Whether the exact rules alone leave this stream with no flow.
pub fn is_shut(known: Estimator, link: Size) -> Bool {
  flow = term(link, :solids)
  known.point[flow.unknown].abs() <= negligible and known.determines([flow])
}
