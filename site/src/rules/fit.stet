// Finds the flows and grades that keep the exact rules and lie closest to the readings, counting
// each adjustment in its reading's own standard deviations.
//
// A grade is phosphate over solids, so its reading isn't linear in the unknowns. Gauss-Newton
// steps replace it with its tangent, and solve again until nothing moves. Flows and grades are
// fitted together, so that assays can reveal a flow that has no meter.
import ./estimator { Equation, Estimator, Term }
import ./exact
import ./plant { Plant, Reading }
import ./unknowns { Material, index_of, term }

const max_steps = 200
const max_halvings = 20

// These two are multiples of the largest flow that was read. Below the first, a stream is too small
// to have a grade. Above the second, it's running away to infinity.
const trickle = 1e-7
const flood = 1e4

// A figure whose deviation is this many times its scale is unknown in all but name.
const hopeless = 10.0

pub data Estimate { value: F64, deviation: F64 }

// A fit is unsettled if no finite flows are best, as when a split is to be read from equal grades.
// It gives the ids of the streams that ran away, if any did.
pub type NoFit = conflict | unsettled(List<Int>)

pub type Fit {
  // The sum of the squared adjustments, each in its own standard deviations.
  pub readonly misfit: F64,
  scale: F64,
  known: Estimator,
}

// A grade that may be adjusted, with both numbers as shares of 1.
data Assay { link: Size, share: F64, deviation: F64 }

data Problem { allowed: Estimator, meters: List<Equation>, assays: List<Assay> }

pub fn Fit.of(plant: Plant) -> Fit {
  problem = Problem.of(plant)
  var point = first_guess(plant, problem)
  for _ in 0..max_steps {
    tangents = problem.tangents_at(point)
    var known = problem.allowed.starting_at(point)
    known.fit(copy tangents)
    if has_settled(point, known.point, tangents) {
      misfit = problem.misfit_at(point)
      return Fit { misfit, scale: unknowns.scale_of(plant), known: known.starting_at(point) }
    }

    point = problem.step_toward(point, known.point)
    runaways = flooded_streams(plant, point)
    if not runaways.is_empty() { fail NoFit.unsettled(runaways) }
  }

  fail NoFit.unsettled([])
}

// How many readings there are beyond those that it takes to fix the figures.
pub fn Fit.cross_checks(self) -> Int { @known.cross_checks }

// A flow at which everything balances. If it isn't determined, this is just one of many.
pub fn Fit.possible_tons(self, link: Size, material: Material) -> F64 {
  @known.point[index_of(link, material)] * @scale
}

pub fn Fit.tons(self, link: Size, material: Material) -> Estimate? {
  value = @possible_tons(link, material)
  deviation = try @deviation_of([term(link, material, factor: @scale)])
  if deviation <= hopeless * max(@scale, value.abs()) {
    Estimate { value, deviation }
  } else {
    none
  }
}

pub fn Fit.grade(self, link: Size) -> Estimate? {
  @percentage([term(link, :phosphate)], [term(link, :solids)])
}

// One sum as a percentage of another. That can be determined even when neither sum is.
pub fn Fit.percentage(self, part: [Term], whole: [Term]) -> Estimate? {
  total = estimator.sum_at(whole, @known.point)
  if total.abs() < trickle { return none }
  share = estimator.sum_at(part, @known.point) / total
  deviation = try @deviation_of(part + whole.map(it => Term { ..it, factor: -share * it.factor }))
  estimate = Estimate { value: 100.0 * share, deviation: 100.0 * deviation / total.abs() }
  if estimate.deviation <= hopeless * 100.0 { estimate } else { none }
}

fn Fit.deviation_of(self, terms: [Term]) -> F64? {
  if @known.determines(terms) { @known.deviation_of(terms) } else { none }
}

fn Problem.of(plant: Plant) -> Problem {
  allowed = exact.solutions(plant) else fail NoFit.conflict
  scale = unknowns.scale_of(plant)
  var meters = List<Equation>(), assays = List<Assay>()
  for at, link in plant.links {
    if link.flow is some(flow) and not flow.is_exact {
      meters.push(unknowns.flow_equation(at, flow, scale))
    }

    if link.grade is some(grade) and not grade.is_exact and not exact.is_shut(allowed, at) {
      assays.push(Assay {
        link: at,
        share: unknowns.share_of(grade),
        deviation: grade.deviation / 100.0,
      })
    }
  }

  Problem { allowed, meters, assays }
}

// The assay as a linear equation, if the stream's flow were `solids` and its grade near `share`.
fn Assay.equation_near(self, solids: F64, share: F64) -> Equation {
  Equation {
    terms: unknowns.excess_over(@link, share),
    value: solids * (@share - share),
    deviation: max(solids.abs(), trickle) * @deviation,
  }
}

fn Assay.tangent_at(self, point: [F64]) -> Equation {
  solids = point[index_of(@link, :solids)]
  share = if solids.abs() < trickle { @share } else { point[index_of(@link, :phosphate)] / solids }
  @equation_near(solids, share)
}

fn Problem.tangents_at(self, point: [F64]) -> List<Equation> {
  @meters + @assays.map(assay => assay.tangent_at(point))
}

fn Problem.misfit_at(self, point: [F64]) -> F64 {
  sum_of_squares(@tangents_at(point).map(tangent => miss(tangent, point)))
}

// A tangent can overshoot, so this shortens the step until it's no worse than staying.
fn Problem.step_toward(self, from: [F64], take target: List<F64>) -> List<F64> {
  limit = @misfit_at(from) * (1.0 + 1e-10) + 1e-10
  for _ in 0..max_halvings {
    if @misfit_at(target) <= limit { break }
    for i, start in from { target[i] = (start + target[i]) / 2.0 }
  }

  target
}

fn has_settled(point: [F64], next: [F64], tangents: [Equation]) -> Bool {
  steps = List.filled_by(point.size, i => next[i] - point[i])
  changes = tangents.map(tangent => estimator.sum_at(tangent.terms, steps) / tangent.deviation)
  sum_of_squares(changes) < 1e-14 or sum_of_squares(steps) < 1e-26
}

fn flooded_streams(plant: Plant, point: [F64]) -> List<Int> {
  var ids = List<Int>()
  for at, link in plant.links {
    if not (point[index_of(at, :solids)].abs() <= flood) { ids.push(link.id) }
  }

  ids
}

// A balanced point near the answer. Each blank gets a vague guess, and no two guesses are alike, so
// that no coincidence between them can make an open flow look determined.
fn first_guess(plant: Plant, problem: Problem) -> List<F64> {
  scale = unknowns.scale_of(plant)
  var flows = List.filled_by(plant.links.size, at => typical_flow(at, plant.links[at].flow, scale))
  var equations =
    problem.meters + problem.assays.map(it => it.equation_near(flows[it.link], it.share))
  for at, link in plant.links {
    if link.flow is none {
      equations.push(Equation { terms: [term(at, :solids)], value: flows[at], deviation: 1.0 })
    }

    if link.grade is none {
      guess = Assay { link: at, share: 0.1 + 0.2 * scatter(2 * at + 1), deviation: 0.3 }
      equations.push(guess.equation_near(flows[at], guess.share))
    }
  }

  var known = copy problem.allowed
  known.fit(equations)
  known.point
}

fn typical_flow(link: Size, flow: Reading?, scale: F64) -> F64 {
  reading = flow else return 0.2 + 0.3 * scatter(2 * link)
  equation = unknowns.flow_equation(link, reading, scale)
  max(equation.value, equation.deviation)
}

// A number from 0 to 1 that has no simple relation to its neighbors.
fn scatter(index: Int) -> F64 { (F64(index + 2).ln() * 1000.0).floor_mod(1.0) }

// By how many deviations the equation fails to hold.
fn miss(equation: Equation, point: [F64]) -> F64 {
  (estimator.sum_at(equation.terms, point) - equation.value) / equation.deviation
}

fn sum_of_squares(numbers: [F64]) -> F64 { numbers.sum(number => number * number) }
