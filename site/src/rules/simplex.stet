// Whether linear equations can be met with no unknown below zero, by the simplex method.
import ./estimator { Equation, Term }

// A factor smaller than this is the rounding of floats.
const negligible = 1e-9

// Bland's rule can't go round in circles, but rounding might.
const max_pivots = 20_000

// Each row has a factor for every column, and then its value. There are two columns beyond the
// unknowns for each row, which make up its shortage or its excess at a cost of 1.
type Tableau { rows: List<List<F64>>, basis: List<Size>, costs: List<F64> }

// Equations and limits on some unknowns. Each limit adds two spare ones.
pub type Demands { equations: List<Equation> = [], unknowns: Size }

pub fn Demands.new(unknowns: Size) -> Demands { Demands { unknowns } }

pub fn Demands.equate(edit self, terms: [Term], value: F64) {
  @equations.push(Equation { terms, value, deviation: 0.0 })
}

// Two spare unknowns are how far the sum is above its least, and below its most.
pub fn Demands.limit(edit self, terms: [Term], least: F64, most: F64) {
  above = Term { unknown: @unknowns, factor: 1.0 }
  below = Term { unknown: @unknowns + 1, factor: 1.0 }
  @unknowns += 2
  @equate(terms + [below], most)
  @equate([above, below], most - least)
}

// Whether they're sure to miss by more than `slack`, plus this share of their largest value.
pub fn Demands.must_miss(self, slack: F64, share: F64) -> Bool {
  var largest = 0.0
  for equation in @equations { largest = max(largest, equation.value.abs()) }
  must_miss(@equations, @unknowns, slack + share * largest)
}

// Whether the equations are sure to miss by more than `slack` in all. Their deviations are ignored.
fn must_miss(equations: [Equation], unknowns: Size, slack: F64) -> Bool {
  var tableau = Tableau.of(equations, unknowns)
  for _ in 0..max_pivots {
    if tableau.miss() <= slack { return false }
    (row, column) = tableau.next_pivot() else return true
    tableau.pivot(row, column)
  }

  false
}

// Starts with every unknown at 0, so each equation misses by its whole value.
fn Tableau.of(equations: [Equation], unknowns: Size) -> Tableau {
  width = unknowns + 2 * equations.size
  var costs = List.filled(unknowns, 0.0) + List.filled(2 * equations.size, 1.0) + [0.0]
  var rows = List<List<F64>>()
  for at, equation in equations {
    sign = (1.0).copysign(equation.value)
    var row = List.filled(width, 0.0) + [sign * equation.value]
    for term in equation.terms { row[term.unknown] += sign * term.factor }
    (row[unknowns + 2 * at], row[unknowns + 2 * at + 1]) = (1.0, -1.0)
    subtract(edit costs, row, 1.0)
    rows.push(row)
  }

  Tableau { rows, basis: List.filled_by(equations.size, at => Size(unknowns + 2 * at)), costs }
}

fn Tableau.miss(self) -> F64 { -@costs[@costs.size - 1] }

// The first column that would lower the miss, and the row that limits it soonest.
fn Tableau.next_pivot(self) -> (Size, Size)? {
  for column, cost in @costs[..@costs.size - 1] {
    if cost < -negligible and @limiting_row(column) is some(row) { return (row, column) }
  }

  none
}

fn Tableau.limiting_row(self, column: Size) -> Size? {
  var best: Size? = none, least = F64.infinity()
  for at, row in @rows {
    if row[column] <= negligible { continue }
    limit = max(0.0, row[row.size - 1]) / row[column]
    if limit < least or (limit == least and best is some(other) and @basis[at] < @basis[other]) {
      (best, least) = (at, limit)
    }
  }

  best
}

fn Tableau.pivot(edit self, row: Size, column: Size) {
  lead = @rows[row][column]
  scaled = @rows[row].map(factor => factor / lead)
  for edit other in @rows { subtract(edit other, scaled, copy other[column]) }
  subtract(edit @costs, scaled, copy @costs[column])
  (@rows[row], @basis[row]) = (scaled, column)
}

fn subtract(edit target: List<F64>, row: [F64], times: F64) {
  require target.size == row.size

  if times == 0.0 { return }
  for i, factor in row { target[i] -= times * factor }
}
