// Weighted least squares for linear equations, which are taken in one at a time.
//
// What's known so far is a point, with two sets of directions around it. Along an open direction
// nothing is known at all. Along a spread, the point is known to within that vector's length. An
// equation either closes an open direction, or is a cross-check that narrows the spreads. So one
// pass gives the best fit, its uncertainty, and which sums the equations can't determine. This is
// a Kalman filter in Potter's square-root form, with an exact diffuse start.

// An equation that leans on the open directions less than this is taken not to lean on them.
const least_novelty = 1e-9

// One that leans on them this much loses no digits, so there's no need to look for a better one.
const ample_novelty = 0.2

pub data Term { unknown: Size, factor: F64 }

// The sum of the terms is `value`, give or take `deviation`, which is 0 if it's exact.
pub data Equation { terms: List<Term>, value: F64, deviation: F64 }

pub type Estimator {
  pub readonly point: List<F64>,
  // How many inexact equations said something that earlier ones had already determined.
  pub readonly cross_checks: Int = 0,
  // These are at right angles to each other, and have length 1.
  open: List<List<F64>>,
  spreads: List<List<F64>> = [],
}

// Knows nothing yet about any of the unknowns, which all start at 0.
pub fn Estimator.new(unknowns: Size) -> Estimator {
  open =
    List.filled_by(unknowns, i => List.filled_by(unknowns, j => if i == j { 1.0 } else { 0.0 }))
  Estimator { point: List.filled(unknowns, 0.0), open }
}

// The same knowledge from another start, which has to satisfy the exact equations so far. Later
// equations move the point as little as they can, so what they leave open stays as it is here.
pub fn Estimator.starting_at(self, point: [F64]) -> Estimator { Estimator { ..self, point } }

// The point, moved along each open direction by the distance that's given for it.
pub fn Estimator.moved_by(self, distance: fn(Size) -> F64) -> List<F64> {
  var moved = copy @point
  for at, direction in @open { add_scaled(edit moved, direction, distance(at)) }
  moved
}

pub fn sum_at(terms: [Term], point: [F64]) -> F64 {
  var sum = 0.0
  for term in terms { sum += term.factor * point[term.unknown] }
  sum
}

// The sum of the squared gaps in these equations, each in its own standard deviations.
pub fn misfit_of(equations: [Equation], point: [F64]) -> F64 {
  equations.sum(it => ((sum_at(it.terms, point) - it.value) / it.deviation).powi(2))
}

pub fn Estimator.determines(self, terms: [Term]) -> Bool { @novelty(terms) <= least_novelty }

// The standard deviation of a sum that's determined.
pub fn Estimator.deviation_of(self, terms: [Term]) -> F64 { length(along(@spreads, terms)) }

// Takes in an exact equation, before any inexact one. Returns by how much its sum still exceeds its
// value, which is more than rounding only if it contradicts the earlier ones.
pub fn Estimator.impose(edit self, equation: Equation) -> F64 {
  if not @determines(equation.terms) { @close_direction(equation) }
  sum_at(equation.terms, @point) - equation.value
}

// Takes in inexact equations. The most novel goes first, as a pivot does, since closing a direction
// with an equation that barely leans on it would lose digits.
pub fn Estimator.fit(edit self, take equations: List<Equation>) {
  while @most_novel(equations) is some(at) { @close_direction(equations.remove(at)) }
  for equation in equations { @cross_check(equation) }
}

fn Estimator.most_novel(self, equations: [Equation]) -> Size? {
  var best: Size? = none, most = least_novelty
  for at, equation in equations {
    novelty = @novelty(equation.terms)
    if novelty > ample_novelty { return at }
    if novelty > most { (best, most) = (at, novelty) }
  }

  best
}

// How much of a sum lies along the open directions, from 0 to 1.
fn Estimator.novelty(self, terms: [Term]) -> F64 {
  var open_squares = 0.0, all_squares = 0.0
  for direction in @open {
    change = sum_at(terms, direction)
    open_squares += change * change
  }

  for term in terms { all_squares += term.factor * term.factor }
  if all_squares == 0.0 { 0.0 } else { (open_squares / all_squares).sqrt() }
}

fn Estimator.close_direction(edit self, equation: Equation) {
  direction = @take_direction(equation.terms)
  gain = scaled(direction, 1.0 / sum_at(equation.terms, direction))
  add_scaled(edit @point, gain, equation.value - sum_at(equation.terms, @point))
  for edit spread in @spreads {
    add_scaled(edit spread, gain, -sum_at(equation.terms, spread))
  }

  if equation.deviation > 0.0 { @spreads.push(scaled(gain, equation.deviation)) }
}

// Reflects the open directions so that only the last one changes this sum, and takes that out.
fn Estimator.take_direction(edit self, terms: [Term]) -> List<F64> {
  var normal = along(@open, terms)
  last = normal.size - 1
  normal[last] += length(normal).copysign(normal[last])
  mirror = combine(@open, normal, @point.size)
  factor = -2.0 / length(normal).powi(2)
  for i, weight in normal { add_scaled(edit @open[i], mirror, factor * weight) }
  @open.remove(last)
}

fn Estimator.cross_check(edit self, equation: Equation) {
  shares = along(@spreads, equation.terms)
  total = length(shares).hypot(equation.deviation)
  pull = combine(@spreads, shares, @point.size)
  surprise = equation.value - sum_at(equation.terms, @point)
  add_scaled(edit @point, pull, surprise / (total * total))

  narrowing = -1.0 / (total * (total + equation.deviation))
  for i, share in shares { add_scaled(edit @spreads[i], pull, narrowing * share) }
  @cross_checks += 1
}

// How much the sum changes along each of the directions.
fn along(directions: [List<F64>], terms: [Term]) -> List<F64> {
  List.filled_by(directions.size, i => sum_at(terms, directions[i]))
}

fn combine(vectors: [List<F64>], weights: [F64], size: Size) -> List<F64> {
  var sum = List.filled(size, 0.0)
  for i, weight in weights { add_scaled(edit sum, vectors[i], weight) }
  sum
}

fn add_scaled(edit target: List<F64>, vector: [F64], factor: F64) {
  require target.size == vector.size

  if factor == 0.0 { return }
  for i, part in vector { target[i] += factor * part }
}

fn scaled(vector: [F64], factor: F64) -> List<F64> {
  List.filled_by(vector.size, i => vector[i] * factor)
}

fn length(vector: [F64]) -> F64 {
  var squares = 0.0
  for part in vector { squares += part * part }
  squares.sqrt()
}
