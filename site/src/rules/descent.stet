// Gauss-Newton: fits the readings' tangents, steps toward that fit, and repeats until nothing
// moves.
import ./emptied
import ./estimator { Estimator }
import ./plant { Plant }
import ./problem { Problem }
import ./ties
import ./unknowns { Assay, Unknowns }

const max_steps = 200
const max_halvings = 20

// Both of these are in multiples of the largest flow that was read. A flow above `flood` is running
// away to infinity, and the first guess is then moved by each of the distances in turn.
const flood = 1e4
const retry_distances = [3.0, 10.0, 30.0, 100.0]

// A flow this large takes part in a flood, if there is one.
const swollen = 30.0

// A flood that promises to lower the misfit by less than this is at its best only when it's
// endless.
const spent = 1e-3

// `posed` is the problem that was solved, which may have spared some assays. `known` is taken at
// `flows`, or just beside them if they leave some assayed line empty.
pub data Best { posed: Problem, flows: List<F64>, known: Estimator, misfit: F64 }

// `gain` is how much the last step promised to lower the misfit.
pub type Descent = settled(Best) | lost(point: List<F64>, gain: F64)

pub fn Descent.misfit(self) -> F64 {
  if self is :settled(best) { best.misfit } else { F64.infinity() }
}

// A flow that's read from two close grades passes through infinity as they swap order. So if some
// flows run away, the answer may be on the far side, and this starts again from there. Equal grades
// have no far side, and one flood can hide another, so ties are looked for either first or last.
pub fn search(plant: Plant, posed: Problem) -> Descent {
  flows = problem.typical_flows(plant)
  var end = descend_from(plant, posed, refine(plant, posed, flows))
  evident = match end {
    :settled(best) => ties.dwarfing(best)
    :lost(point, gain) => if gain < spent { ties.among(flooded(plant, posed, point)) } else { [] }
  }

  if ties.search(plant, posed, evident) is some(best) { return :settled(best) }
  for distance in retry_distances {
    :lost(point, _) = end else break
    end = descend_from(plant, posed, away_from(point, flows, distance))
  }

  :lost(point, gain) = end else return end
  if not evident.is_empty() { return end }
  stuck = flooded(plant, posed, point)
  var found = ties.among(stuck)
  if found.is_empty() and gain < spent { found = ties.unmatched(stuck, point) }
  :settled(ties.search(plant, posed, found) else return end)
}

fn descend_from(plant: Plant, posed: Problem, guess: [F64]) -> Descent {
  end = descend(posed, posed.point_near(plant, guess))
  :settled(best) = end else return end
  emptied.rejudge(plant, best)
}

fn flooded(plant: Plant, posed: Problem, point: [F64]) -> List<Assay> {
  layout = Unknowns.of(plant)
  posed.assays.filter(it => point[layout.index_of(it.link, :solids)].abs() > swollen)
}

pub fn is_flood(flow: F64) -> Bool { flow.is_nan() or flow.abs() > flood }

// An assay's weight depends on its stream's flow, so a rough answer makes a better first guess.
fn refine(plant: Plant, posed: Problem, flows: [F64]) -> List<F64> {
  rough = posed.point_near(plant, flows)
  List.filled_by(flows.size, at => max(rough[at].abs(), flows[at] / 30.0).copysign(rough[at]))
}

pub fn descend(posed: Problem, take point: List<F64>) -> Descent {
  var gain = 0.0
  for _ in 0..max_steps {
    (tangents, misfit) = (posed.tangents_at(point), posed.misfit_at(point))
    var known = posed.allowed.starting_at(point)
    known.fit(copy tangents)
    step = List.filled_by(point.size, i => known.point[i] - point[i])
    gain = tangents.sum(it => (estimator.sum_at(it.terms, step) / it.deviation).powi(2))

    // The next step would be lost in rounding, by its effect on the misfit or by its length.
    if gain < 1e-14 + 1e-11 * misfit or step.all(part => part.abs() < 1e-13) {
      return :settled(Best { posed, flows: point, known: known.starting_at(point), misfit })
    }

    point = step_toward(posed, point, known.point)
    if point.any(is_flood) { break }
  }

  :lost(point, gain)
}

// A tangent can overshoot, so this halves the step until it at most doubles the largest flow, and
// is no worse than staying or than halving it again.
fn step_toward(posed: Problem, from: [F64], take target: List<F64>) -> List<F64> {
  staying = posed.misfit_at(from)
  for _ in 0..max_halvings {
    halfway = List.filled_by(from.size, i => (from[i] + target[i]) / 2.0)
    to_beat = min(staying, posed.misfit_at(halfway))
    is_better = posed.misfit_at(target) <= to_beat + 1e-13 * (1.0 + to_beat)
    if is_better and reach(target) <= 2.0 * reach(from) { break }
    target = halfway
  }

  target
}

// Moves each flow against the way that it ran, the one that ran furthest by `distance`.
fn away_from(runaway: [F64], flows: [F64], distance: F64) -> List<F64> {
  furthest = reach(runaway)
  List.filled_by(flows.size, at => flows[at] - distance * runaway[at] / furthest)
}

// The size of the largest flow, or 1 if that's more.
fn reach(point: [F64]) -> F64 {
  var furthest = 1.0
  for flow in point { furthest = max(furthest, flow.abs()) }
  furthest
}
