// Gauss-Newton: fits the readings' tangents, steps toward that fit, and repeats until nothing
// moves. This is one attempt from one start, and `solver` decides which attempts to make.
import ./estimator { Estimator }
import ./plant { Plant }
import ./problem { Problem }
import ./unknowns { Assay, Unknowns }

const max_steps = 200
const max_halvings = 20

// Both of these are in multiples of the largest flow that was read. A flow above `flood` is running
// away to infinity.
const flood = 1e4

// A flow this large takes part in a flood, if there is one.
const swollen = 30.0

// A flood that promises to lower the misfit by less than this is at its best only when it's
// endless.
const spent = 1e-3

// `posed` is the problem that was solved, which may have spared some assays. `known` is taken at
// `flows`, or just beside them if they leave some assayed line empty.
pub data Best { posed: Problem, flows: List<F64>, known: Estimator, misfit: F64 }

// Where a descent gave up. If it's endless, no finite flows in that direction would fit better.
pub data Runaway { point: List<F64>, is_endless: Bool }

pub type Descent = settled(Best) | lost(Runaway)

pub fn Descent.misfit(self) -> F64 {
  if self is :settled(best) { best.misfit } else { F64.infinity() }
}

// The assays of the streams that take part in the flood.
pub fn Runaway.flooded(self, plant: Plant, posed: Problem) -> List<Assay> {
  layout = Unknowns.of(plant)
  posed.assays.filter(it => @point[layout.index_of(it.link, :solids)].abs() > swollen)
}

// Moves each of these flows against the way that it ran, the one that ran furthest by `distance`.
pub fn Runaway.far_side(self, flows: [F64], distance: F64) -> List<F64> {
  furthest = reach(@point)
  List.filled_by(flows.size, at => flows[at] - distance * @point[at] / furthest)
}

pub fn is_flood(flow: F64) -> Bool { flow.is_nan() or flow.abs() > flood }

// An assay's weight depends on its stream's flow, so a rough answer makes a better first guess.
pub fn first_guess(plant: Plant, posed: Problem) -> List<F64> {
  flows = problem.typical_flows(plant)
  rough = posed.point_near(plant, flows)
  List.filled_by(flows.size, at => max(rough[at].abs(), flows[at] / 30.0).copysign(rough[at]))
}

pub fn descend(posed: Problem, take point: List<F64>) -> Descent {
  var gain = 0.0  // By how much the last step promised to lower the misfit.
  for _ in 0..max_steps {
    (tangents, misfit) = (posed.tangents_at(point), posed.misfit_at(point))
    var known = posed.allowed.starting_at(point)
    known.fit(copy tangents)
    step = List.filled_by(point.size, i => known.point[i] - point[i])
    gain = tangents.sum(it => (estimator.sum_at(it.terms, step) / it.deviation).powi(2))

    // The next step would be lost in rounding, by its effect on the misfit or by its length.
    if gain < 1e-14 + 1e-11 * misfit or step.all(part => part.abs() < 1e-13) {
      return :settled(Best { posed, flows: point, known: known.starting_at(point), misfit })
    }

    point = step_toward(posed, point, known.point)
    if point.any(is_flood) { break }
  }

  :lost(Runaway { point, is_endless: gain < spent })
}

// A tangent can overshoot, so this halves the step until it at most doubles the largest flow, and
// is no worse than staying or than halving it again.
fn step_toward(posed: Problem, from: [F64], take target: List<F64>) -> List<F64> {
  staying = posed.misfit_at(from)
  for _ in 0..max_halvings {
    halfway = List.filled_by(from.size, i => (from[i] + target[i]) / 2.0)
    to_beat = min(staying, posed.misfit_at(halfway))
    is_better = posed.misfit_at(target) <= to_beat + 1e-13 * (1.0 + to_beat)
    if is_better and reach(target) <= 2.0 * reach(from) { break }
    target = halfway
  }

  target
}

// The size of the largest flow, or 1 if that's more.
fn reach(point: [F64]) -> F64 {
  var furthest = 1.0
  for flow in point { furthest = max(furthest, flow.abs()) }
  furthest
}
