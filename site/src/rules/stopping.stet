// Decides which streams to stop, by holding them at nothing. A descent that starts with ore in an
// idle stream never gets it down to nothing, since its assay weighs the same at any flow. So the
// plant is fitted up to three times:
//
// 1. With nothing stopped.
// 2. With the streams stopped that a shut line cuts off.
// 3. With the loops on that line stopped too.
//
// Each of those is also tried with any doubtful water stopped, for the same reason.
import ./descent { Best, Descent }
import ./estimator { Term }
import ./idle { Idle }
import ./plant { Plant }
import ./problem { Problem }
import ./solver
import ./unknowns { Unknowns }

// Misfits that differ by less than this are the same.
const misfit_noise = 1e-6

// When a fit with some streams stopped takes the place of one in which they run.
type Policy = always | if_no_worse | if_better

// `posed` is the plant's problem with nothing stopped.
pub fn best_fit(plant: Plant, posed: Problem) -> Descent {
  Idle { through, loops } = Idle.of(plant, posed.allowed)
  var best = settle_doubtful_water(plant, posed, [])

  // A line that's shut carries nothing, even if that leaves no balance, unless a meter disputes it.
  if not through.is_empty() {
    is_disputed = read_as_running(plant).any(term => through.has(term.unknown))
    try_stopping(edit best, plant, through, if is_disputed { :if_no_worse } else { :always })
  }

  // A loop may be running, though nothing enters or leaves it.
  if not loops.is_empty() { try_stopping(edit best, plant, through + loops, :if_better) }
  best
}

fn try_stopping(edit best: Descent, plant: Plant, stopped: [Size], policy: Policy) {
  posed = Problem.of(plant, stopped: stopped) else return
  other = settle_doubtful_water(plant, posed, stopped)
  is_taken = match policy {
    :always => true
    :if_no_worse => other.misfit() <= best.misfit() + misfit_noise
    :if_better => other.misfit() <= best.misfit() - misfit_noise
  }

  if is_taken { best = other }
}

// The unknowns that some meter reads above 0.
fn read_as_running(plant: Plant) -> List<Term> {
  layout = Unknowns.of(plant)
  var terms = List<Term>()
  for at, link in plant.links {
    if (link.flow?.amount else 0) > 0 { terms.append(layout.metered(at, link)) }
  }

  terms
}

// Doubtful water is stopped first where the fit doesn't show it running, and then everywhere. Each
// of those is kept if it settles, and fits no worse.
fn settle_doubtful_water(plant: Plant, posed: Problem, stopped: [Size]) -> Descent {
  doubtful = posed.doubtful_water
  var best = solver.settle(plant, posed)
  unseen = doubtful.filter(water => not shows_running(best, water))
  for waters in Set.of([unseen, doubtful]) {
    if waters.is_empty() { continue }
    drier = Problem.of(plant, stopped: stopped + waters) else continue
    other = solver.settle(plant, drier)
    if other.misfit() < best.misfit() + misfit_noise { best = other }
  }

  best
}

fn shows_running(end: Descent, unknown: Size) -> Bool {
  :settled(Best { known, .. }) = end else return false
  flow = [Term { unknown, factor: 1.0 }]
  known.determines(flow) and known.point[unknown] > 2.0 * known.deviation_of(flow) + problem.trickle
}
