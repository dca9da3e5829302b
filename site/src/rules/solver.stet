// Decides which descents to make, since one from the first guess doesn't always reach the best fit.
//
// 1. Descend from a first guess. Most plants need no more.
// 2. If equal readings leave a line empty by chance, judge it with a little ore in it, or else go
//    without the assays that emptied it.
// 3. If equal assays have sent ore down one belt and back up another, go without one of them.
// 4. If flows run away for any other reason, start again from the far side, and then look for equal
//    assays once more.
//
// To go without some assays is to start again at 1. Only `settle_without` does that, and always
// with fewer assays than before, so it comes to an end.
import ./descent { Best, Descent, Runaway }
import ./empty_lines
import ./plant { Plant }
import ./problem { Problem }
import ./ties { Tie }
import ./unknowns { Assay }

// How far to the far side each new start is, in multiples of the largest flow that was read.
const retry_distances = [3.0, 10.0, 30.0, 100.0]

pub fn settle(plant: Plant, posed: Problem) -> Descent {
  match take descend_from(plant, posed, descent.first_guess(plant, posed)) {
    :settled(best) => :settled(untie(plant, posed, ties.dwarfing(best)) else best)
    :lost(runaway) => settle_runaway(plant, posed, runaway)
  }
}

fn settle_without(plant: Plant, posed: Problem, spared: [Assay]) -> Descent {
  require spared.any(assay => posed.assays.has(assay))

  settle(plant, posed.sparing(spared))
}

// One descent, and a second look at any line that it leaves empty.
fn descend_from(plant: Plant, posed: Problem, guess: [F64]) -> Descent {
  end = descent.descend(posed, posed.point_near(plant, guess))
  :settled(best) = end else return end
  match take empty_lines.judge(best) {
    :stands(judged) => :settled(judged)

    // Assays may tie as well, in the line or beside it. One coincidence then multiplies another,
    // and no little ore shows how unsure that leaves it. Sparing one of each tie loses least.
    :sure_by_chance(assays) => {
      untied = untie(plant, posed, ties.in_empty_or_unknown(best))
      :settled(untied else return settle_without(plant, posed, assays))
    }
  }
}

// Equal assays have no far side, so they come first if they're plainly the cause. Otherwise they
// come last, since one flood can hide another.
fn settle_runaway(plant: Plant, posed: Problem, runaway: Runaway) -> Descent {
  tied = ties.among(runaway.flooded(plant, posed))
  if runaway.is_endless and not tied.is_empty() {
    return :settled(untie(plant, posed, tied) else return from_far_side(plant, posed, runaway))
  }

  retried = from_far_side(plant, posed, runaway)
  :lost(last) = retried else return retried
  :settled(untie(plant, posed, ties.in_flood(last.flooded(plant, posed), last)) else return retried)
}

// A flow that's read from two close grades passes through infinity as they swap order. So if some
// flows run away, the answer may be on the far side.
fn from_far_side(plant: Plant, posed: Problem, take runaway: Runaway) -> Descent {
  flows = problem.typical_flows(plant)
  for distance in retry_distances {
    end = descend_from(plant, posed, runaway.far_side(flows, distance))
    :lost(next) = end else return end
    runaway = next
  }

  :lost(runaway)
}

// The best fit without one assay of each of these ties, if it can do without them.
fn untie(plant: Plant, posed: Problem, found: [Tie]) -> Best? {
  if found.is_empty() { return none }
  spared = found.map(tie => ties.one_to_spare(plant, tie))
  :settled(best) = settle_without(plant, posed, spared) else return none
  if found.all(tie => ties.can_spare(plant, best, tie)) { best } else { none }
}
