// Readings that are equal by chance can leave a line with no flow at all. A descent can't tell the
// grade of nothing, so there it takes each assay at its word. Two that differ then seem to prove
// that nothing flows, and are never compared. So such a line is judged with a little ore in it.
import ./descent { Best }
import ./estimator { Estimator }
import ./problem
import ./unknowns { Assay }

// What the line is given, as a share of the largest flow that was read. It's too little to change a
// deviation, and enough for floats to tell its grade.
const dribble = 1e-4

// If a dribble adds more than this to the misfit, the line really is down to a trickle.
const most_cost = 1e6

// A fit can't stand if some assays make it sure that a line is empty, even with ore in that line.
pub type Judgment = stands(Best) | sure_by_chance(List<Assay>)

pub fn judge(best: Best) -> Judgment {
  posed = best.posed
  empty = posed.assays.filter(it => it.whole_at(best.flows).abs() < problem.trickle)
  if not empty.any(it => is_sure(best.known, it)) { return :stands(best) }
  judged = with_dribble(best, empty) else best
  unassayed = posed.sparing(empty).known_at(best.flows)
  by_chance = empty.filter(it => is_sure(judged.known, it) and not is_sure(unassayed, it))
  if by_chance.is_empty() { :stands(judged) } else { :sure_by_chance(by_chance) }
}

// Whether the flow of this assay's stream is known to within a dribble.
fn is_sure(known: Estimator, assay: Assay) -> Bool {
  known.determines(assay.whole) and known.deviation_of(assay.whole) < dribble
}

// The same flows, with the misfit and the deviations that they have just beside them.
fn with_dribble(best: Best, empty: [Assay]) -> Best? {
  start = best.posed.refilled(empty, best.flows, dribble)
  :settled(held) = descent.descend(best.posed.holding(empty, start), start) else return none
  tangents = best.posed.tangents_at(held.flows)
  var free = best.posed.allowed.starting_at(held.flows)
  free.fit(copy tangents)
  misfit = estimator.misfit_of(tangents, free.point)
  if held.misfit - misfit > most_cost { return none }
  Best { ..best, known: free.starting_at(held.flows), misfit }
}
