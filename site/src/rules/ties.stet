// A tie is a group of assays that read the same. No split of two such belts makes a mix that reads
// otherwise, so the fit would send endless ore down one and back up the other. There, their assays
// bear on nothing else. So sparing one, which leaves it out of the fit, gives the same figures, but
// for a split that's now simply unknown.
import ./descent { Best, Runaway }
import ./plant { Plant }
import ./problem
import ./unknowns { Assay }

// How many times smaller than a tie some other stream has to be, for the tie to be running away.
const dwarfed = 1000.0

// A stream under this share of the largest flow that was read is nearly empty.
const slight = 1e-2

pub type Tie = List<Assay>

// A product keeps its assay if it can, so that the product grade is still known.
pub fn one_to_spare(plant: Plant, tie: Tie) -> Assay {
  tie.first_where(it => not plant.links[it.link].is_product) else tie[0]
}

// Whether this fit, which went without one assay of the tie, has lost nothing by that. A mix that's
// too rich or too lean is reported as a bad blend, but nothing would report one that's too wet or
// too dry.
pub fn can_spare(plant: Plant, best: Best, tie: Tie) -> Bool {
  not is_missed(best, one_to_spare(plant, tie)) and (tie[0].is_grade() or can_mix(best, tie))
}

// The groups of two or more that read the same.
pub fn among(assays: [Assay]) -> List<Tie> {
  var groups = List<Tie>()
  for assay in assays {
    match groups.find_where(group => are_tied(group[0], assay)) {
      some(at) => groups[at].push(assay)
      none => groups.push([assay])
    }
  }

  groups.filter(group => group.size > 1)
}

fn are_tied(one: Assay, other: Assay) -> Bool {
  one.share == other.share and one.is_grade() == other.is_grade()
}

// A descent can come to rest on its way to a flood, or with no meter to set the scale, by
// shrinking the rest of the line instead. These are the ties that then run both ways, far above the
// least assayed flow, with nothing to say that they should.
pub fn dwarfing(best: Best) -> List<Tie> {
  (known, assays) = (best.known, best.posed.assays)
  var least = F64.infinity()
  for assay in assays { least = min(least, assay.whole_at(known.point).abs()) }
  loose = assays.filter(it => {
    flow = it.whole_at(known.point).abs()
    flow > dwarfed * least
      and (not known.determines(it.whole) or known.deviation_of(it.whole) > flow)
  })

  among(loose).filter(tie => {
    tie.any(it => it.whole_at(known.point) > 0.0) and tie.any(it => it.whole_at(known.point) < 0.0)
  })
}

// The ties in a line that's empty or nearly so, or in a split that's unknown.
pub fn in_empty_or_unknown(best: Best) -> List<Tie> {
  among(best.posed.assays.filter(it => {
    it.whole_at(best.flows).abs() < slight or not best.known.determines(it.whole)
  }))
}

// The ties among the assays of a flood. If there are none, a grade may still tie with an exact one,
// or with the mean of several. At such a flood it's met to the letter, since nothing else bears on
// it, and it counts as a tie of one.
pub fn in_flood(flooded: [Assay], runaway: Runaway) -> List<Tie> {
  found = among(flooded)
  if not found.is_empty() or not runaway.is_endless { return found }
  for assay in flooded.filter(it => it.is_grade()) {
    if is_met(assay, assay.share_at(runaway.point) - assay.share) { return [[assay]] }
  }

  []
}

fn is_met(assay: Assay, miss: F64) -> Bool { miss.abs() <= 0.01 * assay.deviation }

// How far the fit puts the mix of these streams from what each of them reads, and how sure it is of
// that mix. There's nothing to say if it isn't determined.
fn miss_of(best: Best, alike: [Assay]) -> (F64, F64)? {
  (part, whole) = (alike.flat_map(it => it.part), alike.flat_map(it => it.whole))
  deviation = try problem.deviation_of_share(best.known, part, whole)
  _ = try problem.deviation_of_share(best.posed.known_near(best.known.point), part, whole)
  ((unknowns.share_at(part, whole, best.known.point) - alike[0].share).abs(), deviation)
}

// Whether the assay would have moved the fit, had it been left in.
fn is_missed(best: Best, assay: Assay) -> Bool {
  miss_of(best, [assay]) is some((miss, _)) and not is_met(assay, miss)
}

fn can_mix(best: Best, tie: Tie) -> Bool {
  (miss, deviation) = miss_of(best, tie) else return true
  tie.any(assay => miss <= 3.0 * (deviation + assay.deviation))
}
