// No split of two belts that read alike makes a mix that reads otherwise, so the fit would send
// endless ore down one and back up the other. There, their assays bear on nothing else. So leaving
// one out gives the same figures, but for a split that's now simply unknown.
import ./descent { Best }
import ./plant { Plant }
import ./problem { Problem }
import ./unknowns { Assay }

// How many times smaller than a tie some other stream has to be, for the tie to be running away.
const dwarfed = 1000.0

// The best fit without one assay of each of these ties, if it can do without them.
pub fn search(plant: Plant, posed: Problem, found: [List<Assay>]) -> Best? {
  if found.is_empty() { return none }

  // A product keeps its assay if it can, so that the product grade is still known.
  spared = found.map(tie => tie.first_where(it => not plant.links[it.link].is_product) else tie[0])
  :settled(best) = descent.search(plant, posed.sparing(spared)) else return none

  // A mix that's too rich or too lean is reported as a bad blend, but nothing would report one
  // that's too wet or too dry.
  is_sound = not spared.any(assay => is_missed(best, assay))
    and found.all(tie => tie[0].is_grade() or can_mix(best, tie))
  if is_sound { best } else { none }
}

// The groups of two or more that read the same.
pub fn among(assays: [Assay]) -> List<List<Assay>> {
  var groups = List<List<Assay>>()
  for assay in assays {
    match groups.find_where(group => are_tied(group[0], assay)) {
      some(at) => groups[at].push(assay)
      none => groups.push([assay])
    }
  }

  groups.filter(group => group.size > 1)
}

fn are_tied(one: Assay, other: Assay) -> Bool {
  one.share == other.share and one.is_grade() == other.is_grade()
}

// A search can also come to rest on its way to a flood, or with no meter to set the scale, by
// shrinking the rest of the line instead. These are the ties that then run both ways, far above the
// least assayed flow, with nothing to say that they should.
pub fn dwarfing(best: Best) -> List<List<Assay>> {
  (known, assays) = (best.known, best.posed.assays)
  var least = F64.infinity()
  for assay in assays { least = min(least, assay.whole_at(known.point).abs()) }
  loose = assays.filter(it => {
    flow = it.whole_at(known.point).abs()
    flow > dwarfed * least
      and (not known.determines(it.whole) or known.deviation_of(it.whole) > flow)
  })

  among(loose).filter(tie => {
    tie.any(it => it.whole_at(known.point) > 0.0) and tie.any(it => it.whole_at(known.point) < 0.0)
  })
}

// A grade can also tie with an exact one, or with the mean of several. At such a flood it's met to
// the letter, since nothing else bears on it.
pub fn unmatched(flooded: [Assay], point: [F64]) -> List<List<Assay>> {
  for assay in flooded.filter(it => it.is_grade()) {
    if is_met(assay, assay.share_at(point) - assay.share) { return [[assay]] }
  }

  []
}

fn is_met(assay: Assay, miss: F64) -> Bool { miss.abs() <= 0.01 * assay.deviation }

// How far the fit puts the mix of these streams from what each of them reads, and how sure it is of
// that mix. There's nothing to say if it isn't determined.
fn miss_of(best: Best, alike: [Assay]) -> (F64, F64)? {
  (part, whole) = (alike.flat_map(it => it.part), alike.flat_map(it => it.whole))
  deviation = try problem.deviation_of_share(best.known, part, whole)
  _ = try problem.deviation_of_share(best.posed.known_near(best.known.point), part, whole)
  ((unknowns.share_at(part, whole, best.known.point) - alike[0].share).abs(), deviation)
}

// Whether the assay would have moved the fit, had it been left in.
fn is_missed(best: Best, assay: Assay) -> Bool {
  miss_of(best, [assay]) is some((miss, _)) and not is_met(assay, miss)
}

fn can_mix(best: Best, tie: [Assay]) -> Bool {
  (miss, deviation) = miss_of(best, tie) else return true
  tie.any(assay => miss <= 3.0 * (deviation + assay.deviation))
}
