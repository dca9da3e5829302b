// What least squares has to do for a plant: the points that its exact rules allow, and the readings
// to come near. A point has a value for each unknown.
import ./entry
import ./estimator { Equation, Estimator, Term }
import ./exact
import ./plant { Link, Plant }
import ./unknowns { Assay, Unknowns }

// A stream under this share of the largest flow is too small to have a grade.
pub const trickle = 1e-7

pub type Problem {
  pub readonly allowed: Estimator,
  meters: List<Equation>,
  pub readonly assays: List<Assay>,
  // Those that the fit goes without, since some coincidence would give each too much say.
  pub readonly spared: List<Assay> = [],
  // The water of each stream that's shut to solids, though its Solids % reads some. That reading is
  // wrong by all that it says, unless the stream has no water either.
  pub readonly doubtful_water: List<Size>,
}

// There's none if the exact rules conflict, or need one of the `stopped` unknowns to flow.
pub fn Problem.of(plant: Plant, stopped: [Size] = []) -> Problem? {
  allowed = try exact.solutions(plant, stopped: stopped)
  (layout, scale) = (Unknowns.of(plant), unknowns.scale_of(plant))
  var meters = List<Equation>(), assays = List<Assay>(), doubtful_water = List<Size>()
  for at, link in plant.links {
    if link.flow is some(flow) and not flow.is_held() {
      meters.push(unknowns.flow_equation(layout.metered(at, link), flow, scale))
    }

    has_solids = not exact.is_shut(allowed, layout.index_of(at, :solids))
    if link.grade is some(grade) and not grade.is_held() and has_solids {
      assays.push(layout.grade_assay(at, grade))
    }

    if link.solids_percent is some(percent) and not percent.is_held() {
      water = layout.index_of(at, :water)
      if not has_solids and exact.is_shut(allowed, water) { continue }
      assays.push(layout.solids_assay(at, percent))
      if not has_solids and percent.amount > 0 { doubtful_water.push(water) }
    }
  }

  Problem { allowed, meters, assays, doubtful_water }
}

pub fn Problem.sparing(self, assays: [Assay]) -> Problem {
  Problem { ..self, assays: @assays.filter(it => not assays.has(it)), spared: @spared + assays }
}

// An assay is one sum over another, so its reading isn't linear in the unknowns. These equations
// are linear, and agree with the readings at this point and close to it.
pub fn Problem.tangents_at(self, point: [F64]) -> List<Equation> {
  @meters + @assays.map(assay => tangent_at(assay, point))
}

// What readings of the same cells would determine at an allowed point near this one, where no two
// figures are equal by chance.
pub fn Problem.known_near(self, point: [F64]) -> Estimator {
  @known_at(@allowed.starting_at(point).moved_by(at => 0.01 + 0.04 * scatter(at)))
}

pub fn Problem.known_at(self, point: [F64]) -> Estimator {
  var known = @allowed.starting_at(point)
  known.fit(@tangents_at(point))
  known.starting_at(point)
}

// The sum of the squared adjustments, each in its own standard deviations.
pub fn Problem.misfit_at(self, point: [F64]) -> F64 {
  estimator.misfit_of(@tangents_at(point), point)
}

// An allowed point beside this one, where these assays' streams carry about `flow`, of ore that's
// roughly as they read.
pub fn Problem.refilled(self, assays: [Assay], point: [F64], flow: F64) -> List<F64> {
  var known = @allowed.starting_at(point), equations = List<Equation>()
  for at, assay in assays {
    excess = unknowns.excess(assay.part, assay.whole, assay.share)
    equations.push(Equation {
      terms: assay.whole,
      value: flow * (1.0 + scatter(at)),
      deviation: flow,
    })

    equations.push(Equation { terms: excess, value: 0.0, deviation: flow / 10.0 })
  }

  known.fit(equations)
  known.point
}

// The same problem, with these assays' streams held at their flows here. One whose flow follows
// from those before it, by way of the assays, is left free to follow.
pub fn Problem.holding(self, assays: [Assay], point: [F64]) -> Problem {
  var implied = @allowed.starting_at(point), allowed = @allowed.starting_at(point)
  implied.fit(assays.map(assay => tangent_at(assay, point)))
  for assay in assays {
    if implied.determines(assay.whole) { continue }
    held = Equation { terms: assay.whole, value: assay.whole_at(point), deviation: 0.0 }
    _ = implied.impose(held)
    _ = allowed.impose(held)
  }

  Problem { ..self, allowed }
}

// The standard deviation of one sum over another, if that's determined.
pub fn deviation_of_share(known: Estimator, part: [Term], whole: [Term]) -> F64? {
  total = estimator.sum_at(whole, known.point).abs()
  if total < trickle { return none }
  excess = unknowns.excess(part, whole, unknowns.share_at(part, whole, known.point))
  if known.determines(excess) { known.deviation_of(excess) / total } else { none }
}

fn tangent_at(assay: Assay, point: [F64]) -> Equation {
  whole = estimator.sum_at(assay.whole, point)
  share = if whole.abs() < trickle { assay.share } else { assay.share_at(point) }
  equation_near(assay, point, share)
}

// The assay as a linear equation, if the flows are near these and its share is near `share`.
fn equation_near(assay: Assay, flows: [F64], share: F64) -> Equation {
  whole = estimator.sum_at(assay.whole, flows)
  Equation {
    terms: unknowns.excess(assay.part, assay.whole, share),
    value: whole * (assay.share - share),
    deviation: max(whole.abs(), trickle) * assay.deviation,
  }
}

// A point with each stream's solids and water as they were read, or else a guess. No two guesses
// are alike, so that no coincidence between them can make an open flow look determined.
pub fn typical_flows(plant: Plant) -> List<F64> {
  (layout, scale) = (Unknowns.of(plant), unknowns.scale_of(plant))
  var flows = List.filled(layout.count(), 0.0)
  for at, link in plant.links {
    size = link.flow.map(flow => max(entry.to_float(flow.amount), flow.deviation) / scale)
      else (0.2 + 0.3 * scatter(2 * at))
    if layout.has_water {
      (solids, water) = typical_split(at, link)
      flows[layout.index_of(at, :solids)] = size * solids
      flows[layout.index_of(at, :water)] = size * water
    } else {
      flows[layout.index_of(at, :solids)] = size
    }
  }

  flows
}

// About how much solids and water there are in one unit of a stream's flow. It's only where the
// descent starts, so a Solids % that's guessed here determines nothing.
fn typical_split(at: Size, link: Link) -> (F64, F64) {
  if link.is_water_line() { return (0.0, 1.0) }

  // With a round share, a retry could land just where the solids and the water cancel, and stay.
  least = 0.01 * (1.0 + scatter(1000 + at))
  share = link.solids_percent.map(percent => max(least, unknowns.share_of(percent)))
    else (0.4 + 0.3 * scatter(1000 + at))
  per_wet_ton = if link.flow is none { 1.0 } else { link.metered(share, 1.0 - share) }
  (share / per_wet_ton, (1.0 - share) / per_wet_ton)
}

// An allowed point to start from, which is found by giving each blank a vague reading.
pub fn Problem.point_near(self, plant: Plant, flows: [F64]) -> List<F64> {
  layout = Unknowns.of(plant)
  var equations = @meters + @assays.map(assay => equation_near(assay, flows, assay.share))
  for at, link in plant.links {
    if lacks_dry_meter(link) { equations.push(vaguely(layout.term(at, :solids), flows)) }
    if layout.has_water { equations.push(vaguely(layout.term(at, :water), flows)) }
    if link.grade is none and not link.is_water_line() {
      vague = Assay {
        link: at,
        part: [layout.term(at, :phosphate)],
        whole: [layout.term(at, :solids)],
        share: 0.1 + 0.2 * scatter(2 * at + 1),
        deviation: 0.3,
      }

      equations.push(equation_near(vague, flows, vague.share))
    }
  }

  var known = copy @allowed
  known.fit(equations)
  keep_flowing(edit known, plant)
  known.point
}

fn lacks_dry_meter(link: Link) -> Bool {
  not link.is_water_line() and (link.flow is none or link.basis != :dry)
}

fn vaguely(flow: Term, flows: [F64]) -> Equation {
  Equation { terms: [flow], value: flows[flow.unknown], deviation: 1.0 }
}

// In those equations, assays that disagree can be reconciled by shrinking an unmetered branch to
// nothing, and a descent from there would report a flow of 0 that no reading supports. So such a
// branch is started with a small flow. If it really has none, the descent will take it back down.
fn keep_flowing(edit known: Estimator, plant: Plant) {
  layout = Unknowns.of(plant)
  for at, link in plant.links {
    solids = layout.term(at, :solids)
    if lacks_dry_meter(link) and known.point[solids.unknown].abs() < 0.001 {
      value = 0.01 * (1.0 + scatter(2 * at))
      known.fit([Equation { terms: [solids], value, deviation: 1e-9 }])
    }
  }
}

// A number from 0 to 1 that has no simple relation to its neighbors.
fn scatter(index: Int) -> F64 { (F64(index + 2).ln() * 1000.0).floor_mod(1.0) }
