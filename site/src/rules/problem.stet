// What least squares has to do for a plant: the points that its exact rules allow, and the readings
// to come near. A point has a value for each unknown.
import ./entry
import ./estimator { Equation, Estimator }
import ./exact
import ./plant { Plant }
import ./unknowns { index_of, term }

// A stream under this share of the largest flow is too small to have a grade.
pub const trickle = 1e-7

// A grade that may be adjusted, with both numbers as shares of 1.
type Assay { link: Size, share: F64, deviation: F64 }

pub type Problem { pub readonly allowed: Estimator, meters: List<Equation>, assays: List<Assay> }

// There's none if the exact rules conflict, or need a flow in one of the `stopped` streams.
pub fn Problem.of(plant: Plant, stopped: [Size] = []) -> Problem? {
  allowed = try exact.solutions(plant, stopped: stopped)
  scale = unknowns.scale_of(plant)
  var meters = List<Equation>(), assays = List<Assay>()
  for at, link in plant.links {
    if link.flow is some(flow) and not flow.is_held() {
      meters.push(unknowns.flow_equation(at, flow, scale))
    }

    if link.grade is some(grade) and not grade.is_held() and not exact.is_shut(allowed, at) {
      share = unknowns.share_of(grade)
      assays.push(Assay { link: at, share, deviation: grade.deviation / 100.0 })
    }
  }

  Problem { allowed, meters, assays }
}

// A grade is phosphate over solids, so its reading isn't linear in the unknowns. These equations
// are linear, and agree with the readings at this point and close to it.
pub fn Problem.tangents_at(self, point: [F64]) -> List<Equation> {
  @meters + @assays.map(assay => assay.tangent_at(point))
}

// What readings of the same cells would determine at an allowed point near this one, where no two
// figures are equal by chance.
pub fn Problem.known_near(self, point: [F64]) -> Estimator {
  nearby = @allowed.starting_at(point).moved_by(at => 0.01 + 0.04 * scatter(at))
  var known = @allowed.starting_at(nearby)
  known.fit(@tangents_at(nearby))
  known.starting_at(nearby)
}

// The sum of the squared adjustments, each in its own standard deviations.
pub fn Problem.misfit_at(self, point: [F64]) -> F64 {
  @tangents_at(point).sum(tangent => {
    ((estimator.sum_at(tangent.terms, point) - tangent.value) / tangent.deviation).powi(2)
  })
}

fn Assay.tangent_at(self, point: [F64]) -> Equation {
  solids = point[index_of(@link, :solids)]
  share = if solids.abs() < trickle { @share } else { point[index_of(@link, :phosphate)] / solids }
  @equation_near(solids, share)
}

// The assay as a linear equation, if the stream's flow is near `solids` and its grade near `share`.
fn Assay.equation_near(self, solids: F64, share: F64) -> Equation {
  Equation {
    terms: unknowns.excess_over(@link, share),
    value: solids * (@share - share),
    deviation: max(solids.abs(), trickle) * @deviation,
  }
}

// Each stream's reading, or else a guess. No two guesses are alike, so that no coincidence between
// them can make an open flow look determined.
pub fn typical_flows(plant: Plant) -> List<F64> {
  scale = unknowns.scale_of(plant)
  List.filled_by(plant.links.size, at => {
    reading = plant.links[at].flow else return 0.2 + 0.3 * scatter(2 * at)
    max(entry.to_float(reading.amount), reading.deviation) / scale
  })
}

// An allowed point to start from, which is found by giving each blank a vague reading.
pub fn Problem.point_near(self, plant: Plant, flows: [F64]) -> List<F64> {
  var equations = @meters + @assays.map(it => it.equation_near(flows[it.link], it.share))
  for at, link in plant.links {
    if link.flow is none {
      equations.push(Equation { terms: [term(at, :solids)], value: flows[at], deviation: 1.0 })
    }

    if link.grade is none {
      vague = Assay { link: at, share: 0.1 + 0.2 * scatter(2 * at + 1), deviation: 0.3 }
      equations.push(vague.equation_near(flows[at], vague.share))
    }
  }

  var known = copy @allowed
  known.fit(equations)
  keep_flowing(edit known, plant)
  known.point
}

// In those equations, assays that disagree can be reconciled by shrinking an unmetered branch to
// nothing, and a search from there would report a flow of 0 that no reading supports. So such a
// branch is started with a small flow. If it really has none, the search will take it back down.
fn keep_flowing(edit known: Estimator, plant: Plant) {
  for at, link in plant.links {
    if link.flow is none and known.point[index_of(at, :solids)].abs() < 0.001 {
      value = 0.01 * (1.0 + scatter(2 * at))
      known.fit([Equation { terms: [term(at, :solids)], value, deviation: 1e-9 }])
    }
  }
}

// A number from 0 to 1 that has no simple relation to its neighbors.
fn scatter(index: Int) -> F64 { (F64(index + 2).ln() * 1000.0).floor_mod(1.0) }
