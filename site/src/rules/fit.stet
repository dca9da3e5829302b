// The flows and grades that keep the exact rules and lie closest to the readings, counting each
// adjustment in its reading's own standard deviations. Solids, phosphate and water are fitted
// together, so that assays can reveal a flow that has no meter. `stopping` and `solver` find them,
// and this reads off the figures that they determine.
import ./descent
import ./estimator { Estimator, Term }
import ./plant { Plant }
import ./problem { Problem }
import ./stopping
import ./unknowns { Assay, Material, Unknowns }

// A figure whose deviation is this many times its scale is unknown in all but name.
const hopeless = 10.0

pub data Estimate { value: F64, deviation: F64 }

// A fit is unsettled if no finite flows are best, as when water is to be read from a Solids % of 0.
// It gives the ids of the streams that ran away, if any did.
pub type NoFit = conflict | unsettled(List<Int>)

pub type Fit {
  // The sum of the squared adjustments, each in its own standard deviations.
  pub readonly misfit: F64,
  pub readonly layout: Unknowns,
  scale: F64,
  flows: List<F64>,
  known: Estimator,
  // Two assays that happen to be equal can make a third grade look determined, whatever the split.
  // So a figure counts only if it's determined here too, where there's no such coincidence.
  nearby: Estimator,
  spared: List<Assay>,
}

pub fn Fit.of(plant: Plant) -> Fit {
  posed = Problem.of(plant) else fail NoFit.conflict
  match stopping.best_fit(plant, posed) {
    :settled(found) => Fit {
      misfit: found.misfit,
      layout: Unknowns.of(plant),
      scale: unknowns.scale_of(plant),
      nearby: found.posed.known_near(found.known.point),
      flows: found.flows,
      known: found.known,
      spared: found.posed.spared,
    }
    :lost(runaway) => fail NoFit.unsettled(flooded_streams(plant, runaway.point))
  }
}

fn flooded_streams(plant: Plant, point: [F64]) -> List<Int> {
  layout = Unknowns.of(plant)
  var ids = List<Int>()
  for at, link in plant.links {
    flows = if layout.has_water { layout.wet_weight(at) } else { [layout.term(at, :solids)] }
    if flows.any(flow => descent.is_flood(point[flow.unknown])) { ids.push(link.id) }
  }

  ids
}

// How many readings there are beyond those that it takes to fix the figures.
pub fn Fit.cross_checks(self) -> Int { @known.cross_checks }

// A flow at which everything balances. If it isn't determined, this is just one of many.
pub fn Fit.possible_tons(self, link: Size, material: Material) -> F64 {
  if not @has(material) { return 0.0 }
  @flows[@layout.index_of(link, material)] * @scale
}

// A plant that says nothing of water has no unknowns for it.
fn Fit.has(self, material: Material) -> Bool { material != :water or @layout.has_water }

pub fn Fit.tons(self, link: Size, material: Material) -> Estimate? {
  if @has(material) { @total([@layout.term(link, material)]) } else { none }
}

// A sum of flows, which can be determined even when none of them is.
pub fn Fit.total(self, flows: [Term]) -> Estimate? {
  terms = flows.map(flow => Term { ..flow, factor: flow.factor * @scale })
  value = estimator.sum_at(terms, @flows)
  if not (@known.determines(terms) and @nearby.determines(terms)) { return none }
  deviation = @known.deviation_of(terms)
  if deviation > hopeless * max(@scale, value.abs()) { return none }
  Estimate { value, deviation }
}

pub fn Fit.grade(self, link: Size) -> Estimate? {
  @assay(link, [@layout.term(link, :phosphate)], [@layout.term(link, :solids)])
}

pub fn Fit.solids_percent(self, link: Size) -> Estimate? {
  if not @layout.has_water { return none }
  @assay(link, [@layout.term(link, :solids)], @layout.wet_weight(link))
}

// An assay that was spared still holds for every stream of that same ore, whatever their flow.
fn Fit.assay(self, link: Size, part: [Term], whole: [Term]) -> Estimate? {
  if @percentage(part, whole) is some(fitted) { return fitted }
  anywhere = @nearby.point
  share = unknowns.share_at(part, whole, anywhere)
  same = try @spared.first_where(it => it.share_at(anywhere).is_near(share, 1e-10))
  if @tons(link, :solids) is not none { return none }
  Estimate { value: 100.0 * same.share, deviation: 100.0 * same.deviation }
}

// One sum as a percentage of another.
pub fn Fit.percentage(self, part: [Term], whole: [Term]) -> Estimate? {
  Estimate { value, deviation } = try @quotient(part, whole)
  if deviation > hopeless { return none }
  Estimate { value: 100.0 * value, deviation: 100.0 * deviation }
}

// How much of one sum there is to each ton of another, which may well be more than a ton.
pub fn Fit.per_ton(self, part: [Term], whole: [Term]) -> Estimate? {
  found = try @quotient(part, whole)
  if found.deviation > hopeless * max(1.0, found.value.abs()) { none } else { found }
}

// This can be determined even when neither sum is.
fn Fit.quotient(self, part: [Term], whole: [Term]) -> Estimate? {
  deviation = try problem.deviation_of_share(@known, part, whole)
  if problem.deviation_of_share(@nearby, part, whole) is none { return none }

  // An empty line has a grade only at the point just beside it, where it was judged.
  is_empty = estimator.sum_at(whole, @flows).abs() < problem.trickle
  point = if is_empty { @known.point[..] } else { @flows[..] }
  Estimate { value: unknowns.share_at(part, whole, point), deviation }
}
