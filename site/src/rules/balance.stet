// From a plant's readings to the figures on the page, or the reason why there are none.
import ./blending
import ./capacity
import ./entry
import ./exact { Conflict }
import ./figure { Decimals, Figure }
import ./fit { Estimate, Fit }
import ./headlines { Headlines }
import ./ledger { Ledger, Line, Tons }
import ./plant { Link, Plant, Reading }
import ./recovery { Recovery }
import ./rounding { Unrounded }
import ./shortfall { Shortfall }
import ./unknowns { Material }

pub type Balance {
  pub readonly ledger: Ledger,
  pub readonly misfit: F64,
  pub readonly cross_checks: Int,
  pub readonly headlines: Headlines,
  pub readonly shortfalls: List<Shortfall>,
  // Groups of machines whose blank streams can't carry the solids and the phosphate together.
  pub readonly bad_blends: List<List<Size>>,
  // Groups of machines whose wet flows or volumes leave some blank solids or water below zero.
  pub readonly overloads: List<List<Size>>,
}
  claim @headlines.agree_with(@ledger)
  claim every it in @shortfalls { it.shows_in(@ledger) }

// An unsettled plant gives the ids of the streams that ran away, if any did.
pub type Outcome = balanced(Balance) | conflict(Conflict) | unsettled(List<Int>)

pub fn Outcome.of(plant: Plant) -> Outcome {
  claim if result is :balanced(balance) { is_about(balance.ledger, plant) }

  fit = Fit.of(plant) catch no_fit {
    return match no_fit {
      :conflict =>
        :conflict(exact.find_conflict(plant) else panic("the same rules just conflicted"))
      :unsettled(streams) => :unsettled(streams)
    }
  }

  ledger = ledger_of(plant, fit) else return :unsettled([])
  headlines = Headlines.of(Recovery.of(plant, fit))
  if not headlines.agree_with(ledger) { return :unsettled([]) }
  shortfalls = shortfall.find(ledger, fit)
  :balanced(Balance {
    ledger,
    misfit: fit.misfit,
    cross_checks: fit.cross_checks(),
    headlines,
    shortfalls,
    bad_blends: blending.impossible_groups(ledger),
    overloads: capacity.overloaded_groups(ledger),
  })
}

// The ledger was checked against this plant's own machines and readings.
pub spec fn is_about(ledger: Ledger, plant: Plant) -> Bool {
  ledger.places == plant.places
    and ledger.lines.size == plant.links.size
    and every at, link in plant.links { identical(ledger.lines[at].link, link) }
}

fn ledger_of(plant: Plant, fit: Fit) -> Ledger? {
  claim if result is some(ledger) { is_about(ledger, plant) }

  // A flow is blank just if the fit leaves it open, and no grade or Solids % is made up.
  claim if result is some(ledger) {
    every at, line in ledger.lines {
      (ledger.figure(line, :solids) is none) == (fit.tons(at, :solids) is none)
        and (ledger.figure(line, :phosphate) is none) == (fit.tons(at, :phosphate) is none)
        and (ledger.figure(line, :water) is none) == (fit.tons(at, :water) is none)
        and (line.solids_percent is none
          or line.link.solids_percent is not none
          or fit.solids_percent(at) is not none)
        and (line.grade is none or line.link.grade is not none or fit.grade(at) is not none)
    }
  }

  decimals = flow_decimals(plant)
  solids = rounded_tons(plant, fit, :solids, decimals)
  phosphate = rounded_tons(plant, fit, :phosphate, decimals)
  water = rounded_tons(plant, fit, :water, decimals)
  lines = List.filled_by(plant.links.size, at => {
    link = plant.links[at]
    pulp = pulp_of(fit, at, link, decimals)
    with_assays(fit, at, Line {
      link,
      solids: solids[at],
      phosphate: phosphate[at],
      grade: none,
      water: water[at],
      pulp,
    })
  })

  Ledger.check(plant.places, lines, decimals)
}

fn rounded_tons(plant: Plant, fit: Fit, material: Material, decimals: Decimals) -> List<Tons> {
  estimates = List.filled_by(plant.links.size, at => fit.tons(at, material))
  flows = List.filled_by(plant.links.size, at => Unrounded {
    value: fit.possible_tons(at, material) * F64(figure.units_in_one(decimals)),
    is_shown: estimates[at] is not none,
  })

  rounded = rounding.round_flows(plant, material, flows)
  List.filled_by(rounded.size, at => Tons(rounded[at], estimates[at]?.deviation))
}

fn pulp_of(fit: Fit, at: Size, link: Link, decimals: Decimals) -> Figure? {
  if link.basis is :dry | :water { return none }
  if link.flow is some(flow) and flow.is_held() { return Figure.of(flow.amount, decimals) }
  estimate = try fit.total(fit.layout.metered(at, link))
  Figure.nearest(estimate.value, decimals, deviation: estimate.deviation)
}

// An assay that's shown as it was read, and isn't exact, gives way if the stream's own flows say
// otherwise.
fn with_assays(fit: Fit, at: Size, take line: Line) -> Line {
  claim identical(result.link, old line.link)

  if line.link.is_water_line() { return line }
  (grade, solids_percent) = (fit.grade(at), fit.solids_percent(at))
  line.grade = assay_of(grade, line.link.grade)
  if grade is none and line.link.grade?.is_exact != true and not line.has_grade_of_its_flows() {
    line.grade = none
  }

  line.solids_percent = assay_of(solids_percent, line.link.solids_percent)
  if solids_percent is none
      and line.link.solids_percent?.is_exact != true
      and not line.has_solids_percent_of_its_flows() {
    line.solids_percent = none
  }

  line
}

fn assay_of(fitted: Estimate?, reading: Reading?) -> Figure? {
  decimals = decimals_for([reading], least: 2)
  if reading?.is_exact != true and fitted is some(estimate) {
    return Figure.nearest(estimate.value, decimals, deviation: estimate.deviation)
  }

  // What's left is exact, or blank, or an assay that the fit can't judge, as of a stream with no
  // flow. That's shown as it was read.
  reading.map(typed => Figure.of(typed.amount, decimals, deviation: typed.deviation))
}

// A smaller plant gets more decimals.
fn flow_decimals(plant: Plant) -> Decimals {
  largest = unknowns.scale_of(plant)
  least = 1 + [200.0, 10.0, 1.0].count(limit => largest < limit)
  decimals_for(plant.links.map(link => link.flow), least: least)
}

// Enough to show all of an exact reading, and up to three decimals of any other.
fn decimals_for(readings: [Reading?], least: Int = 1) -> Decimals {
  var decimals = least
  for reading in readings {
    typed = reading else continue
    decimals =
      max(decimals, min(entry.decimals_needed(typed.amount), if typed.is_exact { 6 } else { 3 }))
  }

  decimals
}
