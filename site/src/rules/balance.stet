// From a plant's readings to the figures on the page, or the reason why there are none.
import ./entry
import ./exact { Conflict }
import ./figure { Decimals, Figure }
import ./fit { Fit }
import ./headlines { Headlines }
import ./ledger { Ledger, Line, Tons }
import ./plant { Plant, Reading }
import ./recovery { Recovery }
import ./rounding { Unrounded }
import ./shortfall { Shortfall }
import ./unknowns { Material }

pub type Balance {
  pub readonly ledger: Ledger,
  pub readonly misfit: F64,
  pub readonly cross_checks: Int,
  pub readonly headlines: Headlines,
  pub readonly shortfalls: List<Shortfall>,
}
  claim @headlines.agree_with(@ledger)

// An unsettled plant gives the ids of the streams that ran away, if any did.
pub type Outcome = balanced(Balance) | conflict(Conflict) | unsettled(List<Int>)

pub fn Outcome.of(plant: Plant) -> Outcome {
  claim if result is :balanced(balance) { is_about(balance.ledger, plant) }

  fit = Fit.of(plant) catch no_fit {
    return match no_fit {
      :conflict =>
        :conflict(exact.find_conflict(plant) else panic("the same rules just conflicted"))
      :unsettled(streams) => :unsettled(streams)
    }
  }

  ledger = ledger_of(plant, fit) else return :unsettled([])
  headlines = Headlines.of(Recovery.of(plant, fit))
  if not headlines.agree_with(ledger) { return :unsettled([]) }
  shortfalls = shortfall.find(ledger, fit)
  :balanced(Balance {
    ledger,
    misfit: fit.misfit,
    cross_checks: fit.cross_checks(),
    headlines,
    shortfalls,
  })
}

// The ledger was checked against this plant's own machines and readings.
pub spec fn is_about(ledger: Ledger, plant: Plant) -> Bool {
  ledger.places == plant.places
    and ledger.lines.size == plant.links.size
    and every at, link in plant.links { identical(ledger.lines[at].link, link) }
}

fn ledger_of(plant: Plant, fit: Fit) -> Ledger? {
  claim if result is some(ledger) { is_about(ledger, plant) }

  decimals = flow_decimals(plant)
  solids = rounded_tons(plant, fit, :solids, decimals)
  phosphate = rounded_tons(plant, fit, :phosphate, decimals)
  lines = List.filled_by(plant.links.size, at => Line {
    link: plant.links[at],
    solids: solids[at],
    phosphate: phosphate[at],
    grade: grade_figure(fit, at, plant.links[at].grade),
  })

  Ledger.check(plant.places, lines, decimals)
}

fn rounded_tons(plant: Plant, fit: Fit, material: Material, decimals: Decimals) -> List<Tons> {
  estimates = List.filled_by(plant.links.size, at => fit.tons(at, material))
  flows = List.filled_by(plant.links.size, at => Unrounded {
    value: fit.possible_tons(at, material) * F64(figure.units_in_one(decimals)),
    is_shown: estimates[at] is not none,
  })

  rounded = rounding.round_together(plant, flows)
  List.filled_by(rounded.size, at => Tons(rounded[at], estimates[at]?.deviation))
}

fn grade_figure(fit: Fit, link: Size, reading: Reading?) -> Figure? {
  decimals = decimals_for([reading], least: 2)
  if reading?.is_exact != true and fit.grade(link) is some(estimate) {
    return Figure.nearest(estimate.value, decimals, deviation: estimate.deviation)
  }

  // What's left is exact, or blank, or the assay of a stream with no flow, which nothing can check.
  reading.map(typed => Figure.of(typed.amount, decimals, deviation: typed.deviation))
}

// A smaller plant gets more decimals.
fn flow_decimals(plant: Plant) -> Decimals {
  largest = unknowns.scale_of(plant)
  least = 1 + [200.0, 10.0, 1.0].count(limit => largest < limit)
  decimals_for(plant.links.map(link => link.flow), least: least)
}

// Enough to show all of an exact reading, and up to three decimals of any other.
fn decimals_for(readings: [Reading?], least: Int = 1) -> Decimals {
  var decimals = least
  for reading in readings {
    typed = reading else continue
    decimals =
      max(decimals, min(entry.decimals_needed(typed.amount), if typed.is_exact { 6 } else { 3 }))
  }

  decimals
}
