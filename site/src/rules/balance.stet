// From a plant's readings to the figures on the page, or the reason why there are none.
import ./blending
import ./entry
import ./exact { Conflict }
import ./figure { Decimals, Figure }
import ./fit { Fit }
import ./headlines { Headlines }
import ./ledger { Ledger, Line, Tons }
import ./plant { Link, Plant, Reading }
import ./recovery { Recovery }
import ./rounding { Unrounded }
import ./shortfall { Shortfall }
import ./unknowns { Material }

pub type Balance {
  pub readonly ledger: Ledger,
  pub readonly misfit: F64,
  pub readonly cross_checks: Int,
  pub readonly headlines: Headlines,
  pub readonly shortfalls: List<Shortfall>,
  // Groups of machines whose blank streams can't carry the solids and the phosphate together.
  pub readonly bad_blends: List<List<Size>>,
}
  claim @headlines.agree_with(@ledger)
  claim every it in @shortfalls { it.shows_in(@ledger) }

// An unsettled plant gives the ids of the streams that ran away, if any did.
pub type Outcome = balanced(Balance) | conflict(Conflict) | unsettled(List<Int>)

pub fn Outcome.of(plant: Plant) -> Outcome {
  claim if result is :balanced(balance) { is_about(balance.ledger, plant) }

  fit = Fit.of(plant) catch no_fit {
    return match no_fit {
      :conflict =>
        :conflict(exact.find_conflict(plant) else panic("the same rules just conflicted"))
      :unsettled(streams) => :unsettled(streams)
    }
  }

  ledger = ledger_of(plant, fit) else return :unsettled([])
  headlines = Headlines.of(Recovery.of(plant, fit))
  if not headlines.agree_with(ledger) { return :unsettled([]) }
  shortfalls = shortfall.find(ledger, fit)
  :balanced(Balance {
    ledger,
    misfit: fit.misfit,
    cross_checks: fit.cross_checks(),
    headlines,
    shortfalls,
    bad_blends: blending.impossible_groups(ledger),
  })
}

// The ledger was checked against this plant's own machines and readings.
pub spec fn is_about(ledger: Ledger, plant: Plant) -> Bool {
  ledger.places == plant.places
    and ledger.lines.size == plant.links.size
    and every at, link in plant.links { identical(ledger.lines[at].link, link) }
}

fn ledger_of(plant: Plant, fit: Fit) -> Ledger? {
  claim if result is some(ledger) { is_about(ledger, plant) }

  // A flow is blank just if the fit leaves it open, and no grade is made up.
  claim if result is some(ledger) {
    every at, line in ledger.lines {
      (ledger.figure(line, :solids) is none) == (fit.tons(at, :solids) is none)
        and (ledger.figure(line, :phosphate) is none) == (fit.tons(at, :phosphate) is none)
        and (line.grade is none or line.link.grade is not none or fit.grade(at) is not none)
    }
  }

  decimals = flow_decimals(plant)
  solids = rounded_tons(plant, fit, :solids, decimals)
  phosphate = rounded_tons(plant, fit, :phosphate, decimals)
  lines = List.filled_by(
    plant.links.size,
    at => line_of(fit, at, plant.links[at], solids[at], phosphate[at]),
  )

  Ledger.check(plant.places, lines, decimals)
}

fn rounded_tons(plant: Plant, fit: Fit, material: Material, decimals: Decimals) -> List<Tons> {
  estimates = List.filled_by(plant.links.size, at => fit.tons(at, material))
  flows = List.filled_by(plant.links.size, at => Unrounded {
    value: fit.possible_tons(at, material) * F64(figure.units_in_one(decimals)),
    is_shown: estimates[at] is not none,
  })

  rounded = rounding.round_together(plant, flows)
  List.filled_by(rounded.size, at => Tons(rounded[at], estimates[at]?.deviation))
}

fn line_of(fit: Fit, at: Size, link: Link, solids: Tons, phosphate: Tons) -> Line {
  claim identical(result.link, link)

  decimals = decimals_for([link.grade], least: 2)
  if link.grade?.is_exact != true and fit.grade(at) is some(estimate) {
    grade = Figure.nearest(estimate.value, decimals, deviation: estimate.deviation)
    return Line { link, solids, phosphate, grade }
  }

  // What's left is exact, or blank, or an assay that the fit can't judge, as of a stream with no
  // flow. That's shown as it was read, unless the stream's own flows say otherwise.
  grade = link.grade.map(typed => Figure.of(typed.amount, decimals, deviation: typed.deviation))
  line = Line { link, solids, phosphate, grade }
  if link.grade?.is_exact == true or line.has_grade_of_its_flows() {
    line
  } else {
    Line { ..line, grade: none }
  }
}

// A smaller plant gets more decimals.
fn flow_decimals(plant: Plant) -> Decimals {
  largest = unknowns.scale_of(plant)
  least = 1 + [200.0, 10.0, 1.0].count(limit => largest < limit)
  decimals_for(plant.links.map(link => link.flow), least: least)
}

// Enough to show all of an exact reading, and up to three decimals of any other.
fn decimals_for(readings: [Reading?], least: Int = 1) -> Decimals {
  var decimals = least
  for reading in readings {
    typed = reading else continue
    decimals =
      max(decimals, min(entry.decimals_needed(typed.amount), if typed.is_exact { 6 } else { 3 }))
  }

  decimals
}
