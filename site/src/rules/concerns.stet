// Least squares knows nothing of physics, so a balance can add up and still be impossible. These
// are reported and not corrected, since they're the best clue that a reading or a route is wrong.
import ./balance { Balance }
import ./figure { Figure }
import ./headlines { Headlines }
import ./ledger { Ledger, Line }
import ./shortfall { Shortfall }
import ./unknowns { Material }

// A headline, or an outlet's share of the feed's phosphate.
pub type Share = recovery | mass_yield | product_grade | feed_grade | outlet(stream: Int)

pub type Concern =
  | runs_backward(stream: Int, may_be_scatter: Bool)
  | impossible_grade(stream: Int)
  | negative_water(stream: Int, may_be_scatter: Bool)
  | impossible_solids_percent(stream: Int)
  | short(Shortfall)
  | below_none(Share)
  | above_all(Share)
  | negative_intake
  | overloaded(machines: List<Size>)
  | bad_blend(machines: List<Size>)

pub fn find(balance: Balance) -> List<Concern> {
  claim if result.is_empty() { looks_possible(balance) }
  claim every it in balance.shortfalls { result.has(:short(it)) }
  claim every concern in result {
    if concern is :short(it) { it.shows_in(balance.ledger) }
  }

  ledger = balance.ledger
  causes = ledger.lines.filter_map(line => concern_about(ledger, line))
    + ledger.lines.filter_map(line => concern_about_water(ledger, line))
    + balance.shortfalls.map(it => Concern.short(it))

  if not causes.is_empty() { return causes }

  // Any of those causes may overload its machines too.
  if not balance.overloads.is_empty() { return balance.overloads.map(it => Concern.overloaded(it)) }

  // A share that's out of range is only a symptom, so it's given when no cause was found. Each of
  // these may make a bad blend too, which is the vaguest clue and so comes last.
  shares = impossible_shares(balance.headlines)
  if shares.is_empty() { balance.bad_blends.map(it => Concern.bad_blend(it)) } else { shares }
}

// Whether a real plant could give these readings, allowing for solids or water that scatter alone
// may have put below zero. Such a stream's note hides any about its machines, so those are looked
// at too. It hides a share that's out of range as well, but that's its own symptom.
pub fn could_be_real(balance: Balance) -> Bool {
  claim if find(balance).is_empty() { result }
  claim if result {
    balance.shortfalls.is_empty() and balance.overloads.is_empty() and balance.bad_blends.is_empty()
  }

  claim every line in balance.ledger.lines {
    if result and balance.ledger.figure(line, :solids) is some(solids) and solids.units < 0 {
      may_be_scatter(solids)
    }
  }

  find(balance).all(it => it is :runs_backward(_, true) | :negative_water(_, true))
    and balance.ledger.lines.all(line => hides_nothing(balance.ledger, line))
    and balance.overloads.is_empty()
    and balance.bad_blends.is_empty()
}

// A stream that runs backward gets just that note, however far out its water or its P₂O₅ is.
fn hides_nothing(ledger: Ledger, line: Line) -> Bool {
  if backward_flow(ledger, line) is none { return true }
  if ledger.figure(line, :water) is some(water) and not may_be_scatter(water) { return false }
  if line.grade is some(grade) and grade.units >= 0 and not grade.is_above_100() { return true }
  phosphate = ledger.figure(line, :phosphate) else return true
  solids = ledger.figure(line, :solids) else return may_be_scatter(phosphate)
  may_be_scatter(phosphate)
    and phosphate.value() - phosphate.leeway() <= solids.value() + solids.leeway()
}

// No machines were found short, overloaded or with a bad blend, no flow is shown below zero, and no
// grade, Solids % or share outside 0% to 100%.
pub spec fn looks_possible(balance: Balance) -> Bool {
  balance.shortfalls.is_empty()
    and balance.overloads.is_empty()
    and balance.bad_blends.is_empty()
    and (every line in balance.ledger.lines {
      runs_forward(balance.ledger, line)
        and is_in_range(line.grade)
        and is_in_range(line.solids_percent)
    })
    and are_in_range(balance.headlines)
}

pub spec fn runs_forward(ledger: Ledger, line: Line) -> Bool {
  (ledger.balanced(line, :flow)?.units else 0) >= 0
    and every material: Material { (ledger.figure(line, material)?.units else 0) >= 0 }
}

// This takes the record apart, so that a headline that's added later can't be left out.
spec fn are_in_range(found: Headlines) -> Bool {
  Headlines { recovery, mass_yield, product_grade, feed_grade, outlets, water_taken_in } = found
  is_in_range(recovery)
    and is_in_range(mass_yield)
    and is_in_range(product_grade)
    and is_in_range(feed_grade)
    and (water_taken_in?.units else 0) >= 0
    and every outlet in outlets { is_in_range(outlet.share) }
}

spec fn is_in_range(found: Figure?) -> Bool {
  if found is some(percent) { 0 <= percent.units <= 100 * pow10(percent.decimals) }
}

// The stream's solids, or else its flow on its own basis, if that's below zero.
fn backward_flow(ledger: Ledger, line: Line) -> Figure? {
  if ledger.figure(line, :solids) is some(solids) and solids.units < 0 { return solids }
  flow = try ledger.balanced(line, :flow)
  if flow.units < 0 { flow } else { none }
}

fn may_be_scatter(negative: Figure) -> Bool { -negative.value() <= negative.leeway() }

fn concern_about(ledger: Ledger, line: Line) -> Concern? {
  claim if result is none {
    backward_flow(ledger, line) is none
      and (ledger.figure(line, :phosphate)?.units else 0) >= 0
      and is_in_range(line.grade)
  }

  solids = ledger.figure(line, :solids)
  phosphate = ledger.figure(line, :phosphate)?.units else 0
  grade = line.grade?.units else 0
  if backward_flow(ledger, line) is some(flow) {
    return :runs_backward(line.link.id, may_be_scatter(flow))
  }

  // Rounding can put the phosphate one unit above the solids.
  is_too_rich =
    line.grade?.is_above_100() == true or (solids is some(most) and phosphate > most.units + 1)
  if is_too_rich or grade < 0 or phosphate < 0 { :impossible_grade(line.link.id) } else { none }
}

// A stream that runs backward takes its water with it, so that needs no second note.
fn concern_about_water(ledger: Ledger, line: Line) -> Concern? {
  claim if result is none and backward_flow(ledger, line) is none {
    (ledger.figure(line, :water)?.units else 0) >= 0 and is_in_range(line.solids_percent)
  }

  if backward_flow(ledger, line) is not none { return none }
  if ledger.figure(line, :water) is some(water) and water.units < 0 {
    return :negative_water(line.link.id, may_be_scatter(water))
  }

  percent = try line.solids_percent
  if percent.units < 0 or percent.is_above_100() {
    :impossible_solids_percent(line.link.id)
  } else {
    none
  }
}

fn impossible_shares(found: Headlines) -> List<Concern> {
  claim result.is_empty() == are_in_range(found)

  var shares: List<(Share, Figure?)> = [
    (:recovery, found.recovery),
    (:mass_yield, found.mass_yield),
    (:product_grade, found.product_grade),
    (:feed_grade, found.feed_grade),
  ]
  for outlet in found.outlets { shares.push((:outlet(outlet.id), outlet.share)) }
  var concerns: List<Concern> = shares.filter_map(((share, percent)) => {
    shown = try percent
    if shown.units < 0 {
      :below_none(share)
    } else if shown.is_above_100() {
      :above_all(share)
    } else {
      none
    }
  })

  if (found.water_taken_in?.units else 0) < 0 { concerns.push(:negative_intake) }
  concerns
}
