// Least squares knows nothing of physics, so a balance can add up and still be impossible. These
// are reported and not corrected, since they're the best clue that a reading or a route is wrong.
import ./balance { Balance }
import ./figure { Figure }
import ./headlines { Headlines }
import ./ledger { Ledger, Line }
import ./shortfall { Shortfall }
import ./unknowns { Material }

// A headline, or an outlet's share of the feed's phosphate.
pub type Share = recovery | mass_yield | product_grade | feed_grade | outlet(stream: Int)

pub type Concern =
  | runs_backward(stream: Int, may_be_scatter: Bool)
  | impossible_grade(stream: Int)
  | negative_water(stream: Int, may_be_scatter: Bool)
  | impossible_solids_percent(stream: Int)
  | short(Shortfall)
  | below_none(Share)
  | above_all(Share)
  | negative_intake
  | overloaded(machines: List<Size>)
  | bad_blend(machines: List<Size>)

// What's wrong with one stream, each part judged by itself.
data Flaws { flow: Concern? = none, grade: Concern? = none, water: Concern? = none }

// The concerns that get a note. One fault can raise many, so these are only the plainest clues.
pub fn to_report(balance: Balance) -> List<Concern> {
  claim if result.is_empty() { looks_possible(balance) }
  claim every it in balance.shortfalls { result.has(:short(it)) }
  claim every concern in result {
    if concern is :short(it) { it.shows_in(balance.ledger) }
  }

  // A stream that runs backward takes its P₂O₅ and its water with it, so it gets just that note.
  streams = flaws_in(balance.ledger)
  causes = streams.filter_map(it => it.flow else it.grade)
    + streams.filter_map(it => if it.flow is none { it.water } else { none })
    + balance.shortfalls.map(it => Concern.short(it))

  if not causes.is_empty() { return causes }

  // Any of those causes may overload its machines too.
  if not balance.overloads.is_empty() { return balance.overloads.map(it => Concern.overloaded(it)) }

  // A share that's out of range is only a symptom, so it's given when no cause was found. Each of
  // these may make a bad blend too, which is the vaguest clue and so comes last.
  shares = impossible_shares(balance.headlines)
  if shares.is_empty() { balance.bad_blends.map(it => Concern.bad_blend(it)) } else { shares }
}

// Whether a real plant could give these readings. This goes by every concern, with a note or not.
// It's more lenient than `looks_possible`, since it excuses solids or water that scatter alone may
// have put below zero, and with them a share that's out of range, which is their symptom.
pub fn could_be_real(balance: Balance) -> Bool {
  claim if to_report(balance) returns noted and noted.is_empty() { result }
  claim if result {
    balance.shortfalls.is_empty() and balance.overloads.is_empty() and balance.bad_blends.is_empty()
  }

  claim every line in balance.ledger.lines {
    if result and balance.ledger.figure(line, :solids) is some(solids) and solids.units < 0 {
      may_be_scatter(solids)
    }
  }

  streams = flaws_in(balance.ledger)
  are_shares_excused = streams.any(it => it.flow is not none or it.water is not none)
  streams.all(it => it.are_excusable())
    and (are_shares_excused or impossible_shares(balance.headlines).is_empty())
    and balance.shortfalls.is_empty()
    and balance.overloads.is_empty()
    and balance.bad_blends.is_empty()
}

fn Flaws.are_excusable(self) -> Bool {
  @flow is none | some(:runs_backward(_, true))
    and @grade is none
    and @water is none | some(:negative_water(_, true))
}

// No machines were found short, overloaded or with a bad blend, no flow is shown below zero, and no
// grade, Solids % or share outside 0% to 100%.
pub spec fn looks_possible(balance: Balance) -> Bool {
  balance.shortfalls.is_empty()
    and balance.overloads.is_empty()
    and balance.bad_blends.is_empty()
    and (every line in balance.ledger.lines {
      runs_forward(balance.ledger, line)
        and is_in_range(line.grade)
        and is_in_range(line.solids_percent)
    })
    and are_in_range(balance.headlines)
}

pub spec fn runs_forward(ledger: Ledger, line: Line) -> Bool {
  (ledger.balanced(line, :flow)?.units else 0) >= 0
    and every material: Material { (ledger.figure(line, material)?.units else 0) >= 0 }
}

// This takes the record apart, so that a headline that's added later can't be left out.
spec fn are_in_range(found: Headlines) -> Bool {
  Headlines { recovery, mass_yield, product_grade, feed_grade, outlets, water_taken_in } = found
  is_in_range(recovery)
    and is_in_range(mass_yield)
    and is_in_range(product_grade)
    and is_in_range(feed_grade)
    and (water_taken_in?.units else 0) >= 0
    and every outlet in outlets { is_in_range(outlet.share) }
}

spec fn is_in_range(found: Figure?) -> Bool {
  if found is some(percent) { 0 <= percent.units <= 100 * pow10(percent.decimals) }
}

fn flaws_in(ledger: Ledger) -> List<Flaws> { ledger.lines.map(line => Flaws.of(ledger, line)) }

fn Flaws.of(ledger: Ledger, line: Line) -> Flaws {
  claim if result.flow is none { backward_flow(ledger, line) is none }
  claim if result.flow is none and result.grade is none {
    (ledger.figure(line, :phosphate)?.units else 0) >= 0 and is_in_range(line.grade)
  }

  claim if result.flow is none and result.water is none {
    (ledger.figure(line, :water)?.units else 0) >= 0 and is_in_range(line.solids_percent)
  }

  (id, backward) = (line.link.id, backward_flow(ledger, line))
  var flaws = Flaws {}
  if backward is some(flow) { flaws.flow = :runs_backward(id, may_be_scatter(flow)) }

  has_real_grade = if backward is none {
    shows_real_grade(ledger, line)
  } else {
    may_have_real_grade(ledger, line)
  }

  if not has_real_grade { flaws.grade = :impossible_grade(id) }

  // A Solids % means nothing if the solids or the water are below zero.
  if ledger.figure(line, :water) is some(water) and water.units < 0 {
    flaws.water = :negative_water(id, may_be_scatter(water))
  } else if backward is none and is_out_of_range(line.solids_percent) {
    flaws.water = :impossible_solids_percent(id)
  }

  flaws
}

// The stream's solids, or else its flow on its own basis, if that's below zero.
fn backward_flow(ledger: Ledger, line: Line) -> Figure? {
  if ledger.figure(line, :solids) is some(solids) and solids.units < 0 { return solids }
  flow = try ledger.balanced(line, :flow)
  if flow.units < 0 { flow } else { none }
}

fn may_be_scatter(negative: Figure) -> Bool { -negative.value() <= negative.leeway() }

fn is_out_of_range(found: Figure?) -> Bool {
  found is some(percent) and (percent.units < 0 or percent.is_above_100())
}

// Rounding can put the phosphate one unit above the solids.
fn shows_real_grade(ledger: Ledger, line: Line) -> Bool {
  phosphate = ledger.figure(line, :phosphate)?.units else 0
  is_too_rich = ledger.figure(line, :solids) is some(solids) and phosphate > solids.units + 1
  not (is_too_rich or phosphate < 0 or is_out_of_range(line.grade))
}

// A stream that runs backward may show any grade. So it's enough that scatter could put its
// phosphate between nothing and all of its solids.
fn may_have_real_grade(ledger: Ledger, line: Line) -> Bool {
  if line.grade is not none and not is_out_of_range(line.grade) { return true }
  phosphate = ledger.figure(line, :phosphate) else return true
  solids = ledger.figure(line, :solids) else return may_be_scatter(phosphate)
  may_be_scatter(phosphate) and phosphate.likely_range().0 <= solids.likely_range().1
}

fn impossible_shares(found: Headlines) -> List<Concern> {
  claim result.is_empty() == are_in_range(found)

  var shares: List<(Share, Figure?)> = [
    (:recovery, found.recovery),
    (:mass_yield, found.mass_yield),
    (:product_grade, found.product_grade),
    (:feed_grade, found.feed_grade),
  ]
  for outlet in found.outlets { shares.push((:outlet(outlet.id), outlet.share)) }
  var concerns: List<Concern> = shares.filter_map(((share, percent)) => {
    shown = try percent
    if shown.units < 0 {
      :below_none(share)
    } else if shown.is_above_100() {
      :above_all(share)
    } else {
      none
    }
  })

  if (found.water_taken_in?.units else 0) < 0 { concerns.push(:negative_intake) }
  concerns
}
