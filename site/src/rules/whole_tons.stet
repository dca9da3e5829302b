// The flows that the page shows, with Whole tons on or off. Nothing is judged by these.
import ./balance { Balance }
import ./concerns
import ./figure { Figure }
import ./ledger { Ledger, Line }
import ./unknowns { Material }

// Whole tons give way if they'd break a rule, as they would by moving an exact flow.
pub fn shown(found: Balance, is_on: Bool) -> Ledger {
  claim identical(result, found.ledger)
    or (is_on and result.decimals == 0 and is_rounded_from(result, found.ledger))
  claim ledger.differs_only_in_flows(result, found.ledger)
  claim found.headlines.agree_with(result)

  // The verdict never sees whole tons, so they mustn't put a flow below zero.
  claim if concerns.looks_possible(found) {
    every line in result.lines { concerns.runs_forward(result, line) }
  }

  if is_on
      and found.ledger.in_whole_tons() is some(whole)
      and is_rounded_from(whole, found.ledger)
      and found.headlines.agree_with(whole) {
    whole
  } else {
    found.ledger
  }
}

// Whether each flow that's shown is less than a ton, or a cubic meter, from its usual figure.
fn is_rounded_from(whole: Ledger, usual: Ledger) -> Bool {
  for at, line in whole.lines {
    before = usual.lines[at]
    if not is_near(whole.balanced(line, :flow), usual.balanced(before, :flow)) { return false }
    for material in Material.all {
      if not is_near(whole.figure(line, material), usual.figure(before, material)) { return false }
    }
  }

  true
}

fn is_near(whole: Figure?, usual: Figure?) -> Bool {
  (some(after), some(before)) = (whole, usual) else return whole is none and usual is none
  if after.decimals > 0 {
    return after.decimals == before.decimals and after.units == before.units
  }

  one = figure.units_in_one(before.decimals)
  (i128(after.units) * one - before.units).abs() < one
}
