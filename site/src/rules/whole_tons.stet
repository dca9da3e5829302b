// The flows that the page shows, with Whole tons on or off. Nothing is judged by these.
import ./balance { Balance }
import ./ledger { Ledger }

// Whole tons give way if they'd break a rule, as they would by moving an exact flow.
pub fn shown(found: Balance, is_on: Bool) -> Ledger {
  if is_on and found.ledger.in_whole_tons() is some(whole) and found.headlines.agree_with(whole) {
    whole
  } else {
    found.ledger
  }
}
