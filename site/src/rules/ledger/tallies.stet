// Compares a percentage, or any other quotient, with the flows that it's meant to come from.
part of ledger

// The sum of some flows, hidden or not, and the most that rounding can have moved it.
pub type Tally { units: Int, slack: Int }

// A flow that's shown was rounded up or down. A hidden one may take a spare unit from every stream.
pub fn Ledger.tally(self, lines: [Line], material: Material) -> Tally {
  hidden = lines.count(line => line.tons(material).deviation is none)
  Tally {
    units: lines.sum(line => line.tons(material).units),
    slack: lines.size + hidden * @lines.size,
  }
}

pub fn is_percentage(percent: Figure, part: Tally, whole: Tally) -> Bool {
  is_quotient(percent, part, whole, 100)
}

// Whether a figure is so many times one tally over another, to within its last digit and their
// slack.
pub fn is_quotient(found: Figure, part: Tally, whole: Tally, times: u8) -> Bool {
  claim never panics

  (shown, all) = (i128(found.units), i128(Int(times) * figure.units_in_one(found.decimals)))
  prove 0 <= all <= 255_000_000
  gap = shown * whole.units - all * part.units
  gap.abs() <= i128(whole.units).abs() + (shown.abs() + 1) * whole.slack + all * part.slack
}
