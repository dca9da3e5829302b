// What may be typed in a cell, and what it means. A cell keeps its text just as it was typed, so
// each type here is text that's known to read.

pub type Millionths = Decimal(6)
pub type Amount = Millionths where 0 <= it <= 1_000_000_000

// An Amount counts in millionths.
pub const units_in_one = 1_000_000

// One standard deviation of a reading, in the reading's own unit or as a percentage of it.
pub type Uncertainty = exact | absolute(Amount) | percent(Amount)

// What a flow and its uncertainty measure: solids, solids and water together, the volume of both,
// or a line of water alone.
pub table Basis | unit: Str {
  dry           | "t/h"
  wet           | "wet t/h"
  m3            | "m³/h"
  water         | "m³/h"
}

// An ore's density in t/m³. Water's is 1.
pub type Density = Millionths where 1 < it <= 10

pub const usual_density: Density = 2.8

pub type FlowText = Text
  where it.is_blank() or read_amount(it) is not none,
    "Type a flow from 0 to a billion, such as 412.5, with no thousands comma and up to six decimals."

pub type GradeText = Text
  where it.is_blank() or read_percent(it) is not none,
    "Type a grade from 0 to 100, such as 28.4, with a point and up to six decimals."

pub type FlowUncertaintyText = Text
  where it.is_blank() or read_uncertainty(it) is not none,
    "Type a percentage such as 2%, tons an hour such as 5, or the word exact. Use up to six decimals."

// A grade is itself a percentage, so "2%" could mean two points or a fiftieth of the reading. It's
// refused, since a wrong guess would go unnoticed.
pub type GradeUncertaintyText = Text
  where it.is_blank() or read_uncertainty(it) is some(:exact | :absolute(_)),
    "Type points of grade such as 0.3, with no % sign and up to six decimals, or the word exact."

pub type BasisText = Text where read_basis(it) is not none, "Type dry, wet, m3 or water."

pub type SolidsText = Text
  where it.is_blank() or read_percent(it) is not none,
    "Type the solids' share of the wet weight from 0 to 100, such as 28.5, with up to six decimals."

pub type SolidsUncertaintyText = Text
  where it.is_blank() or read_uncertainty(it) is some(:exact | :absolute(_)),
    "Type points of solids such as 0.5, with no % sign and up to six decimals, or the word exact."

pub type DensityText = Text
  where read_density(it) is not none,
    "Type a density above 1 and up to 10 t/m³, such as 2.8, with a point and up to six decimals."

pub fn read_basis(text: Str) -> Basis? {
  if text.is_blank() { return :dry }
  Basis.from_name(text.trim().lower_ascii().replace("³", "3"))
}

pub fn read_density(text: Str) -> Density? {
  if text.is_blank() { return usual_density }
  Density.of(try read_amount(text))
}

// Reads a number with a decimal point or a decimal comma, and perhaps spaces between its thousands.
pub fn read_amount(text: Str) -> Amount? {
  digits = try join_thousands(text.replace("\u{a0}", " ").replace("\u{202f}", " "))
  if could_be_thousands(digits) { return none }
  Amount.of(try Millionths.read(digits.replace(",", ".")))
}

// "1 200" is one number, but "4 5" is a slip.
fn join_thousands(text: Str) -> Text? {
  pointed = text.replace(",", ".")
  for i, group in pointed.words().list() {
    if i > 0 and group.cut('.').0.size != 3 { return none }
  }

  text.trim().replace(" ", "")
}

// "1,250" is 1.25 in Khouribga and 1250 in London.
fn could_be_thousands(digits: Str) -> Bool {
  (whole, some(rest)) = digits.cut(',') else return false
  rest.size == 3 and 1 <= whole.size <= 3 and whole != "0"
}

// Reads a grade or a Solids %, from 0 to 100.
pub fn read_percent(text: Str) -> Amount? {
  claim if result is some(percent) { percent <= 100 }

  percent = try read_amount(text.trim().strip_suffix("%") else text)
  if percent <= 100 { percent } else { none }
}

pub fn read_uncertainty(text: Str) -> Uncertainty? {
  entry = (text.trim().strip_prefix("±") else text).trim()
  if entry.equals_no_case_ascii("exact") { return :exact }
  percentage = entry.strip_suffix("%")
  amount = try read_amount(percentage else entry)
  if amount == 0 { return :exact }
  if percentage is none { :absolute(amount) } else { :percent(amount) }
}

pub fn to_float(amount: Amount) -> F64 { F64(amount.units) / F64(units_in_one) }

// How many decimals it takes to write this amount in full.
pub fn decimals_needed(amount: Amount) -> Int {
  claim 0 <= result <= 6

  for decimals in 0..6 {
    if amount.units % 10.pow(6 - decimals) == 0 { return decimals }
  }

  6
}
