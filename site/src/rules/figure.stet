// A number exactly as the page shows it.
import ./entry { Amount }

pub type Decimals = Int where 0 <= it <= 6

// The fit's floats may leave a deviation of just 5, or of none, too high by this much.
const float_noise = 1e-9

// `units` counts in the last digit. `deviation` is one standard deviation of the whole number.
pub data Figure { units: Int, decimals: Decimals, deviation: F64 = 0.0 }

// How many millionths the last digit is worth.
table step(decimals: Decimals) -> Int {
  0    => 1_000_000
  1    => 100_000
  2    => 10_000
  3    => 1000
  4    => 100
  5    => 10
  else => 1
}

pub fn units_in_one(decimals: Decimals) -> Int {
  claim result == pow10(decimals)

  entry.units_in_one / step(decimals)
}

pub fn last_digit(decimals: Decimals) -> F64 { 1.0 / F64(units_in_one(decimals)) }

// Any digits beyond `decimals` are dropped.
pub fn Figure.of(amount: Amount, decimals: Decimals, deviation: F64 = 0.0) -> Figure {
  Figure { units: amount.units / step(decimals), decimals, deviation }
}

// There's none if the number is too large.
pub fn Figure.nearest(value: F64, decimals: Decimals, deviation: F64 = 0.0) -> Figure? {
  Figure { units: try (value * F64(units_in_one(decimals))).round().to_int(), decimals, deviation }
}

// The nearest whole number. A half goes away from zero.
pub fn Figure.whole(self) -> Figure {
  one = units_in_one(@decimals)
  size = (@units.abs() + one / 2) / one
  Figure { ..self, units: if @units < 0 { -size } else { size }, decimals: 0 }
}

pub fn Figure.equals(self, amount: Amount) -> Bool {
  claim result == (@units * pow10(6 - @decimals) == amount.units)

  i128(@units) * step(@decimals) == amount.units
}

// Whether it's this amount, rounded up or down.
pub fn Figure.is_near(self, amount: Amount) -> Bool {
  (i128(@units) * step(@decimals) - amount.units).abs() < step(@decimals)
}

pub fn Figure.is_above_100(self) -> Bool { @units > 100 * units_in_one(@decimals) }

pub fn Figure.value(self) -> F64 { F64(@units) / F64(units_in_one(@decimals)) }

pub fn Figure.text(self) -> Text {
  claim spells(result, self)

  (size, one) = (@units.abs(), units_in_one(@decimals))
  sign = if @units < 0 { "-" } else { "" }
  if @decimals == 0 { return "{sign}{size}" }
  "{sign}{size / one}.{(size % one).zero_pad(@decimals)}"
}

// A whole number's is rounded up, so that a small uncertainty doesn't read as none.
pub fn Figure.deviation_text(self) -> Text {
  if @decimals > 0 { return @deviation.to_fixed(@decimals) }
  is_whole = @deviation - @deviation.floor() < float_noise * max(1.0, @deviation)
  (if is_whole { @deviation.floor() } else { @deviation.ceil() }).to_fixed(0)
}

// How far scatter alone may have put it from the truth, which is two deviations as they're shown.
pub fn Figure.leeway(self) -> F64 {
  2.0 * (@deviation_text().to_float() else panic("a deviation is written as a number"))
}

pub fn Figure.likely_range(self) -> (F64, F64) {
  (value, leeway) = (@value(), @leeway())
  (value - leeway, value + leeway)
}

// Whether a cell has all of this figure's digits and nothing else, or is empty if there's none.
pub spec fn spells(cell: [u8], found: Figure?) -> Bool {
  cell == if found is some(figure) { fixed_point_text(figure.units, figure.decimals) } else { [] }
}
