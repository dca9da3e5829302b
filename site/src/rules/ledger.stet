// The only way for a stream's adjusted figures to reach the page. The fit and the rounding are only
// tested, so whatever they propose has to pass the plain checks here. `keeps_the_rules` states
// them: every machine adds up, and every line `is_sound`. `Ledger.check` makes them, and nothing
// else makes a Ledger. The rest of the file reads figures out of one.
import ./entry
import ./figure { Figure, Decimals }
import ./plant { Link, Place, Plant, Reading }
import ./rounding { Unrounded }
import ./sheet { Quantity }
import ./unknowns { Material }

part ledger/tallies, ledger/whole_flows, proofs/ledger

// A flow in units of the last digit. One that isn't determined has no deviation. It still has a
// value, to show that the blanks could be filled in so as to balance, but no other module can read
// it.
pub type Tons { units: Int, deviation: F64? }

pub fn Tons.new(units: Int, deviation: F64?) -> Tons { Tons { units, deviation } }

// `pulp` is the solids and the water together, as a wet weight or a volume, if that's the stream's
// basis. It can be known when neither of them is.
pub data Line {
  link: Link,
  solids: Tons,
  phosphate: Tons,
  grade: Figure?,
  water: Tons = Tons(0, none),
  solids_percent: Figure? = none,
  pulp: Figure? = none,
}

fn Line.tons(self, material: Material) -> Tons {
  match material {
    :solids => @solids
    :phosphate => @phosphate
    :water => @water
  }
}

// A proof may speak of a hidden value, though no other module's code can read it.
pub spec fn units_in(line: Line, material: Material) -> Int { line.tons(material).units }

pub type Ledger {
  pub readonly places: List<Place>,
  pub readonly lines: List<Line>,
  pub readonly decimals: Decimals,
}
  claim keeps_the_rules(@places, @lines, @decimals)

spec fn keeps_the_rules(places: [Place], lines: [Line], decimals: Decimals) -> Bool {
  machines_balance = every at, place in places {
    place.role != :machine
      or (adds_up(lines, at, :solids)
        and adds_up(lines, at, :phosphate)
        and (adds_up(lines, at, :water) or not has_water_line(lines)))
  }

  machines_balance and every line in lines { is_sound(line, decimals) }
}

fn has_water_line(lines: [Line]) -> Bool { lines.any(line => line.link.is_water_line()) }

spec fn adds_up(lines: [Line], machine: Int, material: Material) -> Bool {
  lines.filter(line => line.link.to == machine).sum(line => line.tons(material).units)
    == lines.filter(line => line.link.from == machine).sum(line => line.tons(material).units)
}

pub fn Ledger.check(places: [Place], lines: [Line], decimals: Decimals) -> Ledger? {
  claim (result is not none) == keeps_the_rules(places, lines, decimals)
  claim if result is some(ledger) {
    identical(ledger.lines, lines) and ledger.places == places and ledger.decimals == decimals
  }

  has_water = has_water_line(lines)
  for at, place in places {
    if place.role != :machine { continue }
    if has_water and net_inflow(lines, at, :water) != 0 { return none }
    if net_inflow(lines, at, :solids) != 0 or net_inflow(lines, at, :phosphate) != 0 { return none }
  }

  if not lines.all(line => is_sound(line, decimals)) { return none }

  Ledger { places, lines, decimals }
}

fn net_inflow(lines: [Line], machine: Int, material: Material) -> Int {
  claim (result == 0) == adds_up(lines, machine, material)

  var net = 0
  for line in lines {
    if line.link.to == machine { net += line.tons(material).units }
    if line.link.from == machine { net -= line.tons(material).units }
  }

  net
}

// Its held readings stay put, its figures agree with each other, and a water line has no ore.
fn is_sound(line: Line, decimals: Decimals) -> Bool {
  holds_flow(line, decimals)
    and holds_exact_grade(line)
    and shows_if_held(line.solids_percent, line.link.solids_percent)
    and line.has_grade_of_its_flows()
    and line.has_solids_percent_of_its_flows()
    and has_pulp_of_its_flows(line, decimals)
    and (not line.link.is_water_line() or (line.solids.units == 0 and line.phosphate.units == 0))
}

fn holds_flow(line: Line, decimals: Decimals) -> Bool {
  is_shut = line.link.flow is some(flow) and flow.is_held() and flow.amount == 0
  shows_if_held(metered(line, decimals), line.link.flow)
    and (not is_shut or (line.solids.units == 0 and line.water.units == 0))
}

fn metered(line: Line, decimals: Decimals) -> Figure? {
  match line.link.basis {
    :dry => shown(line.solids, decimals)
    :wet | :m3 => line.pulp
    :water => shown(line.water, decimals)
  }
}

// It isn't enough to print an exact grade. The phosphate has to be that share of the solids too, to
// within the two units that rounding both could account for.
fn holds_exact_grade(line: Line) -> Bool {
  grade = line.link.grade else return true
  if not grade.is_exact { return true }
  if not shows_if_held(line.grade, grade) { return false }
  if line.solids.deviation is none or line.phosphate.deviation is none { return true }

  whole = 100_000_000  // This is 100%, in millionths.
  gap = i128(line.phosphate.units) * whole - i128(line.solids.units) * grade.amount.units
  -2 * whole <= gap <= 2 * whole
}

// If a row shows all three figures, its grade is its phosphate over its solids.
pub fn Line.has_grade_of_its_flows(self) -> Bool {
  claim never panics

  grade = @grade else return true
  if @solids.deviation is none or @phosphate.deviation is none { return true }
  is_percentage(
    grade,
    Tally { units: @phosphate.units, slack: 1 },
    Tally { units: @solids.units, slack: 1 },
  )
}

// If a row shows all three figures, its Solids % is its solids over its solids and water.
pub fn Line.has_solids_percent_of_its_flows(self) -> Bool {
  claim never panics
  claim if result
      and @solids.deviation is not none
      and @water.deviation is not none
      and @solids_percent is some(shown) {
    is_solids_percent(shown, @solids.units, @water.units)
  }

  percent = @solids_percent else return true
  if @solids.deviation is none or @water.deviation is none { return true }
  wet_weight = @solids.units.checked_add(@water.units) else return false
  is_percentage(
    percent,
    Tally { units: @solids.units, slack: 1 },
    Tally { units: wet_weight, slack: 2 },
  )
}

// The bound allows for one in the last digit of each of the three figures.
spec fn is_solids_percent(percent: Figure, solids: Int, water: Int) -> Bool {
  opaque

  (all, wet_weight) = (100 * pow10(percent.decimals), solids + water)
  (percent.units * wet_weight - all * solids).abs()
    <= wet_weight.abs() + 2 * (percent.units.abs() + 1) + all
}

// And its pulp is what they come to, within the three units that rounding all three can't reach.
// Only an exact one may have decimals beside whole tons.
fn has_pulp_of_its_flows(line: Line, decimals: Decimals) -> Bool {
  claim never panics

  pulp = line.pulp else return true
  is_finer = pulp.decimals != decimals
  if is_finer and not (decimals == 0 and line.link.has_exact_fraction()) { return false }
  if line.solids.deviation is none or line.water.deviation is none { return true }
  density = i128(if line.link.basis == :m3 { line.link.density.units } else { entry.units_in_one })
  parts = i128(if is_finer { figure.units_in_one(pulp.decimals) } else { 1 })
  gap = (pulp.units - parts * line.water.units) * density
    - parts * line.solids.units * entry.units_in_one
  -3 * parts * density < gap < 3 * parts * density
}

fn shows_if_held(figure: Figure?, reading: Reading?) -> Bool {
  typed = reading else return true
  not typed.is_held() or (figure is some(printed) and printed.equals(typed.amount))
}

fn shown(tons: Tons, decimals: Decimals) -> Figure? {
  Figure { units: tons.units, decimals, deviation: try tons.deviation }
}

// A stream's flow as it's shown, which is blank unless the fit determined it.
pub fn Ledger.figure(self, line: Line, material: Material) -> Figure? {
  claim (result is none) == (line.tons(material).deviation is none)
  claim if result is some(it) {
    it.units == line.tons(material).units and it.decimals == @decimals
  }

  shown(line.tons(material), @decimals)
}

// What a reading of this stream comes to once it's balanced, in that reading's own unit.
pub fn Ledger.balanced(self, line: Line, quantity: Quantity) -> Figure? {
  match quantity {
    :flow => metered(line, @decimals)
    :grade => line.grade
    :solids_percent => line.solids_percent
  }
}

pub fn Ledger.must_balance(self, material: Material) -> Bool {
  material.must_balance(has_water_line(@lines))
}

// The plant that was balanced.
pub fn Ledger.plant(self) -> Plant {
  Plant { places: @places, links: @lines.map(line => line.link) }
}

pub fn Ledger.line(self, id: Int) -> Line? { @lines.first_where(line => line.link.id == id) }

pub fn Ledger.inflow(self, place: Int, material: Material) -> Figure? {
  @total(@lines.filter(line => line.link.to == place), material)
}

pub fn Ledger.outflow(self, place: Int, material: Material) -> Figure? {
  @total(@lines.filter(line => line.link.from == place), material)
}

// The sum of the figures that are shown for these lines, unless one of them is blank.
fn Ledger.total(self, lines: [Line], material: Material) -> Figure? {
  claim (result is none) == any line in lines { line.tons(material).deviation is none }
  claim if result is some(it) {
    it.units == lines.sum(line => line.tons(material).units) and it.decimals == @decimals
  }

  if lines.any(line => line.tons(material).deviation is none) { return none }
  Figure { units: lines.sum(line => line.tons(material).units), decimals: @decimals }
}
