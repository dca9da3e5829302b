// Checks what the page would say about drawn sheets, by ways that share no code with it.
import random
import ./rules/helpers { sheet_of }
import ./rules/made_up { TrueStream }
import ./rules/rows
import ./rules/unknowns { Material }
import ./rules/whole_tons

const impossible = "This balance is impossible"

// The heading is as if no reading stood out, since one about a suspect would come first.
data Report { balance: Balance, title: Text, notes: List<Text> }

fn report_on(sheet: Sheet) -> Report? {
  plant = Plant.of(sheet)
  outcome = Outcome.of(plant)
  :balanced(balance) = outcome else return none
  finding = try headline(sheet, plant, outcome, Verdict.agree)
  Report { balance, title: finding.title, notes: notes(sheet, balance).map(note => note.1) }
}

// The machines that each note calls short of this material.
fn Report.named_short(self, material: Material) -> List<List<Size>> {
  @notes
    .filter(
      note => note.starts_with("The blank streams") and note.ends_with("negative {material.word}.")
    )
    .map(note => {
      words = note.replace(",", "").words().list().map(word => "{word}")
      places = @balance.ledger.places
      List.filled_by(places.size, at => Size(at)).filter(at => words.has(places[at].name))
    })
}

// About a third of the streams are read, in round figures that have nothing to do with each other.
fn careless_sheet(seed: u64) -> Sheet {
  var rng = random.new(seed), sheet = Sheet()
  for stream in made_up.true_plant(seed, max_machines: 7) {
    var typed = stream.ends()
    if rng.below(3) == 0 {
      (typed.flow, typed.flow_uncertainty) = ("{100 * (1 + rng.below(4))}", "exact")
      typed.grade = "{10 * (1 + rng.below(3))}"
      typed.grade_uncertainty = "exact"
    }

    sheet.add(typed)
  }

  sheet
}

// How much more the figures show leaving these machines than entering, if no blank stream enters
// them to make it up. With a side of -1 it's the same for a surplus, which no blank can carry off.
fn gap_around(ledger: Ledger, group: [Size], material: Material, side: Int) -> Int {
  var gap = 0
  for line in ledger.lines {
    (is_in, is_out) = (group.has(line.link.to), group.has(line.link.from))
    if is_in == is_out { continue }
    helps = is_in == (side == 1)
    match ledger.figure(line, material) {
      some(figure) => gap += if helps { -figure.units } else { figure.units }
      none => if helps { return 0 }
    }
  }

  gap
}

fn every_group(machines: [Size]) -> List<List<Size>> {
  var groups: List<List<Size>> = [[]]
  for machine in machines { groups.append(groups.map(group => group + [machine])) }
  groups
}

// By Gale's theorem, the blanks can be filled with zero or more unless some group has a gap.
test "a plant is short just if some group of its machines is, and each one named has a part in it" {
  set_time_limit(120s)
  var behind_blanks = 0, sound = 0
  for seed in 0..1500 {
    sheet = careless_sheet(u64(seed))
    report = report_on(sheet) else continue
    (ledger, groups) = (report.balance.ledger, every_group(Plant.of(sheet).machines()))
    for material in unknowns.of_ore {
      short = groups.filter(it => [1, -1].any(side => gap_around(ledger, it, material, side) > 0))
      named = report.named_short(material)
      expect named.is_empty() == short.is_empty()
      expect short.is_empty() or report.title == impossible
      expect short.all(group => group.any(machine => named.any(it => it.has(machine))))
      expect named.all(group => [1, -1].any(side => needs_all_of(ledger, group, material, side)))
      if short.is_empty() { sound += 1 } else if short.all(it => it.size > 1) { behind_blanks += 1 }
    }
  }

  expect behind_blanks > 50 and sound > 500
}

// Whether the group has a gap, and any smaller part of it has less of one.
fn needs_all_of(ledger: Ledger, group: [Size], material: Material, side: Int) -> Bool {
  gap = gap_around(ledger, group, material, side)
  every_group(group).all(part => part == group or gap_around(ledger, part, material, side) < gap)
}

test "a shortfall in the last digit is found along a full sheet, and every machine is named" {
  set_time_limit(120s)
  var sheet = Sheet()
  sheet.add(Typed { to: "M1", flow: "500" })
  for at in 1..97 { sheet.add(Typed { from: "M{at}", to: "M{at + 1}" }) }
  for end in ["M1", "M97"] { sheet.add(Typed { from: end }) }
  sheet.add(Typed { from: "M97", flow: "500.1" })
  expect sheet.is_full()
  expect report_on(sheet)?.named_short(:solids) == [Plant.of(sheet).machines()]
}

// Each true stream is read without error, in figures that have to be rounded, and each machine also
// has two blank drains, or two blank feeds, that carry nothing.
fn sheet_with_dry_blanks(seed: u64) -> Sheet {
  var sheet = Sheet(), machines = Set<Text>()
  for stream in made_up.true_plant(seed) {
    typed = Typed { ..stream.ends(), flow: "{stream.solids}", grade: stream.grade().to_fixed(6) }
    sheet.add(typed, is_product: true)
    if stream.to is not none { machines.add(typed.to) }
  }

  for machine in machines {
    for _ in 0..2 {
      sheet.add(if seed % 2 == 0 { Typed { from: machine } } else { Typed { to: machine } })
    }
  }

  sheet
}

test "a plant that's read without error is never called impossible, however it's rounded" {
  set_time_limit(120s)
  for seed in 0..500 {
    surveyed = made_up.survey(made_up.true_plant(u64(seed)), u64(seed), percent: 1.0, error: 0.0)
    for sheet in [surveyed, sheet_with_dry_blanks(u64(seed))] {
      expect report_on(sheet)?.title == "The readings agree"
    }
  }
}

test "a fit that stops just short of the tenth digit isn't taken for a shortfall" {
  seed = u64(each(4053, 4173, 4319))
  var rng = random.new(seed), sheet = Sheet(), drained = Set<Text>()
  for stream in made_up.true_plant(seed) {
    var typed = stream.ends()
    if rng.below(4) > 0 { typed.flow = (F64(stream.solids) * 1000.001).to_fixed(3) }
    if rng.below(4) > 0 { typed.grade = "24.37" }
    if stream.to is not none and rng.below(2) == 0 { drained.add(typed.to) }
    sheet.add(typed)
  }

  for machine in drained {
    for _ in 0..2 { sheet.add(Typed { from: machine }) }
  }

  expect report_on(sheet)?.title == "The readings agree"
}

test "a share that shows below 0% or above 100% never passes, and some note says why" {
  set_time_limit(120s)
  var out_of_range = 0
  for seed in 0..2000 {
    streams = made_up.true_plant(u64(seed), max_machines: 2)
    var sheet = made_up.survey(streams, u64(seed), percent: 10.0, error: 5.0)
    for stream in copy sheet.streams { sheet.retype(stream.id, Typed { ..stream.typed, flow: "" }) }
    report = report_on(sheet) else continue
    found = report.balance.headlines
    shares = [found.recovery, found.mass_yield] + found.outlets.map(outlet => outlet.share)
    if shares.filter_map(share => share?.value()).any(percent => percent < 0.0 or percent > 100.0) {
      expect report.title == impossible
      expect report.notes.any(note => note.contains("%") or note.contains("would"))
      out_of_range += 1
    }
  }

  expect out_of_range > 30
}

// Some meters are dead, and the assays are far out. Nothing is marked exact unless `is_marking`.
fn sheet_with_dead_meters(seed: u64, is_marking: Bool) -> Sheet {
  var rng = random.new(seed +% 2)
  var sheet =
    made_up.survey(made_up.true_plant(seed, max_machines: 3), seed, percent: 2.0, error: 9.0)
  for stream in copy sheet.streams {
    var typed = copy stream.typed
    typed.flow_uncertainty = if is_marking and rng.below(2) == 0 { "exact" } else { "" }
    if rng.below(4) == 0 {
      (typed.flow, typed.flow_uncertainty) = ("0", ["", "5%", "3"][rng.below(3)])
    }

    sheet.retype(stream.id, typed)
  }

  sheet
}

fn is_marked(sheet: Sheet, stream: Int) -> Bool {
  sheet.stream(stream)?.typed.flow_uncertainty == "exact"
}

test "no label or message calls a reading exact that wasn't marked so" {
  set_time_limit(120s)
  var conflicts_with_zeros = 0, stopped_by_zeros = 0
  for seed in 0..2000 {
    is_marking = seed % 2 == 0
    sheet = sheet_with_dead_meters(u64(seed), is_marking)
    plant = Plant.of(sheet)
    outcome = Outcome.of(plant)
    if outcome is :conflict(conflict) {
      finding = headline(sheet, plant, outcome, none) else panic("a conflict needs no search")
      unmarked = conflict.readings.filter(it => not is_marked(sheet, it.stream))
      expect finding.title.contains("exact") == unmarked.is_empty()
      expect finding.detail.contains("uncertainty") == unmarked.is_empty()
      expect finding.detail.contains("unaccounted for") and not finding.detail.contains("exact")
      if not unmarked.is_empty() { conflicts_with_zeros += 1 }
    }

    report = report_on(sheet) else continue
    for row in rows.rows_of(sheet, report.balance.ledger) {
      expect (row.flow.note == "exact") == (is_marked(sheet, row.id) and row.typed.flow != "")
      if row.typed.flow == "0" and row.typed.flow_uncertainty != "3" {
        expect row.flow.text.to_float() == 0.0
      }
    }

    if is_marking { continue }
    expect not report.notes.any(note => note.contains("exact"))
    if report.notes.any(note => note.contains("nothing flows")) { stopped_by_zeros += 1 }
  }

  expect conflicts_with_zeros > 30 and stopped_by_zeros > 30
}

test "however its streams are joined, a sheet with nothing exact has no note that says exact" {
  set_time_limit(120s)
  var stopped_by_routes = 0
  for seed in 0..2000 {
    var rng = random.new(u64(seed)), sheet = Sheet()
    for _ in 0..2 + rng.below(5) {
      ends: List<Text> = ["", "M", "N", "O"]
      flow = ["", "", "100", "0"][rng.below(4)]
      sheet.add(Typed { from: ends[rng.below(4)], to: ends[rng.below(4)], flow })
    }

    report = report_on(sheet) else continue
    expect not report.notes.any(note => note.contains("exact"))
    if report.notes.any(note => note.contains("routes")) { stopped_by_routes += 1 }
  }

  expect stopped_by_routes > 30
}

// Only the feeds are metered, or nothing is, and only the feeds and the outlets are assayed.
fn sheet_read_at_its_ends(streams: [TrueStream], is_metered: Bool, feed_grade: F64?) -> Sheet {
  var sheet = Sheet()
  for stream in streams {
    var typed = stream.ends()
    if stream.to is none { typed.grade = stream.grade().to_fixed(4) }
    if stream.from is none {
      typed.grade = (feed_grade else stream.grade()).to_fixed(4)
      if is_metered { typed.flow = "{stream.solids}" }
    }

    typed.grade_uncertainty = "0.1"
    sheet.add(typed)
  }

  sheet
}

test "no routes can make outlets that are all richer than the feeds, or all leaner" {
  set_time_limit(120s)
  var checked = 0
  for seed in 0..1500 {
    streams = made_up.true_plant(u64(seed), max_machines: 8)
    outlets = streams.filter(it => it.to is none).map(it => it.phosphate / it.solids)
    is_metered = seed % 3 > 0
    expect report_on(sheet_read_at_its_ends(streams, is_metered, none))?.title != impossible

    // With few outlets, the assays are adjusted to meet instead.
    for feed in [(outlets.min() else 0) - 1, (outlets.max() else 0) + 2] {
      report = report_on(sheet_read_at_its_ends(streams, is_metered, F64(feed))) else continue
      if report.balance.misfit > 0.01 { continue }
      expect report.title == impossible
      checked += 1
    }
  }

  expect checked > 1000
}

fn notes_on(lines: [Str]) -> List<Text> {
  report_on(helpers.sheet_of(lines))?.notes else panic("these lines should balance")
}

test "each way for water to be impossible has its note" {
  feed = "Feed | | M | 1000 | 1 ||| wet | 90 | exact"
  expect notes_on([feed, "Drain | M | | 150 | 1 ||| water", "Cake | M |"])
    == ["Cake would have to carry negative water."]
  expect notes_on([feed, "Drain | M | | 150 | 1 ||| water", "| M |", "| M |"])[0]
    == "The blank streams at M would have to carry negative water."
  expect notes_on([
    "| | M ||| 20 ||| 50",
    "| M | ||| 30 ||| 35",
    "Cake | M | ||| 5",
    "| | N ||||| water",
  ])[0] == "Cake would need a Solids % below 0 or above 100."
}

test "a wet feed that weighs less than its product's solids is impossible" {
  sheet = helpers.sheet_of(["Feed | | M | 1090 | 1% ||| wet", "Cake | M | | 1200 | 1%", "| M |"])
  expect report_on(sheet)?.title == impossible
  expect report_on(sheet)?.notes[0]
    == "The blank streams at M would have to carry negative solids or water, to match the wet flows there."
}

test "a water line isn't said to be stopped or undetermined for having no solids" {
  ore: List<Str> = ["Feed | | M | 1000 | 1 ||| wet | 90", "Pulp | M |"]
  expect notes_on(ore + ["Wash | | M | 500 | 1 ||| water"]) == []
  expect notes_on(ore + ["Wash | | M ||||| water"])
    == ["The readings don't determine the flow of Wash."]
  expect notes_on(ore + ["Fresh | | Tank | 0 |||| water", "Wash | Tank | M ||||| water"])
    == ["The readings only hold if nothing flows in Wash."]
}

test "a line that's flushed is said to have no ore, and one that's typed at 0% solids has no note" {
  wash = "Wash | | M | 500 | 1 ||| water"
  expect notes_on(["Feed | | M | 0", wash, "Pulp | M |"])
    == ["The readings only hold if no ore flows in Pulp."]
  expect notes_on(["Feed | | M | 9", wash, "Mud | M |", "Clear | M | |||||| 0 | exact"]) == []
}

test "a grade or a Solids % on a water line is said to be left out" {
  expect notes_on([
    "A | | M | 5 || 5 || water",
    "B | M | ||||| water | 2",
    "C | M | | 1 || 5 || water | 2",
  ])
    == [
      "A is a water line, so its grade is left out.",
      "B is a water line, so its Solids % is left out.",
      "C is a water line, so its grade and Solids % are left out.",
    ]
}

test "a stream whose own readings can't be met is named" {
  for (uncertainty, detail) in [
    ("exact", "A flow and A solids leave 100 t/h of solids unaccounted for. Correct one"),
    ("1", "The readings come nearest with endless flows in A. Measure one"),
  ] {
    sheet = helpers.sheet_of(["A | | M | 100 | exact |||| 0 | {uncertainty}", "B | M |"])
    plant = Plant.of(sheet)
    expect headline(sheet, plant, Outcome.of(plant), none)?.detail.starts_with(detail) == true
  }
}

test "a wet plant that's read without error is never called impossible, or said to be stopped" {
  set_time_limit(120s)
  for seed in 0..700 {
    sheet = made_up.wet_survey(made_up.wet_plant(u64(seed)), u64(seed), percent: 1.0, error: 0.0)
    report = report_on(sheet) else panic("perfect readings balance")
    expect report.title == "The readings agree"
    expect report.notes.all(note => note.starts_with("The readings don't determine"))
  }
}

// Each stream that's read has a Solids % too, and there's one water line.
fn careless_wet_sheet(seed: u64) -> Sheet {
  var rng = random.new(seed +% 1), sheet = careless_sheet(seed)
  for stream in copy sheet.streams {
    sheet.retype(stream.id, Typed {
      ..stream.typed,
      solids_percent: if stream.typed.flow == "" { "" } else { ["50", "20"][rng.below(2)] },
      solids_uncertainty: "exact",
    })
  }

  sheet.add(Typed { to: "M0", flow: "100", flow_uncertainty: "exact", basis: "water" })
  sheet
}

test "a plant is short of water just if some group of its machines is" {
  set_time_limit(120s)
  var short_plants = 0, sound = 0
  for seed in 0..700 {
    sheet = careless_wet_sheet(u64(seed))
    report = report_on(sheet) else continue
    (ledger, groups) = (report.balance.ledger, every_group(Plant.of(sheet).machines()))
    is_short = groups.any(it => [1, -1].any(side => gap_around(ledger, it, :water, side) > 0))
    expect report.named_short(:water).is_empty() != is_short
    expect not is_short or report.title == impossible
    if is_short { short_plants += 1 } else { sound += 1 }
  }

  expect short_plants > 30 and sound > 100
}

fn why_decimals(lines: [Str]) -> Text? {
  about_kept_decimals(sheet_of(lines), whole_tons.shown(helpers.balance_of(lines), true))
}

test "the exact flows that keep decimals in whole tons are named, and no others" {
  (belt, pump) = ("Belt | | M | 300.4 | 0 ||| wet | 90", "Pump | | M | 80.5 | 0 ||| m3 | 30")
  (feed, wash) = ("Feed | | M | 20.5 | 0", "Wash | | M | 12.5 | 0 ||| water")
  out = "Out | M |"
  expect why_decimals(["Feed | | M | 20.0 | 0 | 24.5 | 0", out]) is none
  expect why_decimals([belt, out])
    == "Belt flow keeps its decimals as metered, since it's exact and rounding would move it."
  expect why_decimals([belt, pump, out])?.starts_with("Belt flow and Pump flow keep their") == true
  expect why_decimals([belt, wash, out])?.starts_with("Wash flow is exact and") == true
  expect why_decimals([feed, wash, out])?.starts_with("Feed flow and Wash flow are exact") == true
}

test "decimals that no exact flow accounts for still get a reason" {
  lines = ["a | | M | 300", "b | M |"]
  expect about_kept_decimals(sheet_of(lines), helpers.balance_of(lines).ledger)
    == "The flows keep their decimals, since in whole tons the figures wouldn't agree with each other."
}
