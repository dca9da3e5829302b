import ./helpers { balance_of, plant_of }
import ./made_up

fn table_of(lines: [Str]) -> List<Text> {
  ledger = balance_of(lines).ledger
  ledger.lines.map(line => {
    figures = [ledger.figure(line, :solids), line.grade, ledger.figure(line, :phosphate)]
    figures.map(figure => figure?.text() else "?").join(" ")
  })
}

test "thirds are rounded so that they add up" {
  lines = ["a | | M | 1000 | exact", "b | M | | 300 | 9", "c | M | | 300 | 9", "d | M | | 300 | 9"]
  expect table_of(lines).sorted() == ["1000.0 ? ?", "333.3 ? ?", "333.3 ? ?", "333.4 ? ?"]
}

test "an exact reading is shown in full, and the others take the whole gap" {
  lines = ["a | | M | 500.0625 | exact | 20.124 | exact", "b | M | | 480 | 5 | 21 | 0.5"]
  expect table_of(lines) == ["500.0625 20.124 100.6326", "500.0625 20.12 100.6326"]
}

test "a shut stream keeps its assay, and carries no phosphate" {
  lines = ["a | | M | 300 | 2 | 20", "b | M |", "c | M | | 0 | exact | 7", "d | M | | 0 | exact"]
  expect table_of(lines) == ["300.0 20.00 60.0", "300.0 20.00 60.0", "0.0 7.00 0.0", "0.0 ? 0.0"]
}

test "an assay that's too vague to judge isn't passed off as the balanced grade" {
  // The others leave it 2 t/h of phosphate in 10 of solids, give or take far more than that.
  lines = [
    "a | | M | 1000 | 0 | 20 | 20",
    "b | M | | 990 | 0 | 20 | 20",
    "c | M | | | | 35 | 1000000",
  ]
  expect table_of(lines)[2] == "10.0 ? 2.0"
}

test "the largest and the smallest flows balance together" {
  lines = ["a | | M | 1000000000 | exact | 30", "b | M | | 0.001 | exact | 5", "c | M |"]
  expect table_of(lines)[2] == "999999999.999 30.00 300000000.000"
}

test "exact readings that disagree are a conflict" {
  expect Outcome.of(plant_of(["a | | M | 100 | 0", "b | M | | 95 | 0"])) is :conflict(_)
}

test "exact readings that differ in their twelfth digit are a conflict too" {
  lines = ["a | | M | 100000000.001 | 0", "b | M | | 100000000 | 0"]
  expect Outcome.of(plant_of(lines)) is :conflict(_)
}

test "a gap too small for floats to see is never shown as a balance" {
  lines = ["a | | M | 999999999.999999 | 0", "b | M | | 1000000000 | 0"]
  expect Outcome.of(plant_of(lines)) is not :balanced(_)
}

test "made-up plants pass the ledger's checks" {
  set_time_limit(120s)
  for seed in 0..1000 {
    streams = made_up.true_plant(u64(seed), max_machines: 8)
    sheet = made_up.survey(streams, u64(seed), percent: 2.0, error: 2.0)
    expect Outcome.of(Plant.of(sheet)) is :balanced(_)
  }
}

test "the check of the headlines costs no plant its balance, however wild its readings" {
  set_time_limit(120s)
  var checked = 0
  for seed in 0..3000 {
    wild = Plant.of(made_up.wild_sheet(u64(seed)))
    fit = Fit.of(wild) catch _ { continue }
    if ledger_of(wild, fit) is none { continue }
    expect Outcome.of(wild) is :balanced(_)
    checked += 1
  }

  expect checked > 2800
}

type End = outside | first | second | third
data Row { from: End, to: End, flow: Reading?, grade: Reading? }

fn cells(reading: Reading?, most: Int) -> Text {
  typed = reading else return "|"
  spread = (typed.deviation.abs() % 50.0).to_fixed(3)
  amount = entry.Millionths.units(typed.amount.units % (most * entry.units_in_one))
  "{amount} | {if typed.is_exact or not typed.deviation.is_finite() { "exact" } else { spread }}"
}

fn end_name(end: End) -> Str {
  if end == :outside { "" } else { end.name }
}

test "any readings at all have some outcome" (rows: List<Row>) {
  lines = rows.map(row => {
    "| {end_name(row.from)} | {end_name(row.to)} | {cells(row.flow, 1_000_000_000)} | {cells(row.grade, 100)}"
  })

  _ = Outcome.of(plant_of(lines))
}

test "a full sheet balances" {
  set_time_limit(120s)
  plants = List.filled_by(200, seed => made_up.true_plant(u64(seed), max_machines: 49))
  streams = plants.filter(it => it.size <= 100).max_by(it => it.size) else panic("one fits")
  expect streams.size > 95
  expect Outcome.of(Plant.of(made_up.survey(streams, 1, percent: 2.0, error: 2.0))) is :balanced(_)
}

test "a line whose feed is shut carries nothing, and its assays are left as they were read" {
  running = ["a | | A | 500 | 1 | 24", "b* | A | | | | 30", "c | A | | | | 10"]
  shut: List<Str> = ["d | | B | 0 | exact | 24", "e* | B | | | | 30", "f | B | | | | 10"]
  lines = running[..] + shut
  expect table_of(lines)[3..] == ["0.0 24.00 0.0", "0.0 30.00 0.0", "0.0 10.00 0.0"]
  expect balance_of(lines).headlines.recovery?.text() == "87.5"
}

// Each stream's solids, water, Solids % and flow on its own basis.
fn wet_table_of(lines: [Str]) -> List<Text> {
  ledger = balance_of(lines).ledger
  ledger.lines.map(line => {
    figures = [
      ledger.figure(line, :solids),
      ledger.figure(line, :water),
      line.solids_percent,
      ledger.balanced(line, :flow),
    ]
    figures.map(figure => figure?.text() else "?").join(" ")
  })
}

test "water is rounded so that it adds up" {
  lines = ["a | | M | 1000 | exact ||| water"] + List.filled(3, "| M | | 300 | 9 ||| water")
  expect wet_table_of(lines).sorted()
    == ["0.0 1000.0 ? 1000.0", "0.0 333.3 ? 333.3", "0.0 333.3 ? 333.3", "0.0 333.4 ? 333.4"]
}

test "an exact volume and an exact Solids % are shown in full" {
  lines = ["a | | M | 1000.0625 | exact ||| m3 | 50.125 | exact | 2.5", "b | M |"]

  // A wet ton takes up 0.50125 / 2.5 + 0.49875 m³, so there are 1430.1931 of them.
  expect wet_table_of(lines)[0] == "716.8843 713.3088 50.125 1000.0625"
}

test "a shut stream keeps its Solids %, unless water runs through it" {
  lines: List<Str> = ["a | | M | 0 |||| wet | 90", "b | M | |||||| 30", "| | N | 300"]
  expect wet_table_of(lines)[..2] == ["0.0 0.0 90.00 0.0", "0.0 0.0 30.00 0.0"]
  expect wet_table_of(lines + ["c | | M | 500 | 1 ||| water"])[1] == "0.0 500.0 0.00 0.0"
}

test "a plant that says nothing of water has no water figures, even where nothing flows" {
  expect wet_table_of(["a | | M | 300", "b | M | | 0 |||| dry ||| 2.6", "c | M |"])
    == ["300.0 ? ? 300.0", "0.0 ? ? 0.0", "300.0 ? ? 300.0"]
}

test "made-up wet plants pass the ledger's checks" {
  set_time_limit(120s)
  for seed in 0..1000 {
    streams = made_up.wet_plant(u64(seed), max_machines: 6)
    sheet = made_up.wet_survey(streams, u64(seed), percent: 2.0, error: 2.0)
    expect Outcome.of(Plant.of(sheet)) is :balanced(_)
  }
}

// Floats run out of digits in a larger plant, with six decimals and a hundred tons of water a ton.
test "wild wet readings have some outcome, and the checks cost no plant of ordinary size its balance" {
  set_time_limit(120s)
  var checked = 0
  for seed in 0..1500 {
    wild = Plant.of(made_up.wild_wet_sheet(u64(seed)))
    outcome = Outcome.of(wild)
    _ = Fit.of(wild) catch _ { continue }
    if unknowns.scale_of(wild) > 100_000.0 { continue }
    expect outcome is :balanced(_)
    checked += 1
  }

  expect checked > 1000
}
