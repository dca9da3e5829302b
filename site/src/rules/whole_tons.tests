import ./balance { Outcome }
import ./entry
import ./figure { Figure }
import ./helpers { balance_of, sheet_of }
import ./made_up
import ./plant { Plant }
import ./rows { Row }
import ./sheet { Sheet }
import ./unknowns { Material }

fn table_of(lines: [Str]) -> List<Row> {
  rows.rows_of(sheet_of(lines), shown(balance_of(lines), true))
}

fn flows_of(lines: [Str]) -> List<Text> { table_of(lines).map(row => row.flow.text) }

test "thirds of solids, of phosphate and of water add up in whole tons" {
  ore = table_of(["a | | M | 100 | exact | 10 | exact"] + List.filled(3, "| M | | 30 | 9 | 10"))
  expect ore.map(row => row.flow.text).sorted() == ["100", "33", "33", "34"]
  expect ore.map(row => row.phosphate.text).sorted() == ["10", "3", "3", "4"]
  water = table_of(["a | | M | 100 | 0 ||| water"] + List.filled(3, "| M | | 30 | 9 ||| water"))
  expect water.map(row => row.water.text).sorted() == ["100", "33", "33", "34"]
  expect water.all(row => row.metered.text == row.water.text)
}

test "an exact flow with a fraction keeps every decimal, if machines add it up" {
  expect flows_of(["a | | M | 300.4 | exact", "b | M | | 180", "c | M |"])
    == ["300.4", "180.0", "120.4"]
  expect table_of(["a | | M | 300.4 | 0 ||| water", "b | M | ||||| water"])
      .map(row => row.water.text)
    == ["300.4", "300.4"]
}

test "no other reading's decimals are kept in the flows" {
  lines = ["a | | M | 300.0 | exact | 24.125 | exact", "b | M | | 180.375", "c | M |"]
  expect flows_of(lines) == ["300", "180", "120"]
  expect table_of(lines)[0].grade.text == "24.125"
}

test "an exact wet flow or volume keeps only its own decimals" {
  for (basis, solids, water) in [("wet", "600", "400"), ("m3", "938", "625")] {
    [a, b] = table_of([
      "a | | M | 1000.6 | 0 ||| {basis} | 60 || 2.5",
      "b | M | ||||| {basis} | 60 || 2.5",
    ])[..] else panic("there are two rows")
    expect [a.metered.text, a.flow.text, a.water.text] == ["1000.6", solids, water]
    expect b.metered.text == "1001"
  }
}

test "an adjustment is from the reading to the whole figure, and a zero has no sign" {
  table = table_of(["a | | M | 412.5", "b | M | | 200.3", "c | M | | 0", "d | M |"])
  expect table.map(row => "{row.flow.note} {row.flow.text}")
    == ["0 412", "0 200", "held 0", "deduced 212"]
}

test "a deviation is 0 only if there's none" {
  lines = [
    "a | | M | 300 | 0",
    "b | M | N",
    "c | N | | 180 | 0.02",
    "d | N | O",
    "e | O | | 50 | 5",
    "f | O |",
  ]
  expect table_of(lines).map(row => row.flow.deviation) == ["", "0", "1", "1", "5", "6"]
}

fn expect_rounded(whole: Figure?, usual: Figure?) {
  expect (whole is none) == (usual is none)
  (after, before) = (whole else return, usual else return)
  expect after.text().to_int() is some(tons) and (F64(tons) - before.value()).abs() < 1.0
  expect after.deviation == before.deviation
}

// Returns whether the sheet was shown in whole tons.
fn try_sheet(sheet: Sheet) -> Bool {
  :balanced(found) = Outcome.of(Plant.of(sheet)) else return false
  (usual, whole) = (found.ledger, shown(found, true))
  fractions = usual.lines.map(line => line.link).filter(link => {
    link.flow is some(flow) and flow.is_exact and entry.decimals_needed(flow.amount) > 0
  })

  if fractions.any(link => link.basis is :dry | :water) {
    expect whole == usual
    return false
  }

  for at, line in usual.lines {
    rounded = whole.lines[at]
    expect rounded.grade == line.grade and rounded.solids_percent == line.solids_percent
    for material in Material.all {
      expect_rounded(whole.figure(rounded, material), usual.figure(line, material))
    }

    if fractions.has(line.link) {
      expect rounded.pulp == line.pulp
    } else {
      expect_rounded(rounded.pulp, line.pulp)
    }
  }

  true
}

type Kind = dry | wet | wild | wild_wet

test "nothing but an exact fraction keeps a made-up plant from whole tons" {
  set_time_limit(120s)
  kind = each(Kind.dry, Kind.wet, Kind.wild, Kind.wild_wet)
  seeds = List.filled_by(600, seed => u64(seed))
  expect 300 < seeds.count(seed => try_sheet(match kind {
    :dry => made_up.survey(made_up.true_plant(seed, max_machines: 8), seed, 2.0, 2.0)
    :wet => made_up.wet_survey(made_up.wet_plant(seed), seed, 2.0, 2.0)
    :wild => made_up.wild_sheet(seed)
    :wild_wet => made_up.wild_wet_sheet(seed)
  }))
}

test "a whole figure that's a ton or more from the usual one is refused" {
  whole = shown(balance_of(["a | | M | 300", "b | M |"]), true)
  for (flow, is_rounded) in [("299", false), ("299.1", true), ("300.9", true), ("301", false)] {
    usual = balance_of(["a | | M | {flow}"[..], "b | M |"]).ledger
    expect is_rounded_from(whole, usual) == is_rounded
  }
}
