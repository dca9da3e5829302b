import random
import ./balance { Outcome }
import ./helpers { balance_of }
import ./made_up { TrueStream }
import ./plant { Plant }
import ./rows { Balanced, Row }
import ./sheet { Sheet, Typed }

fn groups_of<S: Shown>(lines: [S]) -> List<Text> {
  balance = balance_of(lines)
  balance.bad_blends.map(group => group.map(at => balance.ledger.places[at].name).join(" "))
}

const outlets: List<Text> = ["| M | | | | 30 | 0.5", "| M | | | | 10 | 0.5", "| M | | | | 5 | 0.5"]

test "a feed and its richest outlet, or its leanest, may each be two deviations off" {
  for (grade, is_bad) in [("32", false), ("32.1", true), ("3", false), ("2.9", true)] {
    feed = "| | M | 1000 | 1 | {grade}"
    expect groups_of([feed] + outlets).is_empty() != is_bad
  }
}

test "blank streams can't carry more phosphate than solids" {
  // Between them they'd bring 10 t/h of solids, with 29.1 of phosphate.
  expect groups_of(["| | M", "| | M", "| | M | 90 | 1 | 1", "| M | | 100 | 1 | 30"]) == ["M"]
}

test "a machine that no blank stream joins to the others isn't named" {
  others: List<Str> = ["| | L | 1200 | 1 | 30", "| L |", "| L |", "| L | K | 1000 | 1 | 33"]
  expect groups_of(others + ["| K | M", "| K | M"] + outlets) == ["K M"]
}

test "blanks that come to exactly zero are possible, whatever their grades" {
  expect groups_of(["| | M | 100 | 0 | 32 | 0", "| M | | 100 | 0 | 32 | 0"] + outlets) == []
}

test "a meter may be two deviations off, and no more" {
  // The blanks carry 5% at the least, so 20% of 1,000 t/h can give only 500 t/h at 35%.
  for (flow, is_bad) in [("520 | 10", false), ("522 | 10", true), ("502 | exact", true)] {
    metered: List<Str> = ["| | M | 1000 | 0 | 20 | 0", "| M | | {flow} | 35 | 0"]
    blanks: List<Str> = ["| M | | | | 5 | 0", "| M | | | | 8 | 0", "| M | | | | 9 | 0"]
    expect groups_of(metered + blanks).is_empty() != is_bad
  }
}

test "a meter at 0 may hide a trickle unless it's held, but never runs backward" {
  // Ore at 40% would have to leave, to make up for outlets that are all leaner than the feed.
  for (stream, is_bad) in [
    ("| M | | 0 | 3", false), ("| M | | 0 | 5%", true), ("| | M | 0 | 30", true),
  ] {
    for flow in ["", "10"] {
      lines: List<Text> = ["| | M | {flow} | 0 | 34", "{stream} | 40 | 0"]
      expect groups_of(lines + outlets).is_empty() != is_bad
    }
  }
}

test "a vague assay doesn't let a stream carry less than no phosphate" {
  lines: List<Str> = ["| | M | 100 | 0 | 2 | 0", "| M | | 50 | 0 | 1 | 30"]
  expect groups_of(lines + ["| M | | | | 6 | 0", "| M | | | | 8 | 0", "| M | | | | 9 | 0"]) == ["M"]
}

// A reading and its uncertainty. It's off by up to two deviations, and now and then it's exact.
fn scattered(edit rng: random.Rng, truth: F64, deviation: F64) -> (Text, Text) {
  if rng.below(10) == 0 { return (truth.to_fixed(6), "exact") }
  (max(0.0, truth + deviation * (4.0 * rng.float() - 2.0)).to_fixed(1), deviation.to_fixed(2))
}

// Few streams are metered and most are assayed, which leaves blank streams with narrow grades.
fn scattered_sheet(streams: [TrueStream], seed: u64) -> Sheet {
  var rng = random.new(seed +% 1), sheet = Sheet()
  for stream in streams {
    var typed = stream.ends()
    if rng.below(3) == 0 {
      deviation = F64(stream.solids) * [0.01, 0.05, 0.2][rng.below(3)]
      (typed.flow, typed.flow_uncertainty) = scattered(edit rng, F64(stream.solids), deviation)
    }

    if rng.below(8) > 0 {
      deviation = if typed.flow == "" { 0.15 } else { [0.5, 2.0, 5.0][rng.below(3)] }
      (typed.grade, typed.grade_uncertainty) = scattered(edit rng, stream.grade(), deviation)
    }

    sheet.add(typed)
  }

  sheet
}

// Whether each true figure is within two deviations of the row's, going by the row's text alone.
fn allows(row: Row, truth: TrueStream) -> Bool {
  is_phosphate_implied = row.flow.text != "" and row.grade.text != ""
  is_near(row.flow, F64(truth.solids))
    and is_near(row.grade, truth.grade())
    and (is_phosphate_implied or is_near(row.phosphate, F64(truth.phosphate) / 100.0))
}

fn is_near(cell: Balanced, truth: F64) -> Bool {
  shown = cell.text.to_float() else return true
  (shown - truth).abs() <= 2.0 * (cell.deviation.to_float() else 0.0) + 1e-6
}

test "no blend is bad while the true figures are within two deviations of those shown" {
  set_time_limit(120s)
  var checked = 0
  for seed in 0..4000 {
    streams = made_up.true_plant(u64(seed))
    sheet = scattered_sheet(streams, u64(seed))
    :balanced(balance) = Outcome.of(Plant.of(sheet)) else continue
    if not rows.rows_of(sheet, balance.ledger).all(it => allows(it, streams[it.id - 1])) {
      continue
    }

    expect balance.bad_blends == []
    checked += 1
  }

  expect checked > 2000
}

// A splitter can balance just if its feed's grade can lie among its outlets'. These grades are in
// twentieths of a point, so any miss is beyond the last digit.
test "a splitter of any size is bad just if two deviations can't put its feed among its outlets" {
  set_time_limit(120s)
  var bad = 0
  for seed in 0..2000 {
    var rng = random.new(u64(seed)), lines = List<Text>(), spans = List<(Int, Int)>()
    flow = ["", "0.5", "8", "150", "1000", "900000000"][rng.below(6)]
    for at in 0..4 + rng.below(3) {
      (grade, deviation) =
        (if at == 0 { 440 + rng.below(80) } else { 475 + rng.below(10) }, rng.below(8))
      start = if at == 0 { "| | M | {flow} | {rng.below(3)}%" } else { "| M | | |" }
      lines.push(
        "{start} | {(F64(grade) / 20.0).to_fixed(2)} | {(F64(deviation) / 20.0).to_fixed(2)}"
      )
      spans.push((grade - 2 * deviation, grade + 2 * deviation))
    }

    (low, high) = spans[0]
    is_bad = spans[1..].all(span => span.1 < low) or spans[1..].all(span => span.0 > high)
    expect groups_of(lines).is_empty() != is_bad
    if is_bad { bad += 1 }
  }

  expect 500 < bad < 1500
}

// A stream's cells from its flow on, and each way to put its flow and grade two deviations off.
fn metered(edit rng: random.Rng, flow: Int, grade: F64) -> (Text, List<(F64, F64)>) {
  (tons, points) = (rng.below(20), F64(rng.below(6)) / 10.0)
  extremes = [(-2, -2.0), (-2, 2.0), (2, -2.0), (2, 2.0)].map(
    ((flow_off, grade_off)) => (F64(flow + flow_off * tons), grade + grade_off * points)
  )

  ("{flow} | {tons} | {grade.to_fixed(1)} | {points.to_fixed(1)}", extremes)
}

// What the metered streams leave over is at its leanest and its richest at those extremes.
test "a washer is bad just if two deviations can't put what's left over among its blank outlets" {
  set_time_limit(120s)
  var bad = 0, sound = 0
  for seed in 0..2000 {
    var rng = random.new(u64(seed))
    (feed, feeds) = metered(edit rng, 1000, F64(150 + rng.below(100)) / 10.0)
    (sand, sands) = metered(edit rng, 400 + rng.below(100), 31.0)
    left_over = feeds.flat_map(
      ((tons_in, grade_in)) => sands.map(
        ((tons_out, grade_out)) => (tons_in * grade_in - tons_out * grade_out)
          / (tons_in - tons_out)
      )
    )

    blanks: List<Text> = [8, 10, 12].map(grade => "| M | | | | {grade} | 0.5")
    lines = blanks + ["| | M | {feed}", "| M | | {sand}"]
    groups = groups_of(lines)

    // The blanks carry from 7% to 13%, and the last digits are worth under a tenth of a point.
    if left_over.any(grade => grade >= 7.0) and left_over.any(grade => grade <= 13.0) {
      expect groups == []
      sound += 1
    } else if left_over.all(grade => grade < 6.9) or left_over.all(grade => grade > 13.1) {
      expect groups == ["M"]
      bad += 1
    }
  }

  expect bad > 500 and sound > 500 and bad + sound > 1950
}
