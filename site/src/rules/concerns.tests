import ./helpers { balance_of }

fn concerns_of<S: Shown>(lines: [S]) -> List<Concern> { to_report(balance_of(lines)) }

test "a sound plant raises no concern, whatever its blanks" {
  expect concerns_of(["a | | M | 100 | 1 | 20", "b | M | | 60 | 1 | 30", "c | M |", "d | M |"])
    == []
}

test "a deduced flow that's negative runs backward" {
  expect concerns_of(["a | | M | 100", "b | M | | 120", "c | M |"])
    == [Concern.runs_backward(3, false)]
}

test "scatter may explain a flow that's below zero by up to two deviations, as they're shown" {
  for (outlet, may_be_scatter) in [
    ("100.6 | 0.3", true),
    ("100.7 | 0.3", false),
    ("100.6 | 0.26", true),
    ("100.1 | exact", false),
  ] {
    lines = ["a | | M | 1000 | exact", "b | M | | {outlet}", "c | M |", "d | M | | 900 | exact"]
    expect concerns_of(lines) == [Concern.runs_backward(3, may_be_scatter)]
  }
}

test "a deduced grade can be too low or too high" {
  for grade in ["30", "1"] {
    lines = ["a | | M | 100 | 1 | 20", "b | M | | 90 | 1 | {grade}", "c | M |"]
    expect concerns_of(lines) == [Concern.impossible_grade(3)]
  }
}

test "rounding can put the phosphate one digit above the solids, but not two" {
  plant = helpers.plant_of(["a | Mine | Stock"])
  for (phosphate, concern) in [(101, none), (102, some(Concern.impossible_grade(1)))] {
    (solids, rich) = (ledger.Tons(100, some(0.0)), ledger.Tons(phosphate, some(0.0)))
    line = Line { link: plant.links[0], solids, phosphate: rich, grade: none }
    checked = Ledger.check(plant.places, [line], 1) else panic("there's no machine")
    expect Flaws.of(checked, line) == Flaws { grade: concern }
  }
}

test "blank streams can't hide a shortfall, on either side of a machine" {
  expect concerns_of(["a | | M | 100", "b | M | | 120", "c | M |", "d | M |"])
    == [Concern.short(Shortfall { machines: [1], material: :solids })]
  expect concerns_of(["a | | M | 50 | 1 | 30", "b | M | | 100 | 1 | 10", "c | | M", "d | | M"])
    == [Concern.short(Shortfall { machines: [1], material: :phosphate })]
}

// With tails at 20%, the product takes (feed - 20) / 10 of the solids.
fn split_by_assays(feed: Str) -> List<Concern> {
  concerns_of(["a | | M | | | {feed}", "b* | M | | | | 30", "c | M | | | | 20"])
}

test "a share is out of range only if it shows so" {
  for feed in ["30", "30.004", "20", "19.997"] { expect split_by_assays(feed) == [] }
  expect split_by_assays("30.006") == [Concern.above_all(:mass_yield)]
  expect split_by_assays("19.996")
    == [Concern.below_none(:recovery), :below_none(:outlet(2)), :above_all(:outlet(3))]
}

test "a water line that's negative runs backward, and any other stream has negative water" {
  feed = "a | | M | 1000 | 1 ||| wet | 90 | exact"
  expect concerns_of([feed, "b | | M ||||| water", "c | M | |||||| 97 | exact"])
    == [Concern.runs_backward(2, false)]
  for (drain, may_be_scatter) in [("102", true), ("103", false)] {
    expect concerns_of([feed, "b | M | | {drain} | 1 ||| water", "c | M |"])
      == [Concern.negative_water(3, may_be_scatter)]
  }
}

test "a stream that runs backward gets one note, and not another for its water" {
  expect concerns_of(["a | | M | 100", "b | M | | 120", "c | M | |||||| 30"])
    == [Concern.runs_backward(3, false)]
}

test "a wet flow below zero is impossible, though its solids and water are blank" {
  lines = [
    "a | | M | 100 | 1 ||| wet",
    "b | | M | 10 | 1 ||| water",
    "c | M | | 150 | 1 ||| wet",
    "d | M | ||||| wet",
  ]
  expect concerns_of(lines) == [Concern.runs_backward(4, false)]
}

test "a Solids % can be impossible where no flow is known" {
  // The assays give b 60% of the solids, and at 35% solids that takes more water than there is.
  lines = ["a | | M ||| 20 ||| 50", "b | M | ||| 30 ||| 35", "c | M | ||| 5", "d | | N ||||| water"]
  expect concerns_of(lines) == [Concern.impossible_solids_percent(3)]
}

test "machines are short of water only on a sheet with a water line" {
  ore: List<Str> = ["a | | M | 1000 | 1 |||| 90", "b | M | | 500 | 1 |||| 50", "c | M |", "d | M |"]
  expect concerns_of(ore) == []
  expect concerns_of(ore + ["e | | M | 388 | 1 ||| water"])
    == [Concern.short(Shortfall { machines: [1], material: :water })]
  expect concerns_of(ore + ["e | | M | 389 | 1 ||| water"]) == []
}

test "water lines neither make a blend bad nor excuse one" {
  outlets: List<Str> = ["| M | ||| 30 | 0.1", "| M | ||| 10 | 0.1", "| M | ||| 5 | 0.1"]
  washed = outlets + List.filled(3, "| | M ||||| water")
  expect concerns_of(washed + ["| | M | 1000 | 1 | 20 | 0.1"]) == []
  expect concerns_of(washed + ["| | M | 1000 | 1 | 33 | 0.1"]) == [Concern.bad_blend([0])]
}

test "water taken in can be below zero where no flow is known" {
  expect concerns_of(["a | | M |||||| 50", "b | | M ||||| water", "c* | M | |||||| 80"])
    == [Concern.negative_intake]
}

test "a plant could be real if scatter may explain all that's below zero, and not otherwise" {
  // What's left for c has a deviation of 2.8.
  (flow, is_real) = each((290, true), (305, true), (306, false))
  expect could_be_real(balance_of(["a | | M | 300 | 2", "b | M | | {flow} | 2", "c | M |"]))
    == is_real
}

test "a stream that's just below zero doesn't excuse the P₂O₅ that it would have to bring in" {
  expect not could_be_real(balance_of([
    "a | | M | 300 | 2 | 20",
    "b | M | | 301 | 2 | 30",
    "c | M |",
  ]))
}
