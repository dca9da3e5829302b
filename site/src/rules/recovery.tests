import ./helpers { plant_of }

fn recovery_of(lines: [Str]) -> Recovery {
  plant = plant_of(lines)
  Recovery.of(plant, Fit.of(plant))
}

fn shown(estimate: Estimate?) -> Text { estimate?.value.to_fixed(2) else "?" }

test "recovery adds up every feed and every product, and no stream inside the plant" {
  // The feeds bring 20 + 5 t/h of phosphate, and the products take 15 + 6.
  recovery = recovery_of([
    "a | Mine | M | 100 | 1 | 20",
    "b | Old dump | M | 50 | 1 | 10",
    "c* | M | Stock | 50 | 1 | 30",
    "d* | M | N",
    "e* | N | Stock | 24 | 1 | 25",
    "f | N | Pond",
  ])

  expect shown(recovery.phosphate) == "84.00" and shown(recovery.solids) == "49.33"
  expect shown(recovery.feed_grade) == "16.67" and shown(recovery.product_grade) == "28.38"
  expect recovery.outlets.map(it => "{it.id}: {shown(it.share)}")
    == ["3: 60.00", "5: 24.00", "6: 16.00"]
}

test "there's no recovery without a product, or with one that isn't determined" {
  expect recovery_of(["a | | M | 100 | 1 | 20", "b | M |"]).phosphate is none
  expect recovery_of(["a | | M | 100 | 1 | 20", "b* | M |", "c | M |"]).phosphate is none
}

test "two products can be determined together and not apart" {
  recovery = recovery_of(["a | | M | 100 | 1 | 20", "b* | M |", "c* | M |", "d | M | | 40 | 1 | 5"])
  expect shown(recovery.phosphate) == "90.00"
  expect recovery.outlets.map(it => shown(it.share)) == ["?", "?", "10.00"]
}

test "water taken in is the water lines that come from no machine, to a dry ton of product" {
  ore: List<Str> = [
    "a | Mine | M | 1000 | 1 |||| 90",
    "b* | M | Stock | 500 | 1 ||| wet | 80",
    "c | M | Pond",
  ]
  recovery = recovery_of(
    ore + [
      "d* | Dam | Tank | 600 | 1 ||| water",
      "e | Pond | Tank | 200 | 1 ||| water",
      "f | Tank | M ||||| water",
      "g* | M | River | 50 | 1 ||| water",
    ]
  )

  expect shown(recovery.water_taken_in) == "2.00" and shown(recovery.solids) == "40.00"
  expect recovery.outlets.map(it => it.id) == [2, 3]
  expect recovery_of(ore).water_taken_in is none
  expect shown(recovery_of(ore + ["| M | River ||||| water"]).water_taken_in) == "0.00"
  expect recovery_of(ore + ["| Dam | M ||||| water"]).water_taken_in is none
}
