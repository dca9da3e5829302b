import ./balance { Outcome }
import ./helpers { balance_of }
import ./made_up { TrueStream }
import ./plant { Plant }

fn nudged(found: Figure?, by_units: Int) -> Figure? {
  found.map(figure => Figure { ..figure, units: figure.units + by_units })
}

test "each headline is refused if it's a few digits out" {
  balance = balance_of(["a | | M | 3000 | 1 | 20", "b* | M | | 1500 | 1 | 30", "c | M |"])
  (right, step) = (balance.headlines, each(-3, 3))
  expect [right.recovery, right.mass_yield, right.product_grade, right.feed_grade].map(
    it => it?.text() else ""
  ) == ["75.0", "50.0", "30.00", "20.00"]

  for wrong in [
    Headlines { ..right, recovery: nudged(right.recovery, step) },
    Headlines { ..right, mass_yield: nudged(right.mass_yield, step) },
    Headlines { ..right, product_grade: nudged(right.product_grade, step) },
    Headlines { ..right, feed_grade: nudged(right.feed_grade, step) },
    Headlines {
      ..right,
      outlets: right.outlets.map(it => Outlet { ..it, share: nudged(it.share, step) }),
    },
    Headlines { ..right, outlets: right.outlets[..1] },
  ] {
    expect not wrong.agree_with(balance.ledger)
  }
}

test "a recovery from assays alone is checked against the hidden flows" {
  balance = balance_of(["a | | M | | | 20", "b* | M | | | | 30", "c | M | | | | 5"])
  right = balance.headlines
  expect right.recovery?.text() == "90.0"
  expect not Headlines { ..right, recovery: right.mass_yield }.agree_with(balance.ledger)
}

// A figure has to be there if every flow that it's made of is.
fn is_true(found: Figure?, part: Int, whole: Int, is_due: Bool) -> Bool {
  percent = found else return not is_due
  percent.value().is_near(100.0 * F64(part) / F64(whole), 0.051 + percent.deviation / 10.0)
}

test "perfect readings give the true headlines" {
  set_time_limit(120s)
  var due = 0, known_without_flows = 0
  for seed in 0..1000 {
    streams = made_up.true_plant(u64(seed))
    sheet = made_up.survey(streams, u64(seed), percent: 0.01, error: 0.0)
    :balanced(balance) = Outcome.of(Plant.of(sheet)) else panic("perfect readings balance")
    (found, checked) = (balance.headlines, balance.ledger)
    feeds = streams.filter(it => it.from is none)
    products = sheet.streams.filter(it => it.is_product).map(it => streams[it.id - 1])
    is_full =
      checked.lines.all(line => unknowns.of_ore.all(it => checked.figure(line, it) is not none))
    is_due = is_full and not products.is_empty()

    expect is_true(found.recovery, phosphate(products), phosphate(feeds), is_due)
    expect is_true(found.mass_yield, solids(products), solids(feeds), is_due)
    expect is_true(found.product_grade, phosphate(products), solids(products), is_due)
    expect is_true(found.feed_grade, phosphate(feeds), solids(feeds), is_full)
    for outlet in found.outlets {
      expect is_true(outlet.share, streams[outlet.id - 1].phosphate, phosphate(feeds), is_full)
    }

    if is_due { due += 1 } else if found.recovery is not none { known_without_flows += 1 }
  }

  expect due > 200 and known_without_flows > 20
}

// Both are in hundredths of a ton.
fn solids(streams: [TrueStream]) -> Int { 100 * streams.sum(it => it.solids) }

fn phosphate(streams: [TrueStream]) -> Int { streams.sum(it => it.phosphate) }

test "water taken in is refused if it's a few digits out" {
  balance = balance_of(["a | | M | 3000", "b* | M |", "c | | M | 4500 |||| water"])
  right = balance.headlines
  expect right.water_taken_in?.text() == "1.50"
  wrong = Headlines { ..right, water_taken_in: nudged(right.water_taken_in, each(-2, 2)) }
  expect not wrong.agree_with(balance.ledger)
}

test "perfect wet readings give the true headlines, on dry solids" {
  set_time_limit(120s)
  var with_water = 0
  for seed in 0..700 {
    streams = made_up.wet_plant(u64(seed))
    sheet = made_up.wet_survey(streams, u64(seed), percent: 0.01, error: 0.0)
    :balanced(balance) = Outcome.of(Plant.of(sheet)) else panic("perfect readings balance")
    found = balance.headlines
    feeds = streams.filter(it => it.from is none)
    products = sheet.streams.filter(it => it.is_product).map(it => streams[it.id - 1])
    expect is_true(found.recovery, phosphate(products), phosphate(feeds), false)
    expect is_true(found.mass_yield, solids(products), solids(feeds), false)

    shown = found.water_taken_in else continue
    taken = feeds.filter(it => it.solids == 0).sum(it => it.water)
    expect streams.any(it => it.solids == 0)
    expect shown.value()
      .is_near(100.0 * F64(taken) / F64(solids(products)), 0.0051 + shown.deviation / 10.0)
    with_water += 1
  }

  expect with_water > 100
}
