import ./helpers { plant_of }

// Proposes these tenths of a ton for one feed and two outlets. The feed is exactly 10 t/h at 20%.
fn propose(solids: [Int], phosphate: [Int], feed_grade: Int = 200) -> Ledger? {
  plant = plant_of(["a | | M | 10 | exact | 20 | exact", "b | M |", "c | M |"])
  lines = List.filled_by(3, at => Line {
    link: plant.links[at],
    solids: Tons(solids[at], some(0.0)),
    phosphate: Tons(phosphate[at], if at == 2 { none } else { some(0.0) }),
    grade: if at == 0 { Figure { units: feed_grade, decimals: 1 } } else { none },
  })

  Ledger.check(plant.places, lines, 1)
}

test "a total is blank if one of its streams is" {
  ledger = propose([100, 60, 40], [20, 15, 5]) else panic("this balances")
  expect ledger.outflow(1, :solids)?.text() == "10.0"
  expect ledger.inflow(1, :phosphate)?.text() == "2.0"
  expect ledger.outflow(1, :phosphate) is none
}

test "figures that miss by one digit are refused" {
  expect propose([100, 60, 41], [20, 15, 5]) is none
  expect propose([100, 60, 40], [20, 15, 4]) is none
}

test "a grade that isn't its stream's phosphate over its solids is refused" {
  plant = plant_of(["a | Mine | Stock"])
  for (tenths, is_near) in [(200, true), (201, true), (202, false), (198, false)] {
    grade = Figure { units: tenths, decimals: 1 }
    line = Line {
      link: plant.links[0],
      solids: Tons(10000, some(0.0)),
      phosphate: Tons(2000, some(0.0)),
      grade,
    }

    expect (Ledger.check(plant.places, [line], 1) is not none) == is_near
  }
}

test "figures that balance by moving an exact reading are refused" {
  expect propose([101, 60, 41], [20, 15, 5]) is none
  expect propose([100, 60, 40], [20, 15, 5], feed_grade: 201) is none
  expect propose([100, 60, 40], [23, 15, 8]) is none
}

// Proposes tenths of a ton of water for a feed, a wash and a pulp, which has 100 t/h of solids.
fn propose_wet(
  pulp_cells: Str,
  water: [Int],
  pulp: Int,
  solids_percent: Int = 2500,
  wash_solids: Int = 0,
) -> Ledger? {
  plant = plant_of(["a | | M", "b | | M ||||| water", "c | M | | {pulp_cells}"])
  solids = [1000 - wash_solids, wash_solids, 1000]
  lines = List.filled_by(3, at => Line {
    link: plant.links[at],
    solids: Tons(solids[at], some(0.0)),
    phosphate: Tons(0, none),
    grade: none,
    water: Tons(water[at], some(0.0)),
    solids_percent: if at == 2 { Figure { units: solids_percent, decimals: 2 } } else { none },
    pulp: if at == 2 { Figure { units: pulp, decimals: 1 } } else { none },
  })

  Ledger.check(plant.places, lines, 1)
}

test "water that misses by one digit is refused, and so is a water line with solids" {
  expect propose_wet("|||| wet", [100, 2900, 3000], 4000) is not none
  expect propose_wet("|||| wet", [100, 2901, 3000], 4000) is none
  expect propose_wet("|||| wet", [100, 2900, 3000], 4000, wash_solids: 1) is none
}

test "a meter's value or a Solids % that isn't what the solids and water come to is refused" {
  water = [100, 2900, 3000]
  for (pulp, is_near) in [(3397, false), (3398, true), (3402, true), (3403, false)] {
    expect (propose_wet("|||| m3 ||| 2.5", water, pulp) is not none) == is_near
    expect (propose_wet("|||| wet ||| 2.5", water, pulp + 600) is not none) == is_near
  }

  expect propose_wet("|||| wet", water, 4000, solids_percent: each(2490, 2510)) is none
}

test "an exact wet flow or Solids % that moves by one digit is refused" {
  (cells, water) = ("400 | exact ||| wet | 25 | exact", [100, 2900, 3000])
  expect propose_wet(cells, water, 4000) is not none
  expect propose_wet(cells, water, 4001) is none
  expect propose_wet(cells, water, 4000, solids_percent: 2501) is none
}

test "only an exact meter's value may have decimals beside whole tons, and it still has to agree" {
  for (cells, water, is_sound) in [
    ("400.5 | exact ||| wet", 297, false),
    ("400.5 | exact ||| wet", 298, true),
    ("400.5 | exact ||| wet", 303, true),
    ("400.5 | exact ||| wet", 304, false),
    ("400.5 | exact ||| m3 ||| 2.5", 363, true),
    ("400.5 | exact ||| m3 ||| 2.5", 364, false),
    ("400.5 | 1% ||| wet", 300, false),
  ] {
    plant = plant_of(["a | Mine | Stock | {cells}"])
    line = Line {
      link: plant.links[0],
      solids: Tons(100, some(0.0)),
      phosphate: Tons(0, none),
      grade: none,
      water: Tons(water, some(0.0)),
      pulp: Figure { units: 4005, decimals: 1 },
    }

    expect (Ledger.check(plant.places, [line], 0) is not none) == is_sound
  }
}
