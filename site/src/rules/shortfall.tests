import ./helpers { balance_of }

fn shortfalls_of(lines: [Str]) -> List<Text> {
  balance = balance_of(lines)
  balance.shortfalls.map(it => {
    "{it.material.name} at {it.machines.map(at => balance.ledger.places[at].name).join(" ")}"
  })
}

test "each material is judged alone, and so is each part of the plant" {
  first = ["| | M | 100 | 1 | 20", "| M | | 120 | 1 | 20", "| M |", "| M |"]
  second = ["| | N | 100", "| N | | 120", "| N |", "| N |"]
  expect shortfalls_of(first[..] + second) == ["solids at M", "solids at N", "phosphate at M"]
}

test "a machine that has another supply leaves the shared one to a machine that hasn't" {
  supplies = ["| | A | 100", "| | B | 100", "| A |", "| B |"]
  routes = ["| A | M", "| B | M", "| A | N", "| N |", "| M | | 100"]
  expect shortfalls_of(supplies[..] + routes + ["| N | | 100"]) == []
  expect shortfalls_of(supplies[..] + routes + ["| N | | 101"]) == ["solids at A N"]
}

test "a gap is a shortfall only if it's there both before and after rounding" {
  drains: List<Str> = ["| M |", "| M |"]

  // 240.04 t/h of phosphate leaves where 240 enters, and both show as 240.0.
  expect shortfalls_of(["| | M | 1000 | 1 | 24", "| M | | 800 | 1 | 30.005"] + drains) == []

  // These show as 240.0 and 240.1.
  expect shortfalls_of(["| | M | 1000 | 1 | 24.004", "| M | | 800 | 1 | 30.007"] + drains)
    == ["phosphate at M"]

  // 120.06 leaves twice where 240.12 enters, which shows as 120.1 twice against 240.1.
  halves: List<Str> = ["| M | | 400 | 1 | 30.015", "| M | | 400 | 1 | 30.015"]
  expect shortfalls_of(["| | M | 1000 | 1 | 24.012"] + halves + drains) == []
}

test "a group isn't short if a blank stream could make up its gap" {
  // The places are the feed's source, M, N and then the outlets.
  lines = ["| | M | 100", "| M | N", "| M |", "| N | | 120", "| N |"]
  checked = balance_of(lines).ledger
  expect is_short(checked, [1, 2], :solids, 1)
  expect not is_short(checked, [2], :solids, 1) and not is_short(checked, [1], :solids, -1)
}
