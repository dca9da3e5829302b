import ./helpers { balance_of }

fn groups_of(lines: [Str]) -> List<Text> {
  balance = balance_of(lines)
  balance.bad_blends.map(group => group.map(at => balance.ledger.places[at].name).join(" "))
}

const outlets: List<Str> = ["| M | | | | 30 | 0.5", "| M | | | | 10 | 0.5", "| M | | | | 5 | 0.5"]

test "a feed may be up to two deviations beyond its richest outlet or its leanest" {
  for (grade, is_bad) in [("30.9", false), ("31.2", true), ("4.1", false), ("3.8", true)] {
    feed = "| | M | 1000 | 1 | {grade}"
    expect groups_of([feed[..]] + outlets).is_empty() != is_bad
  }
}

test "blank streams can't carry more phosphate than solids" {
  // Between them they'd bring 10 t/h of solids, with 29.1 of phosphate.
  expect groups_of(["| | M", "| | M", "| | M | 90 | 1 | 1", "| M | | 100 | 1 | 30"]) == ["M"]
}

test "a machine that no blank stream joins to the others isn't named" {
  others: List<Str> = ["| | L | 1200 | 1 | 30", "| L |", "| L |", "| L | K | 1000 | 1 | 32"]
  expect groups_of(others + ["| K | M", "| K | M"] + outlets) == ["K M"]
}

test "blanks that come to exactly zero are possible, whatever their grades" {
  expect groups_of(["| | M | 100 | 0 | 32 | 0", "| M | | 100 | 0 | 32 | 0"] + outlets) == []
}
