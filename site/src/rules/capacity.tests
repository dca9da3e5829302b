import ./balance { Outcome }
import ./helpers { balance_of }
import ./made_up
import ./plant { Plant }
import ./sheet { Typed }

fn is_impossible(lines: [Str]) -> Bool { not balance_of(lines).overloads.is_empty() }

test "a wet feed can't give more solids than it weighs, beyond two deviations of each" {
  for (cake, is_too_much) in [("630", false), ("1129", false), ("1131", true)] {
    expect is_impossible(["| | M | 1090 | 10 ||| wet", "| M | | {cake} | 10"[..], "| M |"])
      == is_too_much
  }
}

test "a volume holds as many tons as the ore's density allows" {
  for (cake, is_too_much) in [("2500", false), ("2510", true)] {
    lines = ["| | M | 1000 | 0 ||| m3 ||| 2.5", "| M | N", "| N | | {cake} | 0"[..], "| N |"]
    expect is_impossible(lines) == is_too_much
  }
}

test "more can leave wet than enters, unless the water is balanced" {
  ore: List<Str> = ["| | M | 100 | 0 ||| wet", "| M | | 150 | 0 ||| wet", "| M |", "| M |"]
  expect not is_impossible(ore)
  expect is_impossible(ore + ["| | M | 45 | 0 ||| water"])
  expect not is_impossible(ore + ["| | M | 50 | 0 ||| water"])
}

test "Solids % that no blend could meet overload nothing" {
  outlets: List<Str> = ["| M | |||||| 30", "| M | |||||| 10", "| M | |||||| 5"]
  expect not is_impossible(
    outlets + ["| | M | 100 | 1 |||| 90", "| | M | 9 | 1 ||| wet", "| | M | 1 | 1 ||| water"]
  )
}

test "no true plant is overloaded, when its flows are read with scatter and no Solids %" {
  set_time_limit(120s)
  var tried = 0
  for seed in 0..1000 {
    var sheet =
      made_up.wet_survey(made_up.wet_plant(u64(seed)), u64(seed), percent: 2.0, error: 1.0)
    for stream in copy sheet.streams {
      sheet.retype(stream.id, Typed { ..stream.typed, solids_percent: "", grade: "" })
    }

    :balanced(found) = Outcome.of(Plant.of(sheet)) else panic("meters alone always balance")
    expect found.overloads == []
    if found.ledger.lines.any(
      it => it.pulp is not none and found.ledger.figure(it, :solids) is none
    ) {
      tried += 1
    }
  }

  expect tried > 500
}
