import ./helpers { plant_of }

fn describe_conflict(lines: [Str]) -> Text {
  plant = plant_of(lines)
  expect (solutions(plant) is none) == (find_conflict(plant) is not none)
  conflict = find_conflict(plant) else return "none"
  readings = conflict.readings.map(it => "{it.quantity.word} {it.stream}").join(", ")
  machines = conflict.machines.map(place => plant.places[place].name).join(", ")
  "{readings} at {machines}: {conflict.tons.to_fixed(3)} of {conflict.material.name}"
}

test "exact readings that agree are no conflict, though floats can't add them" {
  lines = ["a | | M | 0.3 | 0 | 20 | 0", "b | M | | 0.1 | 0 | 10 | 0", "c | M | | 0.2 | 0 | 25 | 0"]
  expect describe_conflict(lines) == "none"
}

test "a conflict names its readings and machines, and no bystander" {
  lines = [
    "a | Mine | M | 100 | exact | 20 | exact",
    "b | M | N",
    "c | N | O | 95 | exact",
    "d | O | Stock | 60 | exact",
    "e | O | Pond | 30 | 2%",
  ]

  expect describe_conflict(lines) == "flow 1, flow 3 at M, N: 5.000 of solids"
}

test "exact grades can conflict where the flows agree" {
  lines = ["a | | M | 100 | 0 | 20 | 0", "b | M | | 60 | 0 | 30 | 0", "c | M | | | | 10 | 0"]
  expect describe_conflict(lines)
    == "flow 1, grade 1, flow 2, grade 2, grade 3 at M: 2.000 of phosphate"
}

test "a shut stream can't carry off missing phosphate" {
  lines = ["a | | M | 100 | 0 | 25 | 0", "b | M | | | | 20 | 0", "c | M | | 0 | 0"]
  expect describe_conflict(lines) == "flow 1, grade 1, grade 2, flow 3 at M: 5.000 of phosphate"
}

test "a conflict in the last digit is still one" {
  expect describe_conflict(["a | | M | 5000.001 | 0", "b | M | | 5000 | 0"])
    == "flow 1, flow 2 at M: 0.001 of solids"
}

test "exact wet flows conflict by their water, whatever their solids" {
  lines = [
    "a | | M | 1000 | 0 ||| wet | 90 | 0",
    "b | | M | 500 | 0 ||| water",
    "c | M | | 1600 | 0 ||| wet",
  ]
  expect describe_conflict(lines) == "flow 1, flow 2, flow 3 at M: 100.000 of water"
}

test "an exact Solids % can conflict at a machine, or with its own stream's flow" {
  expect describe_conflict(["a | | M | 1000 | 0 ||| wet | 90 | 0", "b | M | | 950 | 0"])
    == "flow 1, solids 1, flow 2 at M: 50.000 of solids"
  expect describe_conflict(["a | | M | 100 | 0 |||| 0 | 0", "b | M |"])
    == "flow 1, solids 1 at : 100.000 of solids"
}

test "a flow of 0 is named once, though it holds both the solids and the water" {
  lines = ["a | | M | 0 |||| wet", "b | M | | 100 | 0 ||| wet", "c | | M | 40 | 0 ||| water"]
  expect describe_conflict(lines) == "flow 1, flow 2, flow 3 at M: 60.000 of water"
}
