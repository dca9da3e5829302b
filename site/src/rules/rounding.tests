import ./helpers { plant_of }
import ./made_up

fn shown(values: [F64]) -> List<Unrounded> {
  values.map(value => Unrounded { value, is_shown: true })
}

test "the flow that's nearest to a half takes the spare unit" {
  plant = plant_of(["a | | M", "b | M |", "c | M |", "d | M |"])
  expect round_together(plant, shown([100.0, 33.3, 33.4, 33.3])) == [100, 33, 34, 33]
  expect round_together(plant, shown([101.0, 33.7, 33.7, 33.6])) == [101, 34, 34, 33]
}

test "a flow that isn't shown takes the spare unit first" {
  plant = plant_of(["a | | M", "b | M |", "c | M |", "d | M |"])
  flows = shown([100.0, 33.45, 33.45]) + [Unrounded { value: 33.1, is_shown: false }]
  expect round_together(plant, flows) == [100, 33, 33, 34]
}

test "flows that didn't balance aren't forced to" {
  expect round_together(plant_of(["a | | M", "b | M |"]), shown([100.0, 97.0])) == [100, 97]
}

test "balanced flows stay balanced, and each is only rounded up or down" (seed: u64) {
  streams = made_up.true_plant(seed, max_machines: 12)
  plant = Plant.of(made_up.survey(streams, seed, percent: 1.0, error: 0.0))
  rounded = round_together(plant, shown(streams.map(stream => F64(stream.solids) / 7.0)))

  var net = List.filled(12, 0)
  for at, stream in streams {
    expect (rounded[at] * 7 - stream.solids).abs() < 7
    if stream.to is some(machine) { net[machine] += rounded[at] }
    if stream.from is some(machine) { net[machine] -= rounded[at] }
  }

  expect net.all(spare => spare == 0)
}
