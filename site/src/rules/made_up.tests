// Plants whose true flows are known, because they're made up from a seed.
import random
import ./sheet { Sheet, Typed }

// An end that's none is outside the plant. `phosphate` is in hundredths of a ton.
pub data TrueStream { from: Int?, to: Int?, solids: Int = 0, phosphate: Int = 0, water: Int = 0 }

pub fn TrueStream.grade(self) -> F64 { F64(@phosphate) / F64(@solids) }

// Its row, with only From and To filled in.
pub fn TrueStream.ends(self) -> Typed { Typed { from: name_of(@from), to: name_of(@to) } }

// Each machine has a feed from earlier in the plant and a drain to later, and then a few streams
// join any two places, which makes recycles.
pub fn true_plant(seed: u64, max_machines: Int = 5) -> List<TrueStream> {
  var rng = random.new(seed), streams = List<TrueStream>()
  machines = 1 + rng.below(max_machines)
  place = List.filled_by(machines + 2, at => if 1 <= at <= machines { some(at - 1) } else { none })
  for machine in 0..machines {
    streams.push(TrueStream { from: place[rng.below(machine + 1)], to: machine })
    streams.push(TrueStream {
      from: machine,
      to: place[machine + 2 + rng.below(machines - machine)],
    })
  }

  for _ in 0..rng.below(4) {
    (from, to) = (place[rng.below(machines + 1)], place[1 + rng.below(machines + 1)])
    if from != to { streams.push(TrueStream { from, to }) }
  }

  for at in 0..streams.size {
    send_ore(edit streams, at, 10 + rng.below(300), 1 + rng.below(36))
  }

  streams
}

// The same routes, with so many kinds of ore added that no two figures agree by chance.
pub fn with_mixed_ore(take streams: List<TrueStream>, seed: u64) -> List<TrueStream> {
  var rng = random.new(seed +% 3)
  for _ in 0..3 {
    for at in 0..streams.size {
      if streams[at].solids == 0 { continue }
      send_ore(edit streams, at, 1 + rng.below(100_000), 1 + rng.below(99))
    }
  }

  streams
}

fn send_ore(edit streams: List<TrueStream>, through: Int, tons: Int, grade: Int) {
  for at in route_through(streams, through) {
    streams[at].solids += tons
    streams[at].phosphate += tons * grade
  }
}

// A way through one stream, in by the feeds and out by the drains, so every machine balances.
fn route_through(streams: [TrueStream], through: Int) -> List<Int> {
  var route: List<Int> = [through]
  while streams[route[0]].from is some(machine) { route.insert(0, 2 * machine) }
  while streams[route[route.size - 1]].to is some(machine) { route.push(2 * machine + 1) }
  route
}

// Two plants in three get water lines, which are the streams with no solids, and their water
// balances. In the rest, each stream has any amount of water.
pub fn wet_plant(seed: u64, max_machines: Int = 4) -> List<TrueStream> {
  var rng = random.new(seed +% 11), streams = true_plant(seed, max_machines: max_machines)
  machines = (streams.filter_map(stream => stream.to).max() else 0) + 1
  place = List.filled_by(machines + 1, at => if at < machines { some(at) } else { none })
  for _ in 0..if seed % 3 == 0 { 0 } else { 1 + rng.below(machines + 1) } {
    (from, to) = (place[rng.below(machines + 1)], place[rng.below(machines + 1)])
    streams.push(
      if from == to { TrueStream { from: none, to: 0 } } else { TrueStream { from, to } }
    )
  }

  with_more_water(streams, seed, most: 400)
}

pub fn with_more_water(
  take streams: List<TrueStream>,
  seed: u64,
  most: Int = 100_000,
) -> List<TrueStream> {
  var rng = random.new(seed +% 13)
  is_balanced = streams.any(stream => stream.solids == 0)
  for through in 0..streams.size {
    tons = 5 + rng.below(most)
    route: List<Int> = if is_balanced { route_through(streams, through) } else { [through] }
    for at in route { streams[at].water += tons }
  }

  streams
}

pub fn TrueStream.solids_percent(self) -> F64 { 100.0 * F64(@solids) / F64(@solids + @water) }

// What a meter reads of these flows, going by the cells alone.
pub fn meter_reading(typed: Typed, solids: F64, water: F64) -> F64 {
  match typed.basis[..] {
    "wet" => solids + water
    "m3" => solids / (typed.density.to_float() else 2.8) + water
    "water" => water
    else => solids
  }
}

// As `survey` does, with a flow on any basis, and a Solids % that's half as sure as a grade.
pub fn wet_survey(streams: [TrueStream], seed: u64, percent: F64, error: F64) -> Sheet {
  var rng = random.new(seed +% 17), sheet = Sheet()
  for stream in streams {
    var typed = Typed {
      ..stream.ends(),
      basis: if stream.solids == 0 { "water" } else { ["", "wet", "m3"][rng.below(3)] },
      density: ["", "2.5", "4"][rng.below(3)],
    }

    flow = meter_reading(typed, F64(stream.solids), F64(stream.water))
    if rng.below(10) == 0 and (typed.basis != "m3" or typed.density != "") {
      (typed.flow, typed.flow_uncertainty) = (flow.to_fixed(2), "exact")
    } else if rng.below(3) < 2 {
      (typed.flow, typed.flow_uncertainty) = read_off(edit rng, flow, flow * percent / 100.0, error)
    }

    if stream.solids > 0 and rng.below(3) < 2 {
      (typed.grade, typed.grade_uncertainty) =
        read_off(edit rng, stream.grade(), percent / 10.0, error)
    }

    if stream.solids > 0 and rng.below(3) < 2 {
      (text, deviation) = read_off(edit rng, stream.solids_percent(), percent / 5.0, error)
      typed.solids_percent = if (text.to_float() else 0.0) > 100.0 { "100" } else { text }
      typed.solids_uncertainty = deviation
    }

    sheet.add(typed, is_product: stream.to is none and rng.below(2) == 0)
  }

  sheet
}

fn read_off(edit rng: random.Rng, truth: F64, deviation: F64, error: F64) -> (Text, Text) {
  reading = truth + deviation * error * (2.0 * rng.float() - 1.0)
  (max(0.0, reading).to_fixed(6), deviation.to_fixed(6))
}

// Reads about two thirds of the cells. A flow's deviation is `percent` of it, and a grade's is a
// tenth as many points. Each reading is off by up to `error` deviations, and a few flows are exact.
pub fn survey(streams: [TrueStream], seed: u64, percent: F64, error: F64) -> Sheet {
  var rng = random.new(seed +% 1), sheet = Sheet()
  for stream in streams {
    var typed = stream.ends()
    if rng.below(12) == 0 {
      (typed.flow, typed.flow_uncertainty) = ("{stream.solids}", "exact")
    } else if rng.below(5) < 3 {
      deviation = F64(stream.solids) * percent / 100.0
      typed.flow =
        max(0.0, F64(stream.solids) + deviation * error * (2.0 * rng.float() - 1.0)).to_fixed(3)
      typed.flow_uncertainty = deviation.to_fixed(6)
    }

    if rng.below(4) < 3 {
      deviation = percent / 10.0
      typed.grade =
        max(0.0, stream.grade() + deviation * error * (2.0 * rng.float() - 1.0)).to_fixed(6)
      typed.grade_uncertainty = deviation.to_fixed(6)
    }

    sheet.add(typed, is_product: stream.to is none and rng.below(2) == 0)
  }

  sheet
}

// Adds a second line, with no meters but those at one end, which read 0. Most of its streams have
// an assay, and those at its other end may join the first line's first machine.
pub fn add_shut_line(edit sheet: Sheet, seed: u64) {
  var rng = random.new(seed)
  is_feed_shut = seed % 2 == 0
  for stream in true_plant(seed +% 5000, max_machines: 3) {
    is_shut = (if is_feed_shut { stream.from } else { stream.to }) is none
    outside = if rng.below(2) == 0 { "M0" } else { "" }
    sheet.add(Typed {
      from: stream.from.map(machine => "Idle {machine}") else outside,
      to: stream.to.map(machine => "Idle {machine}") else outside,
      flow: if is_shut { "0" } else { "" },
      flow_uncertainty: if rng.below(2) == 0 { "exact" } else { "" },
      grade: if rng.below(4) > 0 { stream.grade().to_fixed(2) } else { "" },
    })
  }
}

// A plant of any size from grams to a billion tons, with few readings or many. In some, meters are
// dead or far out of scale, and uncertainties run from a millionth to thousands.
pub fn wild_sheet(seed: u64) -> Sheet {
  var rng = random.new(seed +% 7), sheet = Sheet()
  size = [1e-6, 1e-4, 0.01, 1.0, 1.0, 1.0, 1000.0, 300000.0][rng.below(8)]
  (meters, assays, wildness) = (rng.below(5), 1 + rng.below(4), rng.below(3))
  choices = if wildness == 0 { 4 } else { 7 }
  for stream in true_plant(seed, max_machines: 1 + rng.below(9)) {
    var typed = stream.ends()
    if rng.below(4) < meters {
      var flow = F64(stream.solids) * size * (0.95 + 0.1 * rng.float())
      if wildness == 2 and rng.below(6) == 0 { flow *= [0.0, 1e-7, 1e-4, 100.0][rng.below(4)] }
      typed.flow = min(flow, 1e9).to_fixed([0, 1, 3, 6][rng.below(4)])
      typed.flow_uncertainty = ["", "", "1%", "exact", "5", "0.000001", "1000%"][rng.below(choices)]
    }

    if rng.below(4) < assays {
      grade = stream.grade() * (0.95 + 0.1 * rng.float())
      typed.grade = grade.to_fixed([0, 1, 2, 6][rng.below(4)])
      typed.grade_uncertainty =
        ["", "0.2", "0.3", "exact", "30", "0.000001", "5000"][rng.below(choices)]
    }

    sheet.add(typed, is_product: rng.below(2) == 0)
  }

  sheet
}

// The same, with any basis and Solids % in any row, and no regard for what's true.
pub fn wild_wet_sheet(seed: u64) -> Sheet {
  var rng = random.new(seed +% 19), sheet = wild_sheet(seed)
  for stream in copy sheet.streams {
    sheet.retype(stream.id, Typed {
      ..stream.typed,
      basis: ["", "wet", "wet", "m3", "m3", "water"][rng.below(5 + Int(seed % 2))],
      solids_percent: ["", "", "", "", "30", "28.125", "70", "92", "100", "0.5", "0"][rng.below(
        11
      )],
      solids_uncertainty: ["", "", "0.5", "exact", "0.000001", "5000"][rng.below(6)],
      density: ["", "1.000001", "10"][rng.below(3)],
    })
  }

  sheet
}

pub fn name_of(place: Int?) -> Text {
  if place is some(machine) { "M{machine}" } else { "" }
}
