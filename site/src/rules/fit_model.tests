// Checks the fit against made-up plants, by ways that share no code with it.
import ./entry
import ./fit { Fit }
import ./made_up { TrueStream }
import ./model_helpers { are_alike, follows, is_right }
import ./plant { Plant }

// A row says how some figure changes with each stream's solids, and then with each one's phosphate.
fn row(streams: [TrueStream], at: Int, solids: Int, phosphate: Int) -> List<Int> {
  var cells = List.filled(2 * streams.size, 0)
  (cells[at], cells[streams.size + at]) = (solids, phosphate)
  cells
}

fn grade_row(streams: [TrueStream], at: Int) -> List<Int> {
  row(streams, at, -streams[at].phosphate, streams[at].solids)
}

// What the machines and the readings pin down.
fn known_rows(streams: [TrueStream], plant: Plant) -> List<List<Int>> {
  var rows = List<List<Int>>()
  zeros = List.filled(streams.size, 0)
  for machine in 0..streams.size {
    signs =
      streams.map(it => if it.to == machine { 1 } else if it.from == machine { -1 } else { 0 })
    rows.extend([signs + zeros, zeros + signs])
  }

  for at, link in plant.links {
    if link.flow is not none { rows.push(row(streams, at, 1, 0)) }
    if link.grade is not none { rows.push(grade_row(streams, at)) }
  }

  rows
}

test "perfect readings give the true figure wherever one follows, and a blank elsewhere" {
  set_time_limit(120s)
  for seed in 0..1500 {
    streams = made_up.true_plant(u64(seed))
    plant = Plant.of(made_up.survey(streams, u64(seed), percent: 0.01, error: 0.0))
    fit = Fit.of(plant)

    // A figure has to follow with other ore too, or it rests on two grades being equal by chance.
    ores = [copy streams, made_up.with_mixed_ore(streams, u64(seed))]
    models = ores.map(ore => (copy ore, known_rows(ore, plant)))
    for at, stream in streams {
      has_solids = models.all(((ore, known)) => follows(known, row(ore, at, 1, 0)))
      has_phosphate = models.all(((ore, known)) => follows(known, row(ore, at, 0, 1)))
      has_grade = models.all(((ore, known)) => follows(known, grade_row(ore, at)))
      expect is_right(fit.tons(at, :solids), F64(stream.solids), has_solids)
      expect is_right(fit.tons(at, :phosphate), F64(stream.phosphate) / 100.0, has_phosphate)
      expect is_right(fit.grade(at), stream.grade(), has_grade)
    }
  }
}

// The weighted squares between the readings and these flows of solids and phosphate.
fn squares(plant: Plant, flows: [(F64, F64)]) -> F64 {
  var sum = 0.0
  for at, link in plant.links {
    (solids, phosphate) = flows[at]
    for (reading, value) in [(link.flow, solids), (link.grade, 100.0 * phosphate / solids)] {
      if reading is some(it) and not it.is_exact {
        sum += ((value - entry.to_float(it.amount)) / it.deviation).powi(2)
      }
    }
  }

  sum
}

fn check_noisy_plant(seed: u64) {
  streams = made_up.true_plant(seed)
  plant = Plant.of(made_up.survey(streams, seed, percent: 3.0, error: 2.0))
  (fit, known) = (Fit.of(plant), known_rows(streams, plant))
  truth = streams.map(it => (F64(it.solids), F64(it.phosphate) / 100.0))
  fitted = List.filled_by(
    streams.size,
    at => (fit.possible_tons(at, :solids), fit.possible_tons(at, :phosphate)),
  )
  expect fit.misfit.is_near(squares(plant, fitted), 1e-6)
  expect fit.misfit <= squares(plant, truth) + 1e-6

  for at in 0..streams.size {
    if fit.tons(at, :solids) is not none { expect follows(known, row(streams, at, 1, 0)) }
    if fit.grade(at) is not none { expect follows(known, grade_row(streams, at)) }
  }
}

test "noisy readings move no more than it would take to reach the truth, and fill no open blank" {
  set_time_limit(120s)
  for seed in 0..1500 { check_noisy_plant(u64(seed)) }
}

test "a wildly wrong assay fills no open blank either" {
  set_time_limit(120s)
  for seed in 0..1500 {
    streams = made_up.true_plant(u64(seed))
    var plant = Plant.of(made_up.survey(streams, u64(seed), percent: 1.0, error: 1.0))
    if edit plant.links[seed % streams.size].grade is some(grade) { grade.amount += 15 }
    fit = Fit.of(plant) catch _ { continue }
    known = known_rows(streams, plant)
    for at in 0..streams.size {
      if fit.tons(at, :solids) is not none { expect follows(known, row(streams, at, 1, 0)) }
    }
  }
}

test "assays that are all alike fill no blank that others would leave open" {
  set_time_limit(120s)
  var filled = 0
  for seed in 0..1500 {
    grade = [25, 25, 0][seed % 3]
    streams =
      made_up.true_plant(u64(seed)).map(it => TrueStream { ..it, phosphate: grade * it.solids })
    plant = Plant.of(made_up.survey(streams, u64(seed), percent: 1.0, error: 0.0))
    mixed = made_up.with_mixed_ore(streams, u64(seed))
    (fit, known) = (Fit.of(plant), known_rows(mixed, plant))
    for at, link in plant.links {
      if fit.tons(at, :solids) is not none { expect follows(known, row(mixed, at, 1, 0)) }
      if fit.tons(at, :phosphate) is not none { expect follows(known, row(mixed, at, 0, 1)) }
      if fit.grade(at) is some(found) {
        expect follows(known, grade_row(mixed, at)) and found.value.is_near(F64(grade), 1e-6)
        if link.grade is none { filled += 1 }
      }
    }
  }

  expect filled > 1000
}

test "a plant whose unmetered branch once shrank to nothing" { check_noisy_plant(12695) }

test "plants whose close grades once sent a flow to infinity" {
  check_noisy_plant(each(889, 1092, 1526, 1821, 1912, 2839, 3355, 3477, 3535, 4040, 4171, 4501))
}

test "a line that's shut at either end changes no figure of the line that runs" {
  set_time_limit(120s)
  for seed in 0..1000 {
    streams = made_up.true_plant(u64(seed))
    var sheet = made_up.survey(streams, u64(seed), percent: 1.0, error: 1.0)
    alone = Fit.of(Plant.of(sheet))
    made_up.add_shut_line(edit sheet, u64(seed))
    beside = Fit.of(Plant.of(sheet))
    expect beside.misfit.is_near(alone.misfit, 1e-5)
    for at in 0..streams.size {
      expect are_alike(beside.tons(at, :solids), alone.tons(at, :solids))
      expect are_alike(beside.grade(at), alone.grade(at))
    }
  }
}
