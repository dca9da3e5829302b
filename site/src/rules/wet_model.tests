// Checks the fit against made-up plants with water, by ways that share no code with it.
import ./fit { Fit }
import ./made_up { TrueStream }
import ./model_helpers { follows, is_right }
import ./plant { Plant }
import ./sheet { Sheet, Typed }

// A row says how some figure changes with each stream's solids, phosphate and water.
fn row(
  streams: [TrueStream],
  at: Int,
  solids: Int = 0,
  phosphate: Int = 0,
  water: Int = 0,
) -> List<Int> {
  var cells = List.filled(3 * streams.size, 0)
  (cells[3 * at], cells[3 * at + 1], cells[3 * at + 2]) = (solids, phosphate, water)
  cells
}

fn grade_row(streams: [TrueStream], at: Int) -> List<Int> {
  row(streams, at, solids: -streams[at].phosphate, phosphate: streams[at].solids)
}

fn solids_percent_row(streams: [TrueStream], at: Int) -> List<Int> {
  row(streams, at, solids: streams[at].water, water: -streams[at].solids)
}

// These factors are whole numbers at each of the survey's densities.
fn meter_row(streams: [TrueStream], at: Int, typed: Typed) -> List<Int> {
  [solids, water] = [(280.0, 0.0), (0.0, 280.0)].map(
    ((ore, wet)) => made_up.meter_reading(typed, ore, wet).round().to_int() else panic("it's small")
  ) else panic("there are two")
  row(streams, at, solids: solids, water: water)
}

// What the machines, the water lines and the readings pin down.
fn known_rows(streams: [TrueStream], sheet: Sheet) -> List<List<Int>> {
  var rows = List<List<Int>>()
  for machine in 0..streams.size {
    signs =
      streams.map(it => if it.to == machine { 1 } else if it.from == machine { -1 } else { 0 })
    rows.extend([signs.flat_map(sign => [sign, 0, 0]), signs.flat_map(sign => [0, sign, 0])])
    if streams.any(it => it.solids == 0) { rows.push(signs.flat_map(sign => [0, 0, sign])) }
  }

  for at, stream in sheet.streams {
    typed = stream.typed
    if typed.basis == "water" {
      rows.extend([row(streams, at, solids: 1), row(streams, at, phosphate: 1)])
    }

    if typed.flow != "" { rows.push(meter_row(streams, at, typed)) }
    if typed.grade != "" { rows.push(grade_row(streams, at)) }
    if typed.solids_percent != "" { rows.push(solids_percent_row(streams, at)) }
  }

  rows
}

test "perfect wet readings give the true figure wherever one follows, and a blank elsewhere" {
  set_time_limit(240s)
  var deduced = 0, blank = 0
  for seed in 0..1000 {
    streams = made_up.with_more_water(made_up.wet_plant(u64(seed)), u64(seed + 1), most: 50)
    sheet = made_up.wet_survey(streams, u64(seed), percent: 0.01, error: 0.0)
    plant = Plant.of(sheet)
    if not plant.is_wet() { continue }
    fit = Fit.of(plant)

    // A figure has to follow with other flows too, or it rests on two that are equal by chance.
    ores = [
      copy streams,
      made_up.with_more_water(made_up.with_mixed_ore(streams, u64(seed)), u64(seed)),
    ]
    models = ores.map(ore => (copy ore, known_rows(ore, sheet)))
    for at, stream in streams {
      (typed, solids, water) = (sheet.streams[at].typed, F64(stream.solids), F64(stream.water))
      has_solids = models.all(((ore, known)) => follows(known, row(ore, at, solids: 1)))
      has_water = models.all(((ore, known)) => follows(known, row(ore, at, water: 1)))
      has_percent = models.all(((ore, known)) => follows(known, solids_percent_row(ore, at)))
      has_meter = models.all(((ore, known)) => follows(known, meter_row(ore, at, typed)))
      expect is_right(fit.tons(at, :solids), solids, has_solids)
      expect is_right(fit.tons(at, :water), water, has_water)
      expect is_right(fit.solids_percent(at), stream.solids_percent(), has_percent)
      metered = fit.total(fit.layout.metered(at, plant.links[at]))
      expect is_right(metered, made_up.meter_reading(typed, solids, water), has_meter)
      if not has_water { blank += 1 } else if typed.solids_percent == "" { deduced += 1 }
    }
  }

  expect deduced > 500 and blank > 500
}

// The weighted squares between the cells and these flows of solids, phosphate and water.
fn squares(sheet: Sheet, flows: [(F64, F64, F64)]) -> F64 {
  var sum = 0.0
  for at, stream in sheet.streams {
    (typed, (solids, phosphate, water)) = (stream.typed, flows[at])
    for (text, uncertainty, value) in [
      (typed.flow[..], typed.flow_uncertainty[..], made_up.meter_reading(typed, solids, water)),
      (typed.grade[..], typed.grade_uncertainty[..], 100.0 * phosphate / solids),
      (typed.solids_percent[..], typed.solids_uncertainty[..], 100.0 * solids / (solids + water)),
    ] {
      if text.to_float() is some(reading) and uncertainty.to_float() is some(deviation) {
        sum += ((value - reading) / deviation).powi(2)
      }
    }
  }

  sum
}

fn check_noisy_plant(seed: u64) {
  streams = made_up.wet_plant(seed)
  sheet = made_up.wet_survey(streams, seed, percent: 2.0, error: 2.0)
  (fit, known) = (Fit.of(Plant.of(sheet)), known_rows(streams, sheet))
  truth = streams.map(it => (F64(it.solids), F64(it.phosphate) / 100.0, F64(it.water)))
  fitted = List.filled_by(
    streams.size,
    at => (
      fit.possible_tons(at, :solids),
      fit.possible_tons(at, :phosphate),
      fit.possible_tons(at, :water),
    ),
  )
  expect fit.misfit.is_near(squares(sheet, fitted), 1e-6)
  expect fit.misfit <= squares(sheet, truth) + 1e-6

  for at in 0..streams.size {
    if fit.tons(at, :solids) is not none { expect follows(known, row(streams, at, solids: 1)) }
    if fit.tons(at, :water) is not none { expect follows(known, row(streams, at, water: 1)) }
  }
}

test "noisy wet readings move no more than it would take to reach the truth, and fill no open blank" {
  set_time_limit(240s)
  for seed in 0..1500 { check_noisy_plant(u64(seed)) }
}
