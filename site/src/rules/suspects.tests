import random
import ./helpers { plant_of }
import ./made_up

fn trials_and_verdict(plant: Plant) -> (List<Trial>, Verdict) {
  :balanced(whole) = Outcome.of(plant) else panic("this plant should balance")
  trials = plant.instruments().map(instrument => try_without(plant, whole, instrument))
  (trials, judge(whole, trials))
}

fn verdict_on<S: Shown>(lines: [S]) -> Text {
  match trials_and_verdict(plant_of(lines)).1 {
    :unchecked => "unchecked"
    :agree => "agree"
    :widespread => "widespread"
    :suspects(accused) => accused.map(describe).join(", ")
  }
}

fn describe(trial: Trial) -> Text {
  "{trial.instrument.quantity.word} {trial.instrument.stream} = {trial.implied?.text() else "?"}"
}

// Meters in a row, which should all read the same.
fn chain(flows: [Int]) -> List<Text> {
  List.filled_by(flows.size, i => "| M{i} | M{i + 1} | {flows[i]} | 2")
}

fn verdict_on_chain(flows: [Int]) -> Text { verdict_on(chain(flows)) }

test "the odd one out is accused, and the others say what it should read" {
  expect verdict_on_chain([300, 302, 320, 301]) == "flow 3 = 301.0"

  // It's 19 from their mean, and the deviation of that difference is √(4 + 4/3).
  lines = chain([300, 302, 320, 301])
  worst = ranked(trials_and_verdict(plant_of(lines)).0)[0]
  expect worst.distance().is_near(8.227, 0.001) and worst.do_others_agree
}

test "ordinary scatter accuses nobody" { expect verdict_on_chain([300, 302, 298, 301]) == "agree" }

test "two meters that disagree can't be told apart" {
  expect verdict_on_chain([300, 320]) == "flow 1 = 320.0, flow 2 = 300.0"
}

test "too much scatter everywhere accuses nobody in particular" {
  expect verdict_on_chain([297, 303, 297, 303, 297, 303, 297, 303]) == "widespread"
}

test "one bad meter is found among so many good ones that the total looks fine" {
  expect verdict_on_chain(List.filled(14, 300) + [308]) == "flow 15 = 300.0"
}

test "with no reading to spare, there's nothing to judge" {
  expect verdict_on(["a | | M | 100", "b | M | | 60", "c | M |"]) == "unchecked"
}

test "a rival that would have to run backward is passed over" {
  expect verdict_on(["a | | M | 300 | 2", "b | M | | 340 | 2", "c | M | | 10 | 2"])
    == "flow 1 = 350.0, flow 2 = 290.0"
}

test "an exact reading can be the suspect" {
  expect verdict_on(["a | | M | 320 | exact", "b | M | N | 300 | 2", "c | N | | 300 | 2"])
    == "flow 1 = 300.0"
}

test "a lone fault among perfect readings is always among the likeliest" {
  set_time_limit(120s)
  var caught = 0
  for seed in 0..300 {
    sheet = made_up.survey(made_up.true_plant(u64(seed)), u64(seed), percent: 1.0, error: 0.0)
    var plant = Plant.of(sheet)
    faulty = plant.instruments().get(seed % 7) else continue
    edit link = plant.links[faulty.stream - 1]
    if faulty.quantity == :flow and edit link.flow is some(flow) { flow.amount += 20 }
    if faulty.quantity == :grade and edit link.grade is some(grade) { grade.amount += 2 }
    if Outcome.of(plant) is not :balanced(_) { continue }

    if trials_and_verdict(plant).1 is :suspects(accused) {
      expect accused.any(trial => trial.instrument == faulty)
      caught += 1
    }
  }

  expect caught > 100
}

test "exact grades that only agree if nothing flows are the suspects" {
  expect verdict_on(["a | | M | 300 | 2 | 20 | exact", "b | M | | 300 | 2 | 25 | exact"])
    == "grade 1 = 25.00, grade 2 = 20.00"
}

test "one reading in many may be over two deviations out, by chance" {
  expect verdict_on_chain(List.filled(14, 300) + [305]) == "agree"
}

fn shows_a_fault(take plant: Plant, at: Size) -> Bool {
  if edit plant.links[at].flow is some(flow) { flow.amount += 50 }
  :balanced(balance) = Outcome.of(plant) else return true
  balance.misfit > 0.01
}

test "true flows are called unchecked just if no fault in one would show, and otherwise agree" {
  set_time_limit(120s)
  for seed in 0..1000 {
    var rng = random.new(u64(seed))
    lines = made_up.true_plant(u64(seed), max_machines: 3).map(stream => {
      reading = ["", "{stream.solids} | exact", "{stream.solids} | 2"][rng.below(2 + seed % 2)]
      "| {made_up.name_of(stream.from)} | {made_up.name_of(stream.to)} | {reading}"
    })

    plant = plant_of(lines)
    would_show = List.filled_by(lines.size, at => shows_a_fault(plant, at)).has(true)
    expect verdict_on(lines) == if would_show { "agree" } else { "unchecked" }
  }
}

test "a Solids % can be accused, and the others say what it should read" {
  // All 1000 t/h of water comes by the two water meters.
  expect verdict_on([
    "| | M | 1000 | 1 |||| 100 | exact",
    "| | T | 1000 | 1 ||| water",
    "| T | M | 1000 | 1 ||| water",
    "| M | | 2000 | 1 ||| wet | 60",
  ]) == "solids 4 = 50.00"
}

test "what the others say of a flow is in its meter's unit" {
  // 500 t/h of solids at 25% are 2000 wet, and take up 1700 m³/h.
  for (basis, implied) in [("dry", "500.0"), ("wet", "2000.0"), ("m3", "1700.0")] {
    odd = "| N | | 3000 | 1 ||| {basis} | 25 | exact | 2.5"
    plant = plant_of(["| | M | 500 | 1", "| M | N | 500 | 1", odd])
    expect describe(
      ranked(trials_and_verdict(plant).0).first_where(it => it.instrument.quantity == :flow)
        else panic("there's one")
    ) == "flow 3 = {implied}"
  }
}

test "a lone faulty Solids % or wet flow among perfect readings is always among the likeliest" {
  set_time_limit(120s)
  var caught = 0
  for seed in 0..300 {
    sheet = made_up.wet_survey(
      made_up.wet_plant(u64(seed), max_machines: 3),
      u64(seed),
      percent: 1.0,
      error: 0.0,
    )
    var plant = Plant.of(sheet)
    faulty = plant.instruments().filter(it => it.quantity != :grade).get(seed % 5) else continue
    edit link = plant.links[faulty.stream - 1]
    if faulty.quantity == :flow and edit link.flow is some(flow) { flow.amount += 60 }
    if faulty.quantity == :solids_percent and edit link.solids_percent is some(percent) {
      percent.amount += 5
    }

    if Outcome.of(plant) is not :balanced(_) { continue }

    if trials_and_verdict(plant).1 is :suspects(accused) {
      expect accused.any(trial => trial.instrument == faulty)
      caught += 1
    }
  }

  expect caught > 80
}

// Whether the others agree without this reading, on a plant that has nothing wrong with it.
fn is_sound_without(plant: Plant, trial: Trial) -> Bool {
  :balanced(rest) = Outcome.of(plant.without(trial.instrument)) else return false
  trial.do_others_agree and concerns.to_report(rest).is_empty()
}

fn runs_far_backward_without(plant: Plant, trial: Trial) -> Bool {
  :balanced(rest) = Outcome.of(plant.without(trial.instrument)) else return true
  flows = rest.ledger.lines.filter_map(line => rest.ledger.figure(line, :solids))
  flows.any(flow => flow.value() < -2.0 * flow.deviation - 0.2)
}

// A survey with few meters, of which one is dead or reads tenfold.
fn with_gross_fault(seed: u64, is_dead: Bool) -> (Plant, Instrument) {
  streams = made_up.true_plant(seed, max_machines: 3)
  var drawn = made_up.survey(streams, seed, percent: 1.0, error: 1.7), rng = random.new(seed)
  faulty = 1 + rng.below(streams.size)
  for stream in copy drawn.streams {
    var typed = copy stream.typed
    if stream.id == faulty {
      typed.flow = if is_dead { "0" } else { "{10 * streams[faulty - 1].solids}" }
      typed.flow_uncertainty = "1%"
    } else if rng.below(2) == 0 {
      typed.flow = ""
    }

    drawn.retype(stream.id, typed)
  }

  (Plant.of(drawn), Instrument { stream: faulty, quantity: :flow })
}

test "if a gross fault explains it all, no suspect runs far backward, and a dead meter is named" {
  set_time_limit(240s)
  var explained = 0
  for seed in 0..1500 {
    is_dead = seed % 2 == 0
    (plant, faulty) = with_gross_fault(u64(seed), is_dead)
    if Outcome.of(plant) is not :balanced(_) { continue }
    (trials, :suspects(accused)) = trials_and_verdict(plant) else continue
    own = trials.first_where(it => it.instrument == faulty) else panic("it was tried")
    if own.distance() < 2.0 or not is_sound_without(plant, own) { continue }

    expect not accused.any(trial => runs_far_backward_without(plant, trial))
    expect not is_dead or accused.any(trial => trial.instrument == faulty)
    explained += 1
  }

  expect explained > 400
}
