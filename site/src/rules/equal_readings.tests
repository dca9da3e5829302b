// Checks that readings which are equal, by chance or as one sample, say no more than others would.
import random
import ./balance { Outcome }
import ./fit { Fit }
import ./helpers { plant_of }
import ./made_up { TrueStream }
import ./model_helpers { are_alike }
import ./plant { Plant }
import ./recovery { Recovery }
import ./sheet { Sheet, Typed }

// Leads the first outlet into a box, which splits it among two or three unmetered belts. If they're
// sampled, they all get one assay of the outlet's ore, rounded as a lab would.
fn with_belts(take sheet: Sheet, streams: [TrueStream], seed: Int, is_sampled: Bool) -> Sheet {
  at = streams.find_where(it => it.to is none and it.solids > 0) else panic("ore leaves")
  outlet = copy sheet.streams[at]
  sheet.retype(outlet.id, Typed { ..outlet.typed, to: "Box" })
  for belt in 0..2 + seed % 2 {
    var typed = Typed { from: "Box", grade_uncertainty: ["0.2", "0.3"][(belt + seed / 2) % 2] }
    if is_sampled {
      typed.grade = streams[at].grade().to_fixed(1)
      if streams[at].water > 0 {
        typed.solids_percent = streams[at].solids_percent().to_fixed(0)
      }
    }

    sheet.add(typed, is_product: true)
  }

  sheet
}

// A third of these have water, a fifth have no meter, and half have a shut line.
fn drawn_survey(seed: u64) -> (Sheet, List<TrueStream>) {
  streams = if seed % 3 == 0 { made_up.wet_plant(seed) } else { made_up.true_plant(seed) }
  var sheet = if seed % 3 == 0 {
    made_up.wet_survey(streams, seed, percent: 1.0, error: 1.0)
  } else {
    made_up.survey(streams, seed, percent: 1.0, error: 1.0)
  }

  if seed % 5 == 0 {
    for stream in copy sheet.streams { sheet.retype(stream.id, Typed { ..stream.typed, flow: "" }) }
  }

  (sheet, streams)
}

test "one sample for several unmetered belts changes no other figure, and gives them no flow" {
  set_time_limit(240s)
  for seed in 0..1000 {
    (surveyed, streams) = drawn_survey(u64(seed))
    [bare, sampled] = [false, true].map(is_sampled => {
      var sheet = with_belts(surveyed, streams, seed, is_sampled)
      if seed % 4 < 2 and seed % 3 > 0 { made_up.add_shut_line(edit sheet, u64(seed)) }
      Plant.of(sheet)
    }) else panic("there are two")

    (expected, found) = (Fit.of(bare), Fit.of(sampled))
    expect Outcome.of(sampled) is :balanced(_) and found.misfit.is_near(expected.misfit, 1e-3)
    expect are_alike(Recovery.of(sampled, found).phosphate, Recovery.of(bare, expected).phosphate)
    for at, link in sampled.links {
      expect are_alike(found.tons(at, :solids), expected.tons(at, :solids))
      if sampled.places[link.from].name != "Box" {
        expect are_alike(found.grade(at), expected.grade(at))
      }
    }
  }
}

test "a line that's shut never carries ore, even where the rest has no balance without that" {
  shut: List<Str> = ["c | M | N | 0 | {each("", "exact")}", "d | N | M", "e | N |"]
  expect Outcome.of(plant_of(["a | | M | 100", "b | M | |||||| 0"] + shut)) is :unsettled([2])
}

// The readings take so few values that many are equal. None is exact, and the routes let every
// stream run. A quarter of the sheets have water.
fn coarse_sheet(seed: u64) -> Sheet {
  var rng = random.new(seed +% 23), sheet = Sheet()
  for stream in made_up.true_plant(seed, max_machines: 4) {
    sheet.add(Typed {
      ..stream.ends(),
      flow: ["", "", "", "", "1000", "1000", "500", "0"][rng.below(8)],
      flow_uncertainty: "20",
      grade: ["", "24", "24", "24.3", "23.5", "12"][rng.below(6)],
      solids_percent: if seed % 4 == 0 { ["", "30", "31"][rng.below(3)] } else { "" },
    })
  }

  if seed % 4 == 0 { sheet.add(Typed { to: "M0", basis: "water" }) }
  sheet
}

test "no flow is certain by chance, unless every meter reads 0, and one ore has one grade" {
  set_time_limit(240s)
  var emptied = 0, unbalanced = 0, two_grades = 0
  for seed in 0..3000 {
    plant = Plant.of(coarse_sheet(u64(seed)))
    :balanced(balance) = Outcome.of(plant) else {
      unbalanced += 1
      continue
    }

    ledger = balance.ledger
    ore = ledger.lines.filter(line => not line.link.is_water_line())
    flows = ore.filter_map(line => ledger.figure(line, :solids))
    is_stopped = plant.links.filter_map(link => link.flow?.amount).max() == some(0)
    expect is_stopped or flows.all(flow => flow.deviation > 0.05)
    if flows.any(flow => flow.units == 0) { emptied += 1 }

    // These are the machines that one stream enters and one leaves.
    for machine in plant.machines() {
      if ore.filter(line => line.link.direction_at(machine) != 0) is [one, other]
          and (one.grade, other.grade) is (some(first), some(second))
          and not first.value().is_near(second.value(), 0.011) {
        two_grades += 1
      }
    }
  }

  // Several coincidences on one sheet can still defeat the fit, as README.md says.
  expect emptied > 200 and unbalanced < 30 and two_grades < 5
}
