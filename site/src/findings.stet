// What the balance found, in words.
import ./rules/balance { Balance, Outcome }
import ./rules/chance
import ./rules/concerns { Concern, Share }
import ./rules/exact { Conflict }
import ./rules/ledger { Ledger }
import ./rules/plant { Plant }
import ./rules/sheet { Instrument, Sheet, Stream, Typed }
import ./rules/stoppages { Cause }
import ./rules/suspects { Trial, Verdict }
import ./rules/unknowns

pub type Tone = neutral | success | warning | danger

pub data Finding { tone: Tone, title: Text, detail: Text }

// The one thing to know about this sheet. It's none while the search for a suspect still runs.
pub fn headline(sheet: Sheet, plant: Plant, outcome: Outcome, verdict: Verdict?) -> Finding? {
  // A conflict is reported at once, without waiting for the search.
  claim if outcome is not :balanced(_) and not plant.machines().is_empty() {
    result?.tone == some(:danger)
  }

  // Nothing that's plainly impossible gets by without a warning.
  claim if result?.tone is some(:success | :neutral) and not plant.machines().is_empty() {
    outcome is :balanced(balance)
      and concerns.looks_possible(balance)
      and verdict is some(:agree | :unchecked)
  }

  if plant.machines().is_empty() {
    detail = "Give each stream a From and a To. A place is a machine once one stream enters it and another leaves."
    return Finding { tone: :neutral, title: "There's no machine to balance yet", detail }
  }

  match outcome {
    :conflict(conflict) => about_conflict(sheet, plant, conflict)
    :unsettled(streams) => about_runaways(sheet, plant, streams)
    :balanced(balance) => about_balance(sheet, balance, try verdict)
  }
}

fn about_conflict(sheet: Sheet, plant: Plant, conflict: Conflict) -> Finding {
  readings = in_words(conflict.readings.map(it => sheet.name_of(it)))
  machines = in_words(conflict.machines.map(at => plant.places[at].name))
  gap = "{significant(conflict.tons)} t/h of {conflict.material.word}"

  // A stream's own readings can conflict, at no machine.
  place = if machines.is_empty() { "" } else { " at {machines}" }
  problem = "{readings} leave {gap} unaccounted for{place}."
  zeros = plant.held_zeros().filter(it => conflict.readings.has(it)).map(it => sheet.name_of(it))
  advice = match zeros[..] {
    [] => "Correct one of them, or give it an uncertainty."
    [zero] =>
      "{zero} reads 0. If that's a dead meter, set it aside. Otherwise correct one of the readings."
    else => "{all_in_words(zeros)} each read 0. If one is a dead meter, set it aside. Otherwise correct one of the readings."
  }

  title = if zeros.is_empty() { "The exact readings conflict" } else { "The readings conflict" }
  Finding { tone: :danger, title, detail: "{problem} {advice}" }
}

fn about_runaways(sheet: Sheet, plant: Plant, streams: [Int]) -> Finding {
  detail = if streams.is_empty() {
    "The adjustments didn't settle to the precision shown. Look for a reading or an uncertainty that's far out of scale with the rest."
  } else if plant.is_wet() {
    "The readings come nearest with endless flows in {stream_names(sheet, streams)}. Measure one of those flows, or check their grades and their Solids %."
  } else {
    "The grades are too alike to fix the flows of {stream_names(sheet, streams)}. Measure one of those flows, or check their grades."
  }

  Finding { tone: :danger, title: "No balance was found", detail }
}

fn about_balance(sheet: Sheet, balance: Balance, verdict: Verdict) -> Finding {
  match verdict {
    :suspects([trial]) => about_suspect(sheet, trial)
    :suspects(rivals) => {
      names = in_words(rivals.map(trial => sheet.name_of(trial.instrument)))
      detail = "{names} would each explain the disagreement about as well. Another meter or assay near them could tell which."
      Finding { tone: :warning, title: "One of {rivals.size} readings is suspect", detail }
    }
    :widespread => {
      detail =
        "No one reading stands out. The uncertainties may be too small, or a stream may be missing."
      Finding { tone: :warning, title: "The readings disagree", detail }
    }
    _ if not concerns.to_report(balance).is_empty() => {
      detail = "The sums close, but not in a way that a real plant could. Check the readings and the routes named below."
      Finding { tone: :danger, title: "This balance is impossible", detail }
    }
    :unchecked => {
      detail = "No reading can be compared with the others, so a faulty one wouldn't show. Measure more streams to test them."
      Finding { tone: :neutral, title: "Nothing is cross-checked", detail }
    }
    :agree if balance.cross_checks == 0 => {
      detail = "Every machine balances, with no adjustment."
      Finding { tone: :success, title: "The readings agree", detail }
    }
    :agree => {
      percent = (100.0 * chance.of_misfit(balance.misfit, balance.cross_checks)).to_fixed(0)
      detail = "Every machine balances. Sound instruments would need adjustments at least this large {percent}% of the time."
      Finding { tone: :success, title: "The readings agree", detail }
    }
  }
}

fn about_suspect(sheet: Sheet, trial: Trial) -> Finding {
  unit = sheet.unit_of(trial.instrument)
  typed = sheet.typed_text(trial.instrument)
  evidence = if trial.implied is some(implied) {
    "It reads {typed}{unit}, where the other readings say {implied.text()} ± {implied.deviation_text()}{unit}."
  } else {
    "It reads {typed}{unit}."
  }

  rest = if trial.do_others_agree {
    "Without it, they agree."
  } else {
    "Even without it they disagree, so there may be a second fault."
  }

  Finding {
    tone: :warning,
    title: "{sheet.name_of(trial.instrument)} is suspect",
    detail: "{evidence} {rest}",
  }
}

// What else there is to say about a balance, with the gravest first.
pub fn notes(sheet: Sheet, balanced: Balance?) -> List<(Tone, Text)> {
  var found = List<(Tone, Text)>()
  if balanced is some(balance) {
    figures = balance.ledger
    for concern in concerns.to_report(balance) {
      found.push((:danger, about_concern(sheet, figures, concern)))
    }

    for note in about_stopped(sheet, figures) { found.push((:danger, note)) }
    for note in about_blanks(sheet, figures) { found.push((:neutral, note)) }
  }

  for stream in sheet.streams {
    if about_unused_cells(stream) is some(note) { found.push((:neutral, note)) }
  }

  begun = sheet.streams.filter(stream => stream.typed != Typed {})
  loose = begun.filter(stream => not plant.is_connected(stream)).map(stream => stream.id)
  if not loose.is_empty() {
    found.push((:neutral, "Left out until From and To differ: {stream_names(sheet, loose)}."))
  }

  found
}

// Why these flows have decimals, if any does, though whole tons were asked for.
pub fn about_kept_decimals(sheet: Sheet, flows: Ledger) -> Text? {
  fractions = flows.lines.map(line => line.link).filter(link => link.has_exact_fraction())
  is_whole = flows.decimals == 0
  causes = fractions.filter(link => is_whole or link.basis is :dry | :water)
  if causes.is_empty() {
    if is_whole { return none }
    return "The flows keep their decimals, since in whole tons the figures wouldn't agree with each other."
  }

  names =
    in_words(causes.map(link => sheet.name_of(Instrument { stream: link.id, quantity: :flow })))
  match (is_whole, causes.size) {
    (true, 1) =>
      "{names} keeps its decimals as metered, since it's exact and rounding would move it."
    (true, _) =>
      "{names} keep their decimals as metered, since they're exact and rounding would move them."
    (false, 1) => "{names} is exact and isn't a whole number. All flows keep their decimals, so that it doesn't move and the machines still add up."
    (false, _) => "{names} are exact and aren't whole numbers. All flows keep their decimals, so that those don't move and the machines still add up."
  }
}

// A wet flow can be known when the solids in it aren't.
fn about_blanks(sheet: Sheet, figures: Ledger) -> List<Text> {
  blanks = figures.lines.filter(line => figures.figure(line, unknowns.load_of(line.link)) is none)
  [
    ("flow of", blanks.filter(line => line.pulp is none)),
    ("solids in", blanks.filter(line => line.pulp is not none)),
  ].filter_map(((what, lines)) => {
    if lines.is_empty() { return none }
    "The readings don't determine the {what} {stream_names(sheet, lines.map(line => line.link.id))}."
  })
}

fn about_unused_cells(stream: Stream) -> Text? {
  if stream.typed.flow_basis() != :water { return none }
  cells = match (stream.typed.grade.is_blank(), stream.typed.solids_percent.is_blank()) {
    (true, true) => return none
    (false, true) => "grade is"
    (true, false) => "Solids % is"
    (false, false) => "grade and Solids % are"
  }

  "{stream.label()} is a water line, so its {cells} left out."
}

fn about_stopped(sheet: Sheet, figures: Ledger) -> List<Text> {
  stopped = stoppages.find(figures)
  Cause.all.filter_map(cause => {
    ids = stopped.filter(it => it.cause == cause).map(it => it.stream)
    if ids.is_empty() { return none }
    what = if ids.all(id => is_empty(figures, id)) { "nothing" } else { "no ore" }
    condition = "if {what} flows in {stream_names(sheet, ids)}"
    match cause {
      :routes => "The routes only balance {condition}. A stream may be missing."
      :exact_readings => "The exact readings only hold {condition}."
      :held_zeros => "The readings only hold {condition}."
    }
  })
}

// Whether a stream with no solids shows no water either.
fn is_empty(figures: Ledger, id: Int) -> Bool {
  line = figures.line(id) else panic("the stream is one of this ledger's")
  (figures.figure(line, :water)?.units else 0) == 0
}

fn about_concern(sheet: Sheet, ledger: Ledger, concern: Concern) -> Text {
  proved require if concern is :short(it) { it.shows_in(ledger) }

  match concern {
    :runs_backward(stream, false) => "{sheet.label_of(stream)} would have to run backward."
    :runs_backward(stream, true) => "{sheet.label_of(stream)} would have to run backward. But scatter alone may explain it, and measuring its flow well would settle it."
    :impossible_grade(stream) =>
      "{sheet.label_of(stream)} would need a grade below 0% or above 100%."
    :negative_water(stream, false) => "{sheet.label_of(stream)} would have to carry negative water."
    :negative_water(stream, true) => "{sheet.label_of(stream)} would have to carry negative water. But scatter alone may explain it, and measuring its Solids % well would settle it."
    :impossible_solids_percent(stream) =>
      "{sheet.label_of(stream)} would need a Solids % below 0 or above 100."
    :short(shortfall) => {
      machines = all_in_words(shortfall.machines.map(at => ledger.places[at].name))
      "The blank streams at {machines} would have to carry negative {shortfall.material.word}."
    }
    :below_none(share) => "{share_name(sheet, share)} is below 0%."
    :above_all(share) => "{share_name(sheet, share)} is above 100%."
    :negative_intake => "The water taken in is below 0."
    :overloaded(machines) => {
      names = in_words(machines.map(at => ledger.places[at].name))
      "The blank streams at {names} would have to carry negative solids or water, to match the wet flows there."
    }
    :bad_blend(machines) => {
      names = in_words(machines.map(at => ledger.places[at].name))
      "The blank streams at {names} can't carry both the solids and the P₂O₅ at any likely grades."
    }
  }
}

fn share_name(sheet: Sheet, share: Share) -> Text {
  match share {
    :recovery => "The recovery"
    :mass_yield => "The mass yield"
    :product_grade => "The product grade"
    :feed_grade => "The feed grade"
    :outlet(stream) => "The share of P₂O₅ in {sheet.label_of(stream)}"
  }
}

fn stream_names(sheet: Sheet, ids: [Int]) -> Text { in_words(ids.map(id => sheet.label_of(id))) }

// Lists up to six names, and counts the rest.
fn in_words(names: [Text]) -> Text {
  if names.size <= 6 { return all_in_words(names) }
  "{names[..5].join(", ")} and {names.size - 5} more"
}

fn all_in_words(names: [Text]) -> Text {
  if names.size <= 1 { return names.join("") }
  "{names[..names.size - 1].join(", ")} and {names[names.size - 1]}"
}

// Keeps three digits of a small number, so that a real gap never shows as 0.
fn significant(number: F64) -> Text {
  decimals = (2.0 - number.log10().floor()).to_int_clamped(1, 15)
  number.round_to(decimals).without_exponent()
}
