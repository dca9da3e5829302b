// Looks for a faulty instrument by balancing the plant without each reading in turn. The likeliest
// is the one whose absence leaves the others in best agreement.
import ./balance { Balance, Outcome }
import ./chance
import ./concerns
import ./figure { Figure }
import ./plant { Plant }
import ./sheet { Instrument }

// How often each of the two tests may accuse a plant whose instruments are all sound.
const false_alarms = 0.05

// These are in hundredths of misfit. A reading stands out if it's 1.96 deviations from what the
// others say. Another is its rival if the evidence favors the first by less than about 3 to 1.
const least_relief = 384
const rival_margin = 200

// A reading explains the disagreement only if it's two deviations or more from what the others say.
const telling_relief = 400

// What the balance would be without one reading.
pub type Trial {
  pub readonly instrument: Instrument,
  // If no balance is found without it, nothing else is known.
  pub readonly has_balance: Bool,
  is_meter_at_0: Bool = false,
  // What the other readings say that this one should be.
  pub readonly implied: Figure? = none,
  // Whether that's what it reads, to within the last digit.
  is_confirmed: Bool = false,
  // By how much the misfit falls, in hundredths.
  pub readonly relief: Size = 0,
  pub readonly do_others_agree: Bool = false,
  // Whether the plant that they give is possible, but for what scatter may explain.
  pub readonly could_be_real: Bool = false,
}
  claim @has_balance or (@implied is none and @relief == 0)

// How many standard deviations the reading is from what the others say.
pub fn Trial.distance(self) -> F64 { (F64(@relief) / 100.0).sqrt() }

// A reading that no other one bears on could be wrong by any amount, and never show it.
pub fn Trial.is_checked(self) -> Bool { @implied is not none or @relief > 0 }

fn Trial.explains(self) -> Bool {
  @relief >= telling_relief and @do_others_agree and @could_be_real
}

pub type Verdict =
  | unchecked
  | agree
  // The readings disagree, but none of them stands out.
  | widespread
  // There are several if the readings can't tell them apart.
  | suspects(List<Trial>)

pub fn try_without(plant: Plant, whole: Balance, instrument: Instrument) -> Trial {
  claim result.instrument == instrument

  :balanced(rest) = Outcome.of(plant.without(instrument))
    else return Trial { instrument, has_balance: false }

  line = rest.ledger.line(instrument.stream) else panic("the reading is one of this plant's")
  implied = rest.ledger.balanced(line, instrument.quantity)
  reading = whole.ledger.line(instrument.stream)?.link.reading(instrument.quantity)
  Trial {
    instrument,
    has_balance: true,
    is_meter_at_0: instrument.quantity == :flow and reading?.amount == some(0),
    implied,
    is_confirmed: implied is some(it) and reading is some(typed) and it.is_near(typed.amount),
    relief: ((whole.misfit - rest.misfit) * 100.0).round().to_int_clamped(0, 1 << 55),
    do_others_agree: is_believable(rest),
    could_be_real: concerns.could_be_real(rest),
  }
}

fn is_believable(balance: Balance) -> Bool {
  chance.of_misfit(balance.misfit, balance.cross_checks) >= false_alarms
}

// The likeliest come first, and a tie stays in the order of the table.
pub fn ranked(trials: [Trial]) -> List<Trial> {
  claim is_permutation(result, trials)
  claim every i in 1..result.size { result[i - 1].relief >= result[i].relief }

  trials.sorted_by(trial => -trial.relief)
}

// What it means for a reading to explain the disagreement. Two deviations are a misfit of 4.
spec fn clears_it_up(trial: Trial) -> Bool {
  trial.relief >= 400 and trial.do_others_agree and trial.could_be_real
}

// If some reading explains it, those that leave an impossible plant don't count.
spec fn is_near_best(trial: Trial, trials: [Trial]) -> Bool {
  every other in trials {
    other.relief <= trial.relief + 200
      or (not other.could_be_real and any one in trials { clears_it_up(one) })
  }
}

// The total misfit is tested, and so is the worst reading, which a large plant's total could hide.
pub fn judge(whole: Balance, trials: [Trial]) -> Verdict {
  // Following the advice to set a suspect aside never leaves the plant with no balance.
  claim if result is :suspects(accused) {
    not accused.is_empty() and every trial in accused { trial.has_balance }
  }

  // No reading is accused while another that's in the running fits clearly better, unless it's a
  // meter at 0 that explains the disagreement.
  claim if result is :suspects(accused) {
    every trial in accused {
      is_near_best(trial, trials) or (trial.is_meter_at_0 and clears_it_up(trial))
    }
  }

  // Nor is one let off that fits about as well, unless that would make the plant impossible.
  claim if result is :suspects(accused) {
    every trial in trials {
      if trial.could_be_real and is_near_best(trial, trials) {
        any named in accused { identical(named, trial) }
      }
    }
  }

  // If some reading explains the disagreement, no suspect leaves an impossible plant.
  claim if result is :suspects(accused) and (any trial in trials { clears_it_up(trial) }) {
    every trial in accused { trial.could_be_real }
  }

  // Nor is a meter at 0 that explains it ever let off.
  claim if result is :suspects(accused) {
    every trial in trials {
      if trial.is_meter_at_0 and clears_it_up(trial) {
        any named in accused { identical(named, trial) }
      }
    }
  }

  // That count leaves out held readings, which can still bear each other out.
  if whole.cross_checks == 0 {
    return if trials.any(trial => trial.is_confirmed) { :agree } else { :unchecked }
  }

  worst = trials.map(trial => trial.relief).max() else 0
  chances = F64(trials.count(trial => trial.is_checked()))
  is_outlier = worst > 0 and chance.of_misfit(F64(worst) / 100.0, 1) * chances < false_alarms
  if is_believable(whole) and not is_outlier { return :agree }
  if worst < least_relief { :widespread } else { :suspects(likeliest(trials)) }
}

// A rival is passed over if its absence would make the plant impossible, and another's wouldn't.
fn likeliest(trials: [Trial]) -> List<Trial> {
  claim result.is_empty() == trials.is_empty()
  claim every accused in result {
    (is_near_best(accused, trials) or (accused.is_meter_at_0 and clears_it_up(accused)))
      and (accused.could_be_real or not any one in trials { clears_it_up(one) })
  }

  claim every trial in trials {
    if (trial.could_be_real and is_near_best(trial, trials))
        or (trial.is_meter_at_0 and clears_it_up(trial)) {
      any named in result { identical(named, trial) }
    }
  }

  best = best_relief(trials) else return []

  // A dead meter upsets every assay on its line, so its absence can't be expected to fit best.
  rivals = ranked(trials).filter(trial => {
    trial.relief + rival_margin >= best or (trial.is_meter_at_0 and trial.explains())
  })

  possible = rivals.filter(trial => trial.could_be_real)
  prove if any one in trials { clears_it_up(one) } {
    any trial in rivals { trial.could_be_real }
  }

  if possible.is_empty() { rivals } else { possible }
}

// If some reading explains the disagreement, those that leave an impossible plant don't count.
fn best_relief(trials: [Trial]) -> Size? {
  claim if any one in trials { clears_it_up(one) } {
    any trial in trials { trial.could_be_real and result == some(trial.relief) }
  }

  claim (result is none) == trials.is_empty()
  claim if result is some(best) {
    every trial in trials { is_near_best(trial, trials) == (trial.relief + 200 >= best) }
  }

  is_explained = trials.any(trial => trial.explains())
  trials.filter(trial => trial.could_be_real or not is_explained).map(trial => trial.relief).max()
}
