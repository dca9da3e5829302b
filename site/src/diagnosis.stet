// The search for a faulty instrument. It balances the plant once for each reading, which takes a
// while in a large one, so it runs in slices and lets the page draw in between.
import ./rules/ranking { Entry }
import ./rules/search { Search }
import ./rules/sheet { Instrument }
import ./rules/suspects { Trial, Verdict }
import ./workbook

// How long the search works at a stretch, and how long it then leaves the page alone. No time
// passes while a page computes under test, so a test slows this down to catch a search halfway.
pub port Pace {
  slice() -> Duration
  pause() -> Duration
}

pub data Brisk {}

pub Brisk is Pace {
  fn slice(self) -> Duration { 40ms }
  fn pause(self) -> Duration { 1ms }
}

var finished: Search? = none

pub var readings_tried = 0

// These are none while the search runs, and if the plant doesn't balance.
pub live trials: List<Trial>? = (try @finished).trials_for(workbook.plant)

pub live verdict: Verdict? = suspects.judge(try workbook.balance, try @trials)
pub live is_searching = workbook.balance is not none and @trials is none

// If no balance is found there are no trials, but setting a reading aside may be the cure. Only the
// readings that a conflict names can cure that, and the verdict offers those.
pub live listed: List<Entry> = match (workbook.outcome, @trials) {
  (_, some(found)) => ranking.of(workbook.plant, found)
  (:unsettled(_), none) => ranking.of(workbook.plant, [])
  else => []
}

// The readings to point at, which are either suspect or in conflict.
pub live accused: List<Instrument> = match (workbook.outcome, @verdict) {
  (:conflict(conflict), _) => conflict.readings
  (_, some(:suspects(likeliest))) => likeliest.map(trial => trial.instrument)
  else => []
}

// The readings that the verdict offers to set aside.
pub live offered: List<Instrument> = if workbook.outcome is :conflict(_) or @accused.size == 1 {
  @accused.filter(instrument => workbook.plant.can_set_aside(instrument))
} else {
  []
}

task try_each_reading {
  restart on workbook.plant

  var search = Search(workbook.plant, workbook.balance else return)
  var slice_start = Clock.monotonic()
  while not search.is_finished() {
    @readings_tried = search.readings_tried()
    if Clock.monotonic() - slice_start >= Pace.slice() {
      await sleep(Pace.pause())
      slice_start = Clock.monotonic()
    }

    search.try_next()
  }

  @finished = search
}
