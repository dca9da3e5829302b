// A search for a faulty reading, which can be left between one trial and the next.
import ./balance { Balance }
import ./plant { Plant }
import ./sheet { Instrument }
import ./suspects { Trial }

pub type Search { plant: Plant, whole: Balance, readings: List<Instrument>, trials: List<Trial> }
  claim is_list_of(@readings, @plant)
  claim @trials.size <= @readings.size
  claim every at, trial in @trials { trial.instrument == @readings[at] }

spec fn is_list_of(readings: [Instrument], tried: Plant) -> Bool {
  every instrument: Instrument {
    readings.has(instrument) == plant.has_reading(tried, instrument)
  }
}

pub fn Search.new(plant: Plant, whole: Balance) -> Search {
  Search { plant, whole, readings: plant.instruments(), trials: [] }
}

pub fn Search.readings_tried(self) -> Int { @trials.size }

pub fn Search.is_finished(self) -> Bool { @trials.size == @readings.size }

pub fn Search.try_next(edit self) {
  require not @is_finished()
  claim @readings_tried() == old @readings_tried() + 1

  @trials.push(suspects.try_without(@plant, @whole, @readings[@trials.size]))
}

// Trials are never given for a plant that has changed, or while a reading has none.
pub fn Search.trials_for(self, current: Plant) -> List<Trial>? {
  claim (result is not none) == (@is_finished() and @plant == current)
  claim if result is some(found) {
    every instrument: Instrument {
      (any trial in found { trial.instrument == instrument })
        == plant.has_reading(current, instrument)
    }
  }

  if @is_finished() and @plant == current { copy @trials } else { none }
}
