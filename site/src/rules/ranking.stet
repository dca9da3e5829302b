// The list of readings, in which any that isn't exact can be set aside. It's made from the plant
// and not from the trials, so a reading has its entry whatever became of its trial.
import ./plant { Plant }
import ./sheet { Instrument, Quantity }
import ./suspects { Trial }

pub data Entry { instrument: Instrument, trial: Trial?, can_set_aside: Bool }

fn Entry.relief(self) -> Size { @trial?.relief else 0 }

pub fn Entry.is_checked(self) -> Bool { @trial?.is_checked() == true }

// The likeliest come first, and those that nothing checks go last. A tie stays in the table's
// order.
pub fn of(tried: Plant, trials: [Trial]) -> List<Entry> {
  claim is_permutation(result.map(entry => entry.instrument), tried.instruments())
  claim every i in 1..result.size { result[i - 1].relief() >= result[i].relief() }
  claim every i in 1..result.size { result[i - 1].is_checked() or not result[i].is_checked() }
  claim every entry in result {
    identical(entry.trial, trials.first_where(trial => trial.instrument == entry.instrument))
      and entry.can_set_aside == tried.can_set_aside(entry.instrument)
  }

  // No reading is left with no way to set it aside, unless it's exact.
  claim every link in tried.links {
    every quantity: Quantity {
      if link.reading(quantity)?.is_exact == false {
        any entry in result {
          entry.instrument == Instrument { stream: link.id, quantity } and entry.can_set_aside
        }
      }
    }
  }

  entries = tried.instruments().map(instrument => Entry {
    instrument,
    trial: trials.first_where(trial => trial.instrument == instrument),
    can_set_aside: tried.can_set_aside(instrument),
  })

  ranked = entries.sorted_by(entry => (-entry.relief(), not entry.is_checked()))

  prove every link in tried.links {
    every quantity: Quantity {
      if link.reading(quantity) is not none {
        tried.instruments().has(Instrument { stream: link.id, quantity })
      }
    }
  }

  ranked
}
