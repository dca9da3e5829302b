// The streams that held readings or the routes leave with no flow, though none was read as 0. That
// may be true, but it's also the only way for two different exact grades to be the same ore.
import ./exact
import ./ledger { Ledger }
import ./plant { Plant }
import ./sheet { Instrument }
import ./unknowns { Unknowns }

// The routes are blamed for the streams that they'd stop with no readings at all, and the exact
// readings only for the others that they'd stop with no meter held at 0.
pub type Cause = routes | exact_readings | held_zeros

pub data Stoppage { stream: Int, cause: Cause }

pub fn find(ledger: Ledger) -> List<Stoppage> {
  stopped = stopped_streams(ledger)
  if stopped.is_empty() { return [] }
  whole = ledger.plant()
  open_unread = open_without(whole, whole.instruments())
  open_without_zeros = open_without(whole, whole.held_zeros())
  stopped.map(stream => {
    cause: Cause = if not open_unread.has(stream) {
      :routes
    } else if not open_without_zeros.has(stream) {
      :exact_readings
    } else {
      :held_zeros
    }

    Stoppage { stream, cause }
  })
}

fn stopped_streams(ledger: Ledger) -> List<Int> {
  stopped = ledger.lines.filter(line => {
    load = ledger.figure(line, unknowns.load_of(line.link)) else return false
    is_read_as_0 = [line.link.flow, line.link.solids_percent].any(it => it?.amount == some(0))
    load.units == 0 and load.deviation < 1e-9 and not is_read_as_0
  })

  stopped.map(line => line.link.id)
}

// The streams whose flow the exact rules would leave open, without these readings.
fn open_without(plant: Plant, readings: [Instrument]) -> List<Int> {
  var rest = copy plant, open = List<Int>()
  for reading in readings { rest = rest.without(reading) }
  known = exact.solutions(rest) else panic("fewer rules can't conflict")
  layout = Unknowns.of(rest)
  for at, link in rest.links {
    if not known.determines([layout.term(at, unknowns.load_of(link))]) { open.push(link.id) }
  }

  open
}
