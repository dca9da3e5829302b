// Least squares knows nothing of physics, so a balance can add up and still be impossible. These
// are reported and not corrected, since they're the best clue that a reading or a route is wrong.
import ./ledger { Ledger, Line }
import ./unknowns { Material }

pub type Concern =
  | runs_backward(stream: Int)
  | impossible_grade(stream: Int)
  // The machine only balances if its blank streams carry less than nothing.
  | overdrawn(machine: Size, material: Material)

pub fn find(ledger: Ledger) -> List<Concern> {
  var concerns = ledger.lines.filter_map(line => concern_about(ledger, line))
  for at, place in ledger.places {
    if place.role != :machine { continue }
    if Material.all.first_where(it => is_overdrawn(ledger, at, it)) is some(material) {
      concerns.push(:overdrawn(at, material))
    }
  }

  concerns
}

// The streams that exact readings leave with no flow, though none was read as 0. That may be true,
// but it's also the only way for two different exact grades to be the same ore.
pub fn stopped_streams(ledger: Ledger) -> List<Int> {
  stopped = ledger.lines.filter(line => {
    solids = ledger.figure(line, :solids) else return false
    solids.units == 0 and solids.deviation < 1e-9 and line.link.flow?.amount != some(0)
  })

  stopped.map(line => line.link.id)
}

fn concern_about(ledger: Ledger, line: Line) -> Concern? {
  solids = ledger.figure(line, :solids)?.units
  phosphate = ledger.figure(line, :phosphate)?.units else 0
  grade = line.grade?.value() else 0.0
  if (solids else 0) < 0 { return :runs_backward(line.link.id) }

  // Rounding can put the phosphate one unit above the solids.
  is_too_rich = grade > 100.0 or (solids is some(most) and phosphate > most + 1)
  if is_too_rich or grade < 0.0 or phosphate < 0 { :impossible_grade(line.link.id) } else { none }
}

fn is_overdrawn(ledger: Ledger, machine: Size, material: Material) -> Bool {
  var surplus = 0, blank_sides = Set<Int>()
  for line in ledger.lines {
    direction = line.link.direction_at(machine)
    if direction == 0 { continue }
    match ledger.figure(line, material) {
      some(figure) => surplus += direction * figure.units
      none => _ = blank_sides.add(direction)
    }
  }

  (surplus < 0 and not blank_sides.has(1)) or (surplus > 0 and not blank_sides.has(-1))
}
