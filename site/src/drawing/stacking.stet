// Settles slots in their columns, so that the ones that are tied together line up and none overlap.

const gap = 10.0

// A slot reaches `above` and `below` its anchor, which is at `y`.
pub data Slot { column: Int, above: F64, below: F64, y: F64 = 0.0 }

// Asks for the slot `to` to be `drop` lower than the slot `from`. A heavier tie pulls harder.
pub data Tie { from: Size, to: Size, drop: F64, weight: F64 }

pub type Sweep = rightward | leftward | steadying

// A sweep in one direction follows the slots behind it, and may reorder a column to undo crossings.
// A steadying one follows both sides, and keeps the order.
pub fn settle(edit slots: List<Slot>, ties: [Tie], sweep: Sweep) {
  columns = (slots.map(slot => slot.column).max() else 0) + 1
  for step in 0..columns {
    column = if sweep == :leftward { columns - 1 - step } else { step }
    var members = List<(Size, F64)>()
    for at, slot in slots {
      if slot.column == column { members.push((at, wish(slots, ties, at, sweep))) }
    }

    members.sort_by(((at, _)) => in_hundredths(slots[at].y))
    if sweep != :steadying { members.sort_by(((_, y)) => in_hundredths(y)) }
    stack(edit slots, members)
  }
}

pub fn in_hundredths(y: F64) -> Int { (y * 100.0).round().to_int_clamped() }

// Where a slot's ties would put it.
fn wish(slots: [Slot], ties: [Tie], at: Size, sweep: Sweep) -> F64 {
  var sum = 0.0, weight = 0.0
  for tie in ties {
    if tie.from != at and tie.to != at { continue }
    (other, drop) = if tie.to == at { (slots[tie.from], tie.drop) } else { (slots[tie.to], -tie.drop) }
    is_ahead = match sweep {
      :rightward => other.column > slots[at].column
      :leftward => other.column < slots[at].column
      :steadying => false
    }

    if not is_ahead { (sum, weight) = (sum + tie.weight * (other.y + drop), weight + tie.weight) }
  }

  if weight > 0.0 { sum / weight } else { slots[at].y }
}

// Slots that touch, and so move as one. `shifts` is the sum of how far each would like them to.
data Clump { count: Int, shifts: F64 }

fn Clump.shift(self) -> F64 { @shifts / F64(@count) }

// Keeps the slots in this order, each as near to its wish as the others leave room for. They're
// packed tight, and then each clump is shifted, merging with any that it would run into.
fn stack(edit slots: List<Slot>, members: [(Size, F64)]) {
  var clumps = List<Clump>(), top = 0.0
  for (at, wished) in members {
    slots[at].y = top + slots[at].above
    top = slots[at].y + slots[at].below + gap
    var clump = Clump { count: 1, shifts: wished - slots[at].y }
    while clumps.last() is some(last) and last.shift() > clump.shift() {
      clump = Clump { count: last.count + clump.count, shifts: last.shifts + clump.shifts }
      _ = clumps.pop()
    }

    clumps.push(clump)
  }

  shifts = clumps.flat_map(clump => List.filled(clump.count, clump.shift()))
  for i, (at, _) in members { slots[at].y += shifts[i] }
}
