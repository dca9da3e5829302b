// Settles slots in their columns, so that the ones that are tied together line up and none overlap.
import random

const gap = 16.0
const shuffles = 12
const steadying_sweeps = 150

// A slot reaches `above` and `below` its anchor, which is at `y`.
pub data Slot { column: Int, above: F64, below: F64, y: F64 = 0.0 }

// Asks for the slot `to` to be `drop` lower than the slot `from`. A heavier tie pulls harder.
pub data Tie { from: Size, to: Size, drop: F64, weight: F64 }

// A sweep in one direction follows the slots behind it, and may reorder a column to undo crossings.
// A steadying one follows both sides, and keeps the order.
type Sweep = rightward | leftward | steadying

// A tie as one of its slots feels it.
data Pull { other: Size, drop: F64, weight: F64 }

data Wish { slot: Size, y: F64, weight: F64 }

// Orders each column so that few ties cross. Sweeping can get stuck, so it's tried from a few
// shuffles too, which are the same every time.
pub fn untangle(edit slots: List<Slot>, ties: [Tie]) {
  sweeps = [Sweep.rightward, :leftward, :rightward, :leftward, :rightward]
  settle(edit slots, ties, sweeps)
  var rng = random.new(1)
  for _ in 0..shuffles {
    if crossings(slots, ties) == 0 { return }
    var shuffled = slots.map(slot => Slot { ..slot, y: 1000.0 * rng.float() })
    settle(edit shuffled, ties, sweeps)
    if crossings(shuffled, ties) < crossings(slots, ties) { slots = shuffled }
  }
}

pub fn straighten(edit slots: List<Slot>, ties: [Tie]) {
  settle(edit slots, ties, List.filled(steadying_sweeps, Sweep.steadying))
}

pub fn in_hundredths(y: F64) -> Int { (y * 100.0).round().to_int_clamped() }

fn crossings(slots: [Slot], ties: [Tie]) -> Int {
  spans = ties.filter_map(tie => {
    (from, to) = (slots[tie.from], slots[tie.to])
    if from.column == to.column { return none }
    if from.column < to.column { (from.column, from.y, to.y) } else { (to.column, to.y, from.y) }
  })

  spans.sum(a => spans.count(b => a.0 == b.0 and a.1 < b.1 and a.2 > b.2))
}

fn settle(edit slots: List<Slot>, ties: [Tie], sweeps: [Sweep]) {
  var pulls = List.filled(slots.size, List<Pull>())
  for tie in ties {
    pulls[tie.to].push(Pull { other: tie.from, drop: tie.drop, weight: tie.weight })
    pulls[tie.from].push(Pull { other: tie.to, drop: -tie.drop, weight: tie.weight })
  }

  var columns = List.filled((slots.map(slot => slot.column).max() else 0) + 1, List<Size>())
  for at, slot in slots { columns[slot.column].push(at) }

  for sweep in sweeps {
    for step in 0..columns.size {
      column = columns[if sweep == :leftward { columns.size - 1 - step } else { step }]
      var wishes = column.map(at => wish_of(slots, at, pulls[at], sweep))
      wishes.sort_by(wish => in_hundredths(slots[wish.slot].y))
      if sweep != :steadying { wishes.sort_by(wish => in_hundredths(wish.y)) }
      stack(edit slots, wishes)
    }
  }
}

// Where a slot's ties would put it. With none, it would like to stay, but not much.
fn wish_of(slots: [Slot], slot: Size, pulls: [Pull], sweep: Sweep) -> Wish {
  var sum = 0.0, weight = 0.0
  for pull in pulls {
    other = slots[pull.other]
    is_ahead = match sweep {
      :rightward => other.column > slots[slot].column
      :leftward => other.column < slots[slot].column
      :steadying => false
    }

    if is_ahead { continue }
    sum += pull.weight * (other.y + pull.drop)
    weight += pull.weight
  }

  if weight > 0.0 {
    Wish { slot, y: sum / weight, weight }
  } else {
    Wish { slot, y: slots[slot].y, weight: 0.1 }
  }
}

// Slots that touch, and so move as one, by the weighted mean of how far each would like to.
data Clump { count: Int, shift: F64, weight: F64 }

fn Clump.joined(self, other: Clump) -> Clump {
  weight = @weight + other.weight
  shift = (@shift * @weight + other.shift * other.weight) / weight
  Clump { count: @count + other.count, shift, weight }
}

// Keeps the slots in this order, each as near to its wish as the others leave room for. They're
// packed tight, and then each clump is shifted, joining any that it would run into.
fn stack(edit slots: List<Slot>, wishes: [Wish]) {
  var clumps = List<Clump>(), top = 0.0
  for wish in wishes {
    edit slot = slots[wish.slot]
    slot.y = top + slot.above
    top = slot.y + slot.below + gap
    var clump = Clump { count: 1, shift: wish.y - slot.y, weight: wish.weight }
    while clumps.last() is some(last) and last.shift > clump.shift {
      clump = last.joined(clump)
      _ = clumps.pop()
    }

    clumps.push(clump)
  }

  shifts = clumps.flat_map(clump => List.filled(clump.count, clump.shift))
  for i, wish in wishes { slots[wish.slot].y += shifts[i] }
}
