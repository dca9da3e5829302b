// Where everything goes on the flowsheet. The places stand in the even columns. Each stream has a
// slot of its own in every column that it crosses, so it never runs through a place, and its slot
// in an odd column has room for its label.
import ../rules/plant { Link, Plant }
import ./stacking { Slot, Tie }
import ./stages

const name_height = 18.0
const label_height = 30.0
const least_bar = 14.0
const margin = 12.0

pub data Spot { column: Int, y: F64 }

// A place is drawn as an upright bar, whose middle is at its spot.
pub data Bar { spot: Spot, height: F64 }

// A stream's middle line, from its source to its destination. A recycle turns round at each end, so
// its first two spots share a column, and so do its last two.
pub data Route { spots: List<Spot>, label: Spot, is_recycle: Bool }

pub data Layout { bars: List<Bar>, routes: List<Route>, columns: Int, height: F64 }

// The slots that a stream passes through. It meets the first and the last that far below their
// middles.
data Chain {
  slots: List<Size>,
  label: Size,
  width: F64,
  is_recycle: Bool,
  exit: F64 = 0.0,
  entry: F64 = 0.0,
}

// `widths` says how thick each stream is drawn.
pub fn Layout.of(plant: Plant, widths: [F64]) -> Layout {
  place_stages = stages.of(plant)
  heights = List.filled_by(plant.places.size, place => bar_height(plant, widths, place))
  var slots = List.filled_by(
    plant.places.size,
    at => slot_around(2 * place_stages[at], heights[at], name_height),
  )
  var chains = List<Chain>()
  for at, link in plant.links { chains.push(add_chain(edit slots, link, widths[at])) }

  stacking.untangle(edit slots, ties_of(chains, slots))
  for place in 0..plant.places.size { share_bar(edit chains, slots, place) }
  stacking.straighten(edit slots, ties_of(chains, slots))
  height = move_into_frame(edit slots)

  Layout {
    bars: List.filled_by(heights.size, at => Bar { spot: spot_of(slots[at]), height: heights[at] }),
    routes: chains.map(chain => route_of(chain, slots)),
    columns: (slots.map(slot => slot.column).max() else 0) + 1,
    height,
  }
}

fn bar_height(plant: Plant, widths: [F64], place: Size) -> F64 {
  var entering = 0.0, leaving = 0.0
  for at, link in plant.links {
    if link.to == place { entering += widths[at] }
    if link.from == place { leaving += widths[at] }
  }

  max(least_bar, max(entering, leaving))
}

fn slot_around(column: Int, height: F64, text_height: F64) -> Slot {
  Slot { column, above: height / 2.0 + text_height, below: height / 2.0 }
}

fn add_chain(edit slots: List<Slot>, link: Link, width: F64) -> Chain {
  (from, to) = (slots[link.from].column, slots[link.to].column)
  is_recycle = to < from
  columns = if is_recycle {
    List.filled_by(from - to + 1, i => from - i)
  } else {
    List.filled_by(to - from - 1, i => from + 1 + i)
  }

  // The label goes in the odd column that's nearest to the middle.
  label = slots.size + (if is_recycle { 1 } else { 0 }) + (to - from).abs() / 4 * 2
  var passed: List<Size> = [link.from]
  for column in columns {
    passed.push(slots.size)
    slots.push(slot_around(column, width, if slots.size == label { label_height } else { 0.0 }))
  }

  Chain { slots: passed + [link.to], label, width, is_recycle }
}

// Each stream pulls itself straight, but a recycle hangs below the two places that it joins.
fn ties_of(chains: [Chain], slots: [Slot]) -> List<Tie> {
  chains.flat_map(chain => {
    last = chain.slots.size - 2
    List.filled_by(last + 1, i => {
      (from, to) = (chain.slots[i], chain.slots[i + 1])
      hang = label_height + chain.width
      drop = if i == 0 {
        if chain.is_recycle { slots[from].below + hang } else { chain.exit }
      } else if i == last {
        -(if chain.is_recycle { slots[to].below + hang } else { chain.entry })
      } else {
        0.0
      }

      // A long stream should do its bending at its ends.
      Tie { from, to, drop, weight: chain.width * (if 0 < i < last { 10.0 } else { 1.0 }) }
    })
  })
}

// Gives each stream its own stretch of a place's bar, in an order that keeps them from crossing.
fn share_bar(edit chains: List<Chain>, slots: [Slot], place: Size) {
  for is_exit in [true, false] {
    var meeting = List<(Int, Size)>()
    for at, chain in chains {
      path = if is_exit { copy chain.slots } else { chain.slots.reversed() }
      if path[0] == place {
        meeting.push((order_on_bar(chain, slots[place], slots[path[1]]), at))
      }
    }

    var top = -meeting.sum(((_, at)) => chains[at].width) / 2.0
    for (_, at) in meeting.sorted() {
      middle = top + chains[at].width / 2.0
      if is_exit { chains[at].exit = middle } else { chains[at].entry = middle }
      top += chains[at].width
    }
  }
}

// Recycles go at the ends of the bar, with the tightest turn outermost.
fn order_on_bar(chain: Chain, place: Slot, next: Slot) -> Int {
  drop = next.y - place.y
  stacking.in_hundredths(if chain.is_recycle { (1e6).copysign(drop) - drop } else { drop })
}

// Returns the height of the frame.
fn move_into_frame(edit slots: List<Slot>) -> F64 {
  var top = F64.infinity(), height = 0.0
  for slot in slots { top = min(top, slot.y - slot.above) }
  for edit slot in slots {
    slot.y += margin - top
    height = max(height, slot.y + slot.below + margin)
  }

  height
}

fn spot_of(slot: Slot) -> Spot { Spot { column: slot.column, y: slot.y } }

fn route_of(chain: Chain, slots: [Slot]) -> Route {
  var spots = chain.slots.map(at => spot_of(slots[at]))
  spots[0].y += chain.exit
  spots[chain.slots.size - 1].y += chain.entry
  Route { spots, label: spot_of(slots[chain.label]), is_recycle: chain.is_recycle }
}
