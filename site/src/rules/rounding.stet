// Rounds a plant's flows so that the rounded figures still add up at every machine.
//
// Rounding each by itself would show 100.0 entering a machine and 33.3 + 33.3 + 33.3 leaving. But a
// balanced network can always be kept balanced by rounding each flow either up or down. So this
// rounds to the nearest, and then carries each spare unit away by the streams that mind least.
import ./plant { Plant }
import ./unknowns { Material }

// A flow never moves a whole unit, so one that's already whole stays as it is.
const furthest_move = 0.99999

// `value` counts in units of the last digit that's shown. A flow that isn't shown may move freely.
pub data Unrounded { value: F64, is_shown: Bool }

// Changing one stream by one unit, which carries a spare unit on from the place `from`.
data Move { link: Size, change: Int, from: Size }

data Route { cost: F64, last_move: Move? }

// The flows are of one material, and in the order of the plant's streams.
pub fn round_flows(plant: Plant, material: Material, flows: [Unrounded]) -> List<Int> {
  is_balanced = material.must_balance(plant.has_water_line())
  if is_balanced { round_together(plant, flows) } else { round_each(flows) }
}

// If the flows didn't balance, nor will the result.
fn round_together(plant: Plant, flows: [Unrounded]) -> List<Int> {
  var rounded = round_each(flows)
  for machine in plant.machines() {
    for _ in 0..plant.links.size {
      if spare_at(plant, rounded, machine) == 0 { break }
      for move in cheapest_moves(plant, flows, rounded, machine) {
        rounded[move.link] += move.change
      }
    }
  }

  rounded
}

fn round_each(flows: [Unrounded]) -> List<Int> {
  flows.map(flow => flow.value.round().to_int_clamped(-(1 << 53), 1 << 53))
}

fn spare_at(plant: Plant, rounded: [Int], place: Size) -> Int {
  var spare = 0
  for at, link in plant.links { spare += link.direction_at(place) * rounded[at] }
  spare
}

// Takes one unit of a machine's surplus or shortfall out of the plant, or to a machine that has the
// opposite. There are no moves if there's no way to.
fn cheapest_moves(plant: Plant, flows: [Unrounded], rounded: [Int], machine: Size) -> List<Move> {
  sign = spare_at(plant, rounded, machine).clamp(-1, 1)
  routes = routes_from(plant, flows, rounded, machine, sign)
  ends = routes.keys().filter(place => {
    plant.places[place].role != :machine or spare_at(plant, rounded, place) * sign < 0
  })

  var moves = List<Move>()
  var place = ends.min_by(end => routes.get(end)?.cost else 0.0) else return moves
  while routes.get(place)?.last_move is some(move) {
    moves.push(move)
    place = move.from
  }

  moves
}

// The cheapest way to each place, by Bellman and Ford's method. A move costs the error it leaves.
fn routes_from(
  plant: Plant,
  flows: [Unrounded],
  rounded: [Int],
  start: Size,
  sign: Int,
) -> Map<Size, Route> {
  var routes = Map<Size, Route>()
  routes[start] = Route { cost: 0.0, last_move: none }
  for _ in plant.places {
    for at, link in plant.links {
      for (from, to, change) in [(link.from, link.to, sign), (link.to, link.from, -sign)] {
        so_far = routes.get(from)?.cost else continue
        error = if flows[at].is_shown {
          (F64(rounded[at] + change) - flows[at].value).abs()
        } else {
          0.0
        }

        if error <= furthest_move and so_far + error < (routes.get(to)?.cost else F64.infinity()) {
          routes[to] = Route { cost: so_far + error, last_move: Move { link: at, change, from } }
        }
      }
    }
  }

  routes
}
