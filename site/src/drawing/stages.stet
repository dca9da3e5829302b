// Puts a plant's places in order from left to right, so that only recycles run backward.
import ../rules/plant { Plant }

// Each place's stage, counting from 0. No stream joins two places of the same stage.
pub fn of(plant: Plant) -> List<Int> {
  order = downstream_order(plant)
  var stages = List.filled(plant.places.size, 0)
  for at, place in order {
    for link in plant.links {
      if link.to == place and order[..at].has(link.from) {
        stages[place] = max(stages[place], stages[link.from] + 1)
      }
    }
  }

  // A feed that joins halfway along starts just before the place where it joins, unless a water
  // line leads to its source.
  for at in 0..plant.places.size {
    if plant.links.any(link => link.to == at) { continue }
    fed = plant.links.filter(link => link.from == at).map(link => stages[link.to])
    stages[at] = (fed.min() else 1) - 1
  }

  stages
}

// Each place comes before those that it feeds, unless a stream leads back round a loop.
fn downstream_order(plant: Plant) -> List<Size> {
  var is_seen = List.filled(plant.places.size, false), finished = List<Size>()
  starts = List.filled_by(plant.places.size, at => at)

  // Starting where the ore does leaves it to the water to run backward.
  is_mine = starts.map(at => plant.links.any(link => link.from == at and plant.is_feed(link)))
  for start in starts.sorted_by(at => (not is_mine[at], plant.places[at].role != :source)) {
    visit(plant, start, edit is_seen, edit finished)
  }

  finished.reversed()
}

fn visit(plant: Plant, place: Size, edit is_seen: List<Bool>, edit finished: List<Size>) {
  if is_seen[place] { return }
  is_seen[place] = true
  for link in plant.links {
    if link.from == place { visit(plant, link.to, edit is_seen, edit finished) }
  }

  finished.push(place)
}
