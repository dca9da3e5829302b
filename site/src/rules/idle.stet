// The streams that shut ones cut off from every feed or from every outlet, as in a line that's
// down. The sums alone would let one of them run backward into another, so the fit is told of them.
import graph { Graph }
import ./estimator { Estimator }
import ./exact
import ./plant { Link, Plant }

// Both are lists of positions in the plant. Ore could still go round the `loops`, but can't pass
// `through` the others unless one runs backward.
pub data Idle { through: List<Size>, loops: List<Size> }

// `allowed` is what the plant's exact rules allow.
pub fn Idle.of(plant: Plant, allowed: Estimator) -> Idle {
  positions = List.filled_by(plant.links.size, at => Size(at))
  open = positions.filter(at => not exact.is_shut(allowed, at))
  routes = routes_along(plant, open)
  (could_run, can_run) =
    (on_the_way(plant, routes_along(plant, positions)), on_the_way(plant, routes))
  cut_off = open.filter(at => could_run[at] and not can_run[at])

  Idle {
    through: cut_off.filter(at => not is_in_loop(plant.links[at], routes)),
    loops: cut_off.filter(at => is_in_loop(plant.links[at], routes)),
  }
}

fn routes_along(plant: Plant, links: [Size]) -> Graph {
  edges = links.map(at => (Int(plant.links[at].from), Int(plant.links[at].to)))
  Graph.from_edges(plant.places.size, edges) else panic("every stream joins two places")
}

// For each stream, whether these routes lead to it from a source, and on from it to an outlet.
fn on_the_way(plant: Plant, routes: Graph) -> List<Bool> {
  is_fed = routes.descendants(plant.places.map(place => place.role == :source))
  is_drained = routes.ancestors(plant.places.map(place => place.role == :outlet))
  plant.links.map(link => is_fed[link.from] and is_drained[link.to])
}

fn is_in_loop(link: Link, routes: Graph) -> Bool { routes.reached([link.to])[link.from] }
