// The streams that shut ones cut off from every feed or from every outlet, as in a line that's
// down. The sums alone would let one of them run backward into another, so the fit is told of them.
import graph { Graph }
import ./estimator { Estimator }
import ./exact
import ./plant { Link, Plant }
import ./unknowns { Material, Unknowns }

// Both are lists of unknowns, each a stream's solids or its water. That could still go round the
// `loops`, but can't pass `through` the others unless one runs backward.
pub data Idle { through: List<Size>, loops: List<Size> }

// `allowed` is what the plant's exact rules allow.
pub fn Idle.of(plant: Plant, allowed: Estimator) -> Idle {
  ore = idle_in(plant, allowed, :solids)
  if not plant.has_water_line() { return ore }
  water = idle_in(plant, allowed, :water)
  Idle { through: ore.through + water.through, loops: ore.loops + water.loops }
}

fn idle_in(plant: Plant, allowed: Estimator, material: Material) -> Idle {
  layout = Unknowns.of(plant)
  positions = List
    .filled_by(plant.links.size, at => Size(at))
    .filter(at => material == :water or not plant.links[at].is_water_line())
  open = positions.filter(at => not exact.is_shut(allowed, layout.index_of(at, material)))
  routes = routes_along(plant, open)
  (could_run, can_run) =
    (on_the_way(plant, routes_along(plant, positions)), on_the_way(plant, routes))

  var idle = Idle { through: [], loops: [] }
  for at in open.filter(at => could_run[at] and not can_run[at]) {
    edit kind = if is_in_loop(plant.links[at], routes) { idle.loops } else { idle.through }
    kind.push(layout.index_of(at, material))
  }

  idle
}

fn routes_along(plant: Plant, links: [Size]) -> Graph {
  edges = links.map(at => (Int(plant.links[at].from), Int(plant.links[at].to)))
  Graph.from_edges(plant.places.size, edges) else panic("every stream joins two places")
}

// For each stream, whether these routes lead to it from outside the machines, and on out of them.
fn on_the_way(plant: Plant, routes: Graph) -> List<Bool> {
  is_outside = plant.places.map(place => place.role != :machine)
  (is_fed, is_drained) = (routes.descendants(is_outside), routes.ancestors(is_outside))
  plant.links.map(link => is_fed[link.from] and is_drained[link.to])
}

fn is_in_loop(link: Link, routes: Graph) -> Bool { routes.reached([link.to])[link.from] }
