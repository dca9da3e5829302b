// Finds the machines that can only balance if some blank stream carries less than nothing. What's
// spare anywhere is sent down the blank streams to where it's needed, until no more can be sent.
import graph { Graph }
import ./figure
import ./fit { Fit }
import ./ledger { Ledger }
import ./unknowns { Material }

// Between them, these machines give out more than they take in, and no blank stream enters to make
// it up. Or they take in more, and none leaves. Without any one of them, the gap would be smaller.
pub data Shortfall { machines: List<Size>, material: Material }

// Rounding can open a gap where the blanks come to exactly zero. So the search is made before
// rounding, and a gap that it finds counts only if it's in the figures that are shown too.
pub fn find(ledger: Ledger, fit: Fit) -> List<Shortfall> {
  var found = List<Shortfall>()
  for material in Material.all {
    for side in [1, -1] {
      network = Network.of(ledger, fit, material, side)
      for machines in network.short_groups() {
        if side * shown_inflow(ledger, machines, material) < 0 {
          found.push(Shortfall { machines, material })
        }
      }
    }
  }

  found
}

fn shown_inflow(ledger: Ledger, machines: [Size], material: Material) -> Int {
  var net = 0
  for line in ledger.lines {
    shown = ledger.figure(line, material) else continue
    net += machines.sum(machine => line.link.direction_at(machine)) * shown.units
  }

  net
}

// Each place has what it can spare, in units of the last digit, and the most that it can draw from
// each of its neighbors.
type Network { spare: List<F64>, can_draw: List<Map<Int, F64>> }

// A side of -1 turns every stream around, so that a surplus with no way out is found as a shortage.
fn Network.of(ledger: Ledger, fit: Fit, material: Material, side: Int) -> Network {
  one = F64(figure.units_in_one(ledger.decimals))
  var spare = ledger.places.map(it => if it.role == :machine { 0.0 } else { F64.infinity() })
  var can_draw = ledger.places.map(_ => Map<Int, F64>())
  for at, line in ledger.lines {
    link = line.link
    (from, to) = if side == 1 { (link.from, link.to) } else { (link.to, link.from) }
    if ledger.figure(line, material) is some(shown) {
      units = fit.possible_tons(at, material) * one
      doubt = doubt_in(shown.deviation * one)
      spare[from] += doubt - units
      spare[to] += doubt + units
    } else {
      can_draw[to][from] = F64.infinity()
    }
  }

  Network { spare, can_draw }
}

// The fit stops within about a ten-millionth of a deviation, so each machine gets the benefit of
// that doubt. It's kept to a small part of the last digit, so as not to excuse a gap that shows.
fn doubt_in(deviation: F64) -> F64 { (1e-7 * deviation).clamp(0.005, 0.25) }

// A machine that's left short is grouped with all that it could draw on, since they ran out too.
fn Network.short_groups(take self) -> List<List<Size>> {
  places = List.filled_by(@spare.size, at => Size(at))
  for place in places {
    while @spare[place] < 0.0
        and @suppliers().shortest_path(place, it => @spare[it] > 0.0) is some(path) {
      @draw_along(path)
    }
  }

  suppliers = @suppliers()
  is_short = suppliers.descendants(@spare.map(spare => spare < 0.0))
  short = places.filter(place => is_short[place])
  var joined = graph.UnionFind()
  for place in short {
    for supplier in suppliers.successors(place) { _ = joined.union(place, supplier) }
  }

  labels = joined.labels(places.size)
  Set.of(short.map(it => labels[it])).map(label => short.filter(it => labels[it] == label))
}

fn Network.suppliers(self) -> Graph {
  Graph.of(@can_draw, (edges, limits) => {
    for neighbor, limit in limits {
      if limit > 0.0 { edges.add(neighbor) }
    }
  })
}

// The first place draws all that it can from the last. Whatever is drawn can be drawn back later,
// so an early choice never leaves another machine short.
fn Network.draw_along(edit self, path: [Int]) {
  (needy, giver) = (path[0], path[path.size - 1])
  var amount = min(-@spare[needy], @spare[giver])
  for i in 1..path.size { amount = min(amount, @can_draw[path[i - 1]][path[i]]) }

  @spare[needy] += amount
  @spare[giver] -= amount
  for i in 1..path.size {
    @can_draw[path[i - 1]][path[i]] -= amount
    @can_draw[path[i]].get_or_insert(path[i - 1], 0.0) += amount
  }
}
