// Finds the machines that can only balance if some blank stream carries less than nothing. What's
// spare anywhere is sent down the blank streams to where it's needed, until no more can be sent.
import graph { Graph }
import ./figure
import ./fit { Fit }
import ./ledger { Ledger, Line }
import ./unknowns { Material }

part proofs/shortfall

// Between them, these machines give out more than they take in, and no blank stream enters to make
// it up. Or they take in more, and none leaves. Without any one of them, the gap would be smaller.
pub data Shortfall { machines: List<Size>, material: Material }

// Rounding can open a gap where the blanks come to exactly zero. So gaps are looked for before
// rounding, and one counts only if it's in the figures that are shown too.
pub fn find(ledger: Ledger, fit: Fit) -> List<Shortfall> {
  claim every it in result { it.shows_in(ledger) }

  var found = List<Shortfall>()
  for material in Material.all.filter(material => ledger.must_balance(material)) {
    for side in [1, -1] {
      network = Network.of(ledger, fit, material, side)
      for machines in network.short_groups() {
        if is_short(ledger, machines, material, side) {
          found.push(Shortfall { machines, material })
        }
      }
    }
  }

  found
}

pub spec fn Shortfall.shows_in(self, ledger: Ledger) -> Bool {
  has_gap(ledger, @machines, @material, 1) or has_gap(ledger, @machines, @material, -1)
}

// The figures show more leaving these machines than entering, and no blank stream enters them.
spec fn has_gap(ledger: Ledger, machines: [Size], material: Material, side: Int) -> Bool {
  (every at in machines {
    at < ledger.places.size and ledger.places[at].role == :machine
  })
    and (every line in ledger.lines {
      ledger.figure(line, material) is not none or crossing(line, machines, side) <= 0
    })
    and ledger.lines.sum(
      line => crossing(line, machines, side) * shown_units(ledger, line, material)
    ) < 0
}

// 1 if the stream enters this group of machines from outside it, -1 if it leaves, and otherwise 0.
spec fn crossing(line: Line, machines: [Size], side: Int) -> Int {
  side * (Int(machines.has(line.link.to)) - Int(machines.has(line.link.from)))
}

spec fn shown_units(ledger: Ledger, line: Line, material: Material) -> Int {
  ledger.figure(line, material)?.units else 0
}

// The network works in floats and is only tested, so each group that it proposes has to pass this.
fn is_short(ledger: Ledger, machines: [Size], material: Material, side: Int) -> Bool {
  require side == 1 or side == -1
  claim result == has_gap(ledger, machines, material, side)

  if machines.any(it => ledger.places.get(it)?.role != some(:machine)) { return false }
  var net = 0
  for at, line in ledger.lines {
    invariant net == ledger.lines[..at].sum(
      it => crossing(it, machines, side) * shown_units(ledger, it, material)
    )

    inward = side * (Int(machines.has(line.link.to)) - Int(machines.has(line.link.from)))
    match ledger.figure(line, material) {
      some(shown) => net += inward * shown.units
      none => if inward > 0 { return false }
    }
  }

  net < 0
}

// A plant that can balance with no negative flow in a blank stream is never called short. However
// the blanks are filled, even in `parts` of the last digit, some machine that's named is out.
pub proof fn no_filling_balances(
  ledger: Ledger,
  found: Shortfall,
  flow: fn(Line) -> Int,
  parts: Int,
) {
  require found.shows_in(ledger), parts >= 1
  require every line in ledger.lines {
    if ledger.figure(line, found.material) is some(shown) {
      flow(line) == parts * shown.units
    } else {
      flow(line) >= 0
    }
  }

  claim any machine in found.machines { not is_even(ledger.lines, machine, flow) }

  side = if has_gap(ledger, found.machines, found.material, 1) { 1 } else { -1 }
  if every machine in found.machines { is_even(ledger.lines, machine, flow) } {
    group_is_even(ledger.lines, found.machines, flow)
    filling_keeps_the_gap(ledger.lines, ledger, found, side, flow, parts)
  }
}

spec fn is_even(lines: [Line], machine: Size, flow: fn(Line) -> Int) -> Bool {
  lines.sum(line => if line.link.to == machine { flow(line) } else { 0 })
    == lines.sum(line => if line.link.from == machine { flow(line) } else { 0 })
}

// Each place has what it can spare, in units of the last digit, and the most that it can draw from
// each of its neighbors.
type Network { spare: List<F64>, can_draw: List<Map<Int, F64>> }

// A side of -1 turns every stream around, so that a surplus with no way out is found as a shortage.
fn Network.of(ledger: Ledger, fit: Fit, material: Material, side: Int) -> Network {
  one = F64(figure.units_in_one(ledger.decimals))
  var spare = ledger.places.map(it => if it.role == :machine { 0.0 } else { F64.infinity() })
  var can_draw = ledger.places.map(_ => Map<Int, F64>())
  for at, line in ledger.lines {
    link = line.link
    (from, to) = if side == 1 { (link.from, link.to) } else { (link.to, link.from) }
    if ledger.figure(line, material) is some(shown) {
      units = fit.possible_tons(at, material) * one
      doubt = doubt_in(shown.deviation * one)
      spare[from] += doubt - units
      spare[to] += doubt + units
    } else {
      can_draw[to][from] = F64.infinity()
    }
  }

  Network { spare, can_draw }
}

// The fit stops within about a ten-millionth of a deviation, so each machine gets the benefit of
// that doubt. It's kept to a small part of the last digit, so as not to excuse a gap that shows.
fn doubt_in(deviation: F64) -> F64 { (1e-7 * deviation).clamp(0.005, 0.25) }

// A machine that's left short is grouped with all that it could draw on, since they ran out too.
fn Network.short_groups(take self) -> List<List<Size>> {
  places = List.filled_by(@spare.size, at => Size(at))
  for place in places {
    while @spare[place] < 0.0
        and @suppliers().shortest_path(place, it => @spare[it] > 0.0) is some(path) {
      @draw_along(path)
    }
  }

  suppliers = @suppliers()
  is_short = suppliers.descendants(@spare.map(spare => spare < 0.0))
  short = places.filter(place => is_short[place])
  var joined = graph.UnionFind()
  for place in short {
    for supplier in suppliers.successors(place) { _ = joined.union(place, supplier) }
  }

  labels = joined.labels(places.size)
  Set.of(short.map(it => labels[it])).map(label => short.filter(it => labels[it] == label))
}

fn Network.suppliers(self) -> Graph {
  Graph.of(@can_draw, (edges, limits) => {
    for neighbor, limit in limits {
      if limit > 0.0 { edges.add(neighbor) }
    }
  })
}

// The first place draws all that it can from the last. Whatever is drawn can be drawn back later,
// so an early choice never leaves another machine short.
fn Network.draw_along(edit self, path: [Int]) {
  (needy, giver) = (path[0], path[path.size - 1])
  var amount = min(-@spare[needy], @spare[giver])
  for i in 1..path.size { amount = min(amount, @can_draw[path[i - 1]][path[i]]) }

  @spare[needy] += amount
  @spare[giver] -= amount
  for i in 1..path.size {
    @can_draw[path[i - 1]][path[i]] -= amount
    @can_draw[path[i]].get_or_insert(path[i - 1], 0.0) += amount
  }
}
