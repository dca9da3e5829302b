// Asks whether the blank streams at a group of machines could be filled in at all, with nothing
// below zero, if each figure that's shown there may be off by up to its leeway. `blending` and
// `capacity` each say what the streams carry, and what limits that.
import graph
import ./estimator { Term }
import ./figure { Figure }
import ./ledger { Ledger, Line }
import ./simplex { Demands }
import ./unknowns { Material }

// The error of floats is below this share of the largest flow.
const doubt = 1e-7

// Each group is all the machines that are joined by streams with a blank for one of these.
pub fn groups_in(checked: Ledger, materials: [Material]) -> List<List<Size>> {
  var joined = graph.UnionFind(), machines = Set<Size>()
  for line in checked.lines.filter(line => materials.any(it => checked.figure(line, it) is none)) {
    ends = [line.link.from, line.link.to].filter(at => checked.places[at].role == :machine)
    for end in ends { machines.add(end) }
    if ends is [from, to] { _ = joined.union(from, to) }
  }

  labels = joined.labels(checked.places.size)
  sorted = machines.map(at => at).sorted()
  Set.of(sorted.map(at => labels[at])).map(label => sorted.filter(at => labels[at] == label))
}

pub fn meets(line: Line, machines: [Size]) -> Bool {
  machines.has(line.link.from) or machines.has(line.link.to)
}

// What a filling of some streams has to satisfy. Each stream has two unknowns.
pub type Filling { demands: Demands, streams: Size }

pub type Unknown = first | second

// One of the unknowns of the stream at this position.
pub fn term(at: Size, which: Unknown, factor: F64 = 1.0) -> Term {
  Term { unknown: 2 * at + Int(which), factor }
}

// Each machine has to balance each material. `carried` gives how much of one is in the stream at a
// position in `lines`.
pub fn Filling.new(
  lines: [Line],
  machines: [Size],
  materials: [Material],
  carried: fn(Size, Material) -> List<Term>,
) -> Filling {
  var demands = Demands(2 * lines.size)
  for material in materials {
    for machine in machines {
      var inflow = List<Term>()
      for at, line in lines {
        direction = F64(line.link.direction_at(machine))
        if direction == 0.0 { continue }
        for it in carried(at, material) {
          inflow.push(Term { ..it, factor: direction * it.factor })
        }
      }

      demands.equate(inflow, 0.0)
    }
  }

  Filling { demands, streams: lines.size }
}

pub fn Filling.hold_at(edit self, terms: [Term], value: F64) { @demands.equate(terms, value) }

pub fn Filling.keep_near(edit self, terms: [Term], shown: Figure) {
  (least, most) = shown.likely_range()
  @demands.limit(terms, least, most)
}

// Whether every filling misses by more than `rounding`, in tons.
pub fn Filling.is_impossible(self, rounding: F64) -> Bool {
  @demands.must_miss(rounding, F64(@streams) * doubt)
}
