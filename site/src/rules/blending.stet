// Finds the machines whose blank streams can't carry both the solids and the phosphate, though they
// might carry either. Each such stream is taken as a blend of its leanest likely ore and its
// richest, and neither part may be less than nothing.
import graph
import ./estimator { Equation, Term }
import ./figure
import ./fit { Fit }
import ./ledger { Ledger, Line }
import ./simplex
import ./unknowns { Material }

// Scatter alone often puts a splitter's feed a little above or below all of its outlets. So a
// blank stream's grade may be this many deviations from the one that's shown.
const leeway = 2.0

// The fit's own error is below this share of the largest flow.
const doubt = 1e-7

// Each group is all the machines that its blank streams join.
pub fn impossible_groups(checked: Ledger, fit: Fit) -> List<List<Size>> {
  groups_in(checked).filter(machines => is_impossible(checked, fit, machines))
}

fn groups_in(checked: Ledger) -> List<List<Size>> {
  var joined = graph.UnionFind(), machines = Set<Size>()
  for line in checked.lines.filter(line => has_blank(checked, line)) {
    ends = [line.link.from, line.link.to].filter(at => checked.places[at].role == :machine)
    for end in ends { machines.add(end) }
    if ends is [from, to] { _ = joined.union(from, to) }
  }

  labels = joined.labels(checked.places.size)
  sorted = machines.map(at => at).sorted()
  Set.of(sorted.map(at => labels[at])).map(label => sorted.filter(at => labels[at] == label))
}

fn has_blank(checked: Ledger, line: Line) -> Bool {
  Material.all.any(material => checked.figure(line, material) is none)
}

// A stream at one of a group's machines. It has the flows that are shown, before their rounding.
data Stream { line: Line, solids: F64?, phosphate: F64? }

fn is_impossible(checked: Ledger, fit: Fit, machines: [Size]) -> Bool {
  var streams = List<Stream>()
  for at, line in checked.lines {
    if not (machines.has(line.link.from) or machines.has(line.link.to)) { continue }
    streams.push(Stream {
      line,
      solids: fit.tons(at, :solids)?.value,
      phosphate: fit.tons(at, :phosphate)?.value,
    })
  }

  digit = 1.0 / F64(figure.units_in_one(checked.decimals))
  var equations = balances(streams, machines), largest = 0.0
  for stream in streams { largest = max(largest, (stream.solids else 0.0).abs()) }
  if largest < digit / 2.0 { equations.extend(some_feed(streams, machines, 1e6 * digit)) }
  slack = F64(streams.size) * (digit + doubt * largest)
  simplex.must_miss(equations, 2 * streams.size, slack)
}

// Each machine balances, and a stream that shows just one of its flows has that one.
fn balances(streams: [Stream], machines: [Size]) -> List<Equation> {
  var equations = List<Equation>()
  for material in Material.all {
    for machine in machines {
      var balance = Equation { terms: [], value: 0.0, deviation: 0.0 }
      for at, stream in streams {
        direction = F64(stream.line.link.direction_at(machine))
        if stream.solids is not none and stream.phosphate is not none {
          balance.value -= direction * (stream.tons(material) else panic("both are shown"))
        } else if direction != 0.0 {
          balance.terms.extend(stream.blend(at, material, direction))
        }
      }

      equations.push(balance)
    }

    for at, stream in streams {
      if (stream.solids is none) != (stream.phosphate is none)
          and stream.tons(material) is some(value) {
        equations.push(Equation { terms: stream.blend(at, material, 1.0), value, deviation: 0.0 })
      }
    }
  }

  equations
}

// With assays alone, no flow at all would always balance. So some ore has to enter, if the blank
// streams give it a way in and a way out.
fn some_feed(streams: [Stream], machines: [Size], tons: F64) -> List<Equation> {
  var terms = List<Term>(), can_leave = false
  for at, stream in streams {
    if stream.solids is not none { continue }
    if not machines.has(stream.line.link.from) { terms.extend(stream.blend(at, :solids, 1.0)) }
    if not machines.has(stream.line.link.to) { can_leave = true }
  }

  if terms.is_empty() or not can_leave { return [] }
  [Equation { terms, value: tons, deviation: 0.0 }]
}

fn Stream.tons(self, material: Material) -> F64? {
  match material {
    :solids => @solids
    :phosphate => @phosphate
  }
}

// What the stream carries, where its two unknowns are its tons of lean ore and of rich.
fn Stream.blend(self, at: Size, material: Material, factor: F64) -> List<Term> {
  (lean, rich) = if material == :solids { (1.0, 1.0) } else { @likely_shares() }
  [
    Term { unknown: 2 * at, factor: factor * lean },
    Term { unknown: 2 * at + 1, factor: factor * rich },
  ]
}

// The least and the most of its solids that could be phosphate. A grade may have been rounded too.
fn Stream.likely_shares(self) -> (F64, F64) {
  grade = @line.grade else return (0.0, 1.0)
  spread = leeway * grade.deviation + 0.01
  (max(0.0, grade.value() - spread) / 100.0, min(100.0, grade.value() + spread) / 100.0)
}
