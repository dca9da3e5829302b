// The flowsheet as shapes and words, in pixels.
import ../rules/entry { Basis }
import ../rules/figure
import ../rules/ledger { Ledger }
import ../rules/plant { Link, Plant, Role }
import ../rules/unknowns
import ./layout { Layout, Route }

const widest_stream = 54.0
const thinnest_stream = 2.5

// There's often several times as much water as ore, so it isn't drawn to scale.
const water_line_width = 4.0
const side_margin = 56.0
pub const bar_width = 10.0

// The columns spread out to fill this width, within limits.
const wished_width = 1200.0
const least_pitch = 86.0
const most_pitch = 150.0

pub data Post { name: Text, role: Role, x: F64, top: F64, height: F64 }

// `richness` runs from 0 for the plant's leanest stream to 100 for its richest. The label stands on
// the ribbon's upper edge, above the point at `x` and `y`.
pub data Ribbon {
  key id: Int,
  name: Text,
  caption: Text,
  path: Text,
  width: F64,
  is_blank: Bool,
  is_recycle: Bool,
  is_water: Bool,
  richness: Int?,
  x: F64,
  y: F64,
}

// `grades` has the leanest and the richest, if any grade is known.
pub data Picture {
  posts: List<Post>,
  ribbons: List<Ribbon>,
  grades: (F64, F64)?,
  width: F64,
  height: F64,
}

// A number, and how it's written.
data Quoted { value: F64, text: Text }

// `basis` is what the flow's text measures. Its value is in dry tons, or 0 if those aren't known.
data Load { flow: Quoted?, grade: Quoted?, basis: Basis }

// With no ledger, it's drawn from the readings. The labels come from `shown`, which may be in whole
// tons. Those are too coarse for a small plant's widths.
pub fn Picture.of(plant: Plant, ledger: Ledger?, shown: Ledger?) -> Picture {
  loads = plant.links.map(link => load_of(link, ledger))
  widths = widths_of(loads)
  placed = Layout.of(plant, widths)
  gaps = F64(max(1, placed.columns - 1))
  pitch = (wished_width / gaps).clamp(least_pitch, most_pitch)
  grades = range_of(loads.filter_map(load => load.grade?.value))

  posts = List.filled_by(plant.places.size, at => {
    (place, bar) = (plant.places[at], placed.bars[at])
    top = bar.spot.y - bar.height / 2.0
    Post {
      name: place.name,
      role: place.role,
      x: x_of(bar.spot.column, pitch),
      top,
      height: bar.height,
    }
  })

  ribbons = List.filled_by(loads.size, at => {
    (load, route) = (loads[at], placed.routes[at])
    Ribbon {
      id: plant.links[at].id,
      name: plant.links[at].name,
      caption: caption_of(load_of(plant.links[at], shown)),
      path: path_of(route, pitch, widths[at]),
      width: widths[at],
      is_blank: load.flow is none,
      is_recycle: route.is_recycle,
      is_water: load.basis == :water,
      richness: richness_of(load, grades),
      x: x_of(route.label.column, pitch) + label_nudge(route),
      y: route.label.y,
    }
  })

  Picture { posts, ribbons, grades, width: gaps * pitch + 2.0 * side_margin, height: placed.height }
}

fn load_of(link: Link, found: Ledger?) -> Load {
  claim if found is some(ledger) and ledger.line(link.id) is some(line) {
    figure.spells(result.flow?.text else "", ledger.figure(line, unknowns.load_of(link)))
      and figure.spells(result.grade?.text else "", line.grade)
  }

  if found is some(ledger) and ledger.line(link.id) is some(line) {
    solids = ledger.figure(line, :solids)?.value() else 0.0
    return Load {
      flow: ledger.figure(line, unknowns.load_of(link))
        .map(it => Quoted { value: solids, text: it.text() }),
      grade: line.grade.map(it => Quoted { value: it.value(), text: it.text() }),
      basis: if link.is_water_line() { :water } else { :dry },
    }
  }

  Load {
    flow: link.flow.map(it => Quoted { ..quote(it.amount), value: link.solids_as_read() else 0.0 }),
    grade: link.grade.map(it => quote(it.amount)),
    basis: link.basis,
  }
}

fn quote(amount: entry.Amount) -> Quoted {
  value = entry.to_float(amount)
  Quoted { value, text: value.without_exponent() }
}

fn widths_of(loads: [Load]) -> List<F64> {
  flows = loads.map(load => (load.flow?.value else 0.0).abs())
  largest = range_of(flows)?.1 else 0.0
  List.filled_by(loads.size, at => if loads[at].basis == :water {
    water_line_width
  } else if flows[at] > 0.0 {
    max(thinnest_stream, widest_stream * flows[at] / largest)
  } else {
    thinnest_stream
  })
}

fn range_of(numbers: [F64]) -> (F64, F64)? {
  var low = try numbers.first(), high = low
  for number in numbers { (low, high) = (min(low, number), max(high, number)) }
  (low, high)
}

fn richness_of(load: Load, grades: (F64, F64)?) -> Int? {
  (grade, (low, high)) = (try load.grade?.value, try grades)
  if high == low {
    50
  } else {
    (100.0 * (grade - low) / (high - low)).round().to_int_clamped(0, 100)
  }
}

fn caption_of(load: Load) -> Text {
  unit = if load.basis == :dry { "" } else { " {load.basis.unit}" }
  parts = [load.flow.map(flow => "{flow.text}{unit}"), load.grade.map(grade => "{grade.text}%")]
  parts.filter_map(part => part).join(" · ")
}

fn x_of(column: Int, pitch: F64) -> F64 { side_margin + F64(column) * pitch }

// Moves a label away from the side on which its own ribbon climbs into it.
fn label_nudge(route: Route) -> F64 {
  climbs = route.spots.filter(spot => (spot.column - route.label.column).abs() == 1)
  push =
    climbs.sum(spot => F64(route.label.column - spot.column) * max(0.0, route.label.y - spot.y))
  (0.4 * push).clamp(-14.0, 14.0)
}

// The ribbon is level at each spot. It curves from one to the next, or makes a recycle's half turn.
fn path_of(route: Route, pitch: F64, width: F64) -> Text {
  var path = "M {point(x_of(route.spots[0].column, pitch), route.spots[0].y)}"
  for i in 1..route.spots.size {
    (from, to) = (route.spots[i - 1], route.spots[i])
    (start, end) = (x_of(from.column, pitch), x_of(to.column, pitch))
    bulge = (if i == 1 { 1.0 } else { -1.0 }) * min(30.0 + width, pitch * 0.7)
    bend = (start + end) / 2.0 + (if from.column == to.column { bulge } else { 0.0 })
    path.add(" C {point(bend, from.y)} {point(bend, to.y)} {point(end, to.y)}")
  }

  path
}

fn point(x: F64, y: F64) -> Text { "{x.to_fixed(1)},{y.to_fixed(1)}" }
