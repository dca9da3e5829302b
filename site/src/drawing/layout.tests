import ../rules/helpers { plant_of }
import ../rules/made_up

test "places run from left to right, and only a recycle runs back" {
  plant = plant_of(["a | Mine | A", "b | A | B", "c | B | A", "d | Dump | B", "e | B | Stock"])
  layout = Layout.of(plant, List.filled(5, 10.0))
  expect layout.bars.map(bar => bar.spot.column) == [0, 2, 4, 2, 6]
  expect layout.routes.map(route => route.is_recycle) == [false, false, true, false, false]
  expect layout.routes[2].spots.map(spot => spot.column) == [4, 4, 3, 2, 2]
}

test "a closed loop with no source can be drawn, and so can nothing" {
  expect Layout.of(plant_of(["a | A | B", "b | B | A"]), [5.0, 5.0]).columns == 3
  expect Layout.of(plant_of<Str>([]), []).bars.is_empty()
}

fn is_on(bar: Bar, spot: Spot, width: F64) -> Bool {
  spot.column == bar.spot.column
    and (spot.y - bar.spot.y).abs() + width / 2.0 <= bar.height / 2.0 + 0.01
}

test "each stream joins its own two places, and nothing in a column overlaps" (seed: u64) {
  streams = made_up.true_plant(seed, max_machines: 8)
  plant = Plant.of(made_up.survey(streams, seed, percent: 1.0, error: 0.0))
  widths = streams.map(stream => F64(stream.solids) / 30.0)
  layout = Layout.of(plant, widths)

  // These are the column, the top and the bottom of everything that takes up room.
  var spans = layout.bars.map(bar => {
    (bar.spot.column, bar.spot.y - bar.height / 2.0 - name_height, bar.spot.y + bar.height / 2.0)
  })

  for at, route in layout.routes {
    (link, half, last) = (plant.links[at], widths[at] / 2.0, route.spots.size - 1)
    expect is_on(layout.bars[link.from], route.spots[0], widths[at])
    expect is_on(layout.bars[link.to], route.spots[last], widths[at])
    for spot in route.spots[1..last] {
      text = if spot == route.label { label_height } else { 0.0 }
      spans.push((spot.column, spot.y - half - text, spot.y + half))
    }
  }

  for i, (column, top, bottom) in spans {
    expect top >= 0.0 and bottom <= layout.height
    expect spans[..i].all(other => other.0 != column or other.2 <= top or bottom <= other.1)
  }
}
