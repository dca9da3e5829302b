import ../rules/helpers { plant_of }

// The points that a path passes through, which leaves out the two that steer each curve.
fn stops(path: Str) -> List<Text> {
  words = path.words().list()
  List.filled_by((words.size + 2) / 4, i => words[1 + 4 * i])
}

test "each ribbon runs from its source's bar, under its label, to its destination's bar" {
  plant = plant_of(["a | Mine | A | 10", "b | A | B | 14", "c | B | A | 4", "d | B | Stock | 10"])
  drawn = Picture.of(plant, none, none)
  for at, ribbon in drawn.ribbons {
    (link, points) = (plant.links[at], stops(ribbon.path))
    expect points[0].starts_with("{drawn.posts[link.from].x.to_fixed(1)},")
    expect points[points.size - 1].starts_with("{drawn.posts[link.to].x.to_fixed(1)},")
    expect points.any(stop => stop.ends_with(",{ribbon.y.to_fixed(1)}"))
  }
}

test "water that's led back to a mine or from a pond is drawn, and the ore still runs forward" {
  plant = plant_of([
    "Fresh | Dam | Pond ||||| water",
    "Return | Pond | Mine ||||| water",
    "Feed | Mine | A",
    "Mud | A | Pond",
  ])

  expect Picture.of(plant, none, none).ribbons.map(it => it.is_recycle)
    == [false, true, false, false]
}

test "any routes of ore and water can be drawn" (routes: List<(u8, u8, Bool)>) {
  lines = routes[..min(routes.size, 12)].map(((from, to, is_water)) => {
    "| P{from % 5} | P{to % 5} ||||| {if is_water { "water" } else { "" }}"
  })

  plant = plant_of(lines)
  drawn = Picture.of(plant, none, none)
  expect plant.links.all(link => drawn.posts[link.from].x != drawn.posts[link.to].x)
}
