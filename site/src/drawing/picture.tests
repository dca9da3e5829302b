import ../rules/helpers { plant_of }

// The points that a path passes through, which leaves out the two that steer each curve.
fn stops(path: Str) -> List<Text> {
  words = path.words().list()
  List.filled_by((words.size + 2) / 4, i => words[1 + 4 * i])
}

test "each ribbon runs from its source's bar, under its label, to its destination's bar" {
  plant = plant_of(["a | Mine | A | 10", "b | A | B | 14", "c | B | A | 4", "d | B | Stock | 10"])
  drawn = Picture.of(plant, none)
  for at, ribbon in drawn.ribbons {
    (link, points) = (plant.links[at], stops(ribbon.path))
    expect points[0].starts_with("{drawn.posts[link.from].x.to_fixed(1)},")
    expect points[points.size - 1].starts_with("{drawn.posts[link.to].x.to_fixed(1)},")
    expect points.any(stop => stop.ends_with(",{ribbon.y.to_fixed(1)}"))
  }
}
