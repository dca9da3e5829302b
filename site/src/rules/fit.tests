import ./helpers { plant_of }

fn shown(estimate: Estimate?) -> Text {
  found = estimate else return "?"
  "{found.value.to_fixed(2)} ±{found.deviation.to_fixed(2)}"
}

fn flows_of(lines: [Str]) -> List<Text> {
  fit = Fit.of(plant_of(lines))
  List.filled_by(lines.size, link => shown(fit.tons(link, :solids)))
}

fn grades_of(lines: [Str]) -> List<Text> {
  fit = Fit.of(plant_of(lines))
  List.filled_by(lines.size, link => shown(fit.grade(link)))
}

test "a gap is shared out in proportion to the variances" {
  // The gap of 9 goes 4 : 4 : 1, and each variance v becomes v - v²/9.
  lines = ["a | | M | 100 | 2", "b | M | | 60 | 2", "c | M | | 31 | 1"]
  expect flows_of(lines) == ["96.00 ±1.49", "64.00 ±1.49", "32.00 ±0.94"]
  fit = Fit.of(plant_of(lines))
  expect fit.misfit.is_near(9.0, 1e-6) and fit.cross_checks() == 1
}

test "three assays give a split that has no meter, as the two-product formula does" {
  // (20 - 5) / (30 - 5) is 0.6. Its deviation is 0.5 × √(1 + 0.6² + 0.4²) / 25.
  lines = ["a | | M | 100 | exact | 20", "b | M | | | | 30", "c | M | | | | 5"]
  expect flows_of(lines) == ["100.00 ±0.00", "60.00 ±2.47", "40.00 ±2.47"]
}

test "a missing assay is deduced from the others" {
  lines = ["a | | M | 100 | 0 | 20 | 0.4", "b | M | | 60 | 0 | 30 | 0.5", "c | M |"]
  expect grades_of(lines) == ["20.00 ±0.40", "30.00 ±0.50", "5.00 ±1.25"]
}

test "two unmeasured outlets stay blank" {
  lines = ["a | | M | 100 | 2 | 20", "b | M |", "c | M | | | | 5"]
  expect flows_of(lines) == ["100.00 ±2.00", "?", "?"]
  expect grades_of(lines) == ["20.00 ±0.50", "?", "5.00 ±0.50"]
}

test "a circulating load stays blank, even though its two assays are reconciled" {
  lines = ["a | | M | 100 | 2", "b | M |", "c | M | Mill | | | 20", "d | Mill | M | | | 22"]
  expect flows_of(lines) == ["100.00 ±2.00", "100.00 ±2.00", "?", "?"]
  expect grades_of(lines) == ["?", "?", "21.00 ±0.35", "21.00 ±0.35"]
}

test "recovery can be known with no flow known at all" {
  fit = Fit.of(plant_of(["a | | M | | | 20", "b | M | | | | 30", "c | M | | | | 5"]))
  recovery = fit.percentage([fit.layout.term(1, :phosphate)], [fit.layout.term(0, :phosphate)])
  expect shown(recovery).starts_with("90.00 ") and fit.tons(0, :solids) is none
}

test "a splitter's equal grades say nothing about its split" {
  lines = ["a | | M | 100 | 2 | 25", "b | M | | | | 25", "c | M | | | | 25"]
  expect flows_of(lines) == ["100.00 ±2.00", "?", "?"]
}

test "nor do equal grades that aren't the feed's, and one of them may be exact" {
  lines = ["a | | M | 100 | 2 | 24", "b | M | | | | 25", "c | M | | | | 25 | {each("", "exact")}"]
  expect flows_of(lines) == ["100.00 ±2.00", "?", "?"]
  expect grades_of(lines)[..2] == ["24.00 ±0.50", "25.00 ±0.50"]
}

test "a stream whose flow comes out as nothing has no grade, and upsets nothing else" {
  lines = ["a | | M | 100 | 2 | 25", "b | M | | 100 | 2 | 25", "c | M | | | | 7"]
  expect flows_of(lines)[2].replace("-", "").starts_with("0.00 ")
  expect grades_of(lines)[2] == "?"
}

test "a plant with no streams fits perfectly" { expect Fit.of(plant_of<Str>([])).misfit == 0.0 }

test "assays that disagree wildly aren't explained away by saying that nothing flows" {
  deviation = each("0.5", "0.05", "0.001")
  loop_lines = ["c | M | Mill | | | 12 | {deviation}", "d | Mill | M | | | 30 | {deviation}"]
  lines = ["a | | M | 100 | 2", "b | M |", loop_lines[0][..], loop_lines[1][..]]
  expect flows_of(lines)[2..] == ["?", "?"]
  expect grades_of(lines)[2].starts_with("21.00 ")
}

test "a split that's known only to a few hundred times the feed stays blank" {
  lines = ["a | | M | 100 | 2 | 25", "b | M | | | | 25.001", "c | M | | | | 24.999"]
  expect flows_of(lines) == ["100.00 ±2.00", "?", "?"]
}

test "an outlet with no reading gets no grade because two other assays happen to be equal" {
  // If b takes 99 t/h of the feed, the assays' own scatter moves c's grade by 70 points.
  lines = ["a | | M | 100 | 2 | 25", "b | M | | | | 25", "c | M |"]
  expect grades_of(lines) == ["25.00 ±0.50", "25.00 ±0.50", "?"]
}

// Each stream's solids and then its water.
fn loads_of(lines: [Str]) -> List<Text> {
  fit = Fit.of(plant_of(lines))
  List.filled_by(lines.size, link => {
    [Material.solids, :water]
      .map(it => fit.tons(link, it)?.value.to_fixed(1) else "?")
      .join(" ")
      .replace("-0.0", "0.0")
  })
}

test "each basis measures its own sum of solids and water" {
  // 500 t/h of solids at 2.5 t/m³ take up 200 m³/h.
  meter = each("500 | 1 ||| dry", "2000 | 1 ||| wet", "1700 | 1 ||| m3")
  expect loads_of(["a | | M | {meter} | 25 | 1 | 2.5"[..], "b | M |"])
    == ["500.0 1500.0", "500.0 ?"]
}

test "water is balanced only if there's a water line" {
  ore: List<Str> = ["a | | M | 1000 | 1 ||| wet | 90", "b | M | |||||| 60"]
  expect loads_of(ore) == ["900.0 100.0", "900.0 600.0"]
  expect loads_of(ore + ["c | | M ||||| water"]) == ["900.0 100.0", "900.0 600.0", "0.0 500.0"]
  expect loads_of([ore[0], "b | M |", "c | | N ||||| water"])
    == ["900.0 100.0", "900.0 100.0", "0.0 ?"]
}

test "no moisture is assumed" {
  expect loads_of(["a | | M | 1000 | 1 ||| wet", "b | M |"]) == ["? ?", "? ?"]
}

test "a flow that's held at 0 has no solids and no water, on any basis" {
  meter = "0 | {each("", "exact")} ||| {each("dry", "wet", "m3", "water")}"
  expect loads_of(["a | | M | {meter}"[..], "b | | M |||||| 30", "c | M |"])[0] == "0.0 0.0"
}

test "a line that's shut to ore and to water carries neither, whatever its Solids % read" {
  lines: List<Str> = ["a | | M | 0", "b | M | |||||| 30", "c | M | |||||| 70"]
  with_wash = lines + ["d | | M | 0 |||| water"]
  expect loads_of(lines) == List.filled(3, "0.0 0.0")
    and loads_of(with_wash) == List.filled(4, "0.0 0.0")
  expect Fit.of(plant_of(lines)).misfit == 0.0 and Fit.of(plant_of(with_wash)).misfit == 0.0
  expect loads_of(["a | | M | 0", "b | M |", "c | M |", with_wash[3]]) == List.filled(4, "0.0 0.0")
}

test "water can flush a line that's shut to ore, and then a Solids % there is wrong" {
  lines = [
    "a | | M | 0", "b | | M | 500 | 1 ||| water", "c | M | |||||| 30",
    "d | | N | 0", "e | | N ||||| water", "f | N | |||||| 40",
  ]
  expect loads_of(lines) == ["0.0 0.0", "0.0 500.0", "0.0 500.0", "0.0 0.0", "0.0 0.0", "0.0 0.0"]
  expect Fit.of(plant_of(lines)).misfit.is_near(900.0, 1e-6)
}

test "no amount of water brings a ton of solids down to 0%" {
  expect Fit.of(plant_of(["a | | M | 100", "b | M | |||||| 0"])) fails NoFit.unsettled([2])
  expect Fit.of(plant_of(["a | | M | 100 | exact |||| 0", "b | M |"])) fails NoFit.unsettled([1])
}
