import ./balance { Outcome }
import ./helpers { balance_of, plant_of }

fn grades_of(lines: [Str]) -> List<Text> {
  balance_of(lines).ledger.lines.map(line => line.grade?.text() else "?")
}

const feed = "Feed | | Box | 1000 | 1% | 31 | 0.2"

test "each belt's assay still gives the grade of its ore further on" {
  lines = [feed, "| Box | A | | | 30.8", "| Box | B | | | 30.8", "| A |", "| B |"]
  expect grades_of(lines) == ["31.00", "30.80", "30.80", "30.80", "30.80"]
}

test "the product grade is known, whichever of the two belts is the product" {
  (east, west) = each(("East*", "West"), ("East", "West*"))
  lines = [feed, "{east} | Box | | | | 30.8", "{west} | Box | | | | 30.8"]
  expect balance_of(lines).headlines.product_grade?.text() == "30.80"
}

test "a belt's assay can tie with the mean of two others, which are still compared" {
  lines = [feed, "| Box | | | | 30.8", "| Box | Mill | | | 30.3", "| Mill | | | | 31.3"]
  expect grades_of(lines) == ["31.00", "30.80", "30.80", "30.80"]
  expect balance_of(lines).misfit.is_near(2.0, 1e-6)
}

test "two feeds with one assay are blank, and their mix keeps its own" {
  lines = ["| | Box | | | 25", "| | Box | | | 25", "| Box | | 100 | 1 | 25.3"]
  expect grades_of(lines) == ["25.00", "25.00", "25.30"]
}

fn with_pulp_at(percent: Int) -> Outcome {
  belt = "| Box | | | | 30.8 ||| {percent}"
  Outcome.of(plant_of(["{feed} || 30", belt, belt, "Wash | | Box | 0 |||| water"]))
}

test "one Solids % for two belts balances only if it's near that of the pulp that they share" {
  expect with_pulp_at(33) is :balanced(_) and with_pulp_at(40) is :unsettled([2, 3])
}
