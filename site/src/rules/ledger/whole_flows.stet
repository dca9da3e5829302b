// Rounds a ledger's flows again, the hidden ones too, this time to whole tons.
part of ledger

// The same balance with its flows rounded up or down to whole numbers, if those pass the checks.
pub fn Ledger.in_whole_tons(self) -> Ledger? {
  claim if result is some(whole) { whole.decimals == 0 and differs_only_in_flows(whole, self) }

  plant = @plant()
  solids = rounding.round_flows(plant, :solids, @in_tons(:solids))
  phosphate = rounding.round_flows(plant, :phosphate, @in_tons(:phosphate))
  water = rounding.round_flows(plant, :water, @in_tons(:water))
  lines = List.filled_by(@lines.size, at => {
    line = @lines[at]
    Line {
      ..line,
      solids: Tons(solids[at], line.solids.deviation),
      phosphate: Tons(phosphate[at], line.phosphate.deviation),
      water: Tons(water[at], line.water.deviation),
      pulp: whole_pulp(line),
    }
  })

  Ledger.check(@places, lines, 0)
}

// They have the same places, streams, grades and Solids %, and the same flows are blank.
pub spec fn differs_only_in_flows(one: Ledger, other: Ledger) -> Bool {
  one.places == other.places
    and one.lines.size == other.lines.size
    and every at, line in one.lines {
      twin = other.lines[at]
      identical(line.link, twin.link)
        and identical(line.grade, twin.grade)
        and identical(line.solids_percent, twin.solids_percent)
        and (line.pulp is none) == (twin.pulp is none)
        and every material: Material {
          (one.figure(line, material) is none) == (other.figure(twin, material) is none)
        }
    }
}

fn Ledger.in_tons(self, material: Material) -> List<Unrounded> {
  @lines.map(line => Unrounded {
    value: F64(line.tons(material).units) / F64(figure.units_in_one(@decimals)),
    is_shown: line.tons(material).deviation is not none,
  })
}

fn whole_pulp(line: Line) -> Figure? {
  if line.link.has_exact_fraction() { line.pulp } else { line.pulp?.whole() }
}
