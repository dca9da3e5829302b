// The recovery and the other headlines, as they're shown. They come from the fit, since one can
// be known where no flow is, so each is checked against the ledger's flows.
import ./figure { Decimals, Figure }
import ./fit { Estimate }
import ./ledger { Ledger, Line }
import ./plant { Role }
import ./recovery { Recovery }
import ./unknowns { Material }

const share_decimals = 1
const grade_decimals = 2
const water_decimals = 2

pub data Outlet { key id: Int, share: Figure? }

pub data Headlines {
  recovery: Figure?,
  mass_yield: Figure?,
  product_grade: Figure?,
  feed_grade: Figure?,
  outlets: List<Outlet>,
  water_taken_in: Figure?,
}

pub fn Headlines.of(found: Recovery) -> Headlines {
  Headlines {
    recovery: rounded(found.phosphate, share_decimals),
    mass_yield: rounded(found.solids, share_decimals),
    product_grade: rounded(found.product_grade, grade_decimals),
    feed_grade: rounded(found.feed_grade, grade_decimals),
    outlets: found.outlets.map(it => Outlet {
      id: it.id,
      share: rounded(it.share, share_decimals),
    }),
    water_taken_in: rounded(found.water_taken_in, water_decimals),
  }
}

fn rounded(found: Estimate?, decimals: Decimals) -> Figure? {
  estimate = try found
  Figure.nearest(estimate.value, decimals, deviation: estimate.deviation)
}

// This picks its own feeds and products, so that it doesn't share a slip with `Recovery.of`.
pub fn Headlines.agree_with(self, checked: Ledger) -> Bool {
  claim if result { follow_from_the_table(self, checked) }

  ore = checked.lines.filter(line => line.link.basis != :water)
  feeds = ore.filter(line => has_role(checked, line.link.from, :source))
  outlets = ore.filter(line => has_role(checked, line.link.to, :outlet))
  products = outlets.filter(line => line.link.is_product)
  intakes = checked.lines.filter(line => is_intake(checked, line))

  for outlet in @outlets {
    its_line = outlets.filter(line => line.link.id == outlet.id)
    if not is_share(outlet.share, checked, its_line, feeds, :phosphate) { return false }
  }

  @outlets.map(outlet => outlet.id) == outlets.map(line => line.link.id)
    and is_share(@recovery, checked, products, feeds, :phosphate)
    and is_share(@mass_yield, checked, products, feeds, :solids)
    and is_grade(@product_grade, checked, products)
    and is_grade(@feed_grade, checked, feeds)
    and is_water_per_ton(@water_taken_in, checked, intakes, products)
}

fn is_intake(checked: Ledger, line: Line) -> Bool {
  line.link.basis == :water and not has_role(checked, line.link.from, :machine)
}

fn has_role(checked: Ledger, place: Size, role: Role) -> Bool {
  place < checked.places.size and checked.places[place].role == role
}

fn is_share(
  found: Figure?,
  checked: Ledger,
  part: [Line],
  whole: [Line],
  material: Material,
) -> Bool {
  claim if result {
    follows(found, checked, part, material, whole, material, 100)
  }

  percent = found else return true
  ledger.is_percentage(percent, checked.tally(part, material), checked.tally(whole, material))
}

fn is_grade(found: Figure?, checked: Ledger, lines: [Line]) -> Bool {
  claim if result {
    follows(found, checked, lines, :phosphate, lines, :solids, 100)
  }

  percent = found else return true
  ledger.is_percentage(percent, checked.tally(lines, :phosphate), checked.tally(lines, :solids))
}

fn is_water_per_ton(found: Figure?, checked: Ledger, intakes: [Line], products: [Line]) -> Bool {
  claim if result {
    follows(found, checked, intakes, :water, products, :solids, 1)
  }

  per_ton = found else return true
  ledger.is_quotient(per_ton, checked.tally(intakes, :water), checked.tally(products, :solids), 1)
}

// Someone who works a headline out from the flows in the table gets the same answer, but for one
// in its last digit and one in each flow's.
spec fn follow_from_the_table(found: Headlines, checked: Ledger) -> Bool {
  ore = checked.lines.filter(line => line.link.basis != :water)
  feeds = ore.filter(line => has_role(checked, line.link.from, :source))
  outlets = ore.filter(line => has_role(checked, line.link.to, :outlet))
  products = outlets.filter(line => line.link.is_product)
  intakes = checked.lines.filter(line => is_intake(checked, line))

  follows(found.recovery, checked, products, :phosphate, feeds, :phosphate, 100)
    and follows(found.mass_yield, checked, products, :solids, feeds, :solids, 100)
    and follows(found.product_grade, checked, products, :phosphate, products, :solids, 100)
    and follows(found.feed_grade, checked, feeds, :phosphate, feeds, :solids, 100)
    and follows(found.water_taken_in, checked, intakes, :water, products, :solids, 1)
    and found.outlets.map(outlet => outlet.id) == outlets.map(line => line.link.id)
    and every outlet in found.outlets {
      follows(
        outlet.share,
        checked,
        outlets.filter(line => line.link.id == outlet.id),
        :phosphate,
        feeds,
        :phosphate,
        100,
      )
    }
}

spec fn follows(
  found: Figure?,
  checked: Ledger,
  part: [Line],
  of_part: Material,
  whole: [Line],
  of_whole: Material,
  times: Int,
) -> Bool {
  opaque

  if found is some(percent)
      and (every line in part { checked.figure(line, of_part) is not none })
      and (every line in whole { checked.figure(line, of_whole) is not none }) {
    top = part.sum(line => ledger.units_in(line, of_part))
    bottom = whole.sum(line => ledger.units_in(line, of_whole))
    all = times * pow10(percent.decimals)
    (percent.units * bottom - all * top).abs()
      <= bottom.abs() + (percent.units.abs() + 1) * whole.size + all * part.size
  }
}
