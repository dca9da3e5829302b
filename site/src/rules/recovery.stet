// Where the phosphate that's fed to the plant ends up, and how much water that takes.
import ./estimator { Term }
import ./fit { Estimate, Fit }
import ./plant { Link, Plant }
import ./unknowns { Material }

// A stream that leaves the plant, and the percentage of the feed's phosphate that it takes.
pub data Outlet { key id: Int, share: Estimate? }

// All of these are percentages but the water, which is in m³ to a dry ton of product. That and the
// first three are none until some outlet is marked as product.
pub data Recovery {
  phosphate: Estimate?,
  solids: Estimate?,
  product_grade: Estimate?,
  feed_grade: Estimate?,
  outlets: List<Outlet>,
  water_taken_in: Estimate?,
}

// A stream that was ticked, and has since been led into a machine, isn't product.
pub fn is_product(plant: Plant, link: Link) -> Bool { link.is_product and plant.is_outlet(link) }

pub fn Recovery.of(plant: Plant, fit: Fit) -> Recovery {
  feeds = positions(plant, link => plant.is_feed(link))
  products = positions(plant, link => is_product(plant, link))
  outlets = positions(plant, link => plant.is_outlet(link))
    .map(at => Outlet { id: plant.links[at].id, share: share_of(fit, [at], feeds, :phosphate) })

  Recovery {
    phosphate: share_of(fit, products, feeds, :phosphate),
    solids: share_of(fit, products, feeds, :solids),
    product_grade: grade_of(fit, products),
    feed_grade: grade_of(fit, feeds),
    outlets,
    water_taken_in: water_taken_in(plant, fit, products),
  }
}

fn water_taken_in(plant: Plant, fit: Fit, products: [Size]) -> Estimate? {
  if not plant.has_water_line() { return none }
  intakes =
    positions(plant, link => link.is_water_line() and plant.places[link.from].role != :machine)
  fit.per_ton(total(fit, intakes, :water), total(fit, products, :solids))
}

fn positions(plant: Plant, is_wanted: fn(Link) -> Bool) -> List<Size> {
  var found = List<Size>()
  for at, link in plant.links {
    if is_wanted(link) { found.push(at) }
  }

  found
}

fn share_of(fit: Fit, links: [Size], feeds: [Size], material: Material) -> Estimate? {
  if links.is_empty() { return none }
  fit.percentage(total(fit, links, material), total(fit, feeds, material))
}

fn grade_of(fit: Fit, links: [Size]) -> Estimate? {
  fit.percentage(total(fit, links, :phosphate), total(fit, links, :solids))
}

fn total(fit: Fit, links: [Size], material: Material) -> List<Term> {
  links.map(at => fit.layout.term(at, material))
}
