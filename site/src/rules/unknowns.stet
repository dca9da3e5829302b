// Each stream has two unknowns: its flow of solids and its flow of phosphate. In those terms every
// exact rule is linear, even an exact grade, which fixes one as a share of the other.
import ./entry
import ./estimator { Equation, Term }
import ./plant { Plant, Reading }

pub table Material | word: Str {
  solids           | "solids"
  phosphate        | "P₂O₅"
}

// `link` is a stream's position in the plant.
pub fn index_of(link: Size, material: Material) -> Size { 2 * link + Int(material) }

pub fn term(link: Size, material: Material, factor: F64 = 1.0) -> Term {
  Term { unknown: index_of(link, material), factor }
}

// The unknowns count in multiples of the largest flow that was read, so that they're near 1.
pub fn scale_of(plant: Plant) -> F64 {
  largest = plant.links.filter_map(link => link.flow?.amount).max() else 0
  if largest > 0 { entry.to_float(largest) } else { 1.0 }
}

pub fn flow_equation(link: Size, flow: Reading, scale: F64) -> Equation {
  value = entry.to_float(flow.amount) / scale
  Equation { terms: [term(link, :solids)], value, deviation: flow.deviation / scale }
}

// The phosphate that a stream carries beyond this share of its solids.
pub fn excess_over(link: Size, share: F64) -> List<Term> {
  [term(link, :phosphate), term(link, :solids, factor: -share)]
}

pub fn share_of(grade: Reading) -> F64 { entry.to_float(grade.amount) / 100.0 }
