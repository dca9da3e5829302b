// Each stream's unknowns are its flow of solids, its flow of phosphate and, in a wet plant, its
// flow of water. In those terms every meter is linear, and so is every exact rule, even an exact
// grade or Solids %, which fixes one as a share of others.
import ./entry
import ./estimator { Equation, Term }
import ./plant { Link, Plant, Reading }

pub table Material | word: Str {
  solids           | "solids"
  phosphate        | "P₂O₅"
  water            | "water"
}

pub const of_ore: List<Material> = [:solids, :phosphate]

// Whether every machine has to balance this. With no water line, water must come and go by ways
// that aren't on the sheet.
pub fn Material.must_balance(self, has_water_line: Bool) -> Bool {
  self != :water or has_water_line
}

// What a stream is there to carry.
pub fn load_of(link: Link) -> Material {
  if link.is_water_line() { :water } else { :solids }
}

// Where each unknown is in a point. `link` is always a stream's position in the plant.
pub type Unknowns { streams: Size, pub readonly has_water: Bool }

pub fn Unknowns.of(plant: Plant) -> Unknowns {
  Unknowns { streams: plant.links.size, has_water: plant.is_wet() }
}

pub fn Unknowns.count(self) -> Size {
  @streams * (if @has_water { 3 } else { 2 })
}

pub fn Unknowns.index_of(self, link: Size, material: Material) -> Size {
  if material == :water { 2 * @streams + link } else { 2 * link + Int(material) }
}

pub fn Unknowns.term(self, link: Size, material: Material, factor: F64 = 1.0) -> Term {
  Term { unknown: @index_of(link, material), factor }
}

// A stream's solids and water together.
pub fn Unknowns.wet_weight(self, link: Size) -> List<Term> {
  [@term(link, :solids), @term(link, :water)]
}

// What a meter on this stream measures, on the stream's own basis.
pub fn Unknowns.metered(self, at: Size, link: Link) -> List<Term> {
  match link.basis {
    :dry => [@term(at, :solids)]
    :wet => @wet_weight(at)
    :m3 => [@term(at, :solids, factor: 1.0 / entry.to_float(link.density)), @term(at, :water)]
    :water => [@term(at, :water)]
  }
}

// The unknowns count in multiples of the largest flow that was read, so that they're near 1.
pub fn scale_of(plant: Plant) -> F64 {
  largest = plant.links.filter_map(link => link.flow?.amount).max() else 0
  if largest > 0 { entry.to_float(largest) } else { 1.0 }
}

pub fn flow_equation(metered: [Term], flow: Reading, scale: F64) -> Equation {
  value = entry.to_float(flow.amount) / scale
  Equation { terms: metered, value, deviation: flow.deviation / scale }
}

// How much one sum is above this share of another.
pub fn excess(part: [Term], whole: [Term], share: F64) -> List<Term> {
  part + whole.map(it => Term { ..it, factor: -share * it.factor })
}

pub fn share_at(part: [Term], whole: [Term], point: [F64]) -> F64 {
  estimator.sum_at(part, point) / estimator.sum_at(whole, point)
}

// A grade or a Solids %, which reads one sum as a share of another. Its numbers are shares of 1.
pub data Assay { link: Size, part: List<Term>, whole: List<Term>, share: F64, deviation: F64 }

pub fn Assay.whole_at(self, point: [F64]) -> F64 { estimator.sum_at(@whole, point) }

pub fn Assay.share_at(self, point: [F64]) -> F64 { share_at(@part, @whole, point) }

pub fn Assay.is_grade(self) -> Bool { @whole.size == 1 }

pub fn Unknowns.grade_assay(self, link: Size, grade: Reading) -> Assay {
  assay_of(link, [@term(link, :phosphate)], [@term(link, :solids)], grade)
}

pub fn Unknowns.solids_assay(self, link: Size, solids_percent: Reading) -> Assay {
  assay_of(link, [@term(link, :solids)], @wet_weight(link), solids_percent)
}

fn assay_of(link: Size, part: [Term], whole: [Term], percent: Reading) -> Assay {
  Assay { link, part, whole, share: share_of(percent), deviation: percent.deviation / 100.0 }
}

pub fn share_of(percent: Reading) -> F64 { entry.to_float(percent.amount) / 100.0 }
