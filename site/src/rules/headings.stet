// The headings that Export writes, which are the only ones that Import knows.
import ./plant

pub const all: List<Text> = [
  "Stream", "From", "To", "Flow t/h", "Flow ±", "P2O5 %", "P2O5 ±", "Product", "Set aside",
  "Balanced t/h", "Balanced t/h ±", "Balanced P2O5 %", "Balanced P2O5 % ±", "P2O5 t/h",
  "P2O5 t/h ±", "Basis", "Solids %", "Solids ±", "Ore density", "Balanced as metered",
  "Balanced as metered ±", "Balanced solids %", "Balanced solids % ±", "Balanced water t/h",
  "Balanced water t/h ±",
]

// Where the four wet cells begin. They're read only by their headings.
pub const basis_column = 15
pub const of_wet_cells: List<Text> = all[basis_column..basis_column + 4]

// By order, a table is read only up to "Set aside". The results are worked out afresh.
pub const meanings: List<Text> = [
  "the stream's name", "where it comes from", "where it goes to", "the flow",
  "the flow's uncertainty", "the grade", "the grade's uncertainty", "whether it's a product",
  "the readings that are set aside",
]

pub const columns_by_order = meanings.size

// Headings match as places' names do.
pub fn key_of(cell: Str) -> Text { plant.name_key(cell).replace("₂", "2").replace("₅", "5") }

const known_keys = all.map(heading => key_of(heading))

// Where Export has this heading, if it's a known one.
pub fn column_of(cell: Str) -> Size? { known_keys.find(key_of(cell)) }

pub fn have_from_and_to(cells: [Text]) -> Bool {
  keys = cells.map(cell => key_of(cell))
  keys.has("from") and keys.has("to")
}

// Whether this row says what every column is, so that their order doesn't matter.
pub fn are_enough(cells: [Text]) -> Bool {
  have_from_and_to(cells) and cells.all(cell => key_of(cell) == "" or column_of(cell) is not none)
}
