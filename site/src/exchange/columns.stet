// The columns that Export writes, whose headings are the only ones that Import knows.
import ../rules/plant

// Import reads a wet cell only by its heading. It never reads a result, which is worked out afresh.
pub type Kind = name | reading | mark | wet | result

// This is Export's order. `meaning` is what a column is taken for, in a table that's read by order.
pub table Column      | heading: Str            | kind: Kind | meaning: Str? {
  stream              | "Stream"                | :name      | "the stream's name"
  from                | "From"                  | :name      | "where it comes from"
  to                  | "To"                    | :name      | "where it goes to"
  flow                | "Flow t/h"              | :reading   | "the flow"
  flow_uncertainty    | "Flow ±"                | :reading   | "the flow's uncertainty"
  grade               | "P2O5 %"                | :reading   | "the grade"
  grade_uncertainty   | "P2O5 ±"                | :reading   | "the grade's uncertainty"
  product             | "Product"               | :mark      | "whether it's a product"
  set_aside           | "Set aside"             | :mark      | "the readings that are set aside"
  balanced_flow       | "Balanced t/h"          | :result    | none
  flow_deviation      | "Balanced t/h ±"        | :result    | none
  balanced_grade      | "Balanced P2O5 %"       | :result    | none
  grade_deviation     | "Balanced P2O5 % ±"     | :result    | none
  phosphate           | "P2O5 t/h"              | :result    | none
  phosphate_deviation | "P2O5 t/h ±"            | :result    | none
  basis               | "Basis"                 | :wet       | none
  solids_percent      | "Solids %"              | :wet       | none
  solids_uncertainty  | "Solids ±"              | :wet       | none
  density             | "Ore density"           | :wet       | none
  metered             | "Balanced as metered"   | :result    | none
  metered_deviation   | "Balanced as metered ±" | :result    | none
  balanced_solids     | "Balanced solids %"     | :result    | none
  solids_deviation    | "Balanced solids % ±"   | :result    | none
  water               | "Balanced water t/h"    | :result    | none
  water_deviation     | "Balanced water t/h ±"  | :result    | none
}

pub const names = Column.all.filter(column => column.kind == :name)
pub const ends: List<Column> = [:from, :to]
pub const readings = Column.all.filter(column => column.kind == :reading)
pub const wet = Column.all.filter(column => column.kind == :wet)
pub const read_by_order = Column.all.filter(column => column.meaning is not none)

// This counts from 0.
pub fn Column.position(self) -> Size { Int(self) }

// The column that Export has at this position.
pub fn Column.at(position: Size) -> Column? { Column.all.get(position) }

// The column that has this heading, if it's a known one.
pub fn Column.headed(cell: Str) -> Column? { Column.at(try known_keys.find(key_of(cell))) }

// Headings match as places' names do.
pub fn key_of(cell: Str) -> Text { plant.name_key(cell).replace("₂", "2").replace("₅", "5") }

const known_keys = Column.all.map(column => key_of(column.heading))
