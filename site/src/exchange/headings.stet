// Tells the rows of headings and units at the top of a table from its streams.
import ../rules/entry
import ../rules/plant
import ./columns { Column }
import ./splitting { Record }

pub fn have_from_and_to(cells: [Text]) -> Bool {
  headed = cells.filter_map(cell => Column.headed(cell))
  columns.ends.all(end => headed.has(end))
}

// Whether this row says what every column is, so that their order doesn't matter.
pub fn are_enough(cells: [Text]) -> Bool {
  have_from_and_to(cells)
    and cells.all(cell => columns.key_of(cell) == "" or Column.headed(cell) is not none)
}

// How many rows come before the streams, in a table that's read by order.
pub fn count_rows(records: [Record]) -> Size {
  machines = machines_in(records)
  for at, record in records {
    is_heading = have_from_and_to(record.cells)
      or has_only_words(record, machines)
      or (at == 0 and has_known_heading(record, machines))
    if not is_heading { return at }
  }

  records.size
}

// How many of the rows under known headings are units. Their cells have to be in Export's order.
pub fn count_unit_rows(body: [Record]) -> Size {
  machines = machines_in(body)
  first = body.find_where(record => has_wet_reading(record) or not has_only_words(record, machines))
  first else body.size
}

// A row of units may have "m3" under Basis.
fn has_wet_reading(record: Record) -> Bool {
  columns.wet.any(column => column != :basis and has_number(record, column))
}

// The keys of the names that are under both From and To.
fn machines_in(records: [Record]) -> Set<Text> {
  sources = Set.of(records.map(record => plant.name_key(record.cell(:from))))
  destinations = records.map(record => plant.name_key(record.cell(:to)))
  Set.of(destinations.filter(name => name != "" and sources.has(name)))
}

// Headings may be in any language, so they're known by having words where the flow and its
// uncertainty go. A stream may have "n/a" there too.
fn has_only_words(record: Record, machines: Set<Text>) -> Bool {
  [Column.flow, :flow_uncertainty].all(column => not record.cell(column).is_blank())
    and not is_plainly_a_stream(record, machines)
}

// A stream or its outlet may be called "Product" too.
fn has_known_heading(record: Record, machines: Set<Text>) -> Bool {
  record.cells.any(cell => Column.headed(cell) is not none)
    and not is_plainly_a_stream(record, machines)
}

// It has a reading, or meets a machine.
fn is_plainly_a_stream(record: Record, machines: Set<Text>) -> Bool {
  columns.readings.any(column => has_number(record, column))
    or columns.ends.any(column => machines.has(plant.name_key(record.cell(column))))
}

// A percentage counts, and so does the word exact.
fn has_number(record: Record, column: Column) -> Bool {
  entry.read_uncertainty(record.cell(column)) is not none
}
