// The columns of the page's tables, which keep their rows in the order that they're given.
import fields { Fields }
import extra/data_table { Column, Width }

// A digit takes about this many pixels, and a cell's padding and its icon take the rest.
const digit_width = 8
const padding = 28

// A column of text takes whatever room the others leave, unless it's given a width.
pub fn text_column(field: Str, label: Str, width: Width? = none) -> Column {
  data_table.column(field, label, sortable: false, width: width)
}

// `beside` names the other fields that its cells show.
pub fn number_column(
  field: Str,
  label: Str,
  width: Width,
  class: HtmlName? = none,
  beside: List<Text> = [],
) -> Column {
  data_table.column(
    field,
    label,
    sortable: false,
    width: width,
    numeric: true,
    cell_class: class,
    also_shows: beside,
  )
}

// Widens each column of numbers until none of them is cut off.
pub fn fitted<T: Fields>(columns: [Column], rows: [T]) -> List<Column> {
  records = rows.map(row => fields.values(row))
  columns.map(column => {
    if not column.numeric { return copy column }
    longest = records.map(values => digits_in(column, values)).max() else 0
    Column { ..column, width: max(column.width else 48, min(400, padding + digit_width * longest)) }
  })
}

fn digits_in(column: Column, values: [fields.NamedValue]) -> Int {
  shown = values.filter(it => it.name == column.field or column.also_shows.has(it.name))
  shown.sum(it => if it.value is :text(text) { text.char_count() } else { 0 })
}
