// Why a table can't be imported, and how to say so.
import ../rules/sheet

pub type Unreadable =
  | no_streams
  | too_many_streams
  | too_few_columns(line: Int)
  | broken_quotes(line: Int)
  | bad_cell(line: Int, heading: Text, text: Text)
  | repeated_heading(Text)
  // These columns count from 1.
  | misplaced_heading(heading: Text, found_in: Int, belongs_in: Int)
  | wet_heading_by_order(Text)
  | basis_by_order(line: Int, text: Text)

pub fn Unreadable.explanation(self) -> Text {
  match self {
    :no_streams => "There are no streams in this."
    :too_many_streams => "A sheet holds up to {sheet.max_streams} streams, and this has more."
    :too_few_columns(line) => "Line {line} needs at least a name, a From and a To."
    :broken_quotes(line) => "Line {line} has a quotation mark out of place."
    :bad_cell(line, heading, text) =>
      "Line {line} has “{text}” under {heading}, which can't be read there."
    :repeated_heading(heading) => "The heading “{heading}” is given twice."
    :misplaced_heading(heading, found_in, belongs_in) => "“{heading}” belongs in column {belongs_in}, but it's in column {found_in}. Move it there, or start with a row of only this page's headings, with From and To among them."
    :wet_heading_by_order(heading) => "This table would be read by order, which has no column for “{heading}”. Start with a row of only this page's headings, with From and To among them."
    :basis_by_order(line, text) => "Line {line} has “{text}”, but a Basis needs Export's headings. Start with a row of only those, with From, To and Basis among them."
  }
}
