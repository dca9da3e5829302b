// Guesses whether a table's cells are split by tabs, semicolons, bars or commas.
import csv
import ./columns { Column }
import ./headings
import ./splitting

// A tie goes to the earlier, since a name is likeliest to have a comma in it.
const choices: List<csv.Separator> = ['\t', ';', '|', ',']

// Known headings settle it, since the names under them could mislead a guess.
pub fn guess(text: Str) -> csv.Separator {
  for separator in choices {
    first = splitting.first_record(text, separator) catch _ { continue }
    if first is some(record) and headings.have_from_and_to(record.cells) { return separator }
  }

  if text.cut('\n').0.has('\t') { return '\t' }
  choices.min_by(separator => untidiness(text, separator)) else ','
}

// The wrong separator leaves the right one inside the names and the readings, so this counts the
// others there, in the first 20 rows. Commas among the readings may be decimal, so they aren't
// counted. A broken quote is worse than any count, and the worse the earlier it comes.
fn untidiness(text: Str, separator: csv.Separator) -> (Bool, Int) {
  var reader = csv.reader(text, separator), strays = 0
  for _ in 0..20 {
    is_row = reader.next() catch error { return (true, -error.line) }
    if not is_row { break }
    for at, cell in reader.row {
      kind = Column.at(at)?.kind
      if kind is not some(:name | :reading) { break }
      others = choices.filter(it => it != separator and (kind == some(:name) or it != ','))
      strays += others.sum(other => cell.bytes.count(byte => byte == other))
    }
  }

  (false, strays)
}
