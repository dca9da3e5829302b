// Every reading, ranked by how far it is from what the others say.
import fields { Fields }
import extra/data_table
import ../diagnosis
import ../rules/ranking { Entry }
import ../rules/sheet { Instrument, Sheet }
import ../workbook
import ./columns { fitted, number_column, text_column }
import ./parts { Bar, Panel }

// A reading this many deviations away fills its bar.
const full_bar = 6.0

// `excuse` says why there's no distance, if there isn't.
data ReadingRow {
  instrument: Instrument,
  name: Text,
  typed: Text,
  implied: Text,
  distance: F64?,
  excuse: Text,
  can_set_aside: Bool,
}

ReadingRow is Fields

const headings = [
  text_column("name", "Reading"),
  number_column("typed", "Reads", 68),
  number_column("implied", "Others say", 108),
  number_column("distance", "Distance", 164),
  data_table.actions_column("Actions", width: 100),
]

fn reading_row(sheet: Sheet, entry: Entry) -> ReadingRow {
  trial = entry.trial

  // Dry tons and percentages go without saying.
  unit = sheet.unit_of(entry.instrument)
  suffix = if unit is "%" | " t/h" { "" } else { unit }
  ReadingRow {
    instrument: entry.instrument,
    name: sheet.name_of(entry.instrument),
    typed: sheet.typed_text(entry.instrument) + suffix,
    implied: trial?.implied.map(figure => "{figure.text()} ±{figure.deviation_text()}") else "",
    distance: if entry.is_checked() { trial?.distance() } else { none },
    excuse: match trial?.has_balance {
      some(true) => "nothing checks it"
      some(false) => "no balance without it"
      none => "not tried"
    },
    can_set_aside: entry.can_set_aside,
  }
}

fn row_id(row: ReadingRow) -> Text { "{row.instrument.stream} {row.instrument.quantity.word}" }

pub view Readings() {
  live rows = diagnosis.listed.map(entry => reading_row(workbook.sheet, entry))
  live table = data_table.table(@rows, row_id, fitted(headings, @rows), is_paged: false)
  live empty = if diagnosis.is_searching {
    "Trying each reading…"
  } else {
    "There's nothing to test."
  }

  <Panel
    class="readings"
    title="Each reading, dropped in turn"
    hint="The distance is from what the others say, in standard deviations. Under 2 is ordinary."
  >
    <data_table.Table table={@table} label="Readings" class="ranking" empty={@empty}>
      view cell(row, field) {
        match field {
          "name" | "typed" | "implied" => "{@table.cell_text(row, field)}"
          "distance" => <Distance row={row}/>
          else => if row.can_set_aside {
            <SetAside
              class="ghost small"
              aria-label="Set aside {row.name}"
              instrument={row.instrument}
            >
              "Set aside"
            </SetAside>
          }
        }
      }
    </data_table.Table>
  </Panel>
}

view Distance(row: ReadingRow) {
  if row.distance is some(distance) {
    <Bar
      share={distance / full_bar}
      text="{distance.to_fixed(1)} σ"
      tone={if diagnosis.accused.has(row.instrument) { "warning" } else { "neutral" }}
    />
  } else {
    <span class="muted">{row.excuse}</span>
  }
}

// The second click of a double click is ignored, since another reading's button is there by then.
pub view SetAside(instrument: Instrument, children: view(), ...button) {
  <button on.click={if event.click_count < 2 { workbook.set_aside(instrument, true) }} ...>
    children()
  </button>
}
