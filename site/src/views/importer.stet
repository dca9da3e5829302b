// The dialog that takes a whole table, from a file or from cells that were copied.
import uploads
import widgets/dialog
import ../exchange/columns
import ../exchange/importing
import ../rules/sheet { Sheet }
import ../workbook

// A full sheet is a few kilobytes, so anything this large is the wrong file.
const most_bytes = 1_000_000

type Attempt = waiting | ready(Sheet, assumptions: List<Text>) | refused(Text)

fn attempt_to_read(text: Str, title: Str) -> Attempt {
  if text.is_blank() { return :waiting }
  :ready(importing.read(text, title), importing.assumptions(text)) catch problem {
    :refused(problem.explanation())
  }
}

fn headings(listed: [columns.Column]) -> Text { listed.map(column => column.heading).join(", ") }

pub view Importer(on.close) {
  var text = ""
  var title = ""
  var is_file_unreadable = false

  live attempt: Attempt = if @is_file_unreadable {
    :refused(
      "That file isn't a table in UTF-8 text. Save it as “CSV UTF-8”, or paste its cells here."
    )
  } else {
    attempt_to_read(@text, @title)
  }

  action load(files: List<File>) {
    restart if running

    file = files.first() else return
    contents = if Files.size(file) <= most_bytes { await Files.read_text(file) } else { none }
    name = Files.name(file)
    @is_file_unreadable = contents is none
    @text = contents else ""
    @title = if contents is none { "" } else { name.strip_suffix(".csv") else name }
  }

  fn accept() {
    :ready(imported, _) = @attempt else return
    workbook.open(imported)
    on.close()
  }

  <dialog.Dialog class="importer" aria-label="Import a table" on.close={on.close()}>
    <form on.submit={accept()}>
      <h2>"Import a table"</h2>
      <p class="muted">
        "Paste cells from a spreadsheet, or choose a CSV file. This takes the place of the sheet that's open."
      </p>
      <p class="muted">
        "The columns are {headings(columns.read_by_order)}. If the first row has From and To, and only headings that Export writes, they may come in any order, once each, and may include {headings(columns.wet)}. Any other table is read in the order above, and is refused if it has one of those last four, a stream's Basis, or a heading in the wrong column."
      </p>
      <uploads.DropZone on.files={load(value)}>
        <textarea
          aria-label="Cells"
          placeholder="Feed, Mine, Screen, 412.5, 2%, 24.1, 0.3"
          wrap="off"
          autofocus
          value={edit @text}
          on.input={@is_file_unreadable = false}
        ></textarea>
      </uploads.DropZone>
      <p role="status" class.danger={@attempt is :refused(_)}>
        match @attempt {
          :waiting => "A row of headings is optional."
          :ready(imported, _) => "Found {imported.streams.size.with_noun("stream", "streams")}."
          :refused(why) => "{why}"
        }
      </p>
      if @attempt is :ready(_, assumptions) and not assumptions.is_empty() {
        <ul aria-label="What each column is taken for">
          for column, assumption in assumptions key column { <li>{assumption}</li> }
        </ul>
      }
      <footer>
        <uploads.FileButton accept=".csv,.tsv,.txt" multiple={false} on.files={load(value)}>
          "Choose a file"
        </uploads.FileButton>
        <button type="button" class="ghost end" on.click={on.close()}>"Cancel"</button>
        <button class="primary" disabled={@attempt is not :ready(_, _)}>"Use this table"</button>
      </footer>
    </form>
  </dialog.Dialog>
}
