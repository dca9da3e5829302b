// The page's heading, and the commands that act on the whole sheet.
import browser
import icons { Icon }
import widgets/menus
import ../examples { Example }
import ../exchange/exporting
import ../rules/sheet { Sheet }
import ../workbook
import ./importer { Importer }
import ./method { Method }

type OpenDialog = importer | method

pub view Toolbar() {
  var open_dialog: OpenDialog? = none

  <header class="toolbar">
    <hgroup>
      <h1>"Washing Plant Mass Balance"</h1>
      <input
        aria-label="Name of this balance"
        placeholder="Name this balance"
        value={workbook.sheet.title}
        on.change={workbook.rename(value)}
      />
    </hgroup>
    <div class="commands">
      <button
        class="ghost icon"
        aria-label="Undo"
        data-tip="Undo"
        disabled={not workbook.can_undo}
        on.click={workbook.undo()}
      >
        <Icon name={icons.undo_2}/>
      </button>
      <button
        class="ghost icon"
        aria-label="Redo"
        data-tip="Redo"
        disabled={not workbook.can_redo}
        on.click={workbook.redo()}
      >
        <Icon name={icons.redo_2}/>
      </button>
      <NewMenu/>
      <Command label="Import" icon={icons.upload} on.click={@open_dialog = :importer}/>
      <Command label="Export" icon={icons.download} on.click={download()}/>
      <Command label="Print" icon={icons.printer} on.click={Window.print()}/>
      <Command label="How it works" icon={icons.book_open} on.click={@open_dialog = :method}/>
    </div>
  </header>
  match @open_dialog {
    some(:importer) => <Importer on.close={@open_dialog = none}/>
    some(:method) => <Method on.close={@open_dialog = none}/>
    none => {}
  }
}

// On a phone, only the icon shows.
view Command(label: Str, icon: icons.Drawing, ...button) {
  <button class="ghost" aria-label={label} ...>
    <Icon name={icon}/><span class="wide-only">{label}</span>
  </button>
}

view NewMenu() {
  <menus.Menu class="ghost">
    view label() { <Icon name={icons.file_plus}/> "New" }
    <menus.MenuItem on.click={workbook.open(examples.blank_sheet())}>"Blank sheet"</menus.MenuItem>
    <hr/>
    for example in Example.all {
      <menus.MenuItem on.click={workbook.open(example.sheet())}>{example.label}</menus.MenuItem>
    }
    if not workbook.replaced.is_empty() { <hr/> }
    for at, earlier in workbook.replaced key at {
      <menus.MenuItem on.click={workbook.open(earlier)}>{description(earlier)}</menus.MenuItem>
    }
  </menus.Menu>
}

fn description(sheet: Sheet) -> Text {
  title = if sheet.title.is_blank() { "Unnamed sheet" } else { sheet.title.trim() }
  "{title}, {sheet.streams.size.with_noun("stream", "streams")}"
}

fn download() {
  title = workbook.sheet.title.trim()
  name = if title.is_empty() { "Mass balance" } else { title }
  Files.download(File([exporting.write(workbook.sheet, workbook.flows)], "{name}.csv"))
}
