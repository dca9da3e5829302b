import widgets/shortcuts
import widgets/toasts
import widgets/tooltips
import ./diagnosis { Brisk, Pace }
import ./views/damaged { DamagedNotice }
import ./views/flowsheet { Flowsheet }
import ./views/machines { Machines }
import ./views/readings { Readings }
import ./views/recovery { Headlines, Outlets }
import ./views/streams { Streams }
import ./views/toolbar { Toolbar }
import ./views/verdict { Verdict }
import ./views/water { Water }
import ./workbook

with Pace = Brisk {}

type Shortcut = undo | redo

const commands = [
  shortcuts.Command { id: Shortcut.undo, label: "Undo", keys: "mod+z" },
  shortcuts.Command { id: Shortcut.redo, label: "Redo", keys: "mod+shift+z" },
  shortcuts.Command { id: Shortcut.redo, label: "Redo", keys: "mod+y" },
]

view Page() {
  var listener = shortcuts.Listener()

  fn press(event: KeyEvent) {
    shortcut = @listener.press(event, commands) else return
    match shortcut {
      :undo => workbook.undo()
      :redo => workbook.redo()
    }
  }

  <main on.keydown={press(event)}>
    <Toolbar/>
    <DamagedNotice/>
    <div class="pair"><Verdict/><Headlines/></div>
    // These start over with each sheet, and so drop a half-made edit.
    <Flowsheet key={workbook.sheet.edition}/>
    <Streams key={workbook.sheet.edition}/>
    <Water key={workbook.sheet.edition}/>
    // A wet plant's tables are wider, with their units and their water, so they take another row.
    <div class="pair" class.uneven={workbook.plant.is_wet()}>
      <Readings/>
      <div class="stack">
        <Outlets/>
        if not workbook.plant.is_wet() { <Machines/> }
      </div>
    </div>
    if workbook.plant.is_wet() { <Machines/> }
    <toasts.ToastList/>
    <tooltips.Tooltips/>
  </main>
}
