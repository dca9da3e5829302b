import widgets/shortcuts
import widgets/toasts
import widgets/tooltips
import ./diagnosis { Brisk, Pace }
import ./views/damaged { DamagedNotice }
import ./views/flowsheet { Flowsheet }
import ./views/machines { Machines }
import ./views/readings { Readings }
import ./views/recovery { Headlines, Outlets }
import ./views/streams { Streams }
import ./views/toolbar { Toolbar }
import ./views/verdict { Verdict }
import ./views/water { Water }
import ./workbook

with Pace = Brisk {}

type Shortcut = undo | redo

const commands = [
  shortcuts.Command { id: Shortcut.undo, label: "Undo", keys: "mod+z" },
  shortcuts.Command { id: Shortcut.redo, label: "Redo", keys: "mod+shift+z" },
  shortcuts.Command { id: Shortcut.redo, label: "Redo", keys: "mod+y" },
]

view Page() {
  var listener = shortcuts.Listener()

  fn press(event: KeyEvent) {
    shortcut = @listener.press(event, commands) else return
    match shortcut {
      :undo => workbook.undo()
      :redo => workbook.redo()
    }
  }

  <main on.keydown={press(event)}>
    <Toolbar/>
    <DamagedNotice/>
    <div class="pair"><Verdict/><Headlines/></div>
    // These start over with each sheet, and so drop a half-made edit.
    <Flowsheet key={workbook.sheet.edition}/>
    <Streams key={workbook.sheet.edition}/>
    <Water key={workbook.sheet.edition}/>
    <div class="pair">
      <Readings/>
      <div class="stack">
        <Outlets/>
        if not workbook.plant.has_water_line() { <Machines/> }
      </div>
    </div>
    // With its water, that table needs the whole width.
    if workbook.plant.has_water_line() { <Machines/> }
    <toasts.ToastList/>
    <tooltips.Tooltips/>
  </main>
}
