// The sheet that's open, which is saved in the browser, and what follows from it.
import storage
import extra/undo
import widgets/toasts
import ./examples { Example }
import ./rules/balance { Balance, Outcome }
import ./rules/ledger { Ledger }
import ./rules/plant { Plant }
import ./rules/rows
import ./rules/sheet { Instrument, Sheet }
import ./rules/shelf { Shelf }
import ./rules/whole_tons
import ./salvage

var history = undo.History<Sheet>.new(max_steps: 200)

// An Undo after another tab's change would erase that tab's work.
live store = storage.slot("sheet", Example.washery.sheet(), on.outside_change: @history.clear())

live shelf_store = storage.slot("replaced sheets", Shelf())

// This belongs to the browser and not to the sheet, so Undo and Export know nothing of it.
live whole_tons_store = storage.slot("whole tons", false)

// The saved texts that couldn't be read as a sheet, and haven't been discarded.
pub var damaged = salvage.rescue()

live other_tabs = storage.watch("sheet", on.outside_change: @damaged = salvage.rescue())

pub live replaced = @shelf_store.value.sheets
pub live sheet = @store.value
pub live plant = Plant.of(@sheet)
pub live outcome = Outcome.of(@plant)

pub live balance: Balance? = if @outcome is :balanced(found) and not @plant.machines().is_empty() {
  found
} else {
  none
}

pub live wants_whole_tons = @whole_tons_store.value

// The flows to show and export. The verdict and the headlines come from `balance` instead.
pub live flows: Ledger? = whole_tons.shown(try @balance, @wants_whole_tons)

pub live stream_rows = rows.rows_of(@sheet, @flows)
pub live readings_aside = plant.set_aside_in(@sheet)

pub live can_undo = @history.can_undo()
pub live can_redo = @history.can_redo()

// Makes a change as one step of Undo, unless it turns out to change nothing.
pub fn change(make_change: pure fn(edit Sheet)) {
  before = @store.change(it => {
    earlier = copy it
    make_change(edit it)
    earlier
  })

  if before != @store.value { @history.record(before) }
}

pub fn open(opened: Sheet) {
  if opened.reads_as(@sheet) { return }
  leaving = copy @sheet
  if not examples.is_untouched(leaving) { @shelf_store.change(it => it.keep(leaving)) }
  change(it => {
    edition = it.edition + 1
    it = copy opened
    it.edition = edition
  })

  toasts.show("Undo brings back the sheet that was open.")
}

pub fn rename(title: Str) { change(it => it.title = title) }

pub fn mark_product(id: Int, is_product: Bool) { change(it => it.mark_product(id, is_product)) }

pub fn set_aside(instrument: Instrument, is_aside: Bool) {
  change(it => it.set_aside(instrument, is_aside))
}

pub fn set_whole_tons(is_on: Bool) { @whole_tons_store.set(is_on) }

pub fn undo() {
  var shown = copy @sheet
  if @history.undo(edit shown) { @store.set(shown) }
}

pub fn redo() {
  var shown = copy @sheet
  if @history.redo(edit shown) { @store.set(shown) }
}

pub fn discard_damaged() {
  salvage.discard(@damaged)
  @damaged = salvage.rescue()
}
