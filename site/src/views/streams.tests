import test_tabs { BrowserTab, css, open_tab }
import ../page_helpers { cell, column_texts, enter, open_sheet }

with test_tabs

// The gap of 9 t/h is shared 4 : 4 : 1.
fn open_screen() -> BrowserTab {
  open_sheet([
    "Feed | Mine | Screen | 300.0 | 2",
    "Sand | Screen | Stock | 260 | 2",
    "Rocks | Screen | Dump | 31 | 1",
  ])
}

test "typed values stay as they were typed, beside the adjusted ones" {
  tab = open_screen()
  expect column_texts(tab, :flow) == ["300.0", "260", "31"]
  expect column_texts(tab, :balanced_flow)
    == ["−4.0 296.0 ±1.5", "+4.0 264.0 ±1.5", "+1.0 32.0 ±0.9"]
  expect column_texts(tab, :balanced_grade) == ["", "", ""]
}

test "a reading that's marked exact stops moving" {
  tab = open_screen()
  enter(tab, 1, :flow_uncertainty, "exact")
  expect column_texts(tab, :balanced_flow) == ["exact 300.0", "+7.2 267.2 ±0.9", "+1.8 32.8 ±0.9"]
}

test "a cleared reading is deduced, and with two cleared both stay blank" {
  tab = open_screen()
  enter(tab, 3, :flow, "")
  expect column_texts(tab, :balanced_flow)[2] == "deduced 40.0 ±2.8"
  tab.click(cell(2, :flow))
  tab.press("delete")
  expect column_texts(tab, :balanced_flow) == ["0.0 300.0 ±2.0", "", ""]
}

test "a missing assay is deduced, with the phosphate in each stream" {
  tab = open_sheet(["a | | M | 300 | 0 | 20 | 0.4", "b | M | | 180 | 0 | 30", "c | M |"])
  expect column_texts(tab, :grade_uncertainty) == ["0.4", "0.5", ""]
  expect column_texts(tab, :balanced_grade)[2] == "deduced 5.00 ±1.25"
  expect column_texts(tab, :phosphate) == ["60.0 ±1.2", "54.0 ±0.9", "6.0 ±1.5"]
}

test "an entry that doesn't read is refused with a reason, and Escape leaves the old one" {
  tab = open_screen()
  tab.resize(1280, 800)
  enter(tab, 1, :flow, "1,250")
  expect tab.has_text(css(".streams"), "with no thousands comma")
  reason = tab.bounding_box(css(".grid-news"))
  expect reason.y + reason.height <= 800.0
  tab.press("escape")
  expect column_texts(tab, :flow)[0] == "300.0"
}

test "a result can't be typed over" {
  tab = open_screen()
  tab.double_click(cell(1, :balanced_flow))
  expect tab.count(css(".streams td input")) == 0
}

test "a block from a spreadsheet is pasted over the readings" {
  tab = open_screen()
  tab.click(cell(2, :flow))
  tab.paste(css(".streams table"), "250,5\t1%\n49,5\t1%")
  expect column_texts(tab, :flow) == ["300.0", "250,5", "49,5"]
  expect column_texts(tab, :balanced_flow)[1].starts_with("0.0 250.5 ")
}

test "a new stream takes the cursor, and joins the balance once it has an end" {
  tab = open_screen()
  tab.click("Add stream")
  tab.press("S")
  tab.press("enter")
  enter(tab, 4, :from, "screen")
  expect column_texts(tab, :name) == ["Feed", "Sand", "Rocks", "S"]
  expect column_texts(tab, :balanced_flow)[3] == "deduced 9.0 ±3.0"
}

test "the stream under the cursor is the one that's removed" {
  tab = open_screen()
  tab.click(cell(2, :to))
  tab.click("Remove Sand")
  expect column_texts(tab, :name) == ["Feed", "Rocks"]
}

test "the sheet is still there after a reload" {
  tab = open_screen()
  enter(tab, 2, :name, "Washed sand")
  tab.reload()
  expect column_texts(tab, :name) == ["Feed", "Washed sand", "Rocks"]
}

test "a double click removes only one stream" {
  tab = open_sheet(["A | x | y", "A | y | z", "A | z | w"])
  tab.double_click("Remove A")
  expect column_texts(tab, :from) == ["y", "z"]
}

test "an edit that's under way doesn't undo what another tab does to its row" {
  tab = open_screen()
  tab.double_click(cell(1, :flow))
  tab.type(css(".streams td input"), "299")
  tab.store(:local, "sheet", (tab.stored(:local, "sheet") else "").replace("Mine", "Quarry"))
  tab.press("enter")
  expect column_texts(tab, :flow)[0] == "299" and column_texts(tab, :from)[0] == "Quarry"
}

test "an edit that's left for a button is kept" {
  tab = open_screen()
  tab.double_click(cell(1, :flow))
  tab.type(css(".streams td input"), "299")
  tab.click("Add stream")
  expect column_texts(tab, :flow) == ["299", "260", "31", ""]
}

test "a refused entry doesn't follow into another sheet" {
  tab = open_screen()
  enter(tab, 1, :flow, "lots")
  tab.click("New")
  tab.click("Flows deduced from assays")
  expect column_texts(tab, :flow)[0] == "240" and tab.count(css(".streams td input")) == 0
}

test "a full sheet takes no more streams" {
  tab = open_sheet(List.filled(100, "a"))
  expect tab.is_disabled("Add stream")
}

test "a year's tonnage isn't cut off" {
  tab = open_sheet(["a | | M | 123456789.5 | 2% | 20", "b | M | | 120000000 | 2%", "c | M |"])
  for row in [1, 3] {
    for column in [page_helpers.Column.flow, :balanced_flow, :phosphate] {
      expect not tab.overflows_horizontally(cell(row, column))
    }
  }
}

test "a double click edits the cell under it, even if the table runs off the screen" {
  tab = open_tab("/")
  tab.resize(1280, 800)
  enter(tab, 1, :flow, "1001")
  expect column_texts(tab, :flow)[..3] == ["1001", "", "80"]
}

test "a half-made edit isn't saved into a sheet that another tab has opened" {
  tab = open_screen()
  tab.double_click(cell(1, :flow))
  tab.type(css(".streams td input"), "299")
  second = open_tab("/")
  second.click("New")
  second.click("Flows deduced from assays")
  tab.press("enter")
  expect column_texts(second, :flow)[0] == "240"
}

type Swap = undo | redo | open

test "no edit outlasts its sheet, however and wherever that's swapped for another" {
  set_time_limit(120s)
  (swap, is_elsewhere) = (each(Swap.undo, Swap.redo, Swap.open), each(false, true))
  tab = open_screen()
  swapper = if is_elsewhere { open_tab("/") } else { tab }
  page_helpers.import_table(swapper, "Feed,Mine,Screen,500")
  if swap == :redo { swapper.click("Undo") }

  // An entry that's refused stays in its cell, even when the focus leaves.
  enter(tab, 1, :flow, "lots")
  expect tab.count(css(".streams td input")) == 1
  match swap {
    :undo => swapper.click("Undo")
    :redo => swapper.click("Redo")
    :open => page_helpers.import_table(swapper, "Feed,Mine,Screen,700")
  }

  expect tab.count(css(".streams td input")) == 0
}

test "a flow that's refused for its seventh decimal says so" {
  tab = open_screen()
  enter(tab, 1, :flow, "412.3333333")
  expect tab.has_text(css(".grid-news"), "six decimals")
}

test "every column of numbers takes six decimals, and says so when it's given more" {
  tab = open_screen()
  for column in [page_helpers.Column.flow, :flow_uncertainty, :grade, :grade_uncertainty] {
    enter(tab, 1, column, "1.333333")
    enter(tab, 1, column, "1.3333333")
    expect tab.has_text(css(".grid-news"), "six decimals")
    tab.press("escape")
    expect column_texts(tab, column)[0] == "1.333333"
  }
}
