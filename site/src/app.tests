import test_tabs { BrowserTab, css, open_blank_tab, open_tab }
import ./page_helpers { cell, column_texts, enter, headlines, notes, open_sheet, verdict }

with test_tabs

fn start(tab: BrowserTab, choice: Str) {
  tab.click("New")
  tab.click(choice)
}

test "a plant can be typed from a blank sheet, tabbing past its blanks" {
  set_time_limit(120s)
  tab = open_tab("/")
  start(tab, "Blank sheet")
  expect verdict(tab)[0] == "There's no machine to balance yet"

  for row, keys in ["F\t\tM\t300\t\t20", "C\tM\t\t\t\t30", "T\tM\t\t\t\t5"] {
    tab.click(cell(row + 1, :name))
    for key in keys.chars {
      tab.press(if key == '\t' { "tab" } else { "{key}" })
    }

    tab.press("enter")
  }

  tab.click(css(".outlets label", text: "C"))
  expect tab.texts(css(".streams td:nth-child(8) b")) == ["300.0", "180.0", "120.0"]
  expect tab.texts(css(".headlines .value"))[0] == "90.0%"
}

test "each example shows what its name says" {
  set_time_limit(120s)
  tab = open_tab("/")
  start(tab, "Flows deduced from assays")
  expect tab.texts(css(".streams td:nth-child(8) b")) == ["240.0", "96.0", "192.0", "48.0", "144.0"]
  start(tab, "Exact readings in conflict")
  expect verdict(tab)[1].contains("leave 15 t/h of solids unaccounted for at Scrubber and Cyclones")
  start(tab, "Wet readings and a water circuit")
  expect verdict(tab)[0] == "The readings agree" and notes(tab) == []
  expect tab.texts(css(".headlines .value"))[4] == "1.38"
}

test "Undo and Redo step through edits, and through a sheet that was replaced" {
  tab = open_sheet(["A | | M | 300", "B | M | | 310"])
  expect tab.is_disabled("Undo")
  enter(tab, 1, :flow, "305")
  start(tab, "Blank sheet")
  tab.click("Undo")
  expect column_texts(tab, :flow) == ["305", "310"]
  tab.click(cell(1, :flow))
  tab.press("ctrl+z")
  expect column_texts(tab, :flow) == ["300", "310"] and tab.is_disabled("Undo")
  tab.press("ctrl+shift+z")
  expect column_texts(tab, :flow) == ["305", "310"]
}

test "two tabs share the sheet, and neither can undo the other's work" {
  first = open_sheet(["A | | M | 300", "B | M | | 310"])
  second = open_tab("/")
  enter(first, 1, :flow, "305")
  enter(second, 2, :flow, "306")
  expect column_texts(first, :flow) == ["305", "306"] and first.is_disabled("Undo")
}

test "an exported file comes back as the same sheet" {
  tab = open_tab("/")
  tab.type("Name of this balance", "Friday")
  tab.click("Set it aside")
  before = (column_texts(tab, :balanced_flow), notes(tab), headlines(tab))
  tab.click("Export")
  file = tab.downloads()[0]
  expect file.name == "Friday.csv"
  expect file.text().contains("Washed sand,Classifier,Filter,588,2%,31.3,0.2,,flow,520.0,3.8,")

  start(tab, "Blank sheet")
  tab.click("Import")
  tab.add_file(file.name, "text/csv", file.body)
  tab.drop_files("Cells", [file.name])
  expect tab.is_visible("Found 14 streams.")
  tab.click("Use this table")
  expect (column_texts(tab, :balanced_flow), notes(tab), headlines(tab)) == before
  expect tab.value("Name of this balance") == "Friday"
}

test "an import that can't be read says why, and one that's canceled changes nothing" {
  tab = open_sheet(["A | | M | 300"])
  tab.click("Import")
  tab.add_file("book.xlsx", "application/zip", [0x50, 0x4b, 0xff, 0xfe])
  tab.drop_files("Cells", ["book.xlsx"])
  expect tab.has_text(css("dialog"), "isn't a table in UTF-8 text")
  tab.type("Cells", "X, Mine, M, lots")
  expect tab.has_text(css("dialog"), "Line 1 has “lots”") and tab.is_disabled("Use this table")
  tab.type("Cells", "X, Mine, M, 12")
  expect tab.is_enabled("Use this table")
  tab.click("Cancel")
  expect column_texts(tab, :name) == ["A"]
}

test "a saved sheet that's damaged gives way to the example" {
  tab = open_tab("/")
  tab.store(:local, "sheet", `{"streams":[{"id":1,"typed":{"flow":"lots"}}]}`)
  expect verdict(tab)[0] == "Washed sand flow is suspect"
}

test "a sheet that was saved with no edition still opens" {
  tab = open_tab("/")
  tab.store(:local, "sheet", `{"title":"Old","streams":[{"id":1,"typed":{"flow":"7"}}]}`)
  tab.reload()
  expect column_texts(tab, :flow) == ["7"]
}

test "the page fits a phone" {
  set_time_limit(120s)
  tab = open_blank_tab()
  tab.resize(390, 800)
  tab.visit("/")
  expect not tab.overflows_horizontally(css("html"))
  start(tab, "Wet readings and a water circuit")
  expect not tab.overflows_horizontally(css("html"))
  tab.click("How it works")
  expect not tab.overflows_horizontally(css("dialog"))
}

test "no run of clicks and keys breaks the page" {
  set_time_limit(120s)
  open_tab("/").run_random_steps(60)
}

test "a sheet that was replaced by an example can be brought back after a reload" {
  tab = open_sheet(["A | | M | 300", "B | M | | 310"])
  start(tab, "Flows deduced from assays")
  tab.reload()
  start(tab, "Unnamed sheet, 2 streams")
  expect column_texts(tab, :flow) == ["300", "310"]

  // An example that was only looked at isn't kept.
  tab.click("New")
  expect tab.texts(css("[role=menuitem]"))[5..] == ["Unnamed sheet, 2 streams"]
}

fn replace_sheet(tab: BrowserTab, way: Int) {
  match way {
    0 => start(tab, "Blank sheet")
    1 => start(tab, "Exact readings in conflict")
    else => page_helpers.import_table(tab, "X,Mine,M,12")
  }
}

test "however a sheet is replaced, and whatever follows, it can still be brought back" {
  set_time_limit(120s)
  tab = open_sheet(["A | | M | 300", "B | M | | 310"])
  way = each(0..3)
  replace_sheet(tab, way)

  // The second sheet is someone's work too, and another tab replaces it.
  second = open_tab("/")
  enter(second, 1, :flow, "77")
  second.type("Name of this balance", "Friday")
  replace_sheet(second, (way + 1) % 3)
  second.close()
  tab.reload()

  start(tab, "Unnamed sheet, 2 streams")
  expect column_texts(tab, :flow) == ["300", "310"]
  start(tab, "Friday, {["3 streams", "4 streams", "1 stream"][way]}")
  expect column_texts(tab, :flow)[0] == "77"
}
