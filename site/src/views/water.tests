import test_tabs { BrowserTab, css, open_tab }
import ../page_helpers { column_texts, enter_wet, open_sheet, wet_cell, wet_texts }

with test_tabs

// The pulp is 25% solids at 2.5 t/m³, so a ton of solids takes up 3.4 m³.
fn open_pump() -> BrowserTab {
  open_sheet([
    "Feed | Mine | Pump | 500 | exact",
    "Pulp | Pump | Stock | 1710 | 10 ||| m3 | 25 | exact | 2.5",
  ])
}

test "a flow on another basis is adjusted in its own unit, and Balanced t/h stays dry" {
  tab = open_pump()
  expect column_texts(tab, :flow) == ["500", "1710 m³/h"]
  expect column_texts(tab, :balanced_flow) == ["exact 500.0", "dry 500.0 ±0.0"]
  expect wet_texts(tab, :metered) == ["", "−10.0 1700.0 ±0.0 m³/h"]
  expect wet_texts(tab, :balanced_solids) == ["", "exact 25.00"]
  expect wet_texts(tab, :water) == ["", "1500.0 ±0.0"]
}

test "a dry sheet shows no water, until a wet cell is typed" {
  tab = open_sheet(["Feed | Mine | Pump | 500 | exact", "Pulp | Pump | Stock"])
  expect tab.count(css(".water table")) == 0
  tab.click("Enter Basis and Solids %")
  expect tab.texts(css(".water thead th"))
    == ["Stream", "Flow", "Basis", "Solids %", "Solids ±", "Ore density"]

  enter_wet(tab, 1, :basis, "Wet")
  enter_wet(tab, 1, :solids_percent, "90")
  expect wet_texts(tab, :basis) == ["Wet", "dry"]
    and wet_texts(tab, :solids_uncertainty) == ["1", ""]
  expect column_texts(tab, :balanced_flow) == ["dry 450.0 ±5.0", "deduced 450.0 ±5.0"]
  expect wet_texts(tab, :water) == ["50.0 ±5.0", ""]
}

test "a wet cell that doesn't read is refused with a reason" {
  set_time_limit(120s)
  tab = open_pump()
  for (column, text, reason) in [
    (page_helpers.WetColumn.basis, "humid", "dry, wet, m3 or water"),
    (:solids_percent, "101", "from 0 to 100"),
    (:solids_uncertainty, "2%", "no % sign"),
    (:density, "1", "above 1 and up to 10"),
  ] {
    before = wet_texts(tab, column)
    enter_wet(tab, 2, column, text)
    expect tab.has_text(css(".water .grid-news"), reason)
    tab.press("escape")
    expect wet_texts(tab, column) == before
  }
}

test "wet cells are pasted as a block, and kept by Undo, Redo and a reload" {
  set_time_limit(120s)
  tab = open_pump()
  tab.click(wet_cell(1, :basis))
  tab.paste(css(".water table"), "wet\t92\t0,5\t3")
  tab.click("Undo")
  expect wet_texts(tab, :solids_percent) == ["", "25"]
  tab.click("Redo")
  tab.reload()
  expect page_helpers.WetColumn.all[2..6].map(column => wet_texts(tab, column)[0])
    == ["wet", "92", "0,5", "3"]
}

test "the table stays open when its last wet cell is cleared" {
  tab = open_sheet(["Feed | Mine | Pump | 500 |||| wet"])
  enter_wet(tab, 1, :basis, "")
  expect wet_texts(tab, :basis) == ["dry"]
}

test "two tabs that edit one row's wet cells at once keep both changes" {
  tab = open_pump()
  tab.double_click(wet_cell(2, :solids_percent))
  tab.type(css(".water td input"), "26")
  enter_wet(open_tab("/"), 2, :density, "2.6")
  tab.press("enter")
  expect wet_texts(tab, :solids_percent)[1] == "26" and wet_texts(tab, :density)[1] == "2.6"
}
