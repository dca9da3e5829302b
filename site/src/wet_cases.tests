// Wet plants whose answers the engineer worked out, from the import to what the page shows.
import test_tabs { BrowserTab, css }
import ./page_helpers {
  column_texts, enter, every_heading, headlines, notes, open_rows, verdict, wet_texts,
}

with test_tabs

// The figures alone in a column of one of the two tables, with a blank where there's none.
fn figures(cells: [Text]) -> List<Text> {
  cells.map(
    cell => cell.cut_text(" ±").0.words().list().last_where(word => word.to_float() is not none)
      else ""
  )
}

const washer = """
  Feed,Mine,Washer,1090,1%,24,0.3,,wet,92,0.5
  Cake,Washer,Stock,765,1%,31,0.2,yes,wet,82,0.5
  Slimes,Washer,Pond,,,12.3,0.3
  """

test "belts that weigh wet ore give the dry recovery" {
  set_time_limit(120s)
  tab = open_rows(washer)
  expect verdict(tab)[0] == "The readings agree" and notes(tab) == []
  expect headlines(tab)[..2] == ["80.8%", "± 0.7"] and page_helpers.mass_yield(tab) == "62.6%"
  expect headlines(tab).size == 8
  expect column_texts(tab, :balanced_flow)[0] == "dry 1002.8 ±10.7"
  expect figures(column_texts(tab, :balanced_flow)) == ["1002.8", "627.3", "375.5"]
  expect figures(wet_texts(tab, :water)) == ["87.2", "137.7", ""]
  expect wet_texts(tab, :balanced_solids)[2] == ""
}

const circuit = """
  Feed,Mine,Scrubber,1090,1%,24,0.3,,wet,92,0.5
  Wash,Tank,Scrubber,2430,2%,,,,water
  Pulp,Scrubber,Cyclone,2850,2%,,,,m3,28.5
  Sand,Cyclone,Stock,905,1%,31,0.2,yes,wet,70
  Slimes,Cyclone,Thickener,2370,2%,12.2,0.3,,m3,14.3,0.5,2.6
  Mud,Thickener,Pond,,,,,,,35
  Overflow,Thickener,Tank,1540,2%,,,,water
  Fresh,Dam,Tank,870,1%,,,,water
  """

fn machine(tab: BrowserTab, name: Str) -> List<Text> {
  cells = tab.texts(css(".machines td"))
  at = cells.find(name) else return []
  cells[at..at + 8]
}

test "a water circuit balances with its ore" {
  set_time_limit(120s)
  tab = open_rows(circuit)
  expect verdict(tab)[0] == "The readings agree" and notes(tab) == []
  expect headlines(tab)[..2] == ["81.3%", "± 0.6"]
    and headlines(tab)[8..] == ["1.38", "± 0.02 m³/t"]
  expect wet_texts(tab, :metered)[2] == "+9.2 2859.2 ±21.4 m³/h"
  expect wet_texts(tab, :balanced_solids)[2] == "+0.13 28.63 ±0.25"
  expect figures(wet_texts(tab, :metered))[4] == "2371.5"
  (solids, water) = (figures(column_texts(tab, :balanced_flow)), wet_texts(tab, :water))
  expect solids[2] == "1003.1" and figures(water)[2] == "2500.9"

  // Mud's water is 685.652, which is rounded down so that the thickener's adds up.
  expect solids[5] == "370.6" and water[5] == "685.6 ±11.5"
  expect figures(water)[4] == "2228.9" and figures(water)[6] == "1543.3"
  expect machine(tab, "Tank")[6..] == ["2413.8", "2413.8"]
  expect tab.texts(css(".outlets label")) == ["Sand", "Mud"]
}

fn both_tables(tab: BrowserTab) -> List<Text> {
  tab.texts(css(":is(.streams, .water) td")) + headlines(tab) + notes(tab)
}

test "a drifting density gauge is named, and stays set aside after a reload or an export" {
  set_time_limit(120s)
  tab = open_rows(circuit.replace("28.5", "35"))
  expect verdict(tab)[0] == "Pulp solids is suspect"
  expect verdict(tab)[1].starts_with("It reads 35%, where the other readings say 28.64 ± 0.26%.")
  expect tab.texts(css(".water mark")) == ["35"]

  tab.click("Set it aside")
  expect verdict(tab)[0] == "The readings agree" and tab.texts(css(".water s")) == ["35"]
  expect figures(wet_texts(tab, :metered))[2] == "2858.7"
  expect notes(tab) == ["Pulp solids is set aside. Bring it back"]

  before = both_tables(tab)
  tab.reload()
  expect both_tables(tab) == before
  tab.click("Export")
  tab.click("New")
  tab.click("Blank sheet")
  page_helpers.import_table(tab, tab.downloads()[0].text())
  expect both_tables(tab) == before
}

test "a pond can return water, and a grade on a water line is left out" {
  set_time_limit(120s)
  tab = open_rows(circuit.replace("870", "570") + "\nReturn,Pond,Tank,300,2%,,,,water")
  expect verdict(tab)[0] == "The readings agree" and machine(tab, "Pond") == []
  expect figures(column_texts(tab, :balanced_flow))[5] == "370.6" and headlines(tab)[8] == "1.38"

  results = css(":is(td.result, .machines td, .outlets td, .readings td, .headlines dd)")
  before = tab.texts(results)
  enter(tab, 9, :grade, "5")
  expect tab.texts(results) == before and column_texts(tab, :grade)[8] == "5"
  expect notes(tab) == ["Return is a water line, so its grade is left out."]
}

test "exact wet readings stay put, or conflict" {
  set_time_limit(120s)
  tab = open_rows("""
    Feed,Mine,Scrubber,1000,exact,,,,wet,90,exact
    Wash,Dam,Scrubber,500,exact,,,,water
    Pulp,Scrubber,Stock,1500,exact,,,yes,wet
    """)
  expect figures(column_texts(tab, :balanced_flow))[2] == "900.0"
  expect figures(wet_texts(tab, :water))[2] == "600.0"
  expect figures(wet_texts(tab, :balanced_solids))[2] == "60.00"
  expect wet_texts(tab, :metered)[2] == "exact 1500.0 wet t/h" and headlines(tab)[8] == "0.56"

  enter(tab, 3, :flow, "1600")
  expect verdict(tab)[0] == "The exact readings conflict"
  expect verdict(tab)[1].contains("leave 100 t/h of water unaccounted for at Scrubber.")

  enter(tab, 3, :flow, "1500")
  enter(tab, 2, :flow, "0")
  enter(tab, 2, :flow_uncertainty, "")
  expect verdict(tab)[1].contains("Wash flow reads 0. If that's a dead meter, set it aside.")
  tab.click("Set it aside")
  expect notes(tab) == ["Wash flow is set aside. Bring it back"]
  expect wet_texts(tab, :metered)[1] == "deduced 500.0 ±0.0 m³/h"
}

test "wash water that would have to run backward is impossible" {
  set_time_limit(120s)
  tab = open_rows("""
    Feed,Mine,Scrubber,1000,1%,,,,wet,90
    Wash,Dam,Scrubber,,,,,,water
    Pulp,Scrubber,Stock,,,,,yes,,97
    """)
  expect verdict(tab)[0] == "This balance is impossible"
  expect wet_texts(tab, :metered)[1] == "deduced -72.2 ±14.1 m³/h"
  expect notes(tab) == ["Wash would have to run backward."]
}

test "a wet flow with no Solids % has no solids, until the others give them" {
  set_time_limit(120s)
  tab = open_rows("""
    Feed,Mine,Washer,1090,1%,,,,wet
    Cake,Washer,Stock,630,1%,,,yes
    Slimes,Washer,Pond
    """)
  expect figures(wet_texts(tab, :metered))[0] == "1090.0"
  expect figures(column_texts(tab, :balanced_flow)) == ["", "630.0", ""]
  expect wet_texts(tab, :water)[0] == "" and wet_texts(tab, :balanced_solids)[0] == ""
  expect page_helpers.mass_yield(tab) == "—"
  expect notes(tab) == [
    "The readings don't determine the flow of Slimes.",
    "The readings don't determine the solids in Feed.",
  ]

  enter(tab, 3, :flow, "370")
  enter(tab, 3, :flow_uncertainty, "3%")
  expect column_texts(tab, :balanced_flow)[0] == "dry 1000.0 ±12.8"
  expect wet_texts(tab, :balanced_solids)[0] == "deduced 91.74 ±1.49"
  expect page_helpers.mass_yield(tab) == "63.0%"
}

test "a table with a bad wet cell, or with wet cells and read by order, is refused" {
  set_time_limit(120s)
  tab = page_helpers.open_sheet(["A | | M | 300"])
  for (table, reason) in [
    ("{every_heading}\n{washer.replace("wet", "humid")}", "Line 2 has “humid” under Basis"),
    ("{every_heading}\n{washer.replace("92,0.5", "92,0.5,1")}", "Line 2 has “1” under Ore density"),
    ("{every_heading.replace("Stream", "Flux")}\n{washer}", "has no column for “Basis”"),
  ] {
    tab.click("Import")
    tab.type("Cells", table)
    expect tab.has_text(css("dialog p[role=status]"), reason) and tab.is_disabled("Use this table")
    tab.click("Cancel")
    expect column_texts(tab, :name) == ["A"]
  }
}

test "nothing scrolls sideways at 1440 pixels, or is cut off in print" {
  set_time_limit(120s)
  tab = open_rows(circuit.replace("2850", "3850").replace("Sand,", "Concentrate,"))
  is_printing = each(false, true)

  // That's an A4 page within its margins.
  tab.resize(if is_printing { 718 } else { 1440 }, 1000)
  tab.set_printing(is_printing)
  expect tab.texts(css(".streams mark")) == ["3850"]
  expect not tab.overflows_horizontally(css("html"))
  for panel in [".streams", ".water", ".machines", ".outlets", ".readings", ".headlines"] {
    expect not tab.overflows_horizontally(css(":is({panel}, {panel} div:has(> table))"))
    expect not tab.overflows_horizontally(css("{panel} :is(td, th, dt, dd)"))
  }
}
