// Sheets at the edge of a rule or a limit, from the import to what the page shows.
import test_tabs { BrowserTab, css }
import ./page_helpers {
  column_texts, distances, enter, notes, open_rows, open_table, verdict, wet_texts,
}

with test_tabs

test "of seven suspects, five are named and the rest are counted" {
  outlets = ["A", "B", "C", "D", "E", "F"].map(name => "{name},Box,Stock,100,2")
  tab = open_rows("Feed,Mine,Box,670,2\n{outlets.join("\n")}")
  expect verdict(tab)[0] == "One of 7 readings is suspect"
  expect verdict(tab)[1].starts_with("Feed flow, A flow, B flow, C flow, D flow and 2 more ")
  expect column_texts(tab, :balanced_flow)[0] == "−10.0 660.0 ±1.9"
  expect column_texts(tab, :balanced_flow)[1..] == List.filled(6, "+10.0 110.0 ±1.9")
  expect distances(tab) == List.filled(7, "13.2 σ")
}

test "meters that are all a little off disagree, though none is accused" {
  meters = List.filled_by(8, at => "S{at},P{at},P{at + 1},{[297, 303][at % 2]},2")
  tab = open_rows(meters.join("\n"))
  expect verdict(tab)[0] == "The readings disagree"
  expect verdict(tab)[1].starts_with("No one reading stands out.")
  expect column_texts(tab, :balanced_flow)
    == List.filled_by(8, at => "{["+3.0", "−3.0"][at % 2]} 300.0 ±0.7")
  expect distances(tab) == List.filled(8, "1.6 σ")
}

test "a loop on a shut line carries nothing, until a meter says that it runs" {
  tab = open_rows("""
    Feed,Mine,Mill,0
    Ground,Mill,Screen,,,20,0.3
    Return,Screen,Mill,,,22,0.3
    Sand,Screen,Stock,,,,,yes
    """)
  expect column_texts(tab, :balanced_flow)[1..] == List.filled(3, "deduced 0.000 ±0.000")
  expect column_texts(tab, :balanced_grade)[1..3] == ["0.00 20.00 ±0.30", "0.00 22.00 ±0.30"]
  expect notes(tab) == ["The readings only hold if nothing flows in Ground, Return and Sand."]

  // The other assay differs, but on a shut line that adds nothing to the misfit.
  expect tab.texts(css(".readings td"))[..4] == ["Ground grade", "20", "22.00 ±0.30", "0.0 σ"]

  enter(tab, 3, :flow, "50")
  enter(tab, 3, :flow_uncertainty, "1")
  expect column_texts(tab, :balanced_flow)[1] == "deduced 50.00 ±1.00"
  expect column_texts(tab, :balanced_grade)[1..3] == ["+1.00 21.00 ±0.21", "−1.00 21.00 ±0.21"]
  expect notes(tab) == ["The readings only hold if nothing flows in Sand."]
}

test "in whole tons, a wet flow may miss its solids plus its water by a ton" {
  tab = open_rows("Feed,Mine,Washer,1000,exact,,,,wet,91.55,exact\nCake,Washer,Stock")
  tab.click("Whole tons")
  expect wet_texts(tab, :metered)[0] == "exact 1000 wet t/h"
  expect column_texts(tab, :balanced_flow)[0] == "dry 916 ±0"
  expect wet_texts(tab, :water)[0] == "85 ±0"
}

test "a table may be split by bars, and only yes ticks a product, in any case" {
  tab = open_table("""
    Feed|Mine|Washer|1000|exact|24|exact
    Sand|Washer|Stock|600|exact|32|exact|YES
    Fines|Washer|Stock|100|exact|24|exact|oui
    Slimes|Washer|Pond
    """)
  expect column_texts(tab, :name) == ["Feed", "Sand", "Fines", "Slimes"]
  expect tab.is_checked("Sand") and not tab.is_checked("Fines")
  expect page_helpers.recovery(tab) == "80.0%"
  expect column_texts(tab, :balanced_flow)[3] == "deduced 300.0 ±0.0"
  expect column_texts(tab, :balanced_grade)[3] == "deduced 8.00 ±0.00"
}

test "a row of units is skipped, so a ± under a percent sign is still in tons" {
  tab = open_table("""
    Stream,From,To,Flow t/h,Flow ±
    ,,,t/h,%
    Feed,Mine,Washer,1012,1
    Sand,Washer,Stock,627,1
    Slimes,Washer,Pond,370,1
    """)
  expect column_texts(tab, :balanced_flow)
    == ["−5.0 1007.0 ±0.8", "+5.0 632.0 ±0.8", "+5.0 375.0 ±0.8"]
  expect verdict(tab)[1].starts_with("Feed flow, Sand flow and Slimes flow would each explain")
  expect distances(tab) == List.filled(3, "8.7 σ")
}

test "a column with no heading is ignored, even if it says wet" {
  tab = open_table("""
    Stream,From,To,Flow t/h,Flow ±
    Feed,Mine,Washer,1090,1%,wet
    Cake,Washer,Stock
    """)
  expect column_texts(tab, :flow) == ["1090", ""]
  expect column_texts(tab, :balanced_flow) == ["0.0 1090.0 ±10.9", "deduced 1090.0 ±10.9"]
}

test "a long name is cut short in the flowsheet, but exported in full" {
  tab = open_table("Primary cyclone overflow,Mine,Box,100\nOut,Box,Stock")
  expect tab.texts(css(".flowsheet text")).has("Primary cyclon…")
  tab.click("Export")
  file = tab.downloads()[0]
  expect file.name == "Mass balance.csv"
  expect file.text().lines()[1].starts_with("Primary cyclone overflow,Mine,Box,100,")
}
