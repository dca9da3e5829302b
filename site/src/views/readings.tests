import test_tabs { BrowserTab, css }
import ../page_helpers { notes, open_rows, open_sheet, verdict }

with test_tabs

fn open_chain() -> BrowserTab {
  open_sheet(["A | | M | 300 | 2 | 25 | exact", "B | M | N | 304 | 2", "C | N | | 320 | 2"])
}

fn column(tab: BrowserTab, number: Int) -> List<Text> {
  tab.texts(css(".readings td:nth-child({number})"))
}

test "the readings are ranked by their distance from the others" {
  // Each is compared with the mean of the other two, and that difference has a deviation of √6.
  tab = open_chain()
  expect column(tab, 1) == ["C flow", "A flow", "B flow", "A grade"]
  expect column(tab, 2) == ["320", "300", "304", "25"]
  expect column(tab, 3) == ["302.0 ±1.4", "312.0 ±1.4", "310.0 ±1.4", ""]
  expect column(tab, 4) == ["7.3 σ", "4.9 σ", "2.4 σ", "nothing checks it"]
  expect tab.texts(css(".readings [data-tone=warning]")) == ["7.3 σ"]
}

test "any reading but an exact one can be set aside" {
  tab = open_chain()
  expect column(tab, 5) == ["Set aside", "Set aside", "Set aside", ""]
  tab.click("Set aside B flow")
  expect notes(tab) == ["B flow is set aside. Bring it back"]
  expect column(tab, 1) == ["A flow", "C flow", "A grade"]
}

// With Sand's flow unknown, it takes some of the feed, and no amount of water brings that to 0%.
test "a reading without which no balance is found has a row, and can be set aside" {
  tab = open_rows("""
    Feed,Mine,Cell,1000,1%
    Sand,Cell,Stock,0,5%,,,yes,,0
    Tails,Cell,Pond,900,1%
    """)
  expect verdict(tab)[1].starts_with("Feed flow and Tails flow would each explain")
  expect column(tab, 1) == ["Feed flow", "Tails flow", "Sand flow", "Sand solids"]
  expect column(tab, 4)[2..] == ["no balance without it", "nothing checks it"]
  expect not tab.overflows_horizontally(css(".readings td:nth-child(4)"))

  tab.click("Set aside Sand flow")
  expect verdict(tab)[0] == "No balance was found" and tab.texts(css(".streams s")) == ["0"]
  tab.click("Bring back Sand flow")
  expect column(tab, 1).size == 4 and notes(tab) == []
}

test "a reading can be set aside when no balance is found" {
  tab = open_sheet(["A | | M | 100 | exact | 24", "B | M | |||||| 0"])
  expect verdict(tab)[0] == "No balance was found"
  expect column(tab, 1) == ["A flow", "A grade", "B solids"]
  expect column(tab, 4).all(distance => distance == "not tried")
  expect column(tab, 5) == ["", "Set aside", "Set aside"]

  tab.click("Set aside B solids")
  expect verdict(tab)[0] == "Nothing is cross-checked"
}

test "a flow and what the others say of it are in its meter's unit" {
  tab = open_sheet([
    "A | | M | 500 | 1",
    "B | M | N | 500 | 1",
    "C | N | | 1800 | 9 ||| m3 | 25 | exact | 2.5",
  ])

  at = column(tab, 1).find("C flow") else panic("it's listed")
  expect column(tab, 2)[at] == "1800 m³/h" and column(tab, 3)[at] == "1700.0 ±2.4"
  page_helpers.enter_wet(tab, 3, :solids_uncertainty, "0.000001")
  tab.click("Set aside C solids")
  expect notes(tab)[0] == "C solids is set aside. Bring it back"
}
