import test_tabs { BrowserTab, css }
import ../page_helpers { notes, open_sheet }

with test_tabs

fn open_chain() -> BrowserTab {
  open_sheet(["A | | M | 300 | 2 | 25 | exact", "B | M | N | 304 | 2", "C | N | | 320 | 2"])
}

fn column(tab: BrowserTab, number: Int) -> List<Text> {
  tab.texts(css(".readings td:nth-child({number})"))
}

test "the readings are ranked by their distance from the others" {
  // Each is compared with the mean of the other two, and that difference has a deviation of √6.
  tab = open_chain()
  expect column(tab, 1) == ["C flow", "A flow", "B flow", "A grade"]
  expect column(tab, 2) == ["320", "300", "304", "25"]
  expect column(tab, 3) == ["302.0 ±1.4", "312.0 ±1.4", "310.0 ±1.4", ""]
  expect column(tab, 4) == ["7.3 σ", "4.9 σ", "2.4 σ", "nothing checks it"]
  expect tab.texts(css(".readings [data-tone=warning]")) == ["7.3 σ"]
}

test "any reading but an exact one can be set aside" {
  tab = open_chain()
  expect column(tab, 5) == ["Set aside", "Set aside", "Set aside", ""]
  tab.click("Set aside B flow")
  expect notes(tab) == ["B flow is set aside. Bring it back"]
  expect column(tab, 1) == ["A flow", "C flow", "A grade"]
}
