// The page in the middle of its search for a suspect.
import test_tabs { BrowserTab, css, wait }
import ./page_helpers { column_texts, enter, notes, open_sheet, verdict }

with test_tabs, Pace = ReadingAMinute {}

type ReadingAMinute {}

ReadingAMinute is Pace {
  fn slice(self) -> Duration { 0s }
  fn pause(self) -> Duration { 1m }
}

// Four meters in a row, of which the third is faulty. Half of them have been tried.
fn open_halfway() -> BrowserTab {
  tab = open_sheet([
    "A | | M | 300 | 2",
    "B | M | N | 302 | 2",
    "C | N | O | 320 | 2",
    "D | O | | 301 | 2",
  ])
  wait(150s)
  tab
}

fn ranking(tab: BrowserTab) -> List<Text> {
  tab.texts(css(".readings td:nth-child(1):not([colspan])"))
}

fn expect_searching(tab: BrowserTab, progress: Str) {
  expect verdict(tab) == ["Looking for a faulty reading…", "{progress} have been tried."]
  expect tab.attribute(css(".verdict [role=status]"), "aria-busy") == "true"
  expect tab.has_text(css(".readings"), "Trying each reading…") and ranking(tab) == []
  expect tab.count(css(".streams mark, .flowsheet .accused, .verdict > button")) == 0
}

test "the balance shows at once, and nothing is accused until every reading has been tried" {
  tab = open_halfway()
  expect_searching(tab, "2 of 4")
  expect column_texts(tab, :balanced_flow)[0].ends_with(" 305.8 ±1.0")
  wait(1m)
  expect_searching(tab, "3 of 4")
  wait(1m)
  expect verdict(tab)[0] == "C flow is suspect" and ranking(tab)[0] == "C flow"
  expect tab.count(css(".streams mark, .flowsheet .accused, .verdict > button")) == 3
}

test "an edit starts the search over, and no trial of the old sheet counts" {
  tab = open_halfway()
  enter(tab, 3, :flow, "301")
  enter(tab, 1, :flow, "280")
  expect_searching(tab, "0 of 4")
  expect column_texts(tab, :balanced_flow)[0] == "+16.0 296.0 ±1.0"

  // The first search would have ended by now.
  wait(150s)
  expect_searching(tab, "2 of 4")
  wait(2m)
  expect verdict(tab) == [
    "A flow is suspect",
    "It reads 280 t/h, where the other readings say 301.3 ± 1.2 t/h. Without it, they agree.",
  ]
  expect ranking(tab).sorted() == ["A flow", "B flow", "C flow", "D flow"]
}

test "a verdict is withdrawn as soon as the sheet changes, and Undo brings it straight back" {
  tab = open_halfway()
  wait(2m)
  tab.click("Set it aside")
  expect_searching(tab, "0 of 3")
  expect notes(tab) == ["C flow is set aside. Bring it back"]
  wait(90s)
  tab.click("Undo")
  expect verdict(tab)[0] == "C flow is suspect" and ranking(tab).size == 4
  wait(10m)
  expect verdict(tab)[0] == "C flow is suspect" and ranking(tab).size == 4
}

test "a stream that's removed before its turn is never named" {
  tab = open_halfway()
  tab.click(page_helpers.cell(4, :name))
  tab.click("Remove D")
  expect_searching(tab, "0 of 3")
  wait(10m)
  expect ranking(tab) == ["C flow", "A flow", "B flow"]
}

test "a conflict ends the search, and mending it starts another" {
  tab = open_halfway()
  enter(tab, 1, :flow_uncertainty, "exact")
  enter(tab, 2, :flow_uncertainty, "exact")
  expect verdict(tab)[0] == "The exact readings conflict"
  wait(10m)
  expect verdict(tab)[0] == "The exact readings conflict" and ranking(tab) == []
  enter(tab, 2, :flow, "300")
  expect_searching(tab, "0 of 4")
  wait(10m)
  expect verdict(tab)[0] == "C flow is suspect"
}

test "another tab's edit starts the search over in both" {
  first = open_halfway()
  second = test_tabs.open_tab("/")
  enter(second, 3, :flow, "301")
  for tab in [first, second] { expect_searching(tab, "0 of 4") }
  wait(270s)
  for tab in [first, second] { expect verdict(tab)[0] == "The readings agree" }
}

test "naming the balance doesn't set the search back" {
  tab = open_halfway()
  tab.type("Name of this balance", "Friday")
  tab.press("enter")
  expect tab.is_enabled("Undo")
  expect_searching(tab, "2 of 4")
}

test "a cell that's being typed in when the search ends keeps its text" {
  tab = open_halfway()
  tab.double_click(page_helpers.cell(3, :flow))
  tab.type(css(".streams td input"), "30")
  wait(2m)
  expect verdict(tab)[0] == "C flow is suspect"
  tab.press("1")
  tab.press("enter")
  expect column_texts(tab, :flow) == ["300", "302", "301", "301"]
}
