import test_tabs { BrowserTab, css }
import ../page_helpers { enter, open_sheet }

with test_tabs

fn open_plant() -> BrowserTab {
  open_sheet([
    "Feed | Mine | Screen | 300 | 2 | 20 | exact",
    "Sand | Screen | Stock | 204 | exact | 25 | exact",
    "Fines | Screen | Cell | 102 | exact",
    "Froth | Cell | Pond",
    "Sinks | Cell | Stock",
  ])
}

fn band(tab: BrowserTab, number: Int, attribute: Str) -> Text {
  tab.attribute(css(".flowsheet path:nth-child({number} of .band)"), attribute) else ""
}

test "the flowsheet has the balanced figures, in its labels, its widths and its colors" {
  tab = open_plant()
  expect tab.texts(css(".flowsheet [data-role=machine] text")) == ["Screen", "Cell"]
  expect tab.texts(css(".flowsheet .caption")).filter(text => text != "")
    == ["306.0 · 20.00%", "204.0 · 25.00%", "102.0 · 10.00%"]
  expect [1, 2, 3].map(number => band(tab, number, "stroke-width")) == ["54", "36", "18"]
  expect [1, 2, 3].map(number => band(tab, number, "style"))
    == ["--richness: 67%;", "--richness: 100%;", "--richness: 0%;"]
  expect tab.count(css(".flowsheet .band.blank")) == 2
}

test "in a conflict it's drawn from the readings, with those to blame marked" {
  tab = open_plant()
  enter(tab, 1, :flow_uncertainty, "exact")
  expect tab.is_visible("Flowsheet, as read")
  expect tab.texts(css(".flowsheet .accused text"))
    == ["Feed", "300 · 20%", "Sand", "204 · 25%", "Fines", "102"]
}

test "an empty sheet says what will appear" {
  expect open_sheet([]).is_visible("The plant is drawn here as you type its streams.")
}

test "water lines are drawn apart from the ore, and a flow that isn't dry has its unit" {
  tab = open_sheet([
    "Feed | Mine | Scrubber | 1000 | exact ||| wet | 90 | exact",
    "Wash | Dam | Scrubber | 5000 | exact ||| water",
    "Pulp | Scrubber | Stock | 6000 | exact ||| wet",
  ])

  expect tab.texts(css(".flowsheet .caption")) == ["900.0", "5000.0 m³/h", "900.0"]
  expect [1, 2, 3].map(number => band(tab, number, "stroke-width")) == ["54", "4", "54"]
  expect [1, 2, 3].map(number => band(tab, number, "class").contains("water-line"))
    == [false, true, false]
  expect tab.is_visible("Water line, not to scale")

  enter(tab, 3, :flow, "6100")
  expect tab.texts(css(".flowsheet .caption")) == ["1000 wet t/h", "5000 m³/h", "6100 wet t/h"]
}
