import test_tabs { BrowserTab, css }
import ../page_helpers { enter, headlines, open_sheet }

with test_tabs

// The feed brings 60 t/h of phosphate, and the outlets take 45, 10 and 5.
fn open_washer() -> BrowserTab {
  open_sheet([
    "Feed | Mine | Washer | 300 | exact | 20 | 0.4",
    "Sand* | Washer | Stock | 150 | exact | 30 | exact",
    "Fines | Washer | Stock | 50 | exact | 20 | exact",
    "Slimes | Washer | Pond",
  ])
}

test "recovery follows the outlets that are ticked" {
  tab = open_washer()
  expect headlines(tab)
    == ["75.0%", "± 1.5", "30.00%", "± 0.00", "50.0%", "± 0.0", "20.00%", "± 0.40"]
  tab.click("Fines")
  expect tab.texts(css(".headlines .value")) == ["91.7%", "27.50%", "66.7%", "20.00%"]
  tab.click("Fines")
  tab.click("Sand")
  expect headlines(tab)[..2] == ["—", "no product ticked"]
}

test "each outlet shows its tons, its grade and its share" {
  tab = open_washer()
  expect tab.texts(css(".outlets td")) == [
    "Sand", "150.0", "30.00", "75.0%", "Fines", "50.0", "20.00", "16.7%", "Slimes", "100.0", "5.00",
    "8.3%",
  ]
  expect tab.attribute(css(".outlets [data-tone=primary] .fill"), "style") == "width: 75%;"
}

test "a recovery that can't be known says why" {
  tab = open_washer()
  enter(tab, 2, :flow, "")
  expect headlines(tab)[..2] == ["—", "not determined"]
  enter(tab, 2, :flow, "150")
  enter(tab, 4, :flow_uncertainty, "exact")
  enter(tab, 4, :flow, "1")
  expect headlines(tab)[..2] == ["—", "no balance"]
}

test "a share that rounds to nothing has no sign" {
  tab = open_sheet(["a | | M | 300 | 2 | 20", "b | M | | 300.01 | 2", "c* | M | | | | 5"])
  expect headlines(tab)[0] == "0.0%"
}

test "water taken in is a fifth headline, on a sheet with a water line" {
  ore: List<Str> = ["Feed | Mine | Washer | 300 | exact |||| 90", "Sand* | Washer | Stock"]
  expect open_sheet(ore).count(css(".headlines dt")) == 4
  tab = open_sheet(ore + ["Wash | Dam | Washer | 450 | 6 ||| water"])
  expect tab.texts(css(".headlines dt"))[4] == "Water taken in"
  expect headlines(tab)[8..] == ["1.50", "± 0.02 m³/t"]
  tab.click("Sand")
  expect headlines(tab)[8..] == ["—", "no product ticked"]
}
