import test_tabs { css }
import ../page_helpers { open_sheet }

test "each machine shows its gap as read, and equal totals once it's balanced" with test_tabs {
  tab = open_sheet([
    "a | Mine | Screen | 300 | 2 | 20 | exact",
    "b | Screen | Cell | 260 | 2",
    "c | Screen | Dump | 31 | 1 | 10 | exact",
    "d | Cell | Stock",
    "e | Cell | Pond",
  ])

  expect tab.texts(css(".machines td")) == [
    "Screen", "+9.0", "296.0", "296.0", "59.2", "59.2",
    "Cell", "", "264.0", "", "56.0", "",
  ]
}

test "with a water line each machine shows its water too, and its gap is in dry tons"
    with test_tabs {
  ore: List<Str> = [
    "a | Mine | Screen | 1000 | exact ||| wet | 90 | exact",
    "b | Screen | Cell | 3026 | 10 ||| m3 | 25 | exact | 2.5",
    "c | Cell | Stock | 1200 | 1 ||| wet",
    "d | Cell | Pond",
  ]

  expect open_sheet(ore).texts(css(".machines td"))[..7]
    == ["Screen", "+10.0", "900.0", "900.0", "", "", "Cell"]
  tab = open_sheet(ore + ["e | Dam | Tank ||||| water", "f | Tank | Screen ||||| water"])
  expect tab.texts(css(".machines td")) == [
    "Screen", "+10.0", "900.0", "900.0", "", "", "2700.0", "2700.0",
    "Cell", "", "900.0", "", "", "", "2700.0", "",
    "Tank", "", "0.0", "0.0", "0.0", "0.0", "2600.0", "2600.0",
  ]
}
