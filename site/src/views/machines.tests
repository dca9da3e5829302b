import test_tabs { css }
import ../page_helpers { open_sheet }

test "each machine shows its gap as read, and equal totals once it's balanced" with test_tabs {
  tab = open_sheet([
    "a | Mine | Screen | 300 | 2 | 20 | exact",
    "b | Screen | Cell | 260 | 2",
    "c | Screen | Dump | 31 | 1 | 10 | exact",
    "d | Cell | Stock",
    "e | Cell | Pond",
  ])

  expect tab.texts(css(".machines td")) == [
    "Screen", "+9.0", "296.0", "296.0", "59.2", "59.2",
    "Cell", "", "264.0", "", "56.0", "",
  ]
}
