fn titles(shelf: Shelf) -> Text { shelf.sheets.map(it => it.title).join(" ") }

test "the oldest sheet goes first, and one that's kept twice takes one place" {
  var shelf = Shelf()
  for day in 1..=11 { shelf.keep(Sheet(title: "{day}")) }
  expect titles(shelf) == "11 10 9 8 7 6 5 4 3 2"
  shelf.keep(Sheet(title: "4"))
  expect titles(shelf) == "4 11 10 9 8 7 6 5 3 2"
}
