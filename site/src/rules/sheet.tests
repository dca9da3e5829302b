fn three_streams() -> Sheet {
  var sheet = Sheet()
  for name in ["Feed", "", "Tails"] { sheet.add(Typed { name, flow: "10", grade: "20" }) }
  sheet
}

test "a stream with no name goes by its number, which a removal doesn't change" {
  var sheet = three_streams()
  sheet.remove(1)
  sheet.add(Typed {})
  expect sheet.streams.map(stream => stream.label()) == ["Stream 2", "Tails", "Stream 4"]
}

test "retyping a reading brings it back, and retyping its neighbor doesn't" {
  var sheet = three_streams()
  for quantity in Quantity.all { sheet.set_aside(Instrument { stream: 3, quantity }, true) }
  sheet.retype(3, Typed { name: "Tails", flow: "11", grade: "20" })
  expect sheet.streams.map(stream => stream.is_flow_aside) == [false, false, false]
  expect sheet.streams.map(stream => stream.is_grade_aside) == [false, false, true]
}

test "a change to a stream that has gone does nothing" {
  var sheet = three_streams()
  sheet.remove(9)
  sheet.retype(9, Typed {})
  sheet.mark_product(9, true)
  expect sheet == three_streams()
}

test "a full sheet takes no more" {
  var sheet = Sheet()
  for _ in 0..=max_streams { sheet.add(Typed {}) }
  expect sheet.streams.size == 100
}
