fn three_streams() -> Sheet {
  var sheet = Sheet()
  for name in ["Feed", "", "Tails"] { sheet.add(Typed { name, flow: "10", grade: "20" }) }
  sheet
}

test "a stream with no name goes by its number, which a removal doesn't change" {
  var sheet = three_streams()
  sheet.remove(1)
  sheet.add(Typed {})
  expect sheet.streams.map(stream => stream.label()) == ["Stream 2", "Tails", "Stream 4"]
}

test "retyping a reading brings it back, and retyping its neighbor doesn't" {
  var sheet = three_streams()
  for quantity in Quantity.all { sheet.set_aside(Instrument { stream: 3, quantity }, true) }
  sheet.retype(3, Typed { name: "Tails", flow: "11", grade: "20" })
  expect sheet.streams.map(stream => stream.is_flow_aside) == [false, false, false]
  expect sheet.streams.map(stream => stream.is_grade_aside) == [false, false, true]
}

test "a change to a stream that has gone does nothing" {
  var sheet = three_streams()
  sheet.remove(9)
  sheet.retype(9, Typed {})
  sheet.mark_product(9, true)
  expect sheet == three_streams()
}

test "a full sheet takes no more" {
  var sheet = Sheet()
  for _ in 0..=max_streams { sheet.add(Typed {}) }
  expect sheet.streams.size == 100
}

test "a flow comes back if it's given another basis, but not another density" {
  var sheet = three_streams()
  sheet.set_aside(Instrument { stream: 1, quantity: :flow }, true)
  sheet.retype(1, Typed { ..sheet.streams[0].typed, density: "2.6" })
  expect sheet.streams[0].is_flow_aside
  sheet.retype(1, Typed { ..sheet.streams[0].typed, basis: "wet" })
  expect not sheet.streams[0].is_flow_aside
}

test "a sheet that was saved before there were wet cells has them blank" {
  saved = `{"streams":[{"id":1,"typed":{"flow":"7"},"is_flow_aside":true}]}`
  expect json.decode<Sheet>(saved).streams
    == [Stream { id: 1, typed: Typed { flow: "7" }, is_flow_aside: true }]
}
