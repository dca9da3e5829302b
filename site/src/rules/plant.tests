import ./helpers { plant_of, sheet_of }

test "a place is a machine if streams both enter and leave it, however it's spelled" {
  plant = plant_of(["a | Mine | Débourbeur", "b | DEBOURBEUR | Stock", "c | débourbeur | stock"])
  expect plant.places.map(place => "{place.name}: {place.role.name}")
    == ["Mine: source", "Débourbeur: machine", "Stock: outlet"]
  expect plant.links.map(link => (link.from, link.to)) == [(0, 1), (1, 2), (1, 2)]
}

test "blank ends are outside the plant, and never join up into a machine" {
  plant = plant_of(["a | | Screen", "b | Screen |", "c | Screen |"])
  expect plant.places.map(place => place.role) == [Role.source, :machine, :outlet, :outlet]
}

test "a row that goes nowhere is left out" {
  plant = plant_of(["a | | | 5", "b | Screen | screen | 5", "c | Mine | Screen"])
  expect plant.links.map(link => link.name) == ["c"]
  expect plant.machines().is_empty()
}

test "an uncertainty becomes a deviation in the reading's own unit" {
  plant =
    plant_of(["a | x | y | 200 | 2% | 30 | 0.25", "b | x | y | 200 | 3", "c | x | y | 200 || 30"])
  expect plant.links.map(link => link.flow?.deviation else 0.0) == [4.0, 3.0, 10.0]
  expect plant.links.map(link => link.grade?.deviation else 0.0) == [0.25, 0.0, 0.5]
}

test "a reading that's set aside is left out, unless it's exact" {
  var sheet = sheet_of(["a | x | y | 200 | 2% | 30 | exact"])
  for quantity in Quantity.all { sheet.set_aside(Instrument { stream: 1, quantity }, true) }
  expect Plant.of(sheet).instruments() == [Instrument { stream: 1, quantity: :grade }]
}

test "a second space inside a name doesn't make a second place" {
  plant = plant_of(["a | Mine | Screen 1", "b | Screen  1 | Stock", "c | Screen 1 | Pond"])
  expect plant.places.map(place => place.name) == ["Mine", "Screen 1", "Stock", "Pond"]
}

fn is_one_machine(to: Str, from: Str) -> Bool {
  var typed = Sheet()
  typed.add(sheet.Typed { to })
  typed.add(sheet.Typed { from })
  Plant.of(typed).machines().size == 1
}

test "no character that can't be seen tells two names apart, but a digit or a letter does" {
  for code in 1..=0xffff {
    char = Char.of(code) else continue
    if char.is_space() or unicode.is_default_ignorable(char) {
      expect is_one_machine("Cell 1", "{char}Cell{char} {char}1{char}")
    }

    if char.is_space() { expect is_one_machine("Cell 1", "Cell{char}1") }
  }

  for other in ["Cell 2", "Cell 11", "Cell 1b", "Cell 1.1", "Cell"] {
    expect not is_one_machine("Cell 1", other)
  }
}

test "ore decides what a place is, and water does only where there's no ore" {
  plant = plant_of([
    "Feed | Mine | Washer",
    "Mud | Washer | Pond",
    "Return | Pond | Tank ||||| water",
    "Fresh | Dam | Tank ||||| water",
    "Wash | Tank | Washer ||||| water",
    "Spray | Tank | Mine ||||| water",
    "Spill | Tank | River ||||| water",
  ])

  expect plant.places.map(place => "{place.name}: {place.role.name}") == [
    "Mine: source", "Washer: machine", "Pond: outlet", "Tank: machine", "Dam: source",
    "River: outlet",
  ]
  expect plant.links.filter(link => plant.is_feed(link)).map(link => link.name) == ["Feed"]
  expect plant.links.filter(link => plant.is_outlet(link)).map(link => link.name) == ["Mud"]
}

test "Solids % is a reading, good to a point unless it says otherwise, but not on a water line" {
  plant = plant_of([
    "a | x | y ||||| wet | 90",
    "b | x | y |||||| 30 | 0.5 | 2.6",
    "c | x | y | 5 || 20 || water | 30",
  ])

  expect plant.links.map(link => link.solids_percent?.deviation else 0.0) == [1.0, 0.5, 0.0]
  expect plant.links.map(link => entry.to_float(link.density)) == [2.8, 2.6, 2.8]
  expect plant.instruments().map(it => "{it.stream} {it.quantity.word}")
    == ["1 solids", "2 solids", "3 flow"]
}

test "a Solids % can be set aside unless it's exact, and comes back when it's retyped" {
  var sheet = sheet_of(["a | x | y |||||| 30", "b | x | y |||||| 30 | exact", "c | x | y"])
  readings = [1, 2, 3].map(stream => Instrument { stream, quantity: :solids_percent })
  for reading in readings { sheet.set_aside(reading, true) }
  expect set_aside_in(sheet) == [readings[0]] and Plant.of(sheet).instruments() == [readings[1]]
  var typed = copy sheet.streams[0].typed
  typed.solids_uncertainty = "2"
  sheet.retype(1, typed)
  expect set_aside_in(sheet) == []
}
