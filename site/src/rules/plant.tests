import ./helpers { plant_of, sheet_of }

test "a place is a machine if streams both enter and leave it, however it's spelled" {
  plant = plant_of(["a | Mine | Débourbeur", "b | DEBOURBEUR | Stock", "c | débourbeur | stock"])
  expect plant.places.map(place => "{place.name}: {place.role.name}")
    == ["Mine: source", "Débourbeur: machine", "Stock: outlet"]
  expect plant.links.map(link => (link.from, link.to)) == [(0, 1), (1, 2), (1, 2)]
}

test "blank ends are outside the plant, and never join up into a machine" {
  plant = plant_of(["a | | Screen", "b | Screen |", "c | Screen |"])
  expect plant.places.map(place => place.role) == [Role.source, :machine, :outlet, :outlet]
}

test "a row that goes nowhere is left out" {
  plant = plant_of(["a | | | 5", "b | Screen | screen | 5", "c | Mine | Screen"])
  expect plant.links.map(link => link.name) == ["c"]
  expect plant.machines().is_empty()
}

test "an uncertainty becomes a deviation in the reading's own unit" {
  plant =
    plant_of(["a | x | y | 200 | 2% | 30 | 0.25", "b | x | y | 200 | 3", "c | x | y | 200 || 30"])
  expect plant.links.map(link => link.flow?.deviation else 0.0) == [4.0, 3.0, 10.0]
  expect plant.links.map(link => link.grade?.deviation else 0.0) == [0.25, 0.0, 0.5]
}

test "a reading that's set aside is left out, unless it's exact" {
  var sheet = sheet_of(["a | x | y | 200 | 2% | 30 | exact"])
  for quantity in Quantity.all { sheet.set_aside(Instrument { stream: 1, quantity }, true) }
  expect Plant.of(sheet).instruments() == [Instrument { stream: 1, quantity: :grade }]
}

test "a second space inside a name doesn't make a second place" {
  plant = plant_of(["a | Mine | Screen 1", "b | Screen  1 | Stock", "c | Screen 1 | Pond"])
  expect plant.places.map(place => place.name) == ["Mine", "Screen 1", "Stock", "Pond"]
}

fn is_one_machine(to: Str, from: Str) -> Bool {
  var typed = Sheet()
  typed.add(sheet.Typed { to })
  typed.add(sheet.Typed { from })
  Plant.of(typed).machines().size == 1
}

test "no character that can't be seen tells two names apart, but a digit or a letter does" {
  for code in 1..=0xffff {
    char = Char.of(code) else continue
    if char.is_space() or unicode.is_default_ignorable(char) {
      expect is_one_machine("Cell 1", "{char}Cell{char} {char}1{char}")
    }

    if char.is_space() { expect is_one_machine("Cell 1", "Cell{char}1") }
  }

  for other in ["Cell 2", "Cell 11", "Cell 1b", "Cell 1.1", "Cell"] {
    expect not is_one_machine("Cell 1", other)
  }
}
