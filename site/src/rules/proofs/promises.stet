part of promises

spec fn is_drawn(sheet: Sheet, planned: Plant, ledger: Ledger, table: [Row]) -> Bool {
  plant.is_made_of(planned, sheet.streams.filter(plant.is_connected))
    and balance.is_about(ledger, planned)
    and (every stream in sheet.streams { plant.is_connected(stream) returns _ })
    and rows.is_table_of(table, sheet, ledger)
}

// The ledger has just one line for each stream that's connected, and in the same order.
proof fn line_is_found(sheet: Sheet, planned: Plant, checked: Ledger, table: [Row], position: Int) {
  require is_drawn(sheet, planned, checked, table), 0 <= position < checked.lines.size
  claim checked.line(sheet.streams.filter(plant.is_connected)[position].id) is some(line)
    and identical(line, checked.lines[position])
}

proof fn exact_cell_is_kept(sheet: Sheet, planned: Plant, checked: Ledger, table: [Row], at: Int) {
  require is_drawn(sheet, planned, checked, table), 0 <= at < sheet.streams.size
  claim keeps_exact_cell(sheet.streams[at], table[at])

  connected = sheet.streams.filter(plant.is_connected)
  if connected.find_where(it => it == sheet.streams[at]) is some(position) {
    line_is_found(sheet, planned, checked, table, position)
    line = checked.lines[position]
    ledger.exact_readings_never_move(checked, line)
    (typed, row) = (sheet.streams[at].typed, table[at])
    prove is_kept(entry.read_amount(typed.flow), typed.flow_uncertainty, flow_text(row)) by {
      prove figure.spells(flow_text(row), checked.balanced(line, :flow))
      prove identical(line.link.reading(:flow), plant.reading_of(sheet.streams[at], :flow))
    }

    if not is_water_line(typed) {
      prove identical(line.link.reading(:grade), plant.reading_of(sheet.streams[at], :grade))
      prove is_kept(entry.read_percent(typed.grade), typed.grade_uncertainty, row.grade.text)
      prove identical(
        line.link.reading(:solids_percent),
        plant.reading_of(sheet.streams[at], :solids_percent),
      )
      prove is_kept(
        entry.read_percent(typed.solids_percent),
        typed.solids_uncertainty,
        row.solids_percent.text,
      )
    }
  }
}

spec fn place_at(line: Line, end: End) -> Size {
  if end == :to { line.link.to } else { line.link.from }
}

// This name and this place are at the same ends of the same streams.
spec fn is_named(place: Size, name: Str, streams: [Stream], lines: [Line]) -> Bool {
  streams.size == lines.size and every i, line in lines {
    (line.link.to == place) == ends_at(streams[i].typed, :to, name)
      and (line.link.from == place) == ends_at(streams[i].typed, :from, name)
  }
}

proof fn place_adds_up(
  sheet: Sheet,
  planned: Plant,
  checked: Ledger,
  table: [Row],
  name: Str,
  material: Material,
) {
  require is_drawn(sheet, planned, checked, table)
  claim adds_up_at(name, table, material)

  connected = sheet.streams.filter(plant.is_connected)
  if has_to_add_up(name, table, material) {
    prove any stream in connected { ends_at(stream.typed, :to, name) }
    prove any stream in connected { ends_at(stream.typed, :from, name) }
    if connected.find_where(it => ends_at(it.typed, :to, name)) is some(first) {
      place = checked.lines[first].link.to
      prove is_named(place, name, connected, checked.lines)
      ore_is_the_plants(sheet, planned, checked, table, name, place, :to)
      ore_is_the_plants(sheet, planned, checked, table, name, place, :from)
      prove any link in planned.links { link.to == place }
      prove any link in planned.links { link.from == place }
      prove checked.places[place].role == :machine
      water_line_is_found(sheet, planned, checked, table)
      total_is_the_ledgers(sheet, planned, checked, table, name, place, :to, material)
      total_is_the_ledgers(sheet, planned, checked, table, name, place, :from, material)
      both_ends_agree(checked, place, material)
    }
  }
}

proof fn ore_is_the_plants(
  sheet: Sheet,
  planned: Plant,
  checked: Ledger,
  table: [Row],
  name: Str,
  place: Size,
  end: End,
) {
  require is_drawn(sheet, planned, checked, table)
  require is_named(place, name, sheet.streams.filter(plant.is_connected), checked.lines)
  claim has_ore(table, end, name) == any link in planned.links {
    (if end == :to { link.to } else { link.from }) == place and link.basis != :water
  }

  connected = sheet.streams.filter(plant.is_connected)
  prove has_ore(table, end, name) == any stream in sheet.streams {
    ends_at(stream.typed, end, name) and not is_water_line(stream.typed)
  }

  prove has_ore(table, end, name) == any stream in connected {
    ends_at(stream.typed, end, name) and not is_water_line(stream.typed)
  }
}

proof fn water_line_is_found(sheet: Sheet, planned: Plant, checked: Ledger, table: [Row]) {
  require is_drawn(sheet, planned, checked, table)
  claim if has_water_line(table) { checked.must_balance(:water) }

  connected = sheet.streams.filter(plant.is_connected)
  if has_water_line(table) {
    if connected.find_where(it => is_water_line(it.typed)) is some(at) {
      prove checked.lines[at].link.basis == :water
    }
  }
}

proof fn total_is_the_ledgers(
  sheet: Sheet,
  planned: Plant,
  checked: Ledger,
  table: [Row],
  name: Str,
  place: Size,
  end: End,
  material: Material,
) {
  require is_drawn(sheet, planned, checked, table), is_filled(table, end, name, material)
  require is_named(place, name, sheet.streams.filter(plant.is_connected), checked.lines)
  claim total(table, end, name, material) == ledger_total(checked, end, place, material)

  connected = sheet.streams.filter(plant.is_connected)
  prove every at, row in table {
    if ends_at(row.typed, end, name) {
      digits(tons_text(row, material)) == units_of(sheet.streams[at], checked, material)
    }
  } by {
    digits_read_back(units_of(sheet.streams[at], checked, material), checked.decimals)
  }

  sums_by_position(
    table,
    row => if ends_at(row.typed, end, name) { digits(tons_text(row, material)) } else { 0 },
    sheet.streams,
    stream => if ends_at(stream.typed, end, name) {
      units_of(stream, checked, material)
    } else {
      0
    },
  )
  prove every at, stream in connected {
    units_of(stream, checked, material) == ledger.units_in(checked.lines[at], material)
  } by {
    line_is_found(sheet, planned, checked, table, at)
  }

  prove every stream in sheet.streams {
    if ends_at(stream.typed, end, name) { plant.is_connected(stream) }
  }

  filter_keeps_sum(
    sheet.streams,
    plant.is_connected,
    stream => if ends_at(stream.typed, end, name) {
      units_of(stream, checked, material)
    } else {
      0
    },
  )
  sums_by_position(
    connected,
    stream => if ends_at(stream.typed, end, name) {
      units_of(stream, checked, material)
    } else {
      0
    },
    checked.lines,
    line => if place_at(line, end) == place { ledger.units_in(line, material) } else { 0 },
  )
}

spec fn ledger_total(checked: Ledger, end: End, place: Size, material: Material) -> Int {
  checked.lines.sum(line => if place_at(line, end) == place {
    ledger.units_in(line, material)
  } else {
    0
  })
}

proof fn both_ends_agree(checked: Ledger, place: Size, material: Material) {
  require place < checked.places.size and checked.places[place].role == :machine
  require checked.must_balance(material)
  claim ledger_total(checked, :to, place, material) == ledger_total(checked, :from, place, material)

  ledger.machine_balances(checked, place, material)
}

spec fn units_of(stream: Stream, checked: Ledger, material: Material) -> Int {
  if checked.line(stream.id) is some(line) { ledger.units_in(line, material) } else { 0 }
}

proof fn filter_keeps_sum<T: Exact>(xs: [T], is_kept: fn(T) -> Bool, f: fn(T) -> Int) {
  require every x in xs { is_kept(x) or f(x) == 0 }
  claim xs.filter(is_kept).sum(f) == xs.sum(f)
}

proof fn sums_by_position<A: Exact, B: Exact>(xs: [A], f: fn(A) -> Int, ys: [B], g: fn(B) -> Int) {
  require xs.size == ys.size, every i, x in xs { f(x) == g(ys[i]) }
  claim xs.sum(f) == ys.sum(g)
}

proof fn digits_read_back(units: Int, decimals: figure.Decimals) {
  claim digits(fixed_point_text(units, decimals)) == units

  size = max(units, -units)
  (whole, rest) = (decimal(size / pow10(decimals)), zero_padded(size % pow10(decimals), decimals))
  number_reads_back(size % pow10(decimals), decimals)
  point_is_skipped(units < 0, whole, rest)
}

proof fn point_is_skipped(is_negative: Bool, whole: [u8], rest: [u8]) {
  require whole.size > 0,
    every byte in whole { '0' <= byte <= '9' },
    every byte in rest { '0' <= byte <= '9' }
  claim digits((if is_negative { ['-'] } else { [] }) + whole + ['.'] + rest)
    == (if is_negative { -1 } else { 1 })
      * (value_of_digits(whole, 10) * pow10(rest.size) + value_of_digits(rest, 10))

  sign: [u8] = if is_negative { ['-'] } else { [] }
  filter_all(sign + whole, byte => byte != '.')
  digits_join(whole, rest)
}

proof fn digits_join(first: [u8], rest: [u8]) {
  claim value_of_digits(first + rest, 10)
    == value_of_digits(first, 10) * pow10(rest.size) + value_of_digits(rest, 10)

  if rest.size > 0 { digits_join(first, rest[..rest.size - 1]) }
}
