// Two of the spec's rules, proved all the way from the cells that are typed to the text in the
// tables of streams. They speak only of those tables, so a slip anywhere in between would break
// them. They hold with Whole tons on or off.
import ./balance { Outcome }
import ./entry { Amount }
import ./figure { Figure }
import ./ledger { Ledger, Line }
import ./plant { Plant }
import ./rows { Row }
import ./sheet { Sheet, Stream }
import ./unknowns { Material }
import ./whole_tons

part proofs/promises

pub proof fn the_table_keeps_the_rules(
  sheet: Sheet,
  is_whole: Bool,
  name: Str,
  material: Material,
) {
  // A sheet that fails this has no table, since `Plant.of` makes the same calls.
  require every stream in sheet.streams { plant.is_connected(stream) returns _ }
  claim if Plant.of(sheet) returns planned
      and Outcome.of(planned) returns :balanced(found)
      and whole_tons.shown(found, is_whole) returns flows
      and rows.rows_of(sheet, flows) returns table {
    keeps_exact_cells(sheet, table) and adds_up_at(name, table, material)
  }

  if Plant.of(sheet) returns planned
      and Outcome.of(planned) returns :balanced(found)
      and whole_tons.shown(found, is_whole) returns flows
      and rows.rows_of(sheet, flows) returns table {
    prove every at in 0..sheet.streams.size { keeps_exact_cell(sheet.streams[at], table[at]) } by {
      exact_cell_is_kept(sheet, planned, flows, table, at)
    }

    place_adds_up(sheet, planned, flows, table, name, material)
  }
}

spec fn keeps_exact_cells(sheet: Sheet, table: [Row]) -> Bool {
  table.size == sheet.streams.size
    and every at, stream in sheet.streams { keeps_exact_cell(stream, table[at]) }
}

spec fn keeps_exact_cell(stream: Stream, row: Row) -> Bool {
  typed = stream.typed
  if plant.is_connected(stream) {
    is_kept(entry.read_amount(typed.flow), typed.flow_uncertainty, flow_text(row))
      and if not is_water_line(typed) {
        is_kept(entry.read_percent(typed.grade), typed.grade_uncertainty, row.grade.text)
          and is_kept(
            entry.read_percent(typed.solids_percent),
            typed.solids_uncertainty,
            row.solids_percent.text,
          )
      }
  }
}

// The balanced flow in its meter's own unit.
spec fn flow_text(row: Row) -> Str {
  if entry.read_basis(row.typed.basis) == some(:dry) { row.flow.text } else { row.metered.text }
}

spec fn is_water_line(typed: sheet.Typed) -> Bool { entry.read_basis(typed.basis) == some(:water) }

spec fn is_kept(typed: Amount?, uncertainty: Str, cell: Str) -> Bool {
  if typed is some(amount) and entry.read_uncertainty(uncertainty) == some(:exact) {
    any shown: Figure { figure.spells(cell, shown) and shown.equals(amount) }
  }
}

type End = to | from

// If some rows go to this name and others come from it, and none of them is blank, their sums
// agree. That leaves out a place that ore only enters or only leaves, and water on a sheet with no
// water line.
spec fn adds_up_at(name: Str, table: [Row], material: Material) -> Bool {
  if has_to_add_up(name, table, material) {
    total(table, :to, name, material) == total(table, :from, name, material)
  }
}

spec fn has_to_add_up(name: Str, table: [Row], material: Material) -> Bool {
  is_filled(table, :to, name, material)
    and is_filled(table, :from, name, material)
    and has_ore(table, :to, name) == has_ore(table, :from, name)
    and (material != :water or has_water_line(table))
}

spec fn has_water_line(table: [Row]) -> Bool {
  any row in table {
    is_water_line(row.typed) and plant.name_key(row.typed.from) != plant.name_key(row.typed.to)
  }
}

spec fn has_ore(table: [Row], end: End, name: Str) -> Bool {
  any row in table {
    ends_at(row.typed, end, name) and not is_water_line(row.typed)
  }
}

spec fn is_filled(table: [Row], end: End, name: Str, material: Material) -> Bool {
  (any row in table { ends_at(row.typed, end, name) }) and every row in table {
    if ends_at(row.typed, end, name) { tons_text(row, material) != "" }
  }
}

spec fn total(table: [Row], end: End, name: Str, material: Material) -> Int {
  table.sum(row => if ends_at(row.typed, end, name) { digits(tons_text(row, material)) } else { 0 })
}

// A row with this name at both ends is left out of the balance.
spec fn ends_at(typed: sheet.Typed, end: End, name: Str) -> Bool {
  (is_to, is_from) = (plant.is_one_place(typed.to, name), plant.is_one_place(typed.from, name))
  is_to != is_from and is_to == (end == :to)
}

spec fn tons_text(row: Row, material: Material) -> Str {
  match material {
    :solids => row.flow.text
    :phosphate => row.phosphate.text
    :water => row.water.text
  }
}

// A cell's number without its point. Every flow in a table has the same number of decimals.
spec fn digits(cell: [u8]) -> Int { parsed_int(cell.filter(byte => byte != '.')) else 0 }
