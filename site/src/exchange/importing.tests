import random
import ../rules/helpers { sheet_of }
import ../rules/made_up
import ./exporting { write }

test "a written table reads back the same, whatever its names" (
  names: List<(Text, Text)>,
  is_aside: Bool,
) {
  var sheet = sheet_of(["=SUM(A1)* | Mine | Débourbeur | 1 200,5 | ± 2% | 28.4% | exact"])
  sheet.set_aside(Instrument { stream: 1, quantity: :flow }, is_aside)
  for (name, from) in names { sheet.add(Typed { name, from, flow: "5" }) }
  expect read(write(sheet, none), "") == sheet
}

test "a stream reads back with its wet cells, whichever of its readings are set aside" {
  var sheet = sheet_of(["a | Mine | Screen | 300 | 2 | 20 || M³ | 28,5 % | ± 0.5 | 2,65"])
  for quantity in Quantity.all {
    sheet.set_aside(Instrument { stream: 1, quantity }, each(false, true))
  }

  expect read(write(sheet, none), "") == sheet
}

test "a tab inside a name doesn't become the separator" {
  sheet = sheet_of(["Run\tof mine | Mine | Screen"])
  expect read(write(sheet, none), "") == sheet
}

test "rows copied from a French spreadsheet are read, with or without headings" {
  expected = sheet_of(["Brut | Mine | Crible | 412,5 | 2% | 24,1 | 0,3", "Refus | Crible | Terril"])
  for separator in ["\t", ";"] {
    body = "Brut;Mine;Crible;412,5;2%;24,1;0,3\n;;;\nRefus;Crible;Terril\n".replace(";", separator)
    top = "Flux;De;Vers;Débit;Écart;Teneur;Écart\n".replace(";", separator)
    expect read(body, "") == expected and read(top + body, "") == expected
  }
}

test "a table that can't be read says where" {
  expect read("a,x,y,n/a,2%", "") fails Unreadable.bad_cell(1, "Flow t/h", "n/a")
  table = "Stream,From,To,Flow t/h,Flow ±,P2O5 %,P2O5 ±\na,x,y,5\nb,y,z,5,1,20,2%"
  expect read(table, "") fails Unreadable.bad_cell(3, "P2O5 ±", "2%")
  expect read("a,x,y\n\"b,y,z", "") fails Unreadable.broken_quotes(_)
  expect read("Dear Salma", "") fails Unreadable.too_few_columns(1)
  expect read(" \n", "") fails Unreadable.no_streams
}

test "a table is never cut short" {
  expect read("a,x,y\n".repeat(100), "").streams.size == 100
  expect read("a,x,y\n".repeat(101), "") fails Unreadable.too_many_streams
}

test "a first stream with dashes for its flow is reported, and not taken for the headings" {
  table = "Feed,Mine,Screen,-,-,24,0.3\nSand,Screen,Stock,600,1%,30,0.3"
  expect read(table, "") fails Unreadable.bad_cell(1, "Flow t/h", "-")
}

const heading_rows = [
  "",
  "Stream,From,To,Flow t/h,Flow ±,P2O5 %,P2O5 ±\n",
  "Name,From,To\n",
  "Stream,Source,Destination,Flow,Error,P2O5 %,Error\n",
  "Flux,De,Vers,Débit,Écart,Teneur,Écart\n,,,t/h,%,%,points\n",
]

test "a table is read whole if its readings are numbers or blank, and is refused otherwise" {
  for seed in 0..2000 {
    var rng = random.new(u64(seed)), table = "{heading_rows[seed % 5]}", is_readable = true
    streams = made_up.true_plant(u64(seed), max_machines: 3)
    for at, stream in streams {
      choices: List<Text> = if at < seed % 3 { ["-", "n/a", "12 t", "5"] } else { ["", "5"] }
      readings = List.filled_by(4, _ => choices[rng.below(choices.size)])
      is_readable = is_readable and readings.all(cell => cell == "" or cell == "5")
      from = if stream.from is none { "Source" } else { made_up.name_of(stream.from) }
      table.add("S{at},{from},{made_up.name_of(stream.to)},{readings.join(",")}\n")
    }

    if is_readable {
      expect read(table, "").streams.size == streams.size
    } else {
      expect read(table, "") fails Unreadable.bad_cell(_, _, _)
    }
  }
}

test "a remark in the ninth column sets nothing aside" {
  expected = sheet_of(["Fines | Cyclone | Pond | 300 | 2 | 20"])
  expect read("Fines,Cyclone,Pond,300,2,20,,,low grade overflow", "") == expected
}

test "an import sets a reading aside only if its export would say so in the same words" {
  words = ["", "flow", "grade", "and", "overflow", "upgraded", "no"]
  said = "{words[each(0..7)]} {words[each(0..7)]} {words[each(0..7)]}".words().list().join(" ")
  imported = read("a,x,y,300,2,20,1,,{said}", "")
  exported = write(imported, none).lines()[1].split(',').list()[8]
  expect exported == said or exported == ""
}

test "a name with semicolons on several lines doesn't change an export's separator" {
  var sheet = Sheet()
  sheet.add(Typed { from: ";\n;\n;\n;a", flow: "5" })
  expect read(write(sheet, none), "") == sheet
}

test "no mix of separators, quotes and line breaks in its names spoils an export" {
  pieces = [";", ",", "\t", "|", "\"", "\n", "a"]
  for seed in 0..2000 {
    var rng = random.new(u64(seed)), sheet = Sheet()
    for _ in 0..=rng.below(3) {
      line = List.filled_by(1 + rng.below(4), _ => pieces[rng.below(pieces.size)]).join("")
      names = List.filled_by(3, _ => "{line}\n".repeat(rng.below(6)))
      sheet.add(Typed { name: names[0], from: names[1], to: names[2], flow: "5" })
    }

    expect read(write(sheet, none), "") == sheet
  }
}

// Each number could be read in any column of numbers, so nothing but its heading can place it.
const sample_row = [
  ("Stream", "Sand"),
  ("From", "Screen"),
  ("To", "Stock"),
  ("Flow t/h", "60"),
  ("Flow ±", "2"),
  ("P2O5 %", "31"),
  ("P2O5 ±", "0.3"),
  ("Product", "yes"),
  ("Set aside", "grade"),
  ("Balanced t/h", "61"),
  ("Balanced t/h ±", "1"),
  ("Balanced P2O5 %", "32"),
  ("Balanced P2O5 % ±", "0.2"),
  ("P2O5 t/h", "19"),
  ("P2O5 t/h ±", "0.4"),
  ("", "7"),
  ("", "8"),
]

fn respelled(heading: Str, way: Int) -> Text {
  match way {
    0 => heading.upper_ascii()
    1 => " {heading.replace(" ", " \u{a0}")}\u{200b}"
    2 => heading.replace("P2O5", "P₂O₅").replace("e", "é")
    else => heading
  }
}

// The first nine cells that Export writes for a table's one stream.
fn imported_cells(table: Str) -> List<Text> {
  lines = write(read(table, ""), none).lines().map(line => "{line}")
  expect lines.size == 2
  lines[1].split(',').list()[..9].map(cell => "{cell}")
}

test "known headings are read as what they say, in any order and spelling, whichever are missing" {
  for seed in 0..2000 {
    var rng = random.new(u64(seed))
    var order =
      List.filled_by(sample_row.size, at => at).filter(at => at is 1 | 2 or rng.below(4) < seed % 5)
    rng.shuffle(edit order)
    separator = [",", ";", "\t"][rng.below(3)]
    top = order.map(at => respelled(sample_row[at].0, rng.below(4))).join(separator)
    row = order.map(at => sample_row[at].1).join(separator)
    expect imported_cells("{top}\n{row}")
      == List.filled_by(9, at => if order.has(at) { "{sample_row[at].1}" } else { "" })
  }
}

test "among unknown headings, one of the first nine is read as what it says or else refused" {
  var refused = 0
  for seed in 0..3000 {
    var rng = random.new(u64(seed)), order = List.filled_by(3 + rng.below(9), at => at)
    order.swap(rng.below(order.size), rng.below(order.size))
    known = rng.below(min(9, order.size))
    unknown = (known + 1) % order.size
    named = order.filter(at => at == known or (at != unknown and rng.below(2) == 0))
    top = order.map(
      at => respelled(if named.has(at) { sample_row[at].0 } else { "Other {at}" }, rng.below(4))
    )
    table = "{top.join(",")}\n{sample_row[..order.size].map(it => it.1).join(",")}"
    if named.all(at => at >= 9 or order[at] == at) {
      cells = imported_cells(table)
      expect named.all(at => at >= 9 or cells[at] == sample_row[at].1)
    } else {
      expect read(table, "") fails _
      refused += 1
    }
  }

  expect 500 < refused < 2500
}

test "a refusal names the heading, however it's spelled, and the column where it belongs" {
  expect read("From,To,p₂o₅ t/h,P2O5 T/H\nx,y", "") fails Unreadable.repeated_heading("P2O5 t/h")
  expect read("Name,to,from\na,x,y", "") fails Unreadable.misplaced_heading("To", 2, 3)
  expect read("Stream,From,Flow t/h\na,x,5", "") fails Unreadable.misplaced_heading(
    "Flow t/h",
    3,
    4,
  )
}

test "a misplaced heading is refused under a title, or under other headings" {
  top = each("Night shift,,", "Flux,Vers,De,Débit,Écart")
  expect read("{top}\nStream,To,From\na,x,y", "") fails Unreadable.misplaced_heading("To", 2, 3)
}

test "a first stream isn't taken for headings because it or its outlet is called Product" {
  for first in ["Product,Cell,Stock", "Sand,Cell,Product", "Product,Pile,Product,60"] {
    expect read("{first}\nFeed,Mine,Cell", "").streams.size == 2
  }

  for top in ["Stream,From,To", "Stream,Source,Destination"] {
    expect read("{top}\nProduct,Pile,Stock", "") == sheet_of(["Product | Pile | Stock"])
  }
}

test "under known headings, a row of units is passed over, and a bad row is reported" {
  top = "Flow ±;Flow t/h;To;From\n%;t/h;;\n"
  expect read(top + "2%;412,5;y;x;a, b, c, d, e, f", "") == sheet_of(["| x | y | 412,5 | 2%"])
  expect read(top + "2%;lots;y;x", "") fails Unreadable.bad_cell(3, "Flow t/h", "lots")
  expect read(top + "Signed by Salma", "") fails Unreadable.too_few_columns(3)
  expect read(top, "") fails Unreadable.no_streams
}

test "an export from before there were wet cells reads as it did" {
  top = "\u{feff}Stream,From,To,Flow t/h,Flow ±,P2O5 %,P2O5 ±,Product,Set aside,Balanced t/h,Balanced t/h ±,Balanced P2O5 %,Balanced P2O5 % ±,P2O5 t/h,P2O5 t/h ±"
  var expected = sheet_of(["Sand* | M | Stock | 296 | 2 | 20"])
  expected.set_aside(Instrument { stream: 1, quantity: :grade }, true)
  expect read("{top}\r\nSand,M,Stock,296,2,20,,yes,grade,298.0,1.4,20.00,0.00,59.6,0.3\r\n", "")
    == expected
}

test "the wet cells are read by their headings, in any order and spelling" {
  cells = [
    ("From", "x"), ("To", "y"), ("Basis", "wet"), ("Solids %", "9"), ("Solids ±", "2"),
    ("Ore density", "3"), ("Balanced solids %", "8"),
  ]
  for seed in 0..200 {
    var rng = random.new(u64(seed)), order = cells[..] + []
    rng.shuffle(edit order)
    top = order.map(it => respelled(it.0, rng.below(4))).join(",")
    expect read("{top}\n{order.map(it => it.1).join(",")}", "")
      == sheet_of(["| x | y ||||| wet | 9 | 2 | 3"])
  }
}

test "a wet cell that can't be read is refused by its line and heading" {
  (heading, text) =
    each(("Basis", "humid"), ("Solids %", "101"), ("Solids ±", "1%"), ("Ore density", "1"))
  expect read("Stream,From,To,{heading}\na,x,y\nb,y,z,{text}", "") fails Unreadable.bad_cell(
    3,
    heading,
    text,
  )
  expect read("From,To,{heading},{heading}\nx,y", "") fails Unreadable.repeated_heading(heading)
}

test "a table that's read by order is refused if it has a wet cell's heading, in any column" {
  heading = each("Basis", "Solids %", "Solids ±", "Ore density")
  for top in ["Flux,From,To", "Flux,De,Vers", "Flux,To,From"] {
    for gap in 1..20 {
      table = "{top}{",".repeat(gap)}{respelled(heading, gap % 4)}\na,x,y"
      expect read(table, "") fails Unreadable.wet_heading_by_order(heading)
    }
  }
}

test "by order, nothing is read as a wet cell" {
  expect read("a,x,y,5,,,,,,,,,,,,dry,90,1,3", "") == sheet_of(["a | x | y | 5"])
  expect read("a,x,y,5,,,,,,,,,,,,wet,90,1,3", "") fails Unreadable.basis_by_order(1, "wet")
}

test "a name, a remark or a unit isn't taken for a Basis" {
  table = "Flux,De,Vers,Débit,Écart,,,,m3\nWater,wet,m3,5,,,,,wet ore"
  expect read(table, "") == sheet_of(["Water | wet | m3 | 5"])
}

test "a first stream with words for its flow isn't taken for units, if it has a Solids %" {
  top = "Stream,From,To,Flow t/h,Flow ±,Basis,Solids %"
  expect read("{top}\n,,,t/h,%,m3,%\nb,y,z", "").streams.size == 1
  expect read("{top}\na,v,w,n/a,n/a,wet,90\nb,y,z", "") fails Unreadable.bad_cell(
    2,
    "Flow t/h",
    "n/a",
  )
}

test "by order, a wet stream is never imported as dry, wherever its Basis is" {
  for seed in 0..2000 {
    var rng = random.new(u64(seed))
    basis = ["wet", "m3", "water", " Wet ", "M³"][rng.below(5)]
    above = heading_rows[[0, 2, 3, 4][seed % 4]] + "a,x,y,5\n".repeat(rng.below(3))
    table = "{above}b,x,y,5,1,20,1{",".repeat(1 + rng.below(12))}{basis},90\nc,x,y"
    line = 1 + above.lines().size
    expect read(table, "") fails Unreadable.basis_by_order(line, basis.trim())
  }
}

// Rows that end anywhere from To to well past Set aside, with a point in each number. A name or a
// remark may have the `other` separator in it.
fn ragged_rows(edit rng: random.Rng, other: Str) -> List<List<Text>> {
  List.filled_by(1 + rng.below(4), at => {
    name = ["S{at}", "S{at}", "Sand{other} fine"][rng.below(3)]
    var cells: List<Text> = [name, "Mine", "Washer"]
    for number in ["1007.5", "1.5%", "24.1", "0.3"] {
      cells.push([number, number, ""][rng.below(3)])
    }

    cells.append(["", ["", "belts 1{other} 2{other} 3{other} 4"][rng.below(2)]])
    cells.append(List.filled(6, "12.5"))
    cells[..3 + rng.below(13)].list()
  })
}

test "a table is split at its own separator, whatever its decimals, headings and lengths of row" {
  (separator, other, mark) =
    each((";", ",", ","), (";", ",", "."), ("\t", ",", ","), ("|", ",", ","), (",", ";", "."))
  for seed in 0..1000 {
    var rng = random.new(u64(seed))
    drawn = ragged_rows(edit rng, other).map(row => row.map(cell => cell.replace(".", mark)))
    top = heading_rows[seed % 5].replace(",", separator)
    lines = drawn.map(row => row[..min(7, row.size)].join("|"))
    expect read(top + drawn.map(row => row.join(separator)).join("\n"), "") == sheet_of(lines)
  }
}

test "commas in names don't outvote semicolons, which also win where it can't be told" {
  expect read("Feed, wet;Mine, north;Washer, A;1007,5", "")
    == sheet_of(["Feed, wet | Mine, north | Washer, A | 1007,5"])
  expect read("a;b;c,d,e", "") == sheet_of(["a | b | c,d,e"])
}

test "a table with semicolons is refused for what's wrong with it, and isn't cut at its commas" {
  expect read("a;x;y;1,250;1%;24,1", "") fails Unreadable.bad_cell(1, "Flow t/h", "1,250")
  expect read("Shifts A, B, C\na;x;y;1,5;1%;24,1", "") fails Unreadable.too_few_columns(1)
  expect read("\"a\";x;y;1,5\n12\" belt;y;z", "") fails Unreadable.broken_quotes(2)
}
