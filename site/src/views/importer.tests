import test_tabs { BrowserTab, css }
import ../page_helpers {
  Column, column_texts, import_rows, headlines, import_table, open_sheet, open_table, verdict,
}

with test_tabs

fn typed_row(tab: BrowserTab, row: Size) -> List<Text> {
  Column.all[..7].map(column => column_texts(tab, column)[row])
}

// Types a table into the dialog, over a sheet whose one stream is A.
fn offer(table: Str) -> BrowserTab {
  tab = open_sheet(["A | | M | 300"])
  tab.click("Import")
  tab.type("Cells", table)
  tab
}

fn status(tab: BrowserTab) -> Text { tab.texts(css("dialog p[role=status]"))[0] }

const reordered = """
  Stream,To,From,Flow t/h,P₂O₅ %,Flow ±,P2O5 ±,product
  Feed,Screen,Mine,1000,24,2%,0.3
  Undersize,Stock,Screen,600,32,2%,0.3,yes
  Oversize,Dump,Screen,400,12,2%,0.3
  """

test "the page's own headings are read in any order" {
  tab = open_table(reordered)
  expect typed_row(tab, 0) == ["Feed", "Mine", "Screen", "1000", "2%", "24", "0.3"]
  expect verdict(tab)[0] == "The readings agree"
  expect tab.texts(css(".headlines .value")) == ["80.0%", "32.00%", "60.0%", "24.00%"]
}

test "a heading that's given twice is refused by name" {
  tab = offer(reordered.replace("Flow ±", "Flow t/h"))
  expect status(tab) == "The heading “Flow t/h” is given twice."
  expect tab.is_disabled("Use this table")
}

const without_uncertainties = """
  Feed,Mine,Screen,1000,24
  Undersize,Screen,Stock,600,32
  Oversize,Screen,Dump
  """

test "a column that's missing is left blank" {
  tab = open_table("Stream,From,To,Flow t/h,P2O5 %\n{without_uncertainties}")
  expect column_texts(tab, :grade) == ["24", "32", ""]
  expect column_texts(tab, :balanced_flow)[2] == "deduced 400.0 ±58.3"
  expect column_texts(tab, :balanced_grade)[2].starts_with("deduced 12.00 ")

  // The table shows the usual uncertainty in a blank cell, but an export has it as it's typed.
  tab.click("Export")
  exported = tab.downloads()[0].text()
  expect exported.contains("Screen,1000,,24,,") and exported.contains("Stock,600,,32,,")
}

test "a known heading in the wrong column is refused, among others that aren't known" {
  tab = offer("Stream,Source,Destination,Tons,P2O5 %\n{without_uncertainties}")
  expect status(tab).contains("“P2O5 %” belongs in column 6") and tab.is_disabled("Use this table")
  tab.click("Cancel")
  expect column_texts(tab, :name) == ["A"]
}

test "a table that's read by order shows what each heading is taken for, before it's used" {
  tab = offer("""
    Flux;De;Vers;Débit;Erreur;Teneur
    Brut;Mine;Crible;1000;2%;24
    Passant;Crible;Stock;600;2%;32
    Refus;Crible;Terril
    """)
  expect tab.texts(css("dialog li")) == [
    "“Flux” is taken for the stream's name.",
    "“De” is taken for where it comes from.",
    "“Vers” is taken for where it goes to.",
    "“Débit” is taken for the flow.",
    "“Erreur” is taken for the flow's uncertainty.",
    "“Teneur” is taken for the grade.",
  ]

  tab.click("Use this table")
  expect column_texts(tab, :balanced_flow)[2] == "deduced 400.0 ±23.3"
  expect column_texts(tab, :balanced_grade)[2].starts_with("deduced 12.00 ")
}

test "only headings are listed, and none if there are none or the table is read by them" {
  tab = offer(",,,,,,Error,Product,Remarks,Shift\na,x,y")
  expect tab.texts(css("dialog li")) == [
    "“Error” is taken for the grade's uncertainty.",
    "“Product” is taken for whether it's a product.",
    "“Remarks” is taken for the readings that are set aside.",
    "“Shift” is ignored.",
  ]

  for table in ["a,x,y", "To,From,Stream\ny,x,a"] {
    tab.type("Cells", table)
    expect status(tab) == "Found 1 stream." and tab.count(css("dialog li")) == 0
  }
}

const wet_rows = """
  Feed,Mine,Washer,1090,1%,24,0.3,,wet,92,0.5
  Cake,Washer,Stock,765,1%,31,0.2,yes,wet,82,0.5
  Slimes,Washer,Pond,,,12.3,0.3
  """

test "wet readings are refused without Export's headings, and are never taken for dry" {
  tab = offer(wet_rows)
  expect status(tab).starts_with("Line 1 has “wet”") and tab.is_disabled("Use this table")
  expect status(tab).contains("a Basis needs Export's headings")
  tab.click("Cancel")
  expect column_texts(tab, :name) == ["A"]

  import_rows(tab, wet_rows)
  expect headlines(tab)[..2] == ["80.8%", "± 0.7"]
}

test "a table with semicolons isn't cut at its decimal commas" {
  tab = open_table("""
    Feed;Mine;Washer;1007,5;1%;24,1
    Sand;Washer;Stock;627,5;1%;31,2;;yes
    Slimes;Washer;Pond;374,2;3%;12,3
    """)
  expect column_texts(tab, :name) == ["Feed", "Sand", "Slimes"]
  expect column_texts(tab, :balanced_flow)[0].ends_with(" 1005.3 ±7.9")
  expect headlines(tab)[..2] == ["80.9%", "± 0.8"]

  import_table(tab, """
    Feed;Mine;Washer;1007,5;1%;24,1;0,3
    Sand;Washer;Stock;627,5;1%;31,2;0,2;yes
    Slimes;Washer;Pond;374,2;3%;12,3;0,3
    """)
  expect typed_row(tab, 1) == ["Sand", "Washer", "Stock", "627,5", "1%", "31,2", "0,2"]
}
