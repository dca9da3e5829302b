// Sheets with equal readings whose answers the engineer worked out, as the page shows them.
import test_tabs { BrowserTab, css }
import ./page_helpers { column_texts, headlines, notes, open_rows, verdict }

with test_tabs

fn two_belts(grade: Str) -> Text {
  """
    Feed,Mine,Washer,1000,1%,24,0.3
    Sand,Washer,Box,627,1%,31,0.2
    Slimes,Washer,Pond,374,3%,12.3,0.3
    East,Box,Stock,,,{grade},0.2,yes
    West,Box,Stock,,,{grade},0.2,yes
    """
}

const blank_belts = "The readings don't determine the flow of East and West."

test "one assay for two belts leaves only their split unknown" {
  tab = open_rows(two_belts("30.8"))
  expect verdict(tab)[0] == "The readings agree" and notes(tab) == [blank_belts]
  expect column_texts(tab, :balanced_flow)[3..] == ["", ""]
  expect column_texts(tab, :balanced_grade)[3..] == ["0.00 30.80 ±0.20", "0.00 30.80 ±0.20"]
  expect page_helpers.distances(tab)[6..] == ["nothing checks it", "nothing checks it"]
  expect headlines(tab)[..2] == ["80.9%", "± 0.6"]
}

test "one assay for two belts is still checked against the ore that they share" {
  tab = open_rows(two_belts("25"))
  expect verdict(tab)[0] == "This balance is impossible"
  expect notes(tab) == [
    "The blank streams at Box can't carry both the solids and the P₂O₅ at any likely grades.",
    blank_belts,
  ]
}

const spare_washer = """
  Spare feed,Washer,Spare,0
  Spare sand,Spare,Box,,,31
  Spare slimes,Spare,Pond,,,12
  """

test "a spare washer that's down carries nothing and keeps its assays, beside two such belts" {
  tab = open_rows("{two_belts("30.8")}\n{spare_washer}")
  expect verdict(tab)[0] == "The readings agree" and headlines(tab)[..2] == ["80.9%", "± 0.6"]
  expect notes(tab)
    == ["The readings only hold if nothing flows in Spare sand and Spare slimes.", blank_belts]
  expect column_texts(tab, :balanced_flow)[6..] == ["deduced 0.0 ±0.0", "deduced 0.0 ±0.0"]
  expect column_texts(tab, :balanced_grade)[6..] == ["0.00 31.00 ±0.50", "0.00 12.00 ±0.50"]
}

test "two assays that are equal by chance don't empty a line that they say nothing of" {
  tab = open_rows("""
    Feed,Mine,Box,1000,1%,24.3,0.3
    East,Box,Stock,,,24.3,0.3,yes
    West,Box,Mill,,,23.9,0.3
    Ground,Mill,Silo,,,24.1,0.3
    """)

  // The split's deviation is √2 × 0.3 over the 0.3 between East and the mean of the other two.
  flows = column_texts(tab, :balanced_flow)
  expect flows[1].starts_with("deduced 1000.0 ±1414.")
  expect flows[2..].all(cell => cell.starts_with("deduced 0.0 ±1414."))
  expect headlines(tab)[..2] == ["100.0%", "± 139.7"]
  expect column_texts(tab, :balanced_grade)[2..] == ["+0.10 24.00 ±0.21", "−0.10 24.00 ±0.21"]
  expect verdict(tab)[0] == "The readings agree" and notes(tab) == []
}

test "two meters that read the same don't hide a faulty assay between them" {
  tab = open_rows("""
    Feed,Mine,Screen,1000,2%
    Sand,Screen,Stock,1000,2%,,,yes
    Oversize,Screen,Crusher,,,12,0.3
    Crushed,Crusher,Dump,,,22.3,0.3
    """)
  expect column_texts(tab, :balanced_flow)[2] == "deduced 0.0 ±28.3"
  expect headlines(tab)[4..6] == ["100.0%", "± 2.8"]
  expect verdict(tab)[0] == "One of 2 readings is suspect"
  expect verdict(tab)[1].starts_with("Oversize grade and Crushed grade would each explain")
}
