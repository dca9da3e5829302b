// Sheets with one faulty meter whose suspects the engineer worked out, as the page shows them.
import test_tabs { BrowserTab, css }
import ./page_helpers { column_texts, distances, headlines, open_rows, verdict }

with test_tabs

test "a dead meter is named beside the sound one that it contradicts" {
  tab = open_rows("""
    Feed,Mine,Washer,0,1%,24,0.3
    Sand,Washer,Filter,,,31,0.2
    Slimes,Washer,Pond,,,12.3,0.3
    Cake,Filter,Stock,627,1%,30.5,0.2,yes
    """)
  expect verdict(tab)[0] == "One of 2 readings is suspect"
  expect verdict(tab)[1].starts_with("Cake flow and Feed flow would each explain")
  tab.click("Set aside Feed flow")
  expect verdict(tab)[0] == "The readings agree" and headlines(tab)[..2] == ["81.2%", "± 1.3"]
  expect column_texts(tab, :balanced_flow)[0].ends_with(" 988.7 ±29.7")
}

test "a slipped zero is named, and not the meter that would have to run backward" {
  tab = open_rows("""
    Feed,Mine,Washer,1007,1%,24,0.3
    Sand,Washer,Stock,627,1%,31,0.2,yes
    Slimes,Washer,Box,374,1%,12.3,0.3
    East,Box,Pond,2500,2%,12.8,0.2
    West,Box,Dam,124,1%,12.8,0.2
    """)
  expect verdict(tab) == [
    "East flow is suspect",
    "It reads 2500 t/h, where the other readings say 250.8 ± 3.7 t/h. Without it, they agree.",
  ]

  tab.click("Set it aside")
  expect verdict(tab)[0] == "The readings agree" and headlines(tab)[..2] == ["80.4%", "± 0.3"]
}

test "a suspect isn't let off for water below zero that scatter may explain" {
  tab = open_rows("""
    Feed,Mine,Scrubber,31.9,2%,,,,wet
    Wash,Dam,Scrubber,101.6,5%,,,,water
    Pulp,Scrubber,Stock,76.2,5%,,,,m3,23.9,0.5
    """)
  expect verdict(tab)[0] == "One of 2 readings is suspect"
  expect verdict(tab)[1].starts_with("Wash flow and Pulp flow would each explain")
  expect distances(tab) == ["6.4 σ", "6.4 σ", "6.4 σ", "6.4 σ"]
}
