// The two sheets in README.md, which have to run as it shows.
import test_tabs
import ./page_helpers { column_texts, open_table, recovery, verdict }

test "README.md's example names the faulty meter, and agrees without it" with test_tabs {
  tab = open_table("""
    Stream,From,To,Flow t/h,Flow ±,P2O5 %,P2O5 ±,Product
    Feed,Mine,Washer,1012,1%,24,0.3
    Sand,Washer,Stock,630,1%,31,0.2,yes
    Slimes,Washer,Pond,483,3%,12.3,0.3
    """)
  expect verdict(tab) == [
    "Slimes flow is suspect",
    "It reads 483 t/h, where the other readings say 381.2 ± 10.8 t/h. Without it, they agree.",
  ]
  expect recovery(tab) == "78.8%"
  expect column_texts(tab, :balanced_flow)
    == ["+26.9 1038.9 ±8.4", "−9.1 620.9 ±5.8", "−65.0 418.0 ±8.7"]

  tab.click("Set it aside")
  expect verdict(tab)[0] == "The readings agree" and recovery(tab) == "80.6%"
  expect column_texts(tab, :flow) == ["1012", "630", "483"]
  expect column_texts(tab, :balanced_flow)
    == ["−0.5 1011.5 ±9.6", "+0.3 630.3 ±6.0", "deduced 381.2 ±10.8"]
}

// These figures are wrong. If the fit ever does better, README.md's limit needs another sheet.
test "README.md's meter that reads tenfold is named, though the fit isn't the best" with test_tabs {
  tab = open_table("""
    Feed,Mine,Washer,1209,5%,21.1,0.2
    Sand,Washer,Stock,9430,5%,23.5,0.3,yes
    Slimes,Washer,Pond,,,9.7,0.5
    """)
  expect column_texts(tab, :balanced_flow)[2] == "deduced -7873.9 ±475.1"
  expect verdict(tab)[1].starts_with("Feed flow and Sand flow would each explain")
}
