import ../rules/helpers { balance_of, sheet_of }

test "a written table has the readings as typed, and then the results" {
  lines = ["Feed | | M | 300,0 | 2 | 20 | exact", "Sand* | M | Stock | 296 | 2", "Lost | M | M"]
  expect write(sheet_of(lines), balance_of(lines).ledger).lines()[1..] == [
    `Feed,,M,"300,0",2,20,exact,,,298.0,1.4,20.00,,59.6,0.3,,,,,,,,,,`,
    "Sand,M,Stock,296,2,,,yes,,298.0,1.4,20.00,0.00,59.6,0.3,,,,,,,,,,",
    "Lost,M,M,,,,,,,,,,,,,,,,,,,,,,",
  ]
}

test "the wet cells and the water figures are written after the others" {
  lines = ["Feed | | M | 500 | exact", "Pulp | M | | 1710 | 10 ||| m3 | 25 | exact | 2.5"]
  written = write(sheet_of(lines), balance_of(lines).ledger).lines()
  expect written[0].contains("P2O5 t/h,P2O5 t/h ±,Basis,Solids %,Solids ±,Ore density,Balanced")
  expect written[2]
    == "Pulp,M,,1710,10,,,,,500.0,0.0,,,,,m3,25,exact,2.5,1700.0,0.0,25.00,,1500.0,0.0"
}
