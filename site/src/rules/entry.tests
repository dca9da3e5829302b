test "a number may have a decimal point or a decimal comma" {
  expect read_amount("412.5") == some(412.5)
  expect read_amount(" 412,5 ") == some(412.5)
  expect read_amount("1\u{202f}200,25") == some(1200.25)
  expect read_amount("0,125") == some(0.125)
  expect read_amount(".5") == some(0.5)
}

test "what isn't plainly one number is refused" {
  expect read_amount(each("", "1,250", "1,250.5", "-3", "12t", "1.2.3", "1000000001", "4 5"))
    is none
}

test "a grade is a percentage" {
  expect read_percent("28.4 %") == some(28.4)
  expect read_percent("100") == some(100)
  expect read_percent("100.01") is none
}

test "an uncertainty is exact, absolute or a percentage" {
  expect read_uncertainty(each("exact", " Exact", "0", "0%")) == some(:exact)
  expect read_uncertainty("± 2,5 %") == some(:percent(2.5))
  expect read_uncertainty("4") == some(:absolute(4))
  expect read_uncertainty(each("%", "about 3", "-1")) is none
}

test "a grade's uncertainty can't be a percentage" {
  expect GradeUncertaintyText.of("0.3") is not none
  expect GradeUncertaintyText.of("2%") is none
}

test "a basis is one of four words, in any capitals, and is dry if it's blank" {
  expect ["", " ", "Dry", " WET ", "m3", "M³", "Water"].map(text => read_basis(text)?.name else "?")
    == ["dry", "dry", "dry", "wet", "m3", "m3", "water"]
  expect BasisText.of(each("humid", "m3/h", "m", "wet t/h", "3")) is none
}

test "a density is above 1 and up to 10, and is 2.8 if it's blank" {
  expect read_density("") == some(2.8) and read_density("2,65") == some(2.65)
  expect read_density("1.000001") == some(1.000001) and read_density("10") == some(10)
  expect DensityText.of(each("1", "0", "10.000001", "2800", "2,650", "exact")) is none
}

test "Solids % and its uncertainty are typed as a grade's are" {
  text = each("", "0", "100", "100.1", "28,5", "2%", "± 0.5", "exact", "-1", "1.3333333")
  expect (SolidsText.of(text) is none) == (GradeText.of(text) is none)
  expect (SolidsUncertaintyText.of(text) is none) == (GradeUncertaintyText.of(text) is none)
}

test "any amount reads back" (amount: Amount) { expect read_amount("{amount}") == amount }

expect decimals_needed(120) == 0
expect decimals_needed(0.25) == 2
expect decimals_needed(1.000001) == 6
