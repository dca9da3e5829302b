test "a number may have a decimal point or a decimal comma" {
  expect read_amount("412.5") == some(412.5)
  expect read_amount(" 412,5 ") == some(412.5)
  expect read_amount("1\u{202f}200,25") == some(1200.25)
  expect read_amount("0,125") == some(0.125)
  expect read_amount(".5") == some(0.5)
}

test "what isn't plainly one number is refused" {
  expect read_amount(each("", "1,250", "1,250.5", "-3", "12t", "1.2.3", "1000000001", "4 5"))
    is none
}

test "a grade is a percentage" {
  expect read_grade("28.4 %") == some(28.4)
  expect read_grade("100") == some(100)
  expect read_grade("100.01") is none
}

test "an uncertainty is exact, absolute or a percentage" {
  expect read_uncertainty(each("exact", " Exact", "0", "0%")) == some(:exact)
  expect read_uncertainty("± 2,5 %") == some(:percent(2.5))
  expect read_uncertainty("4") == some(:absolute(4))
  expect read_uncertainty(each("%", "about 3", "-1")) is none
}

test "a grade's uncertainty can't be a percentage" {
  expect GradeUncertaintyText.of("0.3") is not none
  expect GradeUncertaintyText.of("2%") is none
}

test "any amount reads back" (amount: Amount) { expect read_amount("{amount}") == amount }

expect decimals_needed(120) == 0
expect decimals_needed(0.25) == 2
expect decimals_needed(1.000001) == 6
