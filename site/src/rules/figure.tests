expect Figure { units: 4125, decimals: 1 }.text() == "412.5"
expect Figure { units: 7, decimals: 3 }.text() == "0.007"
expect Figure { units: -5, decimals: 2 }.text() == "-0.05"

test "a figure equals an amount just when its text reads as that" (
  amount: Amount,
  decimals: Decimals,
) {
  figure = Figure.of(amount, decimals)
  expect figure.equals(amount) == (entry.read_amount(figure.text()) == amount)
  expect figure.equals(amount) == (entry.decimals_needed(amount) <= decimals)
}
