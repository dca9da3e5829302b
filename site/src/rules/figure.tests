expect Figure { units: 4125, decimals: 1 }.text() == "412.5"
expect Figure { units: 7, decimals: 3 }.text() == "0.007"
expect Figure { units: -5, decimals: 2 }.text() == "-0.05"
expect Figure { units: 1005, decimals: 0 }.text() == "1005"
expect Figure { units: -3, decimals: 0 }.text() == "-3"

expect [-15, -4, 4, 5, 10047].map(units => Figure { units, decimals: 1 }.whole().text())
  == ["-2", "0", "0", "1", "1005"]

test "a whole number's deviation is rounded up, but not for a float's last digits" {
  deviations = [0.0, 1e-14, 0.000001, 0.02, 4.9999999999999, 5.0, 5.0000000000001, 8.03]
  expect deviations.map(deviation => Figure { units: 9, decimals: 0, deviation }.deviation_text())
    == ["0", "0", "1", "1", "5", "5", "5", "9"]
}

test "a figure equals an amount just when its text reads as that" (
  amount: Amount,
  decimals: Decimals,
) {
  figure = Figure.of(amount, decimals)
  expect figure.equals(amount) == (entry.read_amount(figure.text()) == amount)
  expect figure.equals(amount) == (entry.decimals_needed(amount) <= decimals)
}
