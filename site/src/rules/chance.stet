// The chance that honest scatter alone would give a misfit at least this large. That's the upper
// tail of the chi-square distribution, which has a finite series for whole degrees of freedom.
pub fn of_misfit(misfit: F64, cross_checks: Int) -> F64 {
  if cross_checks <= 0 or misfit <= 0.0 { return 1.0 }
  half = misfit / 2.0
  var tail = if cross_checks % 2 == 1 { half.sqrt().erfc() } else { 0.0 }
  for twice in cross_checks % 2..cross_checks by 2 {
    power = F64(twice) / 2.0
    tail += (power * half.ln() - half - (power + 1.0).ln_gamma()).exp()
  }

  min(tail, 1.0)
}

test "it matches the printed tables" {
  for (misfit, cross_checks) in [(3.841, 1), (5.991, 2), (7.815, 3), (18.307, 10), (67.505, 50)] {
    expect of_misfit(misfit, cross_checks).is_near(0.05, 0.0001)
  }

  expect of_misfit(15.086, 5).is_near(0.01, 0.0001)
  expect of_misfit(1e12, 7) == 0.0
}
