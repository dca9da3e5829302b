fn terms_of(factors: [F64]) -> List<Term> {
  List.filled_by(factors.size, unknown => Term { unknown, factor: factors[unknown] })
}

fn equation(factors: [F64], value: F64, deviation: F64 = 0.0) -> Equation {
  Equation { terms: terms_of(factors), value, deviation }
}

test "two readings of one thing meet nearer the surer one" {
  var estimator = Estimator(1)
  estimator.fit([equation([1.0], 10.0, deviation: 3.0), equation([1.0], 35.0, deviation: 4.0)])

  // The weights are 1/9 and 1/16, and the deviation is 3 × 4 / 5.
  expect estimator.point[0].is_near(19.0, 1e-9)
  expect estimator.deviation_of(terms_of([1.0])).is_near(2.4, 1e-9)
  expect estimator.cross_checks == 1
}

test "a sum can be determined while its parts aren't" {
  var estimator = Estimator(3)
  _ = estimator.impose(equation([1.0, -1.0, -1.0], 0.0))
  estimator.fit([equation([1.0, 0.0, 0.0], 100.0, deviation: 2.0)])
  expect estimator.determines(terms_of([0.0, 1.0, 1.0]))
  expect estimator.deviation_of(terms_of([0.0, 1.0, 1.0])).is_near(2.0, 1e-9)
  expect not estimator.determines(terms_of([0.0, 1.0, 0.0]))
  expect estimator.cross_checks == 0
}

test "an exact equation that contradicts the others says by how much, and moves nothing" {
  var estimator = Estimator(2)
  expect estimator.impose(equation([1.0, 0.0], 100.0)).is_near(0.0, 1e-9)
  expect estimator.impose(equation([0.0, 1.0], 95.0)).is_near(0.0, 1e-9)
  expect estimator.impose(equation([1.0, -1.0], 0.0)).is_near(5.0, 1e-9)
  expect estimator.point[0].is_near(100.0, 1e-9)
}

test "what's left open stays where it started" {
  var estimator = Estimator(2).starting_at([7.0, 8.0])
  estimator.fit([equation([1.0, 0.0], 1.0, deviation: 1.0)])
  expect estimator.point[0].is_near(1.0, 1e-9) and estimator.point[1].is_near(8.0, 1e-9)
}
