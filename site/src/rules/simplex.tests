import random
import ./estimator { Term }

// Small whole factors and many unknowns at zero make for plenty of ties.
test "equations that were made from an answer are met, and ones that contradict it aren't" (
  seed: u64,
) {
  var rng = random.new(seed)
  answer = List.filled_by(1 + rng.below(30), _ => F64(rng.below(2) * rng.below(9)))
  var equations = List.filled_by(1 + rng.below(20), _ => {
    terms = List.filled_by(answer.size, unknown => Term { unknown, factor: F64(rng.below(5) - 2) })
    Equation { terms, value: estimator.sum_at(terms, answer), deviation: 0.0 }
  })

  expect not must_miss(equations, answer.size, 1e-6)

  // Taken from the first equation, this one leaves a sum of the unknowns that has to be -1.
  first = copy equations[0]
  terms = first.terms.map(it => Term { ..it, factor: it.factor - F64(rng.below(2)) })
  equations.push(Equation { ..first, terms, value: first.value + 1.0 })
  expect must_miss(equations, answer.size, 0.99)
}

test "the misses are added up, on either side" {
  equations = [3.0, 5.0, -1.0].map(value => Equation {
    terms: [Term { unknown: 0, factor: 1.0 }],
    value,
    deviation: 0.0,
  })

  expect must_miss(equations, 1, 5.9) and not must_miss(equations, 1, 6.1)
}
