// What the tests of the fit judge its figures by. None of it shares code with the fit.
import ./fit { Estimate }

const prime = 2_147_483_647

// The rank of a matrix of whole numbers, by elimination modulo a prime, which never rounds.
fn rank(take rows: List<List<Int>>) -> Int {
  var found = 0
  while rows.pop() is some(pivot) {
    column = pivot.find_where(cell => cell % prime != 0) else continue
    found += 1
    for edit row in rows {
      factor = row[column]
      for i, cell in pivot { row[i] = (row[i] * pivot[column] - cell * factor) % prime }
    }
  }

  found
}

// Whether a figure's row is a combination of the known ones, so that they determine it.
pub fn follows(known: List<List<Int>>, figure: List<Int>) -> Bool {
  rank(known + [figure]) == rank(known)
}

// A figure has to be there just if it's determined, and then to be the true one.
pub fn is_right(found: Estimate?, truth: F64, is_determined: Bool) -> Bool {
  estimate = found else return not is_determined
  is_determined and estimate.value.is_near(truth, 0.01 + estimate.deviation / 10.0)
}

pub fn are_alike(found: Estimate?, expected: Estimate?) -> Bool {
  (some(first), some(second)) = (found, expected) else return found is none and expected is none
  first.value.is_near(second.value, 0.001 * (1.0 + second.deviation))
}
