// Asks for predictions from fits whose groupings are g0, g1… and whose predictors are x0, x1…

import within { Fit }

pub fn predict(fit: Fit<Int>, groups: [Int], predictors: [F64]) -> F64 {
  groupings = List.filled_by(groups.size, at => "g{at}")
  names = List.filled_by(predictors.size, at => "x{at}")
  fit.predict(
    List.filled_by(groups.size, at => (groupings[at][..], groups[at])),
    List.filled_by(predictors.size, at => (names[at][..], predictors[at])),
  )
}
