// For tests of models whose groupings are named g0, g1… and whose predictors are named x0, x1…

import within { Fit, Model }

// `key` takes a record and a grouping's number.
pub fn add_groupings<Record: Any>(
  edit model: Model<Record, Int>,
  count: Int,
  key: fn(Record, Int) -> Int,
) {
  for at in 0..count { model.add_grouping("g{at}", record => key(record, at)) }
}

// `value` takes a record and a predictor's number.
pub fn add_predictors<Record: Any>(
  edit model: Model<Record, Int>,
  count: Int,
  value: fn(Record, Int) -> F64,
) {
  for at in 0..count { model.add_predictor("x{at}", record => value(record, at)) }
}

pub fn predict(fit: Fit<Int>, groups: [Int], predictors: [F64]) -> F64 {
  groupings = List.filled_by(groups.size, at => "g{at}")
  names = List.filled_by(predictors.size, at => "x{at}")
  fit.predict(
    List.filled_by(groups.size, at => (groupings[at][..], groups[at])),
    List.filled_by(predictors.size, at => (names[at][..], predictors[at])),
  )
}
