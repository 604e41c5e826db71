// A generic function is only proved for the types that it's called with. These calls cover numbers
// and text as keys.

import ./within { Fit, Model }

pub data Record { numbers: List<F64>, id: Int, name: Text }

pub fn fit_by_id(model: Model<Record, Int>, max_sweeps: Int) -> Fit<Int> { model.fit(max_sweeps) }

pub fn fit_by_name(model: Model<Record, Text>, max_sweeps: Int) -> Fit<Text> {
  model.fit(max_sweeps)
}

pub fn compare_ids(fit: Fit<Int>, grouping: Str, a: Int, b: Int) -> F64 {
  fit.compare(grouping, a, b)
}

pub fn compare_names(fit: Fit<Text>, grouping: Str, a: Text, b: Text) -> F64 {
  fit.compare(grouping, a, b)
}
