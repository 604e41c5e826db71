// A generic function is only proved for the types that it's called with. These calls cover numbers
// and text as keys.

import ./within { Block, Fit, Model }

pub data Record { outcome: F64, id: Int, name: Text }

pub fn fit_by_id(model: Model<Record, Int>, max_sweeps: Int) -> Fit<Int> { model.fit(max_sweeps) }

pub fn fit_by_name(model: Model<Record, Text>, max_sweeps: Int) -> Fit<Text> {
  model.fit(max_sweeps)
}

pub fn compare_ids(fit: Fit<Int>, grouping: Str, a: Int, b: Int) -> F64 {
  fit.compare(grouping, a, b)
}

pub fn compare_names(fit: Fit<Text>, grouping: Str, a: Text, b: Text) -> F64 {
  fit.compare(grouping, a, b)
}

pub fn effects_by_id(fit: Fit<Int>, grouping: Str) -> List<Block<Int>> { fit.effects(grouping) }

pub fn effects_by_name(fit: Fit<Text>, grouping: Str) -> List<Block<Text>> { fit.effects(grouping) }

pub fn model_by_id(records: [Record]) -> Model<Record, Int> {
  var model = Model<Record, Int>.new(records, record => record.outcome)
  model.add_predictor("id", record => F64(record.id))
  model.add_grouping("id", record => record.id)
  model.cluster_by(record => record.name)
  model
}

pub fn model_by_name(records: [Record]) -> Model<Record, Text> {
  var model = Model<Record, Text>.new(records, record => record.outcome)
  model.add_grouping("name", record => record.name)
  model.cluster_by(record => record.id)
  model
}
