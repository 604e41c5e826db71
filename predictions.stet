// The fitted outcome for a record that the user describes.

part of within

// Why a fit can't predict a record's outcome. Each Text is the name of a grouping or a predictor.
pub type PredictionError =
  | unknown_grouping(Text)
  | key_given_twice(Text)
  | unknown_predictor(Text)
  | value_given_twice(Text)
  | missing_key(Text)
  | unknown_group(Text)  // No used row has the key.
  | missing_value(Text)
  | value_not_finite(Text)
  | disconnected
  | confounded
  | overflow

PredictionError is Shown {
  fn text(self) -> Text {
    match self {
      :unknown_grouping(name) => "the model has no grouping \"{name}\""
      :key_given_twice(name) => "the grouping \"{name}\" was given twice"
      :unknown_predictor(name) => "the model has no predictor \"{name}\""
      :value_given_twice(name) => "the predictor \"{name}\" was given twice"
      :missing_key(name) => "the grouping \"{name}\" needs a key"
      :unknown_group(name) => "no used row has that key in the grouping \"{name}\""
      :missing_value(name) => "the predictor \"{name}\" needs a value"
      :value_not_finite(name) => "the value of the predictor \"{name}\" isn't finite"
      :disconnected => "no chain of shared rows connects the groups"
      :confounded => "the groups are confounded, so the rows don't fix the sum of their effects"
      :overflow => "the prediction is too large for an F64"
    }
  }
}

// The fitted outcome for a key in each grouping and a value of each predictor, in any order:
//
//     fit.predict([("store", "park"), ("product", "tea")], [("price", 3.5)])
//
// A dropped predictor may be left out, and any value for it is ignored.
pub fn Fit.predict(self, keys: [(Str, K)], values: [(Str, F64)] = []) -> F64 fails PredictionError {
  @check_names_given(keys, values)
  groups = @groups_given(keys)
  numbers = @slopes.map(slope => value_given(values, slope.name))
  if not @are_in_one_set(groups) { fail :disconnected }
  if @shifts.change_sum_of(groups) { fail :confounded }

  prediction = @formula.value_at(groups, numbers)
  if not prediction.is_finite() { fail :overflow }
  prediction
}

fn Fit.check_names_given(self, keys: [(Str, K)], values: [(Str, F64)]) fails PredictionError {
  for at, (name, _) in keys {
    if not @standings.has(name) { fail :unknown_grouping(name) }
    if keys[..at].any(earlier => earlier.0 == name) { fail :key_given_twice(name) }
  }

  for at, (name, _) in values {
    if not @has_predictor(name) { fail :unknown_predictor(name) }
    if values[..at].any(earlier => earlier.0 == name) { fail :value_given_twice(name) }
  }
}

fn Fit.has_predictor(self, name: Str) -> Bool {
  @slopes.any(each => each.name == name) or @dropped.any(each => each.name == name)
}

// The group that's given for each grouping, in the model's order.
fn Fit.groups_given(self, keys: [(Str, K)]) -> List<Size> fails PredictionError {
  List.filled_by(@standings.size, at => {
    name = @standings.key_at(at)
    given = keys.first_where(each => each.0 == name) else fail PredictionError.missing_key(name)
    @standings.value_at(at).used_group(given.1) else fail PredictionError.unknown_group(name)
  })
}

fn value_given(values: [(Str, F64)], name: Str) -> F64 fails PredictionError {
  (_, value) = values.first_where(each => each.0 == name) else fail :missing_value(name)
  if not value.is_finite() { fail :value_not_finite(name) }
  value
}

fn Fit.are_in_one_set(self, groups: [Size]) -> Bool {
  for at in 1..groups.size {
    if @standings.value_at(at).groups[groups[at]].set
        != @standings.value_at(0).groups[groups[0]].set {
      return false
    }
  }

  true
}
