// The fitted outcome for a record that the user describes.

part of within

// Why a fit can't predict a record's outcome. Each Text is the name of a grouping or a predictor.
pub type PredictionError =
  | unknown_grouping(Text)
  | key_given_twice(Text)
  | unknown_predictor(Text)
  | value_given_twice(Text)
  | missing_key(Text)
  | unknown_group(Text)  // No used row has the key.
  | missing_value(Text)
  | value_not_finite(Text)
  | disconnected
  | confounded
  | overflow

PredictionError is Shown {
  fn text(self) -> Text {
    match self {
      :unknown_grouping(name) => "the model has no grouping \"{name}\""
      :key_given_twice(name) => "the grouping \"{name}\" was given twice"
      :unknown_predictor(name) => "the model has no predictor \"{name}\""
      :value_given_twice(name) => "the predictor \"{name}\" was given twice"
      :missing_key(name) => "the grouping \"{name}\" needs a key"
      :unknown_group(name) => "no used row has that key in the grouping \"{name}\""
      :missing_value(name) => "the predictor \"{name}\" needs a value"
      :value_not_finite(name) => "the value of the predictor \"{name}\" isn't finite"
      :disconnected => "no chain of shared rows connects the groups"
      :confounded => "the groups are confounded, so the rows don't fix the sum of their effects"
      :overflow => "the prediction is too large for an F64"
    }
  }
}

// The fitted outcome for a key in each grouping and a value of each predictor, in any order:
//
//     fit.predict([("store", "park"), ("product", "tea")], [("price", 3.5)])
//
// A dropped predictor may be left out, and any value for it is ignored.
pub fn Fit.predict(self, keys: [(Str, K)], values: [(Str, F64)] = []) -> F64 fails PredictionError {
  claim if succeeds { result.is_finite() }

  // A full description gets past the failures that name something, and no other does.
  claim @is_described_by(keys, values)
    == (succeeds or fails :disconnected or fails :confounded or fails :overflow)

  // Effects of different sets are never added up.
  claim if @is_described_by(keys, values) { (fails :disconnected) == not @has_in_one_set(keys) }

  // The name in a failure is one that has that fault.
  claim if fails :unknown_grouping(name) {
    times_given(keys, name) > 0 and not @standings.has(name)
  }

  claim if fails :key_given_twice(name) { times_given(keys, name) > 1 }
  claim if fails :missing_key(name) { times_given(keys, name) == 0 and @standings.has(name) }
  claim if fails :unknown_group(name) {
    any each in keys { each.0 == name and @set_number(name, each.1) is none }
  }

  claim if fails :unknown_predictor(name) {
    times_given(values, name) > 0 and not @has_slope(name) and not @has_dropped(name)
  }

  claim if fails :value_given_twice(name) { times_given(values, name) > 1 }
  claim if fails :missing_value(name) { times_given(values, name) == 0 and @has_slope(name) }
  claim if fails :value_not_finite(name) {
    @has_slope(name) and any each in values { each.0 == name and not each.1.is_finite() }
  }

  @check_names_given(keys, values)
  groups = @groups_given(keys)
  numbers = @slopes.map(slope => value_given(values, slope.name))
  proof @reads_every_key(keys, groups)
  prove @is_described_by(keys, values)
  if not @are_in_one_set(groups) { fail :disconnected }
  if @shifts.change_sum_of(groups) { fail :confounded }

  prediction = @formula.value_at(groups, numbers)
  if not prediction.is_finite() { fail :overflow }
  prediction
}

// Whether the names are good, each grouping has a key that a used row has, and each predictor with
// a slope has a finite value.
spec fn Fit.is_described_by(self, keys: [(Str, K)], values: [(Str, F64)]) -> Bool {
  @has_good_names(keys, values)
    and (every each in keys { @set_number(each.0, each.1) is not none })
    and (every name, _ in @standings {
      any each in keys { each.0 == name }
    })
    and every slope in @slopes {
      any each in values { each.0 == slope.name and each.1.is_finite() }
    }
}

// Whether no name is unknown or given twice.
spec fn Fit.has_good_names(self, keys: [(Str, K)], values: [(Str, F64)]) -> Bool {
  keys.all_distinct(each => each.0)
    and values.all_distinct(each => each.0)
    and (every each in keys { @standings.has(each.0) })
    and every each in values { @has_slope(each.0) or @has_dropped(each.0) }
}

spec fn Fit.has_in_one_set(self, keys: [(Str, K)]) -> Bool {
  every a in keys {
    every b in keys { @set_number(a.0, a.1) == @set_number(b.0, b.1) }
  }
}

spec fn Fit.has_slope(self, name: Str) -> Bool {
  any each in @slopes { each.name == name }
}

spec fn Fit.has_dropped(self, name: Str) -> Bool {
  any each in @dropped { each.name == name }
}

spec fn times_given<T: Exact>(given: [(Str, T)], name: Str) -> Int {
  given.count(each => each.0 == name)
}

fn Fit.check_names_given(self, keys: [(Str, K)], values: [(Str, F64)]) fails PredictionError {
  claim if succeeds { @has_good_names(keys, values) }

  for at, (name, _) in keys {
    if not @standings.has(name) { fail :unknown_grouping(name) }
    if keys[..at].any(earlier => earlier.0 == name) { fail :key_given_twice(name) }
  }

  for at, (name, _) in values {
    if not @has_predictor(name) { fail :unknown_predictor(name) }
    if values[..at].any(earlier => earlier.0 == name) { fail :value_given_twice(name) }
  }
}

fn Fit.has_predictor(self, name: Str) -> Bool {
  @slopes.any(each => each.name == name) or @dropped.any(each => each.name == name)
}

// The group that's given for each grouping, in the model's order.
fn Fit.groups_given(self, keys: [(Str, K)]) -> List<Size> fails PredictionError {
  claim if succeeds { @are_groups_of(keys, result) }

  List.filled_by(@standings.size, at => {
    name = @standings.key_at(at)
    given = keys.first_where(each => each.0 == name) else fail PredictionError.missing_key(name)
    @standings.value_at(at).used_group(given.1) else fail PredictionError.unknown_group(name)
  })
}

fn value_given(values: [(Str, F64)], name: Str) -> F64 fails PredictionError {
  (_, value) = values.first_where(each => each.0 == name) else fail :missing_value(name)
  if not value.is_finite() { fail :value_not_finite(name) }
  value
}

fn Fit.are_in_one_set(self, groups: [Size]) -> Bool {
  claim if @has_groups(groups) { result == @share_a_set(groups) }

  for at, group in groups {
    if @set_at(at, group) != @set_at(0, groups[0]) { return false }
  }

  true
}

fn Fit.set_at(self, grouping: Size, group: Size) -> u32 {
  @standings.value_at(grouping).groups[group].set
}
