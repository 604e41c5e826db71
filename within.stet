// Linear regression with any number of large sets of group effects ("fixed effects").
//
//     var model = Model<Sale, Text>.new(sales, sale => sale.units)
//     model.add_predictor("price", sale => sale.price)
//     model.add_grouping("store", sale => sale.store)
//     model.add_grouping("product", sale => sale.product)
//     fit = model.fit()

pub module

part effects, predictions, results, proofs/predictions, proofs/within

import parallel
import ./columns { NotConverged }
import ./comparability { Shifts, all_stay_in_sets }
import ./connections { Connections, Island, Sets, are_connected, is_cut_off }
import ./false_drops
import ./formula { Formula }
import ./grouping { Grouping, Keyed, Matched }
import ./layout { Groups, Layout }
import ./least_squares
import ./memory { read_each, room_for }
import ./regression { Regression }
import ./singletons { Selection, is_split, none_alone, none_zero }
import ./swamping
import ./variables { Values }
import ./weighting { Weighting }

// A regression to be fitted. It borrows the records, and a row is a record's position among them.
// K is the type of the group keys. If they have several types, use Text or a variant.
pub type Model<Record: Any, K: Key + Owned + Copy> {
  records: [Record],
  outcome: Values,
  predictors: List<Predictor> = [],
  groupings: List<Grouping> = [],
  labels: List<Labels<K>> = [],  // One for each grouping.
  clusterings: List<Matched> = [],
  weighting: Weighting = Weighting {},
  has_weights_twice: Bool = false,
  has_counts_twice: Bool = false,
}
  // Each variable, grouping and clustering has an item for each record.
  claim @outcome.all.size == @records.size
  claim every each in @predictors { each.values.all.size == @records.size }
  claim every each in @groupings { each.group_of.size == @records.size }
  claim every each in @clusterings {
    match each {
      :same_as(at) => at < @groupings.size
      :new(clusters) => clusters.group_of.size == @records.size
    }
  }
  // Each grouping has its name, and a key for each of its groups.
  claim @labels.size == @groupings.size
    and every at, each in @labels { each.keys.size == @groupings[at].sizes.size }

internal spec fn Model.grouping_names(self) -> [Text] { @labels.map(each => each.name) }
internal spec fn Model.row_count(self) -> Int { @records.size }

// The key that a row has in a grouping.
internal spec fn Model.key_of(self, at: Int, row: Int) -> K {
  require 0 <= at < @groupings.size, 0 <= row < @records.size

  @labels[at].keys.key_at(@groupings[at].group_of[row])
}

// Each row's cluster in one of the clusterings.
spec fn Model.clusters(self, clustering: Int) -> [u32] {
  require 0 <= clustering < @clusterings.size

  match @clusterings[clustering] {
    :same_as(at) => @groupings[at].group_of
    :new(clusters) => clusters.group_of
  }
}

type Predictor { name: Text, values: Values }

// A key's position in the Map is its group. Each fit shares the Map, to look up its groups.
type Labels<K: Key + Owned + Copy> { name: Text, keys: Frozen<Map<K, ()>> }

// Why a model couldn't be fitted.
pub type FitError =
  | no_groupings
  | duplicate_name(Text)
  | outcome_not_finite(Size)          // The row.
  | predictor_not_finite(Text, Size)  // The predictor and the row.
  | no_rows_left
  | not_converged(Int)  // The limit on sweeps.
  | overflow
  | outcome_too_large(Size)  // The row, whose rounding would swamp the other rows' outcomes.
  // The predictor and the row, whose size would get it or a later predictor wrongly dropped.
  | predictor_too_large(Text, Size)
  | weights_given_twice
  | weight_not_finite(Size)  // The row.
  | weight_negative(Size)    // The row.
  | weight_too_light(Size)   // The lightest used row.
  | total_weight_overflow
  | counts_given_twice
  | count_negative(Size)  // The row.
  | too_many_observations

FitError is Shown {
  fn text(self) -> Text {
    match self {
      :no_groupings => "the model needs at least one grouping"
      :duplicate_name(name) => "the name \"{name}\" was added twice"
      :outcome_not_finite(row) => "the outcome isn't finite in row {row}"
      :predictor_not_finite(name, row) => "the predictor \"{name}\" isn't finite in row {row}"
      :no_rows_left => "no rows are left once those that are alone in a group are removed"
      :not_converged(limit) => "the group means hadn't vanished after max_sweeps = {limit}"
      :overflow => "an answer is too large for an F64, so rescale the outcome or a predictor"
      :outcome_too_large(row) => "the outcome in row {row} is so large that it swamps the others"
      :predictor_too_large(name, row) =>
        "the predictor \"{name}\" in row {row} is so large that it swamps the others"
      :weights_given_twice => "the weights were given twice"
      :weight_not_finite(row) => "the weight isn't finite in row {row}"
      :weight_negative(row) => "the weight is negative in row {row}"
      :weight_too_light(row) => "the weight in row {row} is too light beside the heaviest"
      :total_weight_overflow => "a total weight is too large for an F64, so rescale the weights"
      :counts_given_twice => "the counts were given twice"
      :count_negative(row) => "the count is negative in row {row}"
      :too_many_observations => "the counts of the used rows add up to more than 10^15"
    }
  }
}

// Starts a model that explains `outcome`. Each function that's given to a model is called right
// away, once for each record.
pub fn Model.new(records: [Record], outcome: fn(Record) -> F64) -> Model<Record, K> {
  claim identical(result.records, records)
  claim every row, record in records { identical(result.outcome.all[row], outcome(record)) }
  claim result.predictors.is_empty()
    and result.groupings.is_empty()
    and result.clusterings.is_empty()
  claim every row: Int {
    result.weighting.weight(row) == 1.0 and result.weighting.count(row) == 1
  }

  Model { records, outcome: Values.read(records, outcome) }
}

// Adds a number that gets a slope. Of predictors that explain each other, the last is dropped.
pub fn Model.add_predictor(edit self, name: Str, value: fn(Record) -> F64) {
  claim @predictors.map(each => each.name) == (old @predictors).map(each => each.name) + [name]
  claim @predictors.last() is some(added)
    and every row, record in @records { identical(added.values.all[row], value(record)) }

  claim identical(@predictors[..@predictors.size - 1], old @predictors)
  claim identical(self, Model { ..old self, predictors: @predictors })

  @predictors.push(Predictor { name, values: Values.read(@records, value) })
}

// Adds a set of group effects, with one effect for each different key.
pub fn Model.add_grouping(edit self, name: Str, key: fn(Record) -> K) {
  claim @groupings.size == (old @groupings).size + 1 and (old @groupings).is_prefix_of(@groupings)
  claim @groupings.last() is some(added) and every a, one in @records {
    every b, other in @records {
      (added.group_of[a] == added.group_of[b]) == (key(one) == key(other))
    }
  }

  // It goes by this name and these keys, and the rest of the model stays as it was.
  spec at = (old @groupings).size
  claim @labels[at].name == name and identical(@labels[..at], old @labels)
  claim every row, record in @records { @key_of(at, row) == key(record) }
  claim identical(self, Model { ..old self, groupings: @groupings, labels: @labels })

  Keyed { grouping: found, keys } = grouping.by_key(@records, key)
  @groupings.push(found)
  @labels.push(Labels { name, keys: Frozen.of(keys) })
}

// Makes the standard errors allow for rows with equal keys being related. Call it again for rows
// that are related in another way too. If it's never called, rows are taken to be unrelated.
pub fn Model.cluster_by<Record: Any, K: Key + Owned + Copy, C: Key + Owned + Copy>(
  edit self,
  key: fn(Record) -> C,
) {
  spec added = (old @clusterings).size
  claim @clusterings.size == added + 1 and identical(@clusterings[..added], old @clusterings)
  claim every a, one in @records {
    every b, other in @records {
      (@clusters(added)[a] == @clusters(added)[b]) == (key(one) == key(other))
    }
  }

  claim identical(self, Model { ..old self, clusterings: @clusterings })

  known = @groupings.map(each => each.group_of[..])
  @clusterings.push(grouping.match_by_key(@records, key, known))
}

// Says how much each record matters, as for an average of many sales or an answer to a survey. A
// weight is any finite number from 0 up, and a record whose weight is 0 is as if it weren't there.
pub fn Model.weight_by(edit self, weight: fn(Record) -> F64) {
  claim every row, record in @records { identical(@weighting.weight(row), weight(record)) }
  claim @has_weights_twice == ((old @weighting).weights is not none)
  claim identical(@weighting.counts, (old @weighting).counts)
  claim identical(self, Model {
    ..old self,
    weighting: @weighting,
    has_weights_twice: @has_weights_twice,
  })

  @has_weights_twice = @weighting.weights is not none
  @weighting.weights = read_each(@records, 0.0, weight)
}

// Says how many identical records each one stands for. The answers are those of writing out the
// copies, but each record is still listed once. A count is any whole number from 0 up.
pub fn Model.count_by(edit self, count: fn(Record) -> Int) {
  claim every row, record in @records { @weighting.count(row) == count(record) }
  claim @has_counts_twice == ((old @weighting).counts is not none)
  claim identical(@weighting.weights, (old @weighting).weights)
  claim identical(self, Model {
    ..old self,
    weighting: @weighting,
    has_counts_twice: @has_counts_twice,
  })

  @has_counts_twice = @weighting.counts is not none
  @weighting.counts = read_each(@records, 0, count)
}

// Fits the model. A sweep subtracts each grouping's means from the variables. Tens of sweeps are
// usually enough, but three groupings that are weakly linked only together can need thousands.
pub fn Model.fit(self, max_sweeps: Int = 10_000) -> Fit<K> fails FitError {
  require max_sweeps >= 1

  // Each row is used or removed, and never both.
  claim if succeeds {
    result.used_rows.size + result.removed_rows.size == @records.size
  }

  claim if succeeds {
    every row in 0..@records.size { result.used_rows.has(row) != result.removed_rows.has(row) }
  }

  // No used row is alone in a group or has a weight or count of 0, and no row is removed that could
  // have stayed.
  claim if succeeds { none_alone(result.used_rows, @groupings, @weighting) }
  claim if succeeds { none_zero(result.used_rows, @weighting) }
  claim every rows: List<Size> {
    if none_alone(rows, @groupings, @weighting) and none_zero(rows, @weighting) and succeeds {
      every row in rows { result.used_rows.has(row) }
    }
  }

  // The observations are the used rows' copies, and no bad weight or count gets through.
  claim if succeeds {
    result.observation_count == result.used_rows.sum(row => @weighting.count(row))
  }

  claim if succeeds {
    result.observation_count <= 1_000_000_000_000_000 and @has_good_weighting()
  }

  // The sets are right, and each group is found in its own by its grouping's name and its key.
  claim if succeeds { @has_its_sets(result) and result.lists_rows_once() }
  claim if succeeds { @has_only_its_groups(result) and @lists_its_groups(result) }

  // No predictor goes missing.
  claim if succeeds { accounts_for(@predictors, result.slopes, result.dropped) }

  // No answer is infinite or NaN.
  claim if succeeds { result.is_finite() }

  // No number of a million or less is called too large.
  claim if fails :outcome_too_large(row) { @outcome.is_beyond_a_million(row) }
  claim if fails :predictor_too_large(name, row) { @has_beyond_a_million(name, row) }

  // Weights within a billion to one are never called too uneven.
  claim if fails :weight_too_light(row) { @is_dwarfed(row) }

  @check_input()
  selection = singletons.remove(@records.size, @groupings, @weighting)
  if selection.used.is_empty() { fail :no_rows_left }
  observation_count = @weighting.count_all(selection.used) else fail :too_many_observations
  if @weighting.too_light_row(selection.used) is some(row) { fail :weight_too_light(row) }
  @fit_rows(selection, observation_count, max_sweeps) catch NotConverged(_) {
    fail :not_converged(max_sweeps)
  }
}

spec fn Model.has_beyond_a_million(self, name: Str, row: Int) -> Bool {
  any each in @predictors { each.name == name and each.values.is_beyond_a_million(row) }
}

spec fn Model.is_dwarfed(self, row: Int) -> Bool {
  any other in 0..@records.size {
    @weighting.weight(other) / @weighting.weight(row) > 1_000_000_000.0
  }
}

// Whether each used row is listed in one set, along with just the rows that are connected to it,
// and `set_of` gives that set for each of the row's groups.
internal spec fn Model.has_its_sets(self, fit: Fit<K>) -> Bool {
  memberships = @groupings.map(each => each.group_of)
  every row in fit.used_rows {
    row < @records.size and every at, labels in @labels {
      fit.set_number(labels.name, @key_of(at, row)) is some(set)
        and fit.sets.get(set) is some(listed)
        and listed.rows
          == fit.used_rows.filter(other => are_connected(row, other, fit.used_rows, memberships))
    }
  }
}

// Whether the sets have only used rows, and no two have the same one.
spec fn Fit.lists_rows_once(self) -> Bool {
  every a, one in @sets {
    every row in one.rows {
      @used_rows.has(row) and every b, other in @sets {
        if other.rows.has(row) { a == b }
      }
    }
  }
}

// Whether a key has a set only if a used row has that key.
internal spec fn Model.has_only_its_groups(self, fit: Fit<K>) -> Bool {
  every at, labels in @labels {
    every key: K {
      if fit.set_number(labels.name, key) is not none {
        any row in fit.used_rows { row < @records.size and @key_of(at, row) == key }
      }
    }
  }
}

// Whether each set lists just the groups for which `set_of` gives that set.
spec fn Model.lists_its_groups(self, fit: Fit<K>) -> Bool {
  (every number, set in fit.sets {
    every group in set.groups { fit.set_number(group.grouping, group.key) == number }
  })
    and every at, labels in @labels {
      every row in fit.used_rows {
        row < @records.size and any set in fit.sets {
          any group in set.groups {
            group.grouping == labels.name and group.key == @key_of(at, row)
          }
        }
      }
    }
}

fn Model.fit_rows(self, take rows: Selection, observation_count: Size, max_sweeps: Int) -> Fit<K>
    fails FitError | NotConverged {
  proved require is_split(rows.used, rows.removed, @records.size)
  proved require @labels.all_distinct(each => each.name)
  claim if succeeds { @has_its_sets(result) and result.lists_rows_once() }
  claim if succeeds { @has_only_its_groups(result) and @lists_its_groups(result) }
  claim if succeeds {
    result.used_rows == (old rows).used and result.removed_rows == (old rows).removed
  }

  claim if succeeds { result.observation_count == observation_count }
  claim if succeeds { accounts_for(@predictors, result.slopes, result.dropped) }
  claim if succeeds { result.is_finite() }
  claim never fails FitError.weight_too_light(_)
  claim if fails FitError.outcome_too_large(row) { @outcome.is_beyond_a_million(row) }
  claim if fails FitError.predictor_too_large(name, row) { @has_beyond_a_million(name, row) }

  layout = Layout.new(@groupings, rows.used, rows.removed).weighted(@weighting)
  if layout.masses.would_overflow() { fail :total_weight_overflow }

  connected = Connections.new(layout)
  proof connected.keep_groups_together(layout)
  clusterings = @clusterings.map(each => match each {
    :same_as(at) => layout.groupings[at]
    :new(clusters) => Groups.new(clusters, rows.used, rows.removed)
  })

  var values: List<read Values> = @predictors.map(each => each.values)
  values.push(@outcome)
  found = regression.regress(layout, connected, values, clusterings, max_sweeps)
  if found.residuals.any(residual => not residual.is_finite()) { fail :overflow }
  if swamping.find_row(@outcome, rows.used, rows.removed, @weighting, found.residuals)
      is some(row) {
    fail :outcome_too_large(row)
  }

  if false_drops.find_culprit(@groupings, @weighting, layout, values, found, max_sweeps)
      is some(culprit) {
    fail :predictor_too_large(@predictors[culprit.predictor].name, culprit.row)
  }

  (slopes, dropped) = sort_out(@predictors, found)
  (standings, sets) = parallel.both_complete(
    () => list_standings(layout, connected.sets, @labels, found),
    () => list_sets(layout, connected.sets, @labels, found),
  )

  spec fitted = layout
  fit = Fit {
    slopes,
    dropped,
    degrees_of_freedom: found.degrees_of_freedom,
    observation_count,
    used_rows: rows.used,
    removed_rows: rows.removed,
    residuals: found.residuals,
    sets,
    standings,
    shifts: found.shifts,
    formula: found.formula,
  }

  proof @finds_its_sets(fit, fitted, connected.sets)
  proof @finds_only_its_groups(fit, fitted, connected.sets)
  proof @lists_groups_in_their_sets(fit, fitted, connected.sets)
  fit
}

// Names each predictor's slope, in the user's units, or its reason for having none.
fn sort_out(predictors: [Predictor], found: Regression) -> (List<Slope>, List<Dropped>)
    fails FitError {
  claim succeeds or fails :overflow
  claim if succeeds { accounts_for(predictors, result.0, result.1) }
  claim if succeeds {
    every slope in result.0 { slope.is_finite() }
  }

  var slopes = List<Slope>(), dropped = List<Dropped>()
  for at, predictor in predictors {
    match found.verdicts[at] {
      :dropped(reason) => dropped.push(Dropped { name: predictor.name, reason })
      :slope(slope) => slopes.push(Slope {
        name: predictor.name,
        estimate: unscale(slope, found.slope_exponents[at]),
        standard_error: found.errors[at].map(error => unscale(error, found.slope_exponents[at])),
      })
    }
  }

  (slopes, dropped)
}

// Each predictor has a slope or is named as dropped, and there's nothing else in those lists.
spec fn accounts_for(predictors: [Predictor], slopes: [Slope], dropped: [Dropped]) -> Bool {
  slopes.size + dropped.size == predictors.size and every predictor in predictors {
    (any each in slopes { each.name == predictor.name })
      or any each in dropped { each.name == predictor.name }
  }
}

fn Model.check_input(self) fails FitError {
  claim never panics

  if @groupings.is_empty() { fail :no_groupings }
  check_names(@predictors.map(each => each.name))
  check_names(@labels.map(each => each.name))
  @check_weighting()
  if @outcome.first_not_finite(@weighting) is some(row) { fail :outcome_not_finite(row) }
  for each in @predictors {
    if each.values.first_not_finite(@weighting) is some(row) {
      fail :predictor_not_finite(each.name, row)
    }
  }
}

spec fn Model.has_good_weighting(self) -> Bool {
  not @has_weights_twice and not @has_counts_twice and every row in 0..@records.size {
    0.0 <= @weighting.weight(row) < F64.infinity() and @weighting.count(row) >= 0
  }
}

fn Model.check_weighting(self) fails FitError {
  claim succeeds == @has_good_weighting()

  if @has_weights_twice { fail :weights_given_twice }
  if @has_counts_twice { fail :counts_given_twice }
  if not @weighting.is_given() { return }
  for row in 0..@records.size {
    if not @weighting.weight(row).is_finite() { fail :weight_not_finite(row) }
    if @weighting.weight(row) < 0.0 { fail :weight_negative(row) }
    if @weighting.count(row) < 0 { fail :count_negative(row) }
  }
}

fn check_names(names: [Text]) fails FitError {
  claim succeeds == names.all_distinct(name => name)

  for at, name in names {
    if names[..at].has(name) { fail :duplicate_name(name) }
  }
}

// Every number in a Fit comes through here, apart from the residuals.
fn unscale(value: F64, exponent: Int) -> F64 fails FitError {
  claim if succeeds { result.is_finite() }

  unscaled = value.ldexp(exponent)
  if not unscaled.is_finite() { fail :overflow }
  unscaled
}
