// What a fit returns.

part of within

pub type Fit<K: Key + Owned + Copy> {
  // Each predictor is in one of these two, in the order that it was added.
  pub readonly slopes: List<Slope>,
  pub readonly dropped: List<Dropped>,
  // For the t distribution of a slope over its standard error.
  pub readonly degrees_of_freedom: Size,
  // Each row is in one of these two, in increasing order. A row is removed if it's alone in a
  // group, or comes to be as others are removed.
  pub readonly used_rows: List<Size>,
  pub readonly removed_rows: List<Size>,
  // The outcome less its fitted value, for each of `used_rows`.
  pub readonly residuals: List<F64>,
  // In order of their first rows. A model with one grouping has one set.
  pub readonly sets: List<ConnectedSet<K>>,
  standings: Map<Text, Map<K, Standing>>,  // By grouping and key.
}

// The standard error is none if the data can't give one: there are no rows to spare, there's one
// cluster, only one bears on the slope, or several clusterings give a negative variance.
pub data Slope { name: Text, estimate: F64, standard_error: F64? }

pub data Dropped { name: Text, reason: DropReason }

// Either :explained_by_groups, or :explained_by_predictors if it took earlier predictors too.
pub type DropReason = least_squares.Reason

// Groups that are linked to each other by shared rows, and to no others. Only used rows count.
// The baseline is the set's average outcome, less what the slopes explain. It stands in for an
// intercept, and isn't an effect of any one grouping.
pub data ConnectedSet<K: Key + Owned + Copy> {
  rows: List<Size>,
  groups: List<Group<K>>,
  baseline: F64,
}

pub data Group<K: Key + Owned + Copy> { grouping: Text, key: K }

// Returns none if the predictor was dropped, or the model had none of that name.
pub fn Fit.slope(self, name: Str) -> Slope? { @slopes.first_where(slope => slope.name == name) }

fn list_sets<K: Key + Owned + Copy>(
  sets: Grouping,
  groupings: [NamedGrouping<K>],
  used_rows: [Size],
  baselines: [F64],
) -> List<ConnectedSet<K>> {
  var listed = baselines.map(baseline => ConnectedSet<K> { rows: [], groups: [], baseline })
  for at, set in sets.group_of { listed[set].rows.push(used_rows[at]) }
  for each in groupings {
    for group, at in each.keyed.grouping.first_rows() {
      listed[sets.group_of[at]].groups.push(Group {
        grouping: each.name,
        key: each.keyed.keys[group],
      })
    }
  }

  listed
}
