// What a fit returns.

part of within

pub type Fit<K: Key + Owned + Copy> {
  // Each predictor is in one of these two, in the order that it was added.
  pub readonly slopes: List<Slope>,
  pub readonly dropped: List<Dropped>,
  // For the t distribution of a slope over its standard error.
  pub readonly degrees_of_freedom: Size,
  // The sum of the used records' counts.
  pub readonly observation_count: Size,
  // Each row is in one of these two, in increasing order. A row is removed if its weight or count
  // is 0, or it's alone in a group, or comes to be as others are removed.
  pub readonly used_rows: List<Size>,
  pub readonly removed_rows: List<Size>,
  // The outcome less its fitted value, for each of `used_rows`.
  pub readonly residuals: List<F64>,
  // In order of their first rows. A model with one grouping has one set.
  pub readonly sets: List<ConnectedSet<K>>,
  standings: Map<Text, Standings<K>>,  // By grouping, in the order that they were added.
  shifts: Shifts,
  formula: Formula,
}

// The standard error is none if the data can't give one: there are no rows to spare, there's one
// cluster, only one bears on the slope, the rows that bear on it are fitted exactly though others
// aren't, or several clusterings give a negative variance.
pub data Slope { name: Text, estimate: F64, standard_error: F64? }

pub data Dropped { name: Text, reason: DropReason }

// Either :explained_by_groups, or :explained_by_predictors if it took earlier predictors too.
pub type DropReason = least_squares.Reason

// Groups that are linked to each other by shared rows, and to no others. Only used rows count.
// The baseline is the set's average outcome, by weight times count, less what the slopes explain.
// It stands in for an intercept, and isn't an effect of any one grouping.
pub data ConnectedSet<K: Key + Owned + Copy> {
  rows: List<Size>,
  groups: List<Group<K>>,
  baseline: F64,
}

pub data Group<K: Key + Owned + Copy> { grouping: Text, key: K }

// The effects are left to their own type.
spec fn Fit.is_finite(self) -> Bool {
  (every slope in @slopes { slope.is_finite() })
    and (every residual in @residuals { residual.is_finite() })
    and every set in @sets { set.baseline.is_finite() }
}

spec fn Slope.is_finite(self) -> Bool {
  @estimate.is_finite() and if @standard_error is some(error) { error.is_finite() }
}

// Returns none if the predictor was dropped, or the model had none of that name.
pub fn Fit.slope(self, name: Str) -> Slope? { @slopes.first_where(slope => slope.name == name) }

fn list_sets<K: Key + Owned + Copy>(
  layout: Layout,
  sets: Sets,
  labels: [Labels<K>],
  found: Regression,
) -> List<ConnectedSet<K>> fails FitError {
  proved require are_labels_of(labels, layout)
  proved require every row in layout.rows { 0 <= sets.number(layout, row) < sets.count }
  claim succeeds or fails :overflow
  claim if succeeds { are_rows_by_set(result.map(set => set.rows), layout, sets) }
  claim if succeeds { lists_only_its_groups(result, layout, sets, labels) }
  claim if succeeds {
    every at, groups in layout.groupings {
      lists_groups_of(groups.first_rows, result, layout, sets, labels, at)
    }
  }

  claim if succeeds {
    every set in result { set.baseline.is_finite() }
  }

  var listed = List<ConnectedSet<K>>()
  for rows in take rows_by_set(layout, sets) {
    listed.push(ConnectedSet { rows, groups: [], baseline: 0.0 })
  }

  // One set is usual, and its list is long.
  if sets.count == 1 {
    listed[0].groups.reserve_exact(layout.groupings.sum(each => each.count()))
  }

  var set_masses = List.filled(sets.count, 0.0)
  for at, groups in layout.groupings {
    invariant are_rows_by_set(listed.map(set => set.rows), layout, sets)
    invariant lists_only_its_groups(listed, layout, sets, labels)
    invariant every done in 0..at {
      lists_groups_of(layout.groupings[done].first_rows, listed, layout, sets, labels, done)
    }

    for place, row in groups.first_rows {
      invariant are_rows_by_set(listed.map(set => set.rows), layout, sets)
      invariant lists_only_its_groups(listed, layout, sets, labels)
      invariant every done in 0..at {
        lists_groups_of(layout.groupings[done].first_rows, listed, layout, sets, labels, done)
      }

      invariant lists_groups_of(groups.first_rows[..place], listed, layout, sets, labels, at)

      group = groups.group_of[row]
      (number, mass) = (sets.of_row(layout, row), layout.group_mass(at, group))
      edit set = listed[number]
      set.groups.push(Group { grouping: labels[at].name, key: labels[at].keys.key_at(group) })
      set.baseline += mass * found.effects[at][group]
      if at == 0 { set_masses[number] += mass }
    }
  }

  for number, edit set in listed {
    set.baseline = unscale(set.baseline / set_masses[number], found.effect_exponent)
  }

  listed
}

spec fn are_rows_by_set(lists: [List<Size>], layout: Layout, sets: Sets) -> Bool {
  lists.size == sets.count and every set, rows in lists {
    rows == layout.rows.filter(row => sets.number(layout, row) == set)
  }
}

fn rows_by_set(layout: Layout, sets: Sets) -> List<List<Size>> {
  proved require every row in layout.rows { 0 <= sets.number(layout, row) < sets.count }
  claim are_rows_by_set(result, layout, sets)

  if sets.count == 1 {
    var all = room_for(layout.rows.size, Size(0))
    all.extend(layout.rows)
    return [all]
  }

  var rows = List.filled(sets.count, List<Size>())
  for at, row in layout.rows {
    invariant rows.size == sets.count and every set, each in rows {
      each == layout.rows[..at].filter(earlier => sets.number(layout, earlier) == set)
    }

    rows[sets.of_row(layout, row)].push(row)
  }

  rows
}
