// What a fit returns.

part of within

pub type Fit<K: Key + Owned + Copy> {
  // Each predictor is in one of these two, in the order that it was added.
  pub readonly slopes: List<Slope>,
  pub readonly dropped: List<Dropped>,
  // Each row is in one of these two, in increasing order. A row is removed if it's alone in a
  // group, or comes to be as others are removed.
  pub readonly used_rows: List<Size>,
  pub readonly removed_rows: List<Size>,
  // The outcome less its fitted value, for each of `used_rows`.
  pub readonly residuals: List<F64>,
}

pub data Slope { name: Text, estimate: F64 }

pub data Dropped { name: Text, reason: DropReason }

// Either :explained_by_groups, or :explained_by_predictors if it took earlier predictors too.
pub type DropReason = least_squares.Reason

// Returns none if the predictor was dropped, or the model had none of that name.
pub fn Fit.slope(self, name: Str) -> Slope? { @slopes.first_where(slope => slope.name == name) }
