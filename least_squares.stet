// Fits the slopes to what the groups leave unexplained.
//
// Each predictor in turn is cleared of the groups and of the predictors before it (Gram-Schmidt).
// If nothing is left, it's dropped. Clearing the outcome in the same way leaves the residuals.

import math
import ./cells { Cells, Effects }
import ./demeaning { NotConverged, Split, add_effects, add_multiple, largest }

// What's left of a predictor counts as nothing if it's within these shares of the predictor's range
// or of its largest value. The second allows for rounding in numbers that are far from zero.
const noise_in_range = 1e-9
const noise_in_size = 1e-13

// Why a predictor has no slope. The second means the groups and the earlier predictors together.
pub type Reason = explained_by_groups | explained_by_predictors

pub type Verdict = slope(F64) | dropped(Reason)

pub type Solution {
  pub readonly verdicts: List<Verdict>,  // One for each predictor.
  pub readonly residuals: List<F64>,
  pub readonly effects: Effects,  // One of the many choices that fit equally well.
  basis: List<Column>,  // The cleared predictors that were kept, which are at right angles.
}

// A variable, less some multiples of predictors. `mix` says how much of each predictor it holds.
type Column { split: Split, mix: List<F64> }

// The values have to be small enough to square.
pub fn solve(
  take outcome: List<F64>,
  take predictors: List<List<F64>>,
  cells: Cells,
  max_sweeps: Int,
) -> Solution fails NotConverged {
  noises = predictors.map(values => noise_level(values))
  var columns = demean_all(outcome, predictors, cells, max_sweeps)
  var residual = columns.pop() else panic("the outcome is the last column")

  var basis = List<Column>(), reasons = List<Reason?>()
  for column in take columns {
    reasons.push(try_to_keep(column, edit basis, noises, cells, max_sweeps))
  }

  residual.clear(basis, cells, max_sweeps)
  verdicts = List.filled_by(reasons.size, at => {
    if reasons[at] is some(reason) { Verdict.dropped(reason) } else { :slope(-residual.mix[at]) }
  })

  Solution { verdicts, residuals: residual.split.rest, effects: residual.split.effects, basis }
}

// Returns a column for each predictor, and then one for the outcome.
fn demean_all(
  take outcome: List<F64>,
  take predictors: List<List<F64>>,
  cells: Cells,
  max_sweeps: Int,
) -> List<Column> {
  count = predictors.size
  var variables = take predictors, columns = List<Column>()
  variables.push(outcome)
  for values in take variables {
    mix = List.filled_by(count, at => if at == columns.size { 1.0 } else { 0.0 })
    columns.push(Column { split: Split.new(values, cells), mix })
  }

  columns.parallel_each((_, edit column) => column.split.demean(cells, max_sweeps))
  columns
}

// Adds a demeaned predictor to the basis, or returns why it has nothing to add.
fn try_to_keep(
  take column: Column,
  edit basis: List<Column>,
  noises: [F64],
  cells: Cells,
  max_sweeps: Int,
) -> Reason? {
  if column.is_noise(noises) { return :explained_by_groups }
  column.clear(basis, cells, max_sweeps)
  if column.is_noise(noises) { return :explained_by_predictors }
  basis.push(column)
  none
}

fn noise_level(values: [F64]) -> F64 {
  range = (values.max() else 0.0) - (values.min() else 0.0)
  max(noise_in_range * range, noise_in_size * largest(values))
}

// A column inherits the noise of each predictor in it. A duration that's worked out from two
// timestamps, say, is only as exact as they are.
fn Column.is_noise(self, noises: [F64]) -> Bool {
  largest(@split.rest) <= math.sum_of_pairs(@mix, noises, (amount, noise) => amount.abs() * noise)
}

// Takes out all that the basis explains. If that's most of the column, then the errors of the
// earlier steps are large beside what's left, so both steps are done again.
fn Column.clear(edit self, basis: [Column], cells: Cells, max_sweeps: Int) {
  before = @sum_of_squares()
  @subtract_projections(basis)
  if @sum_of_squares() < before / 4.0 {
    @split.demean(cells, max_sweeps)
    @subtract_projections(basis)
  }
}

fn Column.subtract_projections(edit self, basis: [Column]) {
  for other in basis {
    factor = -math.dot(@split.rest, other.split.rest) / other.sum_of_squares()
    add_multiple(edit @split.rest, factor, other.split.rest)
    add_effects(edit @split.effects, factor, other.split.effects)
    add_multiple(edit @mix, factor, other.mix)
  }
}

fn Column.sum_of_squares(self) -> F64 { math.dot(@split.rest, @split.rest) }

// For each row, how far its residual pulls a predictor's slope. These add up to zero, and their
// spread gives the slope's standard error.
pub fn Solution.influences(self, predictor: Size) -> List<F64> {
  var weights = List.filled(@residuals.size, 0.0)
  for column in @basis {
    add_multiple(edit weights, column.mix[predictor] / column.sum_of_squares(), column.split.rest)
  }

  for row, residual in @residuals { weights[row] *= residual }
  weights
}
