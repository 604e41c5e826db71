// Splits a column of numbers into what the groups explain and what they don't, by subtracting each
// grouping's means in turn until they all vanish.

import ./cells { Cells, Effects, group_means }

// A mean has vanished once it's this small beside the largest number that's left.
const tolerance = 1e-12

// In each row, `rest` plus the effects of the row's groups makes the original number.
pub data Split { rest: List<F64>, effects: Effects }

pub data NotConverged {}

// Starts with nothing explained. The values have to be small enough to square.
pub fn Split.new(take values: List<F64>, cells: Cells) -> Split {
  Split { rest: values, effects: cells.no_effects() }
}

// Moves all that the groups explain from `rest` to `effects`.
pub fn Split.demean(edit self, cells: Cells, max_sweeps: Int) fails NotConverged {
  // If the groups explain everything, the means shrink no faster than the rest does. Then we stop
  // when only rounding error is left.
  rounding = 4.0 * F64.epsilon() * largest(@rest)

  // The groups can only explain the cells' means. Taking them twice gets what rounding left behind.
  var between = Split.new(@take_cell_means(cells), cells)
  add_multiple(edit between.rest, 1.0, @take_cell_means(cells))
  between.converge(cells, largest(@rest), rounding, max_sweeps)

  for row, cell in cells.rows.group_of { @rest[row] += between.rest[cell] }
  add_effects(edit @effects, 1.0, between.effects)
}

fn Split.take_cell_means(edit self, cells: Cells) -> List<F64> {
  means = group_means(cells.rows, @rest)
  for row, cell in cells.rows.group_of { @rest[row] -= means[cell] }
  means
}

// From here on, `rest` has a number for each cell. `spread` is the farthest that a row is from its
// cell's mean.
//
// Plain sweeps crawl when few rows link the groups. So after the first, each sweep only proposes a
// step, and the method of conjugate gradients bends it so that it doesn't undo the earlier ones.
fn Split.converge(edit self, cells: Cells, spread: F64, rounding: F64, max_sweeps: Int)
    fails NotConverged {
  @sweep(cells)
  var sweeps = 1, direction = Effects(), last_gain = 0.0
  loop {
    size = spread + largest(@rest)
    means = List.filled_by(cells.grouping_count(), at => cells.means(at, @rest))
    if size <= rounding or means.all(each => largest(each) <= tolerance * size) { return }
    if sweeps >= max_sweeps { fail NotConverged {} }

    var trial = Split.new(copy @rest, cells)
    trial.sweep(cells)
    gain = cells.dot(trial.effects, means)
    if sweeps > 1 { add_effects(edit trial.effects, gain / last_gain, direction) }
    direction = take trial.effects
    last_gain = gain

    @step_along(cells, direction, means)
    sweeps += 1
  }
}

// Subtracts each grouping's means, from the first to the last and back. Conjugate gradients need
// that symmetry.
fn Split.sweep(edit self, cells: Cells) {
  for at in 0..cells.grouping_count() { @subtract_means(cells, at) }
  for at in reverse 0..cells.grouping_count() - 1 { @subtract_means(cells, at) }
}

fn Split.subtract_means(edit self, cells: Cells, grouping: Size) {
  means = cells.means(grouping, @rest)
  cells.subtract(grouping, means, edit @rest)
  add_multiple(edit @effects[grouping], 1.0, means)
}

// Moves the effects along `direction`, as far as makes the rest smallest. `means` are the rest's.
fn Split.step_along(edit self, cells: Cells, direction: Effects, means: Effects) {
  change = cells.by_cell(direction)
  length = cells.dot(direction, means) / cells.sum_of_squares(change)
  add_multiple(edit @rest, -length, change)
  add_effects(edit @effects, length, direction)
}

pub fn add_effects(edit effects: Effects, factor: F64, other: Effects) {
  for at, each in other { add_multiple(edit effects[at], factor, each) }
}

pub fn add_multiple(edit values: [F64], factor: F64, other: [F64]) {
  require values.size == other.size

  for at, value in other { values[at] += factor * value }
}

// The largest absolute value, or 0 if there are none. A NaN wins, so it can't pass for convergence.
pub fn largest(values: [F64]) -> F64 {
  var bits: u64 = 0
  for value in values { bits = max(bits, value.abs().bits()) }
  F64.from_bits(bits)
}
