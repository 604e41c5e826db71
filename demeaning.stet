// Splits a column of numbers into what the groups explain and what they don't, by subtracting each
// grouping's means in turn until they all vanish.

import math
import ./grouping { Grouping }

// A mean has vanished once it's this small beside the largest number that's left.
const tolerance = 1e-12

// A number for each group of each grouping.
pub type Effects = List<List<F64>>

// In each row, `rest` plus the effects of the row's groups makes the original number.
pub data Split { rest: List<F64>, effects: Effects }

pub data NotConverged {}

// Starts with nothing explained. The values have to be small enough to square.
pub fn Split.new(take values: List<F64>, groupings: [Grouping]) -> Split {
  Split { rest: values, effects: groupings.map(each => List.filled(each.group_count(), 0.0)) }
}

// Moves all that the groups explain from `rest` to `effects`.
//
// Plain sweeps crawl when few rows link the groups. So after the first, each sweep only proposes a
// step, and the method of conjugate gradients bends it so that it doesn't undo the earlier ones.
pub fn Split.demean(edit self, groupings: [Grouping], max_sweeps: Int) fails NotConverged {
  // If the groups explain everything, the means shrink no faster than the rest does. Then we stop
  // when only rounding error is left.
  rounding = 4.0 * F64.epsilon() * largest(@rest)

  @sweep(groupings)
  var sweeps = 1, direction = Effects(), last_gain = 0.0
  loop {
    size = largest(@rest)
    means = groupings.map(each => group_means(each, @rest))
    if size <= rounding or means.all(each => largest(each) <= tolerance * size) { return }
    if sweeps >= max_sweeps { fail NotConverged {} }

    var trial = Split.new(copy @rest, groupings)
    trial.sweep(groupings)
    gain = dot_over_rows(groupings, trial.effects, means)
    if sweeps > 1 { add_effects(edit trial.effects, gain / last_gain, direction) }
    direction = take trial.effects
    last_gain = gain

    @step_along(groupings, direction, means)
    sweeps += 1
  }
}

// Subtracts each grouping's means, from the first to the last and back. Conjugate gradients need
// that symmetry.
fn Split.sweep(edit self, groupings: [Grouping]) {
  for at, each in groupings { @subtract_means(at, each) }
  for at in reverse 0..groupings.size - 1 { @subtract_means(at, groupings[at]) }
}

fn Split.subtract_means(edit self, at: Size, grouping: Grouping) {
  means = group_means(grouping, @rest)
  for row, group in grouping.group_of { @rest[row] -= means[group] }
  add_multiple(edit @effects[at], 1.0, means)
}

// Moves the effects along `direction`, as far as makes the rest smallest. `means` are the rest's.
fn Split.step_along(edit self, groupings: [Grouping], direction: Effects, means: Effects) {
  change = by_row(groupings, direction)
  length = dot_over_rows(groupings, direction, means) / math.dot(change, change)
  add_multiple(edit @rest, -length, change)
  add_effects(edit @effects, length, direction)
}

// For each row, the sum of its groups' effects.
pub fn by_row(groupings: [Grouping], effects: Effects) -> List<F64> {
  var sums = List.filled(groupings[0].row_count(), 0.0)
  for at, each in groupings {
    of_group = effects[at]
    for row, group in each.group_of { sums[row] += of_group[group] }
  }

  sums
}

// Each sum keeps its own rounding error (Knuth's two-sum). In a group of a million rows, a plain
// sum's error can be above the tolerance, and then the mean would never vanish.
pub fn group_means(grouping: Grouping, values: [F64]) -> List<F64> {
  var totals = List.filled(grouping.group_count(), (0.0, 0.0))
  for row, group in grouping.group_of {
    (before, error) = totals[group]
    after = before + values[row]
    added = after - before
    totals[group] = (after, error + ((before - (after - added)) + (values[row] - added)))
  }

  List.filled_by(totals.size, at => (totals[at].0 + totals[at].1) / F64(grouping.sizes[at]))
}

// The dot product in which each group counts once for each of its rows.
fn dot_over_rows(groupings: [Grouping], a: Effects, b: Effects) -> F64 {
  var total = 0.0
  for at, each in groupings {
    for group, size in each.sizes { total += F64(size) * a[at][group] * b[at][group] }
  }

  total
}

pub fn add_effects(edit effects: Effects, factor: F64, other: Effects) {
  for at, each in other { add_multiple(edit effects[at], factor, each) }
}

pub fn add_multiple(edit values: [F64], factor: F64, other: [F64]) {
  require values.size == other.size

  for at, value in other { values[at] += factor * value }
}

// The largest absolute value, or 0 if there are none. A NaN wins, so it can't pass for convergence.
pub fn largest(values: [F64]) -> F64 {
  var bits: u64 = 0
  for value in values { bits = max(bits, value.abs().bits()) }
  F64.from_bits(bits)
}
