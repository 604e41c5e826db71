// A cell is the rows that are in all the same groups, such as the sales of one product in one
// store. Group effects can't tell those rows apart, so sweeps need only one number for each cell.

import math
import ./grouping { Grouping }

// A number for each group of each grouping.
pub type Effects = List<List<F64>>

pub type Cells {
  pub readonly rows: Grouping,  // Puts each row in its cell.
  weights: List<F64>,           // For each cell, how many rows it has.
  ways: List<Way>,              // One for each grouping.
}

// For each cell its group, and for each group how many rows it has.
type Way { group_of: List<u32>, weights: List<F64> }

pub fn Cells.new(groupings: [Grouping]) -> Cells {
  var rows = copy groupings[0]
  for other in groupings[1..] { rows = rows.crossed_with(other) }

  first_rows = rows.first_rows()
  ways = groupings.map(each => Way {
    group_of: first_rows.map(row => each.group_of[row]),
    weights: each.sizes.map(size => F64(size)),
  })

  Cells { rows, weights: rows.sizes.map(size => F64(size)), ways }
}

pub fn Cells.grouping_count(self) -> Size { @ways.size }

pub fn Cells.no_effects(self) -> Effects { @ways.map(way => List.filled(way.weights.size, 0.0)) }

// Takes a number for each cell, and returns the means of one grouping's groups.
pub fn Cells.means(self, grouping: Size, values: [F64]) -> List<F64> {
  way = @ways[grouping]
  var totals = group_totals(way.group_of, way.weights.size, cell => @weights[cell] * values[cell])
  for group, weight in way.weights { totals[group] /= weight }
  totals
}

// Takes a number for each row.
pub fn group_means(grouping: Grouping, values: [F64]) -> List<F64> {
  var totals = group_totals(grouping.group_of, grouping.group_count(), row => values[row])
  for group, size in grouping.sizes { totals[group] /= F64(size) }
  totals
}

// Each sum keeps its own rounding error (Knuth's two-sum). In a group of a million rows, a plain
// sum's error can be so large that the group's mean would never vanish.
fn group_totals(group_of: [u32], group_count: Size, value_at: fn(Size) -> F64) -> List<F64> {
  var totals = List.filled(group_count, (0.0, 0.0))
  for at, group in group_of {
    (before, error) = totals[group]
    value = value_at(at)
    after = before + value
    added = after - before
    totals[group] = (after, error + ((before - (after - added)) + (value - added)))
  }

  totals.map(((total, error)) => total + error)
}

// Subtracts from each cell's number the amount for its group.
pub fn Cells.subtract(self, grouping: Size, amounts: [F64], edit values: [F64]) {
  for cell, group in @ways[grouping].group_of { values[cell] -= amounts[group] }
}

// For each cell, the sum of its groups' effects.
pub fn Cells.by_cell(self, effects: Effects) -> List<F64> {
  var sums = List.filled(@weights.size, 0.0)
  for at, way in @ways {
    of_group = effects[at]
    for cell, group in way.group_of { sums[cell] += of_group[group] }
  }

  sums
}

// For each row, the sum of its groups' effects.
pub fn Cells.by_row(self, effects: Effects) -> List<F64> {
  sums = @by_cell(effects)
  @rows.group_of.map(cell => sums[cell])
}

// Each cell counts once for each of its rows.
pub fn Cells.sum_of_squares(self, values: [F64]) -> F64 {
  math.sum_of_pairs(@weights, values, (weight, value) => weight * value * value)
}

// Each group counts once for each of its rows.
pub fn Cells.dot(self, a: Effects, b: Effects) -> F64 {
  var total = 0.0
  for at, way in @ways {
    for group, weight in way.weights { total += weight * a[at][group] * b[at][group] }
  }

  total
}
