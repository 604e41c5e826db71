// A fit is only as exact as the outcome's largest numbers are. If most residuals are lost beside
// those, then either the fit is perfect, or a few huge outcomes have swamped all the others. This
// checks for the second, as false_drops.stet does for huge numbers in the predictors.

import ./variables { Values, Variable, bounds_of, is_huge, own_rounding }
import ./weighting { Weighting }

// A residual that's within this share of the largest is dwarfed by it.
const dwarfed = 1e-10

// Numbers that are all within this share of the range have few digits left in a fit.
const crowded = 1e-9

// If the outcome is swamped, returns the row with the huge outcome that's furthest out.
pub fn find_row(
  outcome: Values,
  used: [Size],
  removed: [Size],
  weighting: Weighting,
  residuals: [F64],
) -> Size? {
  claim if result is some(row) { used.has(row) and outcome.is_beyond_a_million(row) }

  Variable { scale, low, high, .. } = outcome.scaled(used, removed)
  range = high - low
  (least, most) = bounds_of(residuals)
  lost = max(own_rounding * range / scale, dwarfed * max(-least, most))
  if not is_mostly_within(lost, residuals, used, weighting) { return none }

  // Equal numbers count once, since a code for missing data can be in most of the rows.
  levels = levels_of(used.map(row => outcome.all[row]))
  half = levels.size / 2
  if half == 0 { return none }
  for at in half..levels.size {
    if (levels[at] - levels[at - half]) * scale <= crowded * range {
      return used
        .filter(row => is_huge(outcome.all[row]))
        .max_by(row => (outcome.all[row] - levels[at]).abs())
    }
  }

  none
}

// Each copy of a record has a residual, however light it is.
fn is_mostly_within(limit: F64, residuals: [F64], used: [Size], weighting: Weighting) -> Bool {
  if weighting.counts is none {
    return 2 * residuals.count(residual => residual.abs() <= limit) > residuals.size
  }

  var lead = 0
  for at, row in used {
    lead += if residuals[at].abs() <= limit { weighting.count(row) } else { -weighting.count(row) }
  }

  lead > 0
}

// The numbers that differ by more than their own rounding, in increasing order.
fn levels_of(take values: List<F64>) -> List<F64> {
  values.sort_by(value => value)
  var levels = List<F64>()
  for value in values {
    if levels.last() is some(last) and value - last <= own_rounding * value.abs() { continue }
    levels.push(value)
  }

  levels
}
