// Recovers the group effects, once the slopes are known. They're what was subtracted from the
// outcome less the slopes' share.

import ./columns { Change, Columns, NotConverged }
import ./connections { Connections }
import ./layout { Layout }
import ./least_squares { Solution, factors_of }
import ./subtracted { Effects, Subtracted }
import ./sweeps { Sweeper }
import ./variables { Accuracy, Values, Variable }

// The sweeps have found them already, unless they've drifted too far to have any digits left.
pub fn find_effects(
  connections: Connections,
  variables: [Variable],
  columns: Columns,
  solution: Solution,
  max_sweeps: Int,
) -> Subtracted fails NotConverged {
  if not columns.have_drifted() { return columns.subtracted_from(solution.residuals) }

  // They're all that's left of the outcome once the slopes' share and the residuals are taken out,
  // so it takes no masses to tell them apart.
  layout = columns.layout.unweighted()
  var sums = columns.sum_by_row(solution.residuals), center = 0.0
  for edit sum in sums { sum = -sum }
  for at, factor in factors_of(solution.verdicts) {
    (variable, own_center) = (variables[at], variables[at].center())
    center += factor * own_center
    for row in layout.rows {
      sums[row] += factor * (variable.values[row] * variable.scale - own_center)
    }
  }

  accuracy = variables[variables.size - 1].accuracy
  var found = Subtracted.new(effects_in(sums, accuracy, layout, connections, max_sweeps))
  found.add_center(center)
  found
}

// Sweeps a number for each row, which the groups explain entirely.
fn effects_in(
  sums: [F64],
  accuracy: Accuracy,
  layout: Layout,
  connections: Connections,
  max_sweeps: Int,
) -> Effects fails NotConverged {
  values = Values.read(sums, sum => sum)
  var variable = values.scaled(layout.rows, layout.removed)
  variable.accuracy = accuracy.scaled(variable.scale)
  unit = 1.0.ldexp(variable.exponent)
  var sweeper = Sweeper.new(layout, connections)
  var columns = Columns.new(layout, [variable], edit sweeper, max_sweeps)
  if columns.needs_refining(0) {
    columns.replace([Change { at: 0, multiples: [1.0] }], edit sweeper)
  }

  columns.subtracted_from([unit]).effects
}
