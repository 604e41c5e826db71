// All of a fit's arithmetic, in which groups and predictors are only numbers.

import parallel
import ./columns { Columns, NotConverged }
import ./comparability { Comparability, Shifts, all_stay_in_sets }
import ./connections { Connections }
import ./details
import ./doubts
import ./formula { Formula }
import ./layout { Groups, Layout }
import ./least_squares { Solution, Verdict, noise_level }
import ./recovery
import ./standard_errors
import ./subtracted { Effects }
import ./sweeps { Sweeper }
import ./variables { Values, Variable }
import ./variances { Variance }

// A number is in the user's units once it's multiplied by 2 to the power of its exponent.
pub data Regression {
  // One of each for each predictor.
  verdicts: List<Verdict>,
  noise_sources: List<List<Size>>,
  errors: List<F64?>,
  slope_exponents: List<Int>,
  // One of each for each group of each grouping.
  effects: Effects,
  blocks: List<List<u32>>,
  effect_exponent: Int,
  shifts: Shifts,
  formula: Formula,
  residuals: List<F64>,  // These are already in the user's units, and may have overflowed.
  degrees_of_freedom: Size,
} where errors.size == verdicts.size, slope_exponents.size == verdicts.size

// `values` has the predictors and then the outcome.
internal fn regress(
  layout: Layout,
  connections: Connections,
  values: [read Values],
  clusterings: [Groups],
  max_sweeps: Int,
) -> Regression fails NotConverged {
  proved require connections.are_of(layout)
  proved require every each in clusterings {
    each.group_of.size == layout.rows.size + layout.removed.size
  }

  claim if succeeds { all_stay_in_sets(result.blocks, layout, connections.sets) }

  var variables = parallel.map(values, each => each.scaled(layout.rows, layout.removed))
  outcome = variables.size - 1
  if details.detail_of(variables[outcome], layout) is some(detail) {
    variables[outcome].accuracy = :to_detail(detail)
  }

  (found, variances) = attempt(layout, connections, variables, clusterings, max_sweeps)
  if not doubts.call_for_a_second_fit(variances, found.residuals, variables, found.verdicts) {
    return found
  }

  for edit variable in variables { variable.accuracy = :every_digit }
  attempt(layout, connections, variables, clusterings, max_sweeps).0
}

// Fits the variables to the accuracy that each asks for. It also returns the errors' variances.
fn attempt(
  layout: Layout,
  connections: Connections,
  variables: [Variable],
  clusterings: [Groups],
  max_sweeps: Int,
) -> (Regression, List<Variance>) fails NotConverged {
  proved require connections.are_of(layout)
  proved require every each in clusterings {
    each.group_of.size == layout.rows.size + layout.removed.size
  }

  claim if succeeds { all_stay_in_sets(result.0.blocks, layout, connections.sets) }

  (predictors, outcome) = (variables[..variables.size - 1], variables[variables.size - 1])
  (columns, solution, comparable) = solve(layout, connections, variables, max_sweeps)
  unit = 1.0.ldexp(outcome.exponent)
  estimates = standard_errors.estimate(layout, connections, clusterings, columns, solution, unit)
  recovered = recovery.find_effects(connections, variables, columns, solution, max_sweeps)
  formula = Formula.new(variables, solution.verdicts, recovered)

  found = Regression {
    verdicts: solution.verdicts,
    noise_sources: solution.noise_sources,
    errors: estimates.errors,
    slope_exponents: predictors.map(each => outcome.exponent - each.exponent),
    effects: recovered.effects,
    blocks: comparable.blocks,
    effect_exponent: outcome.exponent,
    shifts: comparable.shifts,
    formula,
    residuals: estimates.residuals,
    degrees_of_freedom: estimates.degrees_of_freedom,
  }

  (found, estimates.variances)
}

// Does all that needs sweeps, so that their sorted rows are freed before the errors are found.
fn solve(
  layout: Layout,
  connections: Connections,
  take variables: List<Variable>,
  max_sweeps: Int,
) -> (Columns, Solution, Comparability) {
  proved require connections.are_of(layout)
  claim if succeeds { all_stay_in_sets(result.2.blocks, layout, connections.sets) }

  noises = variables[..variables.size - 1].map(variable => noise_level(variable))
  for at, noise in noises { variables[at].negligible = noise }

  var sweeper = Sweeper.new(layout, connections)
  comparable = Comparability.new(layout, connections, edit sweeper, max_sweeps)
  var columns = Columns.new(layout, variables, edit sweeper, max_sweeps)
  solution = least_squares.solve(edit columns, noises, edit sweeper)
  (columns, solution, comparable)
}
