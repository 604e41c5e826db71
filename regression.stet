// All of a fit's arithmetic, in which groups and predictors are only numbers.

import parallel
import ./columns { Columns, NotConverged }
import ./comparability { Comparability, Shifts, all_stay_in_sets }
import ./connections { Connections }
import ./details
import ./formula { Formula, Term }
import ./influences { Influences }
import ./layout { Groups, Layout }
import ./least_squares { Solution, Verdict, noise_level }
import ./recovery
import ./standard_errors { Estimator }
import ./subtracted { Effects }
import ./sweeps { Sweeper }
import ./variables { Values, Variable }

// A fit is perfect if its residuals are within this share of what was subtracted to leave them.
const perfect = 1e-14

// A number is in the user's units once it's multiplied by 2 to the power of its exponent.
pub data Regression {
  // One of each for each predictor.
  verdicts: List<Verdict>,
  noise_sources: List<List<Size>>,
  errors: List<F64?>,
  slope_exponents: List<Int>,
  // One of each for each group of each grouping.
  effects: Effects,
  blocks: List<List<u32>>,
  effect_exponent: Int,
  shifts: Shifts,
  formula: Formula,
  residuals: List<F64>,  // These are already in the user's units, and may have overflowed.
  degrees_of_freedom: Size,
  has_doubtful_errors: Bool,
} where errors.size == verdicts.size, slope_exponents.size == verdicts.size

// `values` has the predictors and then the outcome.
internal fn regress(
  layout: Layout,
  connections: Connections,
  values: [read Values],
  clusterings: [Groups],
  max_sweeps: Int,
) -> Regression fails NotConverged {
  proved require connections.are_of(layout)
  proved require every each in clusterings {
    each.group_of.size == layout.rows.size + layout.removed.size
  }

  claim if succeeds { all_stay_in_sets(result.blocks, layout, connections.sets) }

  found = attempt(layout, connections, values, clusterings, max_sweeps, wants_every_digit: false)
  if not found.has_doubtful_errors { return found }
  attempt(layout, connections, values, clusterings, max_sweeps, wants_every_digit: true)
}

// If it `wants_every_digit`, it sweeps every variable as far as wide numbers reach.
fn attempt(
  layout: Layout,
  connections: Connections,
  values: [read Values],
  clusterings: [Groups],
  max_sweeps: Int,
  wants_every_digit: Bool,
) -> Regression fails NotConverged {
  proved require connections.are_of(layout)
  proved require every each in clusterings {
    each.group_of.size == layout.rows.size + layout.removed.size
  }

  claim if succeeds { all_stay_in_sets(result.blocks, layout, connections.sets) }

  count = values.size - 1
  scaled = parallel.map(values, each => each.scaled(layout.rows, layout.removed))
  exponent = scaled[count].1
  var variables = scaled.map(each => each.0)
  if wants_every_digit {
    for edit variable in variables { variable.accuracy = :every_digit }
  } else if details.detail_of(variables[count], layout) is some(detail) {
    variables[count].accuracy = :to_detail(detail)
  }

  (columns, solution, comparable) = solve(layout, connections, variables, max_sweeps)

  slope_count = solution.verdicts.count(verdict => verdict is :slope(_))
  estimator = Estimator.new(layout, connections, clusterings, slope_count)
  influences = Influences.new(layout, columns, solution)
  spread = influences.spread(clusterings, 1.0.ldexp(exponent))
  subtracted = size_of_terms(variables, solution)
  estimates =
    estimator.standard_errors(layout, clusterings, influences, spread, solution, subtracted)
  has_doubtful_errors = estimates.in_doubt
    and spread.residuals.any(residual => residual.abs() > (perfect * subtracted).ldexp(exponent))

  recovered = recovery.find_effects(connections, variables, columns, solution, max_sweeps)
  formula = Formula {
    center: variables[count].center(),
    effects: recovered.without_centers(),
    terms: terms_of(solution.verdicts, scaled),
    exponent,
  }

  Regression {
    errors: estimates.errors,
    slope_exponents: scaled[..count].map(each => exponent - each.1),
    effects: recovered.effects,
    verdicts: solution.verdicts,
    noise_sources: solution.noise_sources,
    blocks: comparable.blocks,
    shifts: comparable.shifts,
    formula,
    effect_exponent: exponent,
    residuals: spread.residuals,
    degrees_of_freedom: estimator.degrees_of_freedom,
    has_doubtful_errors,
  }
}

// The outcome's range, and that of each slope's share of it.
fn size_of_terms(variables: [Variable], solution: Solution) -> F64 {
  var size = 0.0
  for at, factor in solution.factors() {
    size += factor.abs() * (variables[at].high - variables[at].low)
  }

  size
}

// `scaled` has each variable and its exponent.
fn terms_of(verdicts: [Verdict], scaled: [(Variable, Int)]) -> List<Term> {
  var terms = List<Term>()
  for at, verdict in verdicts {
    :slope(slope) = verdict else continue
    terms.push(Term { slope, center: scaled[at].0.center(), exponent: scaled[at].1 })
  }

  terms
}

// Does all that needs sweeps, so that their sorted rows are freed before the errors are found.
fn solve(
  layout: Layout,
  connections: Connections,
  take variables: List<Variable>,
  max_sweeps: Int,
) -> (Columns, Solution, Comparability) {
  proved require connections.are_of(layout)
  claim if succeeds { all_stay_in_sets(result.2.blocks, layout, connections.sets) }

  noises = variables[..variables.size - 1].map(variable => noise_level(variable))
  for at, noise in noises { variables[at].negligible = noise }

  var sweeper = Sweeper.new(layout, connections)
  comparable = Comparability.new(layout, connections, edit sweeper, max_sweeps)
  var columns = Columns.new(layout, variables, edit sweeper, max_sweeps)
  solution = least_squares.solve(edit columns, noises, edit sweeper)
  (columns, solution, comparable)
}
