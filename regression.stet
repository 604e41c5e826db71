// All of a fit's arithmetic, in which groups and predictors are only numbers.

import parallel
import ./columns { Change, Columns, Effects, NotConverged }
import ./comparability { Comparability, Shifts, all_stay_in_sets }
import ./connections { Connections }
import ./details
import ./formula { Formula, Term }
import ./influences { Influences }
import ./layout { Groups, Layout }
import ./least_squares { Solution, Verdict, noise_level }
import ./standard_errors { Estimator }
import ./sweeps { Sweeper }
import ./variables { Values, Variable }

// A fit is perfect if its residuals are within this share of what was subtracted to leave them.
const perfect = 1e-14

// A number is in the user's units once it's multiplied by 2 to the power of its exponent.
pub data Regression {
  // One of each for each predictor.
  verdicts: List<Verdict>,
  noise_sources: List<List<Size>>,
  errors: List<F64?>,
  slope_exponents: List<Int>,
  // One of each for each group of each grouping.
  effects: Effects,
  blocks: List<List<u32>>,
  effect_exponent: Int,
  shifts: Shifts,
  formula: Formula,
  residuals: List<F64>,  // These are already in the user's units, and may have overflowed.
  degrees_of_freedom: Size,
  has_doubtful_errors: Bool,
} where errors.size == verdicts.size, slope_exponents.size == verdicts.size

// `values` has the predictors and then the outcome.
internal fn regress(
  layout: Layout,
  connections: Connections,
  values: [read Values],
  clusterings: [Groups],
  max_sweeps: Int,
) -> Regression fails NotConverged {
  proved require connections.are_of(layout)
  proved require every each in clusterings {
    each.group_of.size == layout.rows.size + layout.removed.size
  }

  claim if succeeds { all_stay_in_sets(result.blocks, layout, connections.sets) }

  found = attempt(layout, connections, values, clusterings, max_sweeps, wants_every_digit: false)
  if not found.has_doubtful_errors { return found }
  attempt(layout, connections, values, clusterings, max_sweeps, wants_every_digit: true)
}

// If it `wants_every_digit`, it sweeps every variable as far as wide numbers reach.
fn attempt(
  layout: Layout,
  connections: Connections,
  values: [read Values],
  clusterings: [Groups],
  max_sweeps: Int,
  wants_every_digit: Bool,
) -> Regression fails NotConverged {
  proved require connections.are_of(layout)
  proved require every each in clusterings {
    each.group_of.size == layout.rows.size + layout.removed.size
  }

  claim if succeeds { all_stay_in_sets(result.blocks, layout, connections.sets) }

  count = values.size - 1
  scaled = parallel.map(values, each => each.scaled(layout.rows, layout.removed))
  exponent = scaled[count].1
  var variables = scaled.map(each => each.0)
  if wants_every_digit {
    for edit variable in variables { variable.accuracy = :every_digit }
  } else if details.detail_of(variables[count], layout) is some(detail) {
    variables[count].accuracy = :to_detail(detail)
  }

  (columns, solution, comparable) = solve(layout, connections, variables, max_sweeps)

  slope_count = solution.verdicts.count(verdict => verdict is :slope(_))
  estimator = Estimator.new(layout, connections, clusterings, slope_count)
  influences = Influences.new(layout, columns, solution)
  spread = influences.spread(clusterings, 1.0.ldexp(exponent))
  subtracted = size_of_terms(variables, solution.verdicts)
  estimates =
    estimator.standard_errors(layout, clusterings, influences, spread, solution, subtracted)
  has_doubtful_errors = estimates.in_doubt
    and spread.residuals.any(residual => residual.abs() > (perfect * subtracted).ldexp(exponent))

  (effects, centered) = if columns.have_drifted() {
    find_effects(
      layout.unweighted(),
      connections,
      variables,
      solution.verdicts,
      columns.sum_by_row(solution.residuals),
      max_sweeps,
    )
  } else {
    (columns.effects_of(solution.residuals), columns.centered_effects_of(solution.residuals))
  }

  formula = Formula {
    center: variables[count].center(),
    effects: [centered] + effects[1..],
    terms: terms_of(solution.verdicts, scaled),
    exponent,
  }

  Regression {
    errors: estimates.errors,
    slope_exponents: scaled[..count].map(each => exponent - each.1),
    effects,
    verdicts: solution.verdicts,
    noise_sources: solution.noise_sources,
    blocks: comparable.blocks,
    shifts: comparable.shifts,
    formula,
    effect_exponent: exponent,
    residuals: spread.residuals,
    degrees_of_freedom: estimator.degrees_of_freedom,
    has_doubtful_errors,
  }
}

// The outcome's range, and that of each slope's share of it.
fn size_of_terms(variables: [Variable], verdicts: [Verdict]) -> F64 {
  var size = 0.0
  for at, factor in factors_of(verdicts) {
    size += factor.abs() * (variables[at].high - variables[at].low)
  }

  size
}

// How much of each variable is in the outcome less the slopes' share.
fn factors_of(verdicts: [Verdict]) -> List<F64> {
  verdicts.map(verdict => if verdict is :slope(slope) { -slope } else { 0.0 }) + [1.0]
}

// `scaled` has each variable and its exponent.
fn terms_of(verdicts: [Verdict], scaled: [(Variable, Int)]) -> List<Term> {
  var terms = List<Term>()
  for at, verdict in verdicts {
    :slope(slope) = verdict else continue
    terms.push(Term { slope, center: scaled[at].0.center(), exponent: scaled[at].1 })
  }

  terms
}

// Does all that needs sweeps, so that their sorted rows are freed before the errors are found.
fn solve(
  layout: Layout,
  connections: Connections,
  take variables: List<Variable>,
  max_sweeps: Int,
) -> (Columns, Solution, Comparability) {
  proved require connections.are_of(layout)
  claim if succeeds { all_stay_in_sets(result.2.blocks, layout, connections.sets) }

  noises = variables[..variables.size - 1].map(variable => noise_level(variable))
  for at, noise in noises { variables[at].negligible = noise }

  var sweeper = Sweeper.new(layout, connections)
  comparable = Comparability.new(layout, connections, edit sweeper, max_sweeps)
  var columns = Columns.new(layout, variables, edit sweeper, max_sweeps)
  solution = least_squares.solve(edit columns, noises, edit sweeper)
  (columns, solution, comparable)
}

// Finds the effects afresh. They're all that's left of the outcome once the slopes' share and the
// residuals are taken out, so it takes no masses to tell them apart. It also returns the first
// grouping's effects without the variables' centers.
fn find_effects(
  layout: Layout,
  connections: Connections,
  variables: [Variable],
  verdicts: [Verdict],
  residuals: [F64],
  max_sweeps: Int,
) -> (Effects, List<F64>) {
  factors = factors_of(verdicts)
  var sums = residuals.map(residual => -residual), offset = 0.0
  for at, variable in variables {
    center = variable.center()
    offset += factors[at] * center
    for row in layout.rows {
      sums[row] += factors[at] * (variable.values[row] * variable.scale - center)
    }
  }

  values = Values.read(sums, sum => sum)
  var (variable, exponent) = values.scaled(layout.rows, layout.removed)
  variable.accuracy = variables[verdicts.size].accuracy.scaled(variable.scale)
  var sweeper = Sweeper.new(layout, connections)
  var columns = Columns.new(layout, [variable], edit sweeper, max_sweeps)
  if columns.needs_refining(0) {
    columns.replace([Change { at: 0, multiples: [1.0] }], edit sweeper)
  }

  var effects = columns.effects_of([1.0.ldexp(exponent)])
  centered = effects[0]
  for edit effect in effects[0] { effect += offset }
  (effects, centered)
}
