// Tells whether a standard error from a first fit may be only rounding. If so, it takes a second
// fit, to every digit, to find out. Subtracting clusterings keeps all of the influences' errors, so
// a variance that's exactly 0 could otherwise come out as a tiny error, which looks certain.

import ./least_squares { Verdict, factors_of }
import ./variables { Variable }
import ./variances { Variance }

// A first fit's influences are right to well within this share of a typical one.
const sweeping_noise = 1e-6

// Its residuals are right to within this share of what was subtracted to leave them.
const subtracting_noise = 1e-13

// A fit is perfect if its residuals are within this share of that.
const perfect = 1e-14

// `variances` are of the slopes that got errors, and `residuals` are in the user's units. A perfect
// fit has nothing but rounding to measure, so a second would be no better.
pub fn call_for_a_second_fit(
  variances: [Variance],
  residuals: [F64],
  variables: [Variable],
  verdicts: [Verdict],
) -> Bool {
  subtracted = most_subtracted(variables, verdicts)
  if not variances.any(each => may_be_noise(each, residuals.size, subtracted)) { return false }

  limit = (perfect * subtracted).ldexp(variables[verdicts.size].exponent)
  residuals.any(residual => residual.abs() > limit)
}

// About the most that was taken from a row to leave its residual: the outcome's range, and that of
// each slope's share of it.
fn most_subtracted(variables: [Variable], verdicts: [Verdict]) -> F64 {
  var size = 0.0
  for at, factor in factors_of(verdicts) {
    size += factor.abs() * (variables[at].high - variables[at].low)
  }

  size
}

// Whether errors in the influences could account for all of a variance. If each is off by `share`,
// their squares are off by (1 + share)^2 - 1. That usually puts an error in doubt if it's under
// about 1/500 of the unclustered one.
fn may_be_noise(variance: Variance, row_count: Size, subtracted: F64) -> Bool {
  Variance { value, of_rows, unrelated, of_pulls, most, .. } = variance
  of_sweeps = sweeping_noise.powi(2) * (1.0 + most / F64(row_count) / of_rows)
  of_subtracting = (subtracting_noise * subtracted).powi(2) * of_pulls / unrelated
  share = (of_sweeps + of_subtracting).sqrt()
  value < share * (2.0 + share) * variance.gross()
}
