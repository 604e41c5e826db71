// Works out a fitted value from a row's groups and predictors.
//
// It keeps the solver's own numbers, since those in the user's units can have lost digits. A slope
// may have underflowed, and an effect may be mostly there to cancel a predictor that's far from 0.

import ./least_squares { Verdict }
import ./subtracted { Effects, Subtracted }
import ./variables { Variable }

// The outcome's center and the effects are in units of 2^exponent. The effects are those of the
// variables less their centers.
pub data Formula { center: F64, effects: Effects, terms: List<Term>, exponent: Int }

// A predictor with a slope. It's measured from `center`, in units of 2^exponent.
pub data Term { slope: F64, center: F64, exponent: Int }

// `variables` has the predictors and then the outcome.
pub fn Formula.new(variables: [Variable], verdicts: [Verdict], recovered: Subtracted) -> Formula {
  var terms = List<Term>()
  for at, verdict in verdicts {
    :slope(slope) = verdict else continue
    terms.push(Term { slope, center: variables[at].center(), exponent: variables[at].exponent })
  }

  outcome = variables[verdicts.size]
  Formula {
    center: outcome.center(),
    effects: recovered.without_centers(),
    terms,
    exponent: outcome.exponent,
  }
}

// Takes a group for each grouping and a finite value for each term. The result is in the user's
// units, and may have overflowed.
pub fn Formula.value_at(self, groups: [Size], values: [F64]) -> F64 {
  require groups.size == @effects.size, values.size == @terms.size

  // A value far beyond the fitted ones needs larger units, or it could overflow though its share of
  // the outcome doesn't.
  var excess = 0
  for at, term in @terms {
    if term.slope != 0.0 and values[at] != 0.0 {
      excess = max(excess, values[at].frexp().1 - term.exponent)
    }
  }

  var effects = 0.0
  for at, group in groups { effects += @effects[at][group] }

  var sum = effects.ldexp(-excess)
  for at, term in @terms {
    if term.slope == 0.0 { continue }
    sum += term.slope * (values[at].ldexp(-term.exponent - excess) - term.center.ldexp(-excess))
  }

  (sum + @center.ldexp(-excess)).ldexp(@exponent + excess)
}
