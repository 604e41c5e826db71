// Fits the slopes to what the groups leave unexplained.
//
// Each predictor in turn is cleared of the predictors before it (Gram-Schmidt). If nothing is left,
// it's dropped. Clearing the outcome in the same way leaves the residuals. The columns' dot
// products are usually enough to do that, so the rows aren't read.

import ./columns { Columns, NotConverged }
import ./sweeps { Sweeper }
import ./variables { Variable }

// What's left of a predictor counts as nothing if it's within these shares of the predictor's range
// or of its largest value. The second allows for rounding in numbers that are far from zero.
const noise_in_range = 1e-9
const noise_in_size = 1e-13

// Dot products are trusted until the squares of a sum's terms are this many times its own.
const most_cancellation = 256.0

// Why a predictor has no slope. The second means the groups and the earlier predictors together.
pub type Reason = explained_by_groups | explained_by_predictors

pub type Verdict = slope(F64) | dropped(Reason)

// The residuals and weights are sums of multiples of the columns, and these are the multiples.
pub data Solution {
  verdicts: List<Verdict>,  // One for each predictor.
  // For each predictor that's dropped, those whose noise made up most of its limit. The rest have
  // an empty list.
  noise_sources: List<List<Size>>,
  residuals: List<F64>,
  // For each predictor, how much each unit of a row's mass counts toward its slope.
  weights: List<List<F64>>,
  typical_square: F64,  // The average squared residual, by mass.
}

// A sum of multiples of the columns. `mix` says how much of each predictor it holds.
type Sum { multiples: List<F64>, mix: List<F64>, squares: F64 }

type Drop { reason: Reason, noise_sources: List<Size> }

pub fn noise_level(variable: Variable) -> F64 {
  (low, high) = (variable.low, variable.high)
  max(noise_in_range * (high - low), noise_in_size * max(low.abs(), high.abs()))
}

// The columns are the predictors and then the outcome. `noises` has each predictor's noise level.
pub fn solve(edit columns: Columns, noises: [F64], edit sweeper: Sweeper) -> Solution
    fails NotConverged {
  require columns.count() == noises.size + 1

  // The cleared predictors that were kept, which are at right angles.
  var basis = List<Sum>(), drops = List<Drop?>()
  for at in 0..noises.size {
    drops.push(try_to_keep(edit columns, at, edit basis, noises, edit sweeper))
  }

  var residual = cleared(columns, noises.size, noises.map(_ => 0.0), basis)
  for _ in 0..most_clearings(columns) {
    if not residual.has_canceled(columns) { break }
    columns.replace(noises.size, residual.multiples, edit sweeper)
    residual = cleared(columns, noises.size, residual.mix, basis)
  }

  verdicts = List.filled_by(drops.size, at => {
    if drops[at] is some(drop) { Verdict.dropped(drop.reason) } else { :slope(-residual.mix[at]) }
  })

  weights = List.filled_by(drops.size, at => {
    var multiples = List.filled(columns.count(), 0.0)
    for sum in basis {
      add_multiple(edit multiples, sum.mix[at] / sum.squares, sum.multiples)
    }

    multiples
  })

  typical_square = residual.squares / columns.layout.masses.total
  noise_sources = drops.map(drop => copy (drop?.noise_sources else []))
  Solution { verdicts, noise_sources, residuals: residual.multiples, weights, typical_square }
}

// Adds a predictor to the basis, or returns why it has nothing to add.
fn try_to_keep(
  edit columns: Columns,
  at: Size,
  edit basis: List<Sum>,
  noises: [F64],
  edit sweeper: Sweeper,
) -> Drop? {
  require at < noises.size < columns.count()

  if columns.largest[at] <= noises[at] {
    return Drop { reason: :explained_by_groups, noise_sources: [at] }
  }

  var sum = cleared(columns, at, unit(noises.size, at), basis)

  // The largest number that's left is at least a typical one, so only a close call needs the rows.
  typical = (sum.squares / columns.layout.masses.total).sqrt()
  for done in 0..most_clearings(columns) {
    if not (sum.has_canceled(columns) or (done == 0 and typical <= sum.noise(noises))) { break }
    columns.replace(at, sum.multiples, edit sweeper)
    if columns.largest[at] <= sum.noise(noises) {
      return Drop { reason: :explained_by_predictors, noise_sources: sum.noise_sources(noises) }
    }

    sum = cleared(columns, at, sum.mix, basis)
  }

  basis.push(sum)
  none
}

// How often a column may be replaced by what's left of it. With uneven masses, the heavy rows'
// rounding can leave the light rows far from clear after the first time.
fn most_clearings(columns: Columns) -> Int {
  if columns.layout.masses.are_uneven() { 3 } else { 1 }
}

// Takes out of a column all that the basis explains. `mix` is the column's.
fn cleared(columns: Columns, at: Size, take mix: List<F64>, basis: [Sum]) -> Sum {
  var multiples = unit(columns.count(), at)
  for other in basis {
    factor = -dot(columns.products[at], other.multiples) / other.squares
    add_multiple(edit multiples, factor, other.multiples)
    add_multiple(edit mix, factor, other.mix)
  }

  squares = dot(multiples, columns.products.map(products => dot(products, multiples)))
  Sum { multiples, mix, squares }
}

// If so, the errors of the earlier steps are large beside what's left, and it has to be worked out
// row by row, and demeaned and cleared again.
fn Sum.has_canceled(self, columns: Columns) -> Bool {
  var of_terms = 0.0
  for at, multiple in @multiples { of_terms += multiple * multiple * columns.products[at][at] }
  of_terms > most_cancellation * @squares
}

// A sum inherits the noise of each predictor in it. A duration that's worked out from two
// timestamps, say, is only as exact as they are.
fn Sum.noise(self, noises: [F64]) -> F64 { dot(@mix.map(amount => amount.abs()), noises) }

// The predictors that bring at least a tenth as much noise as the noisiest one does.
fn Sum.noise_sources(self, noises: [F64]) -> List<Size> {
  shares = List.filled_by(noises.size, at => @mix[at].abs() * noises[at])
  most = shares.max() else panic("the sum has a predictor")
  List.filled_by(shares.size, at => Size(at)).filter(at => shares[at] >= 0.1 * most)
}

fn unit(size: Size, at: Size) -> List<F64> { List.filled_by(size, other => F64(Int(other == at))) }

// This adds in order, so that a dropped predictor's zero can't change how the others round.
fn dot(a: [F64], b: [F64]) -> F64 {
  var total = 0.0
  for at, value in a { total += value * b[at] }
  total
}

fn add_multiple(edit values: [F64], factor: F64, other: [F64]) {
  for at, value in other { values[at] += factor * value }
}
