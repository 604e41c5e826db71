// Fits the slopes to what the groups leave unexplained.
//
// Each predictor in turn is cleared of the predictors before it (Gram-Schmidt). If nothing is left,
// it's dropped. Clearing the outcome in the same way leaves the residuals. The columns' dot
// products are usually enough to do that, so the rows aren't read.

import ./columns { Change, Columns, NotConverged }
import ./sweeps { Sweeper }
import ./variables { Variable }

// What's left of a predictor counts as nothing if it's within these shares of the predictor's range
// or of its largest value. The second allows for rounding in numbers that are far from zero.
const noise_in_range = 1e-9
const noise_in_size = 1e-13

// Dot products are trusted until the squares of a sum's terms are this many times its own.
const most_cancellation = 256.0

// Up to this, they still have a few digits, which is enough to plan by.
const most_to_plan_by = 1e10

// Why a predictor has no slope. The second means the groups and the earlier predictors together.
pub type Reason = explained_by_groups | explained_by_predictors

pub type Verdict = slope(F64) | dropped(Reason)

// The residuals and weights are sums of multiples of the columns, and these are the multiples.
pub data Solution {
  verdicts: List<Verdict>,  // One for each predictor.
  // For each predictor that's dropped, those whose noise made up most of its limit. The rest have
  // an empty list.
  noise_sources: List<List<Size>>,
  residuals: List<F64>,
  // For each predictor, how much each unit of a row's mass counts toward its slope.
  weights: List<List<F64>>,
  // For each predictor, the sum of squares of those by mass.
  weight_squares: List<F64>,
  typical_square: F64,  // The average squared residual, by mass.
}

// How much of each variable is in the outcome less the slopes' share.
pub fn factors_of(verdicts: [Verdict]) -> List<F64> {
  verdicts.map(verdict => if verdict is :slope(slope) { -slope } else { 0.0 }) + [1.0]
}

// A sum of multiples of the columns. `mix` says how much of each predictor it holds.
type Sum { multiples: List<F64>, mix: List<F64>, squares: F64 }

type Drop { reason: Reason, noise_sources: List<Size> }

pub fn noise_level(variable: Variable) -> F64 {
  (low, high) = (variable.low, variable.high)
  max(noise_in_range * (high - low), noise_in_size * max(low.abs(), high.abs()))
}

// The columns are the predictors and then the outcome. `noises` has each predictor's noise level.
pub fn solve(edit columns: Columns, noises: [F64], edit sweeper: Sweeper) -> Solution
    fails NotConverged {
  require columns.count() == noises.size + 1

  // The cleared predictors that were kept, which are at right angles.
  var basis = List<Sum>(), drops = List<Drop?>()

  // How much of each predictor is in each one's column.
  var mixes = List.filled_by(noises.size, at => unit(noises.size, at))
  for at in 0..noises.size {
    drops.push(try_to_keep(edit columns, at, edit basis, edit mixes, noises, edit sweeper))
  }

  var residual = cleared(columns, noises.size, noises.map(_ => 0.0), basis)
  for _ in 0..most_clearings(columns) {
    if not residual.needs_rows(columns, noises.size) { break }
    columns.replace([Change { at: noises.size, multiples: residual.multiples }], edit sweeper)
    residual = cleared(columns, noises.size, residual.mix, basis)
  }

  verdicts = List.filled_by(drops.size, at => {
    if drops[at] is some(drop) { Verdict.dropped(drop.reason) } else { :slope(-residual.mix[at]) }
  })

  weights = List.filled_by(drops.size, at => {
    var multiples = List.filled(columns.count(), 0.0)
    for sum in basis {
      add_multiple(edit multiples, sum.mix[at] / sum.squares, sum.multiples)
    }

    multiples
  })

  weight_squares =
    List.filled_by(drops.size, at => basis.sum(sum => sum.mix[at] * sum.mix[at] / sum.squares))
  typical_square = residual.squares / columns.layout.masses.total
  noise_sources = drops.map(drop => copy (drop?.noise_sources else []))
  Solution {
    verdicts,
    noise_sources,
    residuals: residual.multiples,
    weights,
    weight_squares,
    typical_square,
  }
}

// Adds a predictor to the basis, or returns why it has nothing to add.
fn try_to_keep(
  edit columns: Columns,
  at: Size,
  edit basis: List<Sum>,
  edit mixes: [List<F64>],
  noises: [F64],
  edit sweeper: Sweeper,
) -> Drop? {
  require at < noises.size < columns.count()

  if drop_of(columns, at, mixes[at], noises) is some(drop) { return drop }
  var sum = cleared(columns, at, mixes[at], basis)

  // The largest number that's left is at least a typical one, so only a close call needs the rows.
  is_close_call = sum.typical(columns) <= noise_of(sum.mix, noises)
  for done in 0..most_clearings(columns) {
    if not (sum.needs_rows(columns, at) or (done == 0 and is_close_call)) { break }
    changes = plan_changes(columns, at, basis, mixes, noises)
    for change in changes {
      var mix = List.filled(noises.size, 0.0)
      for other, of_other in mixes { add_multiple(edit mix, change.multiples[other], of_other) }
      mixes[change.at] = mix
    }

    columns.replace(changes, edit sweeper)
    if drop_of(columns, at, mixes[at], noises) is some(drop) { return drop }
    sum = cleared(columns, at, mixes[at], basis)
  }

  basis.push(sum)
  none
}

// It's none unless all that's left in a predictor's column is noise. `mix` is the column's.
fn drop_of(columns: Columns, at: Size, mix: [F64], noises: [F64]) -> Drop? {
  if not (columns.largest[at] <= noise_of(mix, noises)) { return none }
  if mix == unit(mix.size, at) {
    return Drop { reason: :explained_by_groups, noise_sources: [at] }
  }

  Drop { reason: :explained_by_predictors, noise_sources: noisiest(mix, noises) }
}

// Replacing a column takes a pass over them all. So along with the predictor `first`, this clears
// each later one that would need it too.
fn plan_changes(
  columns: Columns,
  first: Size,
  basis: [Sum],
  mixes: [List<F64>],
  noises: [F64],
) -> List<Change> {
  var planned = copy basis, is_sure = true, changes = List<Change>()
  for at in first..noises.size {
    if drop_of(columns, at, mixes[at], noises) is not none { continue }
    sum = cleared(columns, at, mixes[at], planned)
    if at == first or sum.needs_rows(columns, at) {
      changes.push(Change { at, multiples: sum.multiples })
    }

    // No column may take in a predictor that's then dropped, and one doubt puts the rest in doubt.
    is_sure = is_sure
      and not sum.cancels(columns, most_to_plan_by)
      and sum.typical(columns) > 2.0 * noise_of(sum.mix, noises)
    if is_sure { planned.push(sum) }
  }

  List.filled_by(changes.size, done => after(changes[done], changes[..done]))
}

// The same sum, of the columns that the earlier changes leave. Those are smaller, and so is its
// rounding. All of these changes are of the columns as they are now.
fn after(change: Change, earlier: [Change]) -> Change {
  var multiples = copy change.multiples
  for other in reverse earlier {
    factor = multiples[other.at]
    add_multiple(edit multiples, -factor, other.multiples)
    multiples[other.at] = factor
  }

  Change { at: change.at, multiples }
}

// How often a column may be replaced by what's left of it. With uneven masses, the heavy rows'
// rounding can leave the light rows far from clear after the first time.
fn most_clearings(columns: Columns) -> Int {
  if columns.layout.masses.are_uneven() { 3 } else { 1 }
}

// Takes out of a column all that the basis explains. `mix` is the column's.
fn cleared(columns: Columns, at: Size, take mix: List<F64>, basis: [Sum]) -> Sum {
  var multiples = columns.only(at)
  for other in basis {
    factor = -dot(columns.products[at], other.multiples) / other.squares
    add_multiple(edit multiples, factor, other.multiples)
    add_multiple(edit mix, factor, other.mix)
  }

  squares = dot(multiples, columns.products.map(products => dot(products, multiples)))
  Sum { multiples, mix, squares }
}

// If so, the errors of the earlier steps are large beside what matters of a column's sum, and it
// has to be worked out row by row, and demeaned and cleared again.
fn Sum.needs_rows(self, columns: Columns, at: Size) -> Bool {
  @cancels(columns, most_cancellation) or columns.needs_refining(at)
}

// Whether the squares of its terms are over `most` times its own.
fn Sum.cancels(self, columns: Columns, most: F64) -> Bool {
  var of_terms = 0.0
  for at, multiple in @multiples { of_terms += multiple * multiple * columns.products[at][at] }
  of_terms > most * @squares
}

fn Sum.typical(self, columns: Columns) -> F64 { (@squares / columns.layout.masses.total).sqrt() }

// A sum inherits the noise of each predictor in it. A duration that's worked out from two
// timestamps, say, is only as exact as they are.
fn noise_of(mix: [F64], noises: [F64]) -> F64 { dot(mix.map(amount => amount.abs()), noises) }

// The predictors that bring at least a tenth as much noise as the noisiest one does.
fn noisiest(mix: [F64], noises: [F64]) -> List<Size> {
  shares = List.filled_by(noises.size, at => mix[at].abs() * noises[at])
  most = shares.max() else panic("the sum has a predictor")
  List.filled_by(shares.size, at => Size(at)).filter(at => shares[at] >= 0.1 * most)
}

fn unit(size: Size, at: Size) -> List<F64> { List.filled_by(size, other => F64(Int(other == at))) }

// This adds in order, so that a dropped predictor's zero can't change how the others round.
fn dot(a: [F64], b: [F64]) -> F64 {
  var total = 0.0
  for at, value in a { total += value * b[at] }
  total
}

fn add_multiple(edit values: [F64], factor: F64, other: [F64]) {
  for at, value in other { values[at] += factor * value }
}
