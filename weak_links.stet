// Finds the two groupings whose weak links are slowing the sweeps. The sweeps are slow to follow a
// direction if its effects nearly cancel in each row, so these look for a pair whose effects do.

import parallel
import ./lanes { Lanes, share_of, zero }
import ./others { Others, slice_of }
import ./runs { Runs }

// Both are positions among the other groupings. A partner of none is the lead.
pub data Pair { other: Size, partner: Size? }

// Conjugate gradients take at most a step for each group, so this many are no trouble.
const few_groups = 32

// Two groupings are weakly linked if their effects cancel until less than this share is left.
const weak = 0.25

// By mass, it takes less to be weak in the first few steps, when a shortcut has the most to save.
const early_steps = 20
const weak_at_first = 0.55

// The pairs that could have a shortcut.
pub fn pairs_of(others: Others) -> List<Pair> {
  // Neighborhoods number their nodes with u32s. More groups than that are swept without them.
  if others.masses.size + others.parts.sum(part => part.count()) > u32.max_value() { return [] }

  var pairs = List<Pair>()
  for other in 0..others.groupings.size {
    if others.group_count(other) <= few_groups { continue }
    pairs.push(Pair { other, partner: none })
    for partner in 0..other {
      if others.group_count(partner) > few_groups { pairs.push(Pair { other, partner }) }
    }
  }

  pairs
}

// This leaves out the masses, so a sample of the runs is enough to tell.
pub simd fn is_weak(others: Others, pair: Pair, direction: [Lanes]) -> Bool {
  own = slice_of(direction, others, pair.other)
  var apart = zero, together = zero
  for runs in others.parts {
    stride = if runs.count() > 1000 { 13 } else { 1 }
    for number in 0..runs.count() by stride {
      run = runs.run(number)
      if run.size == 0 { continue }

      var mean = zero
      for row in 0..run.size { mean += own[run.member(row, pair.other)] }
      mean /= F64(run.size)
      for row in 0..run.size {
        effect = own[run.member(row, pair.other)]
        counterpart = if pair.partner is some(partner) {
          direction[others.starts[partner] + run.member(row, partner)]
        } else {
          -mean
        }

        apart += effect * effect + counterpart * counterpart
        together += (effect + counterpart) * (effect + counterpart)
      }
    }
  }

  together.of.sum() < weak * apart.of.sum()
}

// With masses, it's enough for the effects to cancel in the heavy rows. There may be few of those,
// so this looks at every run. It doesn't count what the longer steps of `Others.boost` make up for.
pub fn is_weak_by_mass(others: Others, pair: Pair, direction: [Lanes], steps: Int) -> Bool {
  if pair.partner is not none or others.boosts.is_empty() { return false }

  own = slice_of(direction, others, pair.other)
  masses = slice_of(others.masses, others, pair.other)
  var apart = zero
  for group, boost in slice_of(others.boosts, others, pair.other) {
    apart += own[group] * own[group] * (masses[group] / boost)
  }

  together = parallel.map(others.parts, part => squares_left(part, pair.other, own))
  together.sum() < apart.of.sum() * if steps < early_steps { weak_at_first } else { weak }
}

// The sum of squares by mass of these effects, once the runs' means are out.
simd fn squares_left(runs: Runs, other: Size, effects: [Lanes]) -> F64 {
  var squares = zero
  for number in 0..runs.count() {
    run = runs.run(number)
    var sum = zero
    for row, mass in run.row_masses { sum += effects[run.member(row, other)] * mass }
    mean = sum * share_of(runs.mass_of(number))
    for row, mass in run.row_masses {
      rest = effects[run.member(row, other)] - mean
      squares += rest * rest * mass
    }
  }

  squares.of.sum()
}
