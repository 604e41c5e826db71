// Finds the two groupings whose weak links are slowing the sweeps. The sweeps are slow to follow a
// direction if its effects nearly cancel in each row, so these look for a pair whose effects do.

import parallel
import ./lanes { Lanes, share_of, zero }
import ./others { Others }
import ./runs { Runs }

// A way is a position among the other groupings. A partner of none is the lead.
pub data Pair { way: Size, partner: Size? }

// Conjugate gradients take at most a step for each group, so this many are no trouble.
const few_groups = 32

// Two groupings are weakly linked if their effects cancel until less than this share is left.
const weak = 0.25

// By mass, it takes less to be weak in the first few steps, when a shortcut has the most to save.
const early_steps = 20
const weak_at_first = 0.55

// The pairs that could have a shortcut.
pub fn pairs_of(others: Others) -> List<Pair> {
  // Neighborhoods number their nodes with u32s. More groups than that are swept without them.
  if others.masses.size + others.parts.sum(part => part.count()) > u32.max_value() { return [] }

  var pairs = List<Pair>()
  for way in 0..others.groupings.size {
    if others.group_count(way) <= few_groups { continue }
    pairs.push(Pair { way, partner: none })
    for partner in 0..way {
      if others.group_count(partner) > few_groups { pairs.push(Pair { way, partner }) }
    }
  }

  pairs
}

// This leaves out the masses, so a sample of the runs is enough to tell.
pub simd fn is_weak(others: Others, pair: Pair, direction: [Lanes]) -> Bool {
  own = direction[others.starts[pair.way]..others.starts[pair.way + 1]]
  var apart = zero, together = zero
  for runs in others.parts {
    stride = if runs.count() > 1000 { 13 } else { 1 }
    for number in 0..runs.count() by stride {
      run = runs.run(number)
      if run.size == 0 { continue }

      var mean = zero
      for row in 0..run.size { mean += own[run.member(row, pair.way)] }
      mean /= F64(run.size)
      for row in 0..run.size {
        effect = own[run.member(row, pair.way)]
        other = if pair.partner is some(way) {
          direction[others.starts[way] + run.member(row, way)]
        } else {
          -mean
        }

        apart += effect * effect + other * other
        together += (effect + other) * (effect + other)
      }
    }
  }

  together.of.sum() < weak * apart.of.sum()
}

// With masses, it's enough for the effects to cancel in the heavy rows. There may be few of those,
// so this looks at every run. It doesn't count what the longer steps of `Others.boost` make up for.
pub fn is_weak_by_mass(others: Others, pair: Pair, direction: [Lanes], steps: Int) -> Bool {
  if pair.partner is not none or others.boosts.is_empty() { return false }

  way = pair.way
  (start, end) = (others.starts[way], others.starts[way + 1])
  var apart = zero
  for group in start..end {
    apart += direction[group] * direction[group] * (others.masses[group] / others.boosts[group])
  }

  together = parallel.map(others.parts, part => squares_left(part, way, direction[start..end]))
  together.sum() < apart.of.sum() * if steps < early_steps { weak_at_first } else { weak }
}

// The sum of squares by mass of these effects, once the runs' means are out.
simd fn squares_left(runs: Runs, way: Size, effects: [Lanes]) -> F64 {
  var squares = zero
  for number in 0..runs.count() {
    run = runs.run(number)
    var sum = zero
    for row, mass in run.row_masses { sum += effects[run.member(row, way)] * mass }
    mean = sum * share_of(runs.mass_of(number))
    for row, mass in run.row_masses {
      rest = effects[run.member(row, way)] - mean
      squares += rest * rest * mass
    }
  }

  squares.of.sum()
}
