// A row's mass is its weight times its count, which is all that a mean needs to know of either.

import parallel
import ./lanes { Lanes, zero }
import ./layout { Groups }
import ./memory
import ./weighting { Weighting }

// Masses that are further apart than this are uneven. Up to here, they can cost three digits.
const most_even = 1024.0

// The masses of the used rows. They're measured in `unit`, which is a power of two that makes the
// lightest weight from 1 to 2. So sums stay in range, however large or small the weights are.
pub type Masses {
  // These two are empty if no weights or counts were given. A row that isn't used has 0.
  pub readonly of_rows: List<F64> = [],
  pub readonly of_groups: List<List<F64>> = [],
  pub readonly total: F64,
  pub readonly lightest: F64 = 1.0,
  heaviest: F64 = 1.0,
  pub readonly unit: F64 = 1.0,
  pub readonly observation_count: Size,
  counts: [Int] = [],  // For each row, if they were given.
}

pub fn Masses.unweighted(row_count: Size) -> Masses {
  Masses { total: F64(row_count), observation_count: row_count }
}

pub fn Masses.new(weighting: Weighting, groupings: [Groups], used: [Size]) -> Masses {
  from weighting

  if not weighting.is_given() { return Masses.unweighted(used.size) }

  var least_weight = F64.infinity()
  for row in used { least_weight = min(least_weight, weighting.weight(row)) }
  unit = 1.0.ldexp(least_weight.frexp().1 - 1)

  var of_rows = memory.ready(groupings[0].group_of.size, 0.0)
  var lightest = F64.infinity(), heaviest = 0.0
  for row in used {
    mass = weighting.weight(row) / unit * F64(weighting.count(row))
    (of_rows[row], lightest, heaviest) = (mass, min(lightest, mass), max(heaviest, mass))
  }

  of_groups = parallel.map(groupings, groups => {
    var totals = List.filled(groups.sizes.size, 0.0)
    for row, group in groups.group_of { totals[group] += of_rows[row] }
    totals
  })

  Masses {
    total: of_groups[0].sum(),
    of_rows,
    of_groups,
    lightest,
    heaviest,
    unit,
    observation_count: used.sum(row => weighting.count(row)),
    counts: if weighting.counts is some(all) { all[..] } else { [] },
  }
}

pub inline fn Masses.are_given(self) -> Bool { not @of_rows.is_empty() }

pub inline fn Masses.are_uneven(self) -> Bool { @heaviest > most_even * @lightest }

pub fn Masses.unevenness(self) -> F64 { @heaviest / @lightest }

// Whether a group's total weight is too large for an F64, in the user's units.
pub fn Masses.would_overflow(self) -> Bool {
  @of_groups.any(masses => masses.any(mass => not (mass * @unit).is_finite()))
}

// Multiplies each of these rows' values by its mass.
pub simd fn Masses.apply(self, rows: [Size], edit tile: [Lanes]) {
  require tile.size == rows.size

  if not @are_given() { return }
  for at, row in rows { tile[at] *= @of_rows[row] }
}

// Shares each row's value equally among its copies, and returns the sum of their squares.
pub simd fn Masses.squares_of_copies(self, rows: [Size], tile: [Lanes]) -> Lanes {
  require tile.size == rows.size

  if @counts.is_empty() { return lanes.dot(tile, tile) }
  var squares = zero
  for at, row in rows { squares += tile[at] * tile[at] * (1.0 / F64(@counts[row])) }
  squares
}
