// A mean has usually vanished once it's tiny beside the largest number that's left. But a weak link
// can turn a tiny mean into a large error in the effects, and if the largest number is a code for
// missing data, that error can be as large as all the differences that matter. This finds those.
//
// An outcome's ordinary differences are those between rows of one group. They count as larger if
// only a share of the rows have them: 100 times as large for one row in 100.

import parallel
import ./layout { Groups, Layout }
import ./tiles { tile_size }
import ./variables { Variable, own_rounding }

// Up to here, the largest numbers cost less than a fit in wide numbers is worth. Masses make weak
// links weaker, so they leave less room.
const most_bunching = 1024.0
const most_with_masses = 128.0

// Fewer small differences than this may be chance.
const few = 8

// This many rows of each tile will do, if they have enough differences. That can miss a few hundred
// rows, so it's only for a range that's too small to do those much harm.
const sampled = 32
const enough = 10_000
const widest_sampled = 1e3

// The exponents that an F64 can have.
const exponent_count = 2048

// The size of the variable's ordinary differences, if its range dwarfs them. With one grouping
// there are no links, and each group's mean is as exact as its own numbers.
pub fn detail_of(variable: Variable, layout: Layout) -> F64? {
  range = variable.high - variable.low
  if layout.groupings.size == 1 or range == 0.0 { return none }

  bunchings = parallel.map(layout.groupings, groups => {
    if range / variable.scale <= widest_sampled {
      counts = count_differences(variable, groups, layout.rows, sampled)
      if counts.sum() >= enough { return bunching_of(counts, range) }
    }

    bunching_of(count_differences(variable, groups, layout.rows, tile_size), range)
  })

  most = bunchings.max() else panic("there are groupings")
  limit = if layout.masses.are_given() { most_with_masses } else { most_bunching }
  if most > limit { range / most } else { none }
}

// For each exponent, how many rows differ by about that much from the last in their group. It
// looks at no more than `most` of each tile.
fn count_differences(variable: Variable, groups: Groups, rows: [Size], most: Size) -> List<Int> {
  Variable { values, scale, .. } = variable
  var lasts = List.filled(groups.sizes.size, 0.0), counts = List.filled(exponent_count, 0)
  for row in groups.first_rows { lasts[groups.group_of[row]] = values[row] * scale }
  for tile in rows.chunks(tile_size) {
    for row in tile.first_items(most) {
      value = values[row] * scale
      difference = (value - replace(edit lasts[groups.group_of[row]], value)).abs()
      counts[difference.bits() >> 52] += Int(difference > own_rounding * value.abs())
    }
  }

  counts
}

// How many times as common small differences are as if they were spread evenly over the range. So
// even a few ordinary rows show up among many huge ones.
fn bunching_of(counts: [Int], range: F64) -> F64 {
  total = counts.sum()
  var most = 0.0, smaller = 0
  for exponent, count in counts {
    smaller += count
    if count > 0 and (smaller >= few or 2 * smaller >= total) {
      most = max(most, F64(smaller) / F64(total) * range / 1.0.ldexp(exponent - 1023))
    }
  }

  most
}
