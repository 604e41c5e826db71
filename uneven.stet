// What the sweeps keep track of if the totals are wide, as they are if the masses are uneven.
//
// Where only light rows link heavy groups, the totals that show a wrong effect can be smaller than
// the rounding of the others. So the sweeps stop when they've reached that rounding, and start
// again from wide totals. Each time, the numbers are smaller, and so is their rounding.

import ./lanes { Lanes, zero }
import ./layout { Layout }
import ./others { Others, share_of }

pub type Uneven {
  shares: List<F64>,        // For each of the other groups, one over its yardstick.
  rounding: F64,            // Of a total, as a share of what was added up.
  pub gained: Lanes,        // How much has been taken off the sum of squares.
  pub slope: Lanes = zero,  // Of the last step.
}

pub fn Uneven.new(layout: Layout, others: Others, gained: Lanes) -> Uneven {
  shares = others.groupings.flat_map(at => {
    List.filled_by(layout.groupings[at].sizes.size, group => share_of(layout.yardstick(at, group)))
  })

  // Each term of a long sum can round the same way.
  longest = layout.groupings.filter_map(groups => groups.sizes.max()).max() else 0
  Uneven { shares, rounding: F64.epsilon() * F64(500 + longest), gained }
}

pub simd fn Uneven.largest_mean(self, totals: [Lanes]) -> Lanes {
  var largest = zero
  for group, share in @shares { largest = largest.or_larger(totals[group] * share) }
  largest
}

// Means that explain no more of the squares than this may be only rounding. Steps that chased them
// could shift confounded effects by any amount.
pub fn Uneven.noise(self, lane: Int) -> F64 { @gained.of[lane] * @rounding * @rounding }
