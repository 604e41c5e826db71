// All that differs between a search from plain totals and one from wide totals. Both work in F64s,
// but each has to allow for rounding in its own way.

import ./lanes { Lanes, dot, share_of, width, zero }
import ./layout { Layout }
import ./others { Others }
import ./search { Rules, Search, Turn }

// A plain mean is lost in rounding once it's this share of the largest number at the start.
const plain_reach = 2e-15

// `largest` is the size of the largest number that's left of the rows at the start.
pub data PlainRules { largest: Lanes }

pub PlainRules is Rules {
  fn first_best(self) -> Lanes { @largest }

  fn largest_mean(self, _search: Search, by_mass: Lanes) -> Lanes { by_mass }

  // Means that were nearly gone only grow again if the steps are chasing rounding error.
  fn lost_lanes(self, search: Search, worst: Lanes) -> [Bool; width] {
    var is_lost = [false; width]
    for lane in 0..width {
      (mean, best, largest) = (worst.of[lane], search.best.of[lane], @largest.of[lane])
      is_lost[lane] =
        mean <= plain_reach * largest or (best < 1e-10 * largest and mean > 1e3 * best)
    }

    is_lost
  }

  fn steady(self, _others: Others, edit _proposed: [Lanes]) {}

  fn turn(edit self, _search: Search, bend: Lanes, _has_shortcuts: Bool) -> Turn { Turn { bend } }

  fn least_change(self) -> F64 { 1e-14 }

  fn note_gain(edit self, _gain: Lanes) {}
}

// Where only light rows link heavy groups, the totals that show a wrong effect can be smaller than
// the rounding of the others. So this search stops when it's reached that rounding, and the next
// starts again from wide totals. Each time, the numbers are smaller, and so is their rounding.
pub type WideRules {
  shares: List<F64>,         // For each of the other groups, one over its yardstick.
  total_error: F64,          // A total's rounding, as a share of what was added up.
  gained: Lanes,             // How much has been taken off the sum of squares.
  last_slope: Lanes = zero,  // Of the last step.
}

// `gained` is what the lead's means have taken off already.
pub fn WideRules.new(layout: Layout, others: Others, gained: Lanes) -> WideRules {
  shares = others.groupings.flat_map(at => {
    List.filled_by(layout.groupings[at].sizes.size, group => share_of(layout.yardstick(at, group)))
  })

  // Each term of a long sum can round the same way.
  longest = layout.groupings.filter_map(groups => groups.sizes.max()).max() else 0
  WideRules { shares, total_error: F64.epsilon() * F64(500 + longest), gained }
}

pub WideRules is Rules {
  // A total over its yardstick can be far larger than any row.
  fn first_best(self) -> Lanes { Lanes(_ => F64.infinity()) }

  fn largest_mean(self, search: Search, _by_mass: Lanes) -> Lanes {
    largest_share(search.totals, @shares)
  }

  // Means that explain so little of the squares may be only rounding. Steps that chased them could
  // shift confounded effects by any amount.
  fn lost_lanes(self, search: Search, _worst: Lanes) -> [Bool; width] {
    explained = dot(search.totals, search.means)
    var is_lost = [false; width]
    for lane in 0..width {
      is_lost[lane] = explained.of[lane] <= @gained.of[lane] * @total_error * @total_error
    }

    is_lost
  }

  // A shortcut can blow up rounding into a huge shift of a whole set, which would cost digits.
  fn steady(self, others: Others, edit proposed: [Lanes]) { others.center(edit proposed) }

  // With uneven masses, the rounding in the usual bend can stall the search for good. The ratio of
  // two slopes comes to the same and doesn't (Fletcher and Reeves), but it can't allow for
  // shortcuts.
  fn turn(edit self, search: Search, bend: Lanes, has_shortcuts: Bool) -> Turn {
    if has_shortcuts { return Turn { bend } }
    slope = dot(search.means, search.totals)
    last = replace(edit @last_slope, slope)
    Turn {
      bend: Lanes(lane => if bend.of[lane] == 0.0 { 0.0 } else { slope.of[lane] / last.of[lane] }),
      slope,
    }
  }

  fn least_change(self) -> F64 { 1e-30 }

  fn note_gain(edit self, gain: Lanes) { @gained += gain }
}

simd fn largest_share(totals: [Lanes], shares: [F64]) -> Lanes {
  var largest = zero
  for group, share in shares { largest = largest.or_larger(totals[group] * share) }
  largest
}
