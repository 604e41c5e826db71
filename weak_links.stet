// Finds the two groupings whose weak links are slowing the sweeps, and gives them neighborhoods.

import ./crowds { Crowds }
import ./lanes { Lanes, zero }
import ./layout { Layout }
import ./neighborhoods { Neighborhoods }
import ./networks { between_groups, tally }
import ./others { Others }
import ./runs

// A way is a position among the other groupings. A partner of none is the lead.
pub data Pair { way: Size, partner: Size? }

// If there are crowds, the neighborhoods are of their nodes.
pub type Shortcut { pub readonly pair: Pair, neighborhoods: Neighborhoods, crowds: Crowds? = none }

// Conjugate gradients take at most a step for each group, so this many are no trouble.
const few_groups = 32

// Two groupings are weakly linked if their effects cancel until less than this share is left.
const weak = 0.25

// `direction` is one that the sweeps are slow to follow. It's slow because its effects nearly
// cancel in each row, so this returns the pairs that are to blame for that.
pub fn find_pairs(others: Others, direction: [Lanes]) -> List<Pair> {
  // Neighborhoods number their nodes with u32s. More groups than that are swept without them.
  if others.masses.size + others.parts.sum(part => part.sizes.size) > u32.max_value() { return [] }

  var pairs = List<Pair>()
  for way in 0..others.groupings.size {
    if others.group_count(way) <= few_groups { continue }
    pairs.push(Pair { way, partner: none })
    for partner in 0..way {
      if others.group_count(partner) > few_groups { pairs.push(Pair { way, partner }) }
    }
  }

  pairs.filter(pair => is_weak(others, pair, direction))
}

// A sample of the runs is enough to tell. Masses are left out, or a few heavy rows could call for
// neighborhoods that take far longer than they save.
simd fn is_weak(others: Others, pair: Pair, direction: [Lanes]) -> Bool {
  own = direction[others.starts[pair.way]..others.starts[pair.way + 1]]
  var apart = zero, together = zero
  for part in others.parts {
    var start = 0
    for run, size in part.sizes {
      members = part.members[part.width * start..part.width * (start + size)]
      start += size
      if size == 0 or (part.sizes.size > 1000 and run % 13 != 0) { continue }

      var mean = zero
      for row in 0..size { mean += own[members[part.width * row + pair.way]] }
      mean /= F64(size)
      for row in 0..size {
        effect = own[members[part.width * row + pair.way]]
        other = if pair.partner is some(way) {
          direction[others.starts[way] + members[part.width * row + way]]
        } else {
          -mean
        }

        apart += effect * effect + other * other
        together += (effect + other) * (effect + other)
      }
    }
  }

  together.of.sum() < weak * apart.of.sum()
}

pub fn Shortcut.new(layout: Layout, others: Others, pair: Pair) -> Shortcut {
  (count, has_masses) = (others.group_count(pair.way), layout.masses.are_given())
  if pair.partner is some(way) {
    group_of = layout.groupings[others.groupings[pair.way]].group_of
    parts = runs.sort(layout, layout.groupings[others.groupings[way]], [group_of])
    network = between_groups(parts, tally(parts, 0, count, group => group), count, keeps_runs: true)
    return Shortcut { pair, neighborhoods: Neighborhoods.new(network, has_masses) }
  }

  of_runs = tally(others.parts, pair.way, count, group => group)
  crowds = Crowds.find(of_runs, count) else {
    network = between_groups(others.parts, of_runs, count, keeps_runs: false)
    return Shortcut { pair, neighborhoods: Neighborhoods.new(network, has_masses) }
  }

  // A crowd's links are far heavier than a group's, just as if the rows had masses.
  to_nodes = tally(others.parts, pair.way, crowds.node_count, group => crowds.node_of[group])
  network = between_groups(others.parts, to_nodes, crowds.node_count, keeps_runs: false)
  Shortcut { pair, neighborhoods: Neighborhoods.new(network, has_masses: true), crowds }
}

// Replaces the means of the groupings that have shortcuts with the effects that those propose.
pub simd fn propose(shortcuts: [Shortcut], others: Others, totals: [Lanes], edit means: [Lanes]) {
  for Shortcut { pair, .. } in shortcuts {
    means[others.starts[pair.way]..others.starts[pair.way + 1]].fill(zero)
    if pair.partner is some(way) { means[others.starts[way]..others.starts[way + 1]].fill(zero) }
  }

  for Shortcut { pair, neighborhoods, crowds } in shortcuts {
    (start, count) = (others.starts[pair.way], others.group_count(pair.way))
    if crowds is some(found) {
      found.propose(neighborhoods, totals[start..start + count], edit means[start..start + count])
      continue
    }

    // The nodes after the way's own are its partner's, whose effects cancel and so change sign.
    offset = pair.partner.map(way => others.starts[way] - count)
    neighborhoods.propose(
      node => {
        if node < count {
          totals[start + node]
        } else if offset is some(shift) {
          -totals[shift + node]
        } else {
          zero
        }
      },
      (node, effect) => {
        if node < count {
          means[start + node] += effect
        } else if offset is some(shift) {
          means[shift + node] -= effect
        }
      },
    )
  }
}
