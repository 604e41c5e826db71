// Finds the two groupings whose weak links are slowing the sweeps, and gives them a shortcut.

import parallel
import ./crowds { Crowds, Graph }
import ./lanes { Lanes, zero }
import ./layout { Layout }
import ./neighborhoods { Neighborhoods }
import ./networks { between_groups, tally }
import ./others { Others, share_of }
import ./runs { Runs }
import ./trees { Trees }

// A way is a position among the other groupings. A partner of none is the lead.
data Pair { way: Size, partner: Size? }

pub type Shortcut { pair: Pair, means: Means }

// Where only heavy rows slow a crowd down, trees are usually enough, and are far quicker to make.
type Means =
  | neighborhoods(Neighborhoods)
  | crowds(Crowds, Neighborhoods)  // The neighborhoods are of the crowds' nodes.
  | trees(Trees)

// Conjugate gradients take at most a step for each group, so this many are no trouble.
const few_groups = 32

// Two groupings are weakly linked if their effects cancel until less than this share is left.
const weak = 0.25

// By mass, it takes less to be weak in the first few steps, when a shortcut has the most to save.
const early_steps = 20
const weak_at_first = 0.55

// `direction` is one that the sweeps are slow to follow. It's slow because its effects nearly
// cancel in each row, so the pairs that are to blame for that get shortcuts. Returns whether any
// did.
pub fn add_shortcuts(
  edit shortcuts: List<Shortcut>,
  layout: Layout,
  others: Others,
  direction: [Lanes],
  steps: Int,
) -> Bool {
  var has_added = false
  for pair in pairs_of(others) {
    known = shortcuts.find_where(each => each.pair == pair)
    if known is some(at) and not shortcuts[at].has_only_trees() { continue }

    if is_weak(others, pair, direction) {
      shortcuts.retain(each => each.pair != pair)
      shortcuts.push(Shortcut.new(layout, others, pair, tries_trees: false))
      has_added = true
    } else if known is none and is_weak_by_mass(others, pair, direction, steps) {
      shortcuts.push(Shortcut.new(layout, others, pair, tries_trees: true))
      has_added = true
    }
  }

  has_added
}

pub fn Shortcut.has_only_trees(self) -> Bool { @means is :trees(_) }

pub fn Shortcut.add_neighborhoods(edit self, layout: Layout, others: Others) {
  if @has_only_trees() {
    self = Shortcut.new(layout, others, @pair, tries_trees: false)
  }
}

fn pairs_of(others: Others) -> List<Pair> {
  // Neighborhoods number their nodes with u32s. More groups than that are swept without them.
  if others.masses.size + others.parts.sum(part => part.sizes.size) > u32.max_value() { return [] }

  var pairs = List<Pair>()
  for way in 0..others.groupings.size {
    if others.group_count(way) <= few_groups { continue }
    pairs.push(Pair { way, partner: none })
    for partner in 0..way {
      if others.group_count(partner) > few_groups { pairs.push(Pair { way, partner }) }
    }
  }

  pairs
}

// This leaves out the masses, so a sample of the runs is enough to tell.
simd fn is_weak(others: Others, pair: Pair, direction: [Lanes]) -> Bool {
  own = direction[others.starts[pair.way]..others.starts[pair.way + 1]]
  var apart = zero, together = zero
  for part in others.parts {
    var start = 0
    for run, size in part.sizes {
      members = part.members[part.width * start..part.width * (start + size)]
      start += size
      if size == 0 or (part.sizes.size > 1000 and run % 13 != 0) { continue }

      var mean = zero
      for row in 0..size { mean += own[members[part.width * row + pair.way]] }
      mean /= F64(size)
      for row in 0..size {
        effect = own[members[part.width * row + pair.way]]
        other = if pair.partner is some(way) {
          direction[others.starts[way] + members[part.width * row + way]]
        } else {
          -mean
        }

        apart += effect * effect + other * other
        together += (effect + other) * (effect + other)
      }
    }
  }

  together.of.sum() < weak * apart.of.sum()
}

// With masses, it's enough for the effects to cancel in the heavy rows. There may be few of those,
// so this looks at every run. It doesn't count what the longer steps of `Others.boost` make up for.
fn is_weak_by_mass(others: Others, pair: Pair, direction: [Lanes], steps: Int) -> Bool {
  if pair.partner is not none or others.boosts.is_empty() { return false }

  way = pair.way
  (start, end) = (others.starts[way], others.starts[way + 1])
  var apart = zero
  for group in start..end {
    apart += direction[group] * direction[group] * (others.masses[group] / others.boosts[group])
  }

  together = parallel.map(others.parts, part => squares_left(part, way, direction[start..end]))
  together.sum() < apart.of.sum() * if steps < early_steps { weak_at_first } else { weak }
}

// The sum of squares by mass of these effects, once the runs' means are out.
simd fn squares_left(runs: Runs, way: Size, effects: [Lanes]) -> F64 {
  var squares = zero, start = 0
  for run, size in runs.sizes {
    var sum = zero
    for row in start..start + size {
      sum += effects[runs.members[runs.width * row + way]] * runs.row_masses[row]
    }

    mean = sum * share_of(runs.run_mass(run))
    for row in start..start + size {
      rest = effects[runs.members[runs.width * row + way]] - mean
      squares += rest * rest * runs.row_masses[row]
    }

    start += size
  }

  squares.of.sum()
}

fn Shortcut.new(layout: Layout, others: Others, pair: Pair, tries_trees: Bool) -> Shortcut {
  (count, has_masses) = (others.group_count(pair.way), layout.masses.are_given())
  if pair.partner is some(way) {
    group_of = layout.groupings[others.groupings[pair.way]].group_of
    parts = runs.sort(layout, layout.groupings[others.groupings[way]], [group_of])
    network = between_groups(parts, tally(parts, 0, count, group => group), count, keeps_runs: true)
    return Shortcut { pair, means: :neighborhoods(Neighborhoods.new(network, has_masses)) }
  }

  of_runs = tally(others.parts, pair.way, count, group => group)
  if Graph.if_crowded(of_runs, count, has_masses) is some(graph) {
    if tries_trees {
      return Shortcut { pair, means: :trees(Trees.new(of_runs, count)) }
    }

    if Crowds.find(graph, has_masses) is some(crowds) {
      // A crowd's links are far heavier than a group's, just as if the rows had masses.
      to_nodes = tally(others.parts, pair.way, crowds.node_count, group => crowds.node_of[group])
      network = between_groups(others.parts, to_nodes, crowds.node_count, keeps_runs: false)
      return Shortcut { pair, means: :crowds(crowds, Neighborhoods.new(network, has_masses: true)) }
    }
  }

  network = between_groups(others.parts, of_runs, count, keeps_runs: false)
  Shortcut { pair, means: :neighborhoods(Neighborhoods.new(network, has_masses)) }
}

// Replaces the means of the groupings that have shortcuts with the effects that those propose.
pub simd fn propose(shortcuts: [Shortcut], others: Others, totals: [Lanes], edit means: [Lanes]) {
  for Shortcut { pair, .. } in shortcuts {
    means[others.starts[pair.way]..others.starts[pair.way + 1]].fill(zero)
    if pair.partner is some(way) { means[others.starts[way]..others.starts[way + 1]].fill(zero) }
  }

  for shortcut in shortcuts {
    (start, end) = (others.starts[shortcut.pair.way], others.starts[shortcut.pair.way + 1])
    match shortcut.means {
      :neighborhoods(all) => add_neighborhoods_means(all, shortcut.pair, others, totals, edit means)
      :crowds(crowds, between) =>
        crowds.propose(between, totals[start..end], edit means[start..end])
      :trees(trees) => lanes.add(edit means[start..end], trees.means_of(totals[start..end]))
    }
  }
}

simd fn add_neighborhoods_means(
  neighborhoods: Neighborhoods,
  pair: Pair,
  others: Others,
  totals: [Lanes],
  edit means: [Lanes],
) {
  // The nodes after the way's own are its partner's, whose effects cancel and so change sign.
  (start, count) = (others.starts[pair.way], others.group_count(pair.way))
  offset = pair.partner.map(way => others.starts[way] - count)
  neighborhoods.propose(
    node => {
      if node < count {
        totals[start + node]
      } else if offset is some(shift) {
        -totals[shift + node]
      } else {
        zero
      }
    },
    (node, effect) => {
      if node < count {
        means[start + node] += effect
      } else if offset is some(shift) {
        means[shift + node] -= effect
      }
    },
  )
}
