// A heavy row ties its group to its run, and a few such rows can tie many together. A group's own
// mean then hardly moves it, since it can only move along with the rest. So each group is hung on a
// tree of the heaviest links, and takes its share of the means of the branches that it's in.

import ./forests { Forest }
import ./lanes { Lanes, share_of, zero }
import ./networks { Network }

// The first nodes are the groups, and the rest are runs.
pub type Trees {
  branches: List<Branch>,  // Each comes before its parent's.
  shares: List<F64>,  // For each node, one over the weight that holds it and its branches back.
}

// A node moves by `follows` times as much as its parent.
type Branch { node: u32, parent: u32, follows: F64 }

type Tie { run: u32, group: u32, weight: F64 }

// `of_runs` links each run to its groups.
pub fn Trees.new(of_runs: Network, group_count: Size) -> Trees {
  // An F64's first 14 bits give its size to within a quarter.
  var ties = ties_of(of_runs, group_count)
  ties.sort_by_int(tie => -Int(tie.weight.bits() >> 50))

  // The heaviest ties that make no loop are kept (Kruskal). The others only hold their ends back.
  node_count = group_count + of_runs.node_count()
  var joined = Forest.new(node_count), nodes = List.filled(node_count, Node {})
  for at, tie in ties {
    is_kept = joined.join(tie.run, tie.group)
    for end in [tie.run, tie.group] {
      if is_kept { nodes[end].toggle(at, 1) } else { nodes[end].weight += tie.weight }
    }
  }

  branches = pluck(edit nodes, ties)
  all = Trees { branches, shares: nodes.map(node => share_of(node.weight)) }
  all.without_bare_runs(group_count)
}

// A run that has only one group takes back all that the group's effect adds, so it has no tie.
fn ties_of(of_runs: Network, group_count: Size) -> List<Tie> {
  var ties = List<Tie>()
  ties.reserve_exact(of_runs.links.size)
  for run in 0..of_runs.node_count() {
    if of_runs.links_of(run).size < 2 { continue }
    for link in of_runs.links_of(run) {
      ties.push(Tie { run: u32(group_count + run), group: u32(link.to), weight: link.weight })
    }
  }

  ties
}

// `ties` is the exclusive or of the kept ties' positions, so a leaf's is that of its only one.
type Node { weight: F64 = 0.0, tie_count: Int = 0, ties: Int = 0 }

inline fn Node.toggle(edit self, tie: Int, change: Int) {
  (@ties, @tie_count) = (@ties ^ tie, @tie_count + change)
}

// Takes off leaves until only roots are left. The weights are only ever added, so that a heavy
// one's rounding can't hide a light one.
fn pluck(edit nodes: [Node], ties: [Tie]) -> List<Branch> {
  var leaves = List.filled_by(nodes.size, node => u32(node))
  leaves.retain(node => nodes[node].tie_count == 1)
  var branches = List<Branch>()
  branches.reserve_exact(nodes.size)
  for turn in 0..nodes.size {
    node = leaves.get(turn) else break
    Node { weight, tie_count, ties: at } = nodes[node]
    if tie_count == 0 { continue }

    tie = ties[at]
    (parent, follows) = (tie.run ^ tie.group ^ node, tie.weight / (tie.weight + weight))
    branches.push(Branch { node, parent, follows })
    nodes[node] = Node { weight: weight + tie.weight }
    nodes[parent].weight += weight * follows
    nodes[parent].toggle(at, -1)
    if nodes[parent].tie_count == 1 { leaves.push(parent) }
  }

  branches
}

// A run has no total of its own, so one that no group hangs on can be left out.
fn Trees.without_bare_runs(self, group_count: Size) -> Trees {
  var numbers = List.filled_by(@shares.size, node => if node < group_count { node } else { -1 })
  var branches = List<Branch>(), shares = copy @shares[..group_count]
  for Branch { node, parent, follows } in @branches {
    if numbers[node] < 0 { continue }
    if numbers[parent] < 0 {
      numbers[parent] = shares.size
      shares.push(@shares[parent])
    }

    branches.push(Branch { node: u32(numbers[node]), parent: u32(numbers[parent]), follows })
  }

  Trees { branches, shares }
}

// Returns an effect for each group that would take out much of its total.
pub simd fn Trees.means_of(self, totals: [Lanes]) -> List<Lanes> {
  var values = List.filled_by(@shares.size, node => totals.get(node) else zero)
  for Branch { node, parent, follows } in @branches { values[parent] += values[node] * follows }
  for node, share in @shares { values[node] *= share }
  for Branch { node, parent, follows } in reverse @branches {
    values[node] += values[parent] * follows
  }

  values.truncate(totals.size)
  values
}
