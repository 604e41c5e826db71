// A group's mean only tells its neighbors about it, so news takes a sweep for each link of a chain.
// Here linked groups are merged into neighborhoods, and those into larger ones, and so on.
// Subtracting the means of each level in turn carries the news the whole way at once (aggregation
// multigrid).

import ./lanes { Lanes, add_multiple, dot, zero, zeros }
import ./networks { Link, Network }

pub type Neighborhoods { levels: List<Level> }

type Level {
  nodes: List<Node>,
  earlier: List<Link>,  // Each node's links to the nodes before it,
  later: List<Link>,    // and to those after it.
  parent_count: Size,
  steps: Int,  // How many this level takes each time that it's asked.
}

type Node {
  earlier_count: Size,
  later_count: Size,
  weight: F64,   // Of all its links.
  parent: Size,  // Its neighborhood, which is a node of the next level.
}

pub fn Neighborhoods.new(take first: Network) -> Neighborhoods {
  var network = first
  var levels = List<Level>()
  var budget = 3 * (network.links.size + network.node_count())
  while not network.links.is_empty() {
    (pair_of, pairs) = network.paired()
    (parent_of, parents) = pairs.paired()

    // A second step doubles the work of all the later levels, so it has to wait until they're
    // small.
    size = network.links.size + network.node_count()
    steps = if 3 * size <= budget { 2 } else { 1 }
    if steps == 2 { budget = size }

    levels.push(
      Level.new(network, pair_of.map(pair => parent_of[pair]), parents.node_count(), steps)
    )
    network = parents
  }

  Neighborhoods { levels }
}

fn Level.new(network: Network, parent_of: [Size], parent_count: Size, steps: Int) -> Level {
  var level = Level { nodes: [], earlier: [], later: [], parent_count, steps }
  level.earlier.reserve_exact(network.links.size / 2)
  level.later.reserve_exact(network.links.size / 2)
  for number, parent in parent_of {
    var node = Node { earlier_count: 0, later_count: 0, weight: 0.0, parent }
    for link in network.links_of(number) {
      node.weight += link.weight
      if link.to < number {
        level.earlier.push(link)
        node.earlier_count += 1
      } else {
        level.later.push(link)
        node.later_count += 1
      }
    }

    level.nodes.push(node)
  }

  level
}

pub fn Neighborhoods.node_count(self) -> Size { @levels.first()?.nodes.size else 0 }

// Returns effects that would take out most of each node's total.
pub fn Neighborhoods.effects_for(self, take totals: List<Lanes>) -> List<Lanes> {
  effects_for(@levels, totals)
}

// Takes a step or two of conjugate gradients.
fn effects_for(levels: [Level], take totals: List<Lanes>) -> List<Lanes> {
  if levels.is_empty() { return zeros(totals.size) }
  var (effects, changes) = sweep(levels, totals)
  curvature = dot(effects, changes)
  var length = ratio(dot(effects, totals), curvature)
  if levels[0].steps == 1 {
    lanes.scale(edit effects, length)
    return effects
  }

  add_multiple(edit totals, -length, changes)
  (more, more_changes) = sweep(levels, totals)
  overlap = dot(more, changes)
  bend = ratio(overlap, curvature)
  more_length = ratio(dot(more, totals), dot(more, more_changes) - bend * overlap)
  lanes.scale(edit effects, length - more_length * bend)
  add_multiple(edit effects, more_length, more)
  effects
}

// These are near 1 unless there's only rounding error left, which mustn't be blown up.
fn ratio(above: Lanes, below: Lanes) -> Lanes {
  Lanes(lane => {
    if above.of[lane].abs() < 1e3 * below.of[lane] { above.of[lane] / below.of[lane] } else { 0.0 }
  })
}

// Subtracts each node's mean in order, then the neighborhoods', and then each node's in reverse.
// Returns the effects, and what they take out of the totals.
fn sweep(levels: [Level], totals: [Lanes]) -> (List<Lanes>, List<Lanes>) {
  level = levels[0]
  var effects = zeros(totals.size), changes = zeros(totals.size)
  var of_parents = zeros(level.parent_count)
  level.sweep_forward(totals, edit effects, edit of_parents)
  level.sweep_back(totals, effects_for(levels[1..], of_parents), edit effects, edit changes)
  (effects, changes)
}

// Also adds up what's left of the totals in each neighborhood.
simd fn Level.sweep_forward(
  self,
  totals: [Lanes],
  edit effects: [Lanes],
  edit of_parents: [Lanes],
) {
  var at = 0
  for number, node in @nodes {
    effects[number] =
      (totals[number] + pull(@earlier[at..at + node.earlier_count], effects)) * node.share()
    at += node.earlier_count
  }

  at = 0
  for node in @nodes {
    of_parents[node.parent] += pull(@later[at..at + node.later_count], effects)
    at += node.later_count
  }
}

simd fn Level.sweep_back(
  self,
  totals: [Lanes],
  of_parents: [Lanes],
  edit effects: [Lanes],
  edit changes: [Lanes],
) {
  for number, node in @nodes { effects[number] += of_parents[node.parent] }

  var earlier_end = @earlier.size, later_end = @later.size
  for number, node in reverse @nodes {
    from_earlier = pull(@earlier[earlier_end - node.earlier_count..earlier_end], effects)
    from_later = pull(@later[later_end - node.later_count..later_end], effects)
    changes[number] = totals[number] + from_earlier
    effects[number] = (changes[number] + from_later) * node.share()
    earlier_end -= node.earlier_count
    later_end -= node.later_count
  }

  // Each node's total was all gone, until the earlier nodes moved.
  var at = 0
  for number, node in @nodes {
    changes[number] -= pull(@earlier[at..at + node.earlier_count], effects)
    at += node.earlier_count
  }
}

inline fn Node.share(self) -> F64 {
  if @weight > 0.0 { 1.0 / @weight } else { 0.0 }
}

inline fn pull(links: [Link], effects: [Lanes]) -> Lanes {
  var sum = zero
  for link in links { sum += effects[link.to] * link.weight }
  sum
}
