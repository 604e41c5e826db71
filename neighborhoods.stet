// A group's mean only tells its neighbors about it, so news takes a sweep for each link of a chain.
// Here linked groups are merged into neighborhoods, and those into larger ones, and so on.
// Subtracting the means of each level in turn carries the news the whole way at once (aggregation
// multigrid).

import ./lanes { Lanes, add_multiple, dot, share_of, zero, zeros }
import ./networks { Link, Network }

// `scales` are the first level's.
pub type Neighborhoods { levels: List<Level>, scales: List<F64> }

// Within a level, effects and totals are scaled so that each node's links weigh 1 together.
type Level {
  edges: List<Edge>,  // In order of `low`. A loop for each node's would often be mispredicted.
  // For each node, its neighborhood in the next level, and the change of scale.
  parents: List<Link>,
  takes_two_steps: Bool,
  scales: List<F64>?,  // They're only kept if the rows have masses.
}

type Edge { low: u32, high: u32, weight: F64 }

// A level's nodes are pairs of pairs of the last level's. But if the rows have masses, only a light
// row may link two heavy pairs, and no level would move one against the other. Then they're pairs.
pub fn Neighborhoods.new(take first: Network, has_masses: Bool = false) -> Neighborhoods {
  require first.node_count() <= u32.max_value()

  first_scales = scales_of(first)
  var network = first, scales = first_scales, levels = List<Level>(), budget = Int.max_value()

  // After the first level, node 0 has no links, so two nodes have none between them.
  while not network.links.is_empty() and network.node_count() > 2 {
    decreases network.starts.size

    (pair_of, pairs) = network.paired()
    (parent_of, parents) = if has_masses {
      (List.filled_by(pairs.node_count(), pair => Size(pair)), pairs)
    } else {
      pairs.paired()
    }

    parent_scales = scales_of(parents)

    // A second step doubles the work of all the later levels, so it waits until they're small.
    size = network.links.size + network.node_count()
    takes_two_steps = 3 * size <= budget
    if takes_two_steps { budget = size }

    levels.push(Level {
      edges: edges_of(network, scales),
      parents: List.filled_by(pair_of.size, node => {
        to = parent_of[pair_of[node]]
        Link { to, weight: parent_scales[to] * share_of(scales[node]) }
      }),
      takes_two_steps,
      scales: if has_masses { copy scales } else { none },
    })

    (network, scales) = (parents, parent_scales)
  }

  Neighborhoods { levels, scales: first_scales }
}

// For each node, one over the root of its links' weight, or 0 if it has none.
fn scales_of(network: Network) -> List<F64> {
  List.filled_by(network.node_count(), node => {
    share_of(network.links_of(node).sum(link => link.weight).sqrt())
  })
}

fn edges_of(network: Network, scales: [F64]) -> List<Edge> {
  var edges = List<Edge>()
  edges.reserve_exact(network.links.size / 2)
  for low, scale in scales {
    for Link { to, weight } in network.links_of(low) {
      if low < to {
        edges.push(Edge { low: u32(low), high: u32(to), weight: weight * scale * scales[to] })
      }
    }
  }

  edges
}

// Takes each node's total from `total_of`, and gives `use` effects that would take out most of
// them.
pub inline fn Neighborhoods.propose(self, total_of: fn(Size) -> Lanes, use: fn(Size, Lanes)) {
  if @levels.is_empty() { return }
  totals = List.filled_by(@scales.size, node => total_of(node) * @scales[node])
  for node, effect in effects_for(@levels, totals) { use(node, effect * @scales[node]) }
}

// Takes a step or two of conjugate gradients.
// allow(deep-input): each level has about half of the last one's nodes, or fewer.
fn effects_for(levels: [Level], take totals: List<Lanes>) -> List<Lanes> {
  require not levels.is_empty()
  decreases 2 * levels.size + 1
  claim result.size == (old totals).size

  var (effects, changes) = sweep(levels, totals)
  curvature = dot(effects, changes)
  length = ratio(dot(effects, totals), curvature)
  if not levels[0].takes_two_steps {
    lanes.scale(edit effects, length)
    return effects
  }

  add_multiple(edit totals, -length, changes)
  (more, more_changes) = sweep(levels, totals)
  overlap = dot(more, changes)
  bend = ratio(overlap, curvature)
  more_length = ratio(dot(more, totals), dot(more, more_changes) - bend * overlap)
  lanes.scale(edit effects, length - more_length * bend)
  add_multiple(edit effects, more_length, more)
  effects
}

// These are near 1 unless there's only rounding error left, which mustn't be blown up.
fn ratio(above: Lanes, below: Lanes) -> Lanes {
  Lanes(lane => {
    if above.of[lane].abs() < 1e3 * below.of[lane] { above.of[lane] / below.of[lane] } else { 0.0 }
  })
}

// Subtracts each node's mean in order, then the neighborhoods', and then each node's in reverse.
// Returns the effects, and what they take out of the totals.
simd fn sweep(levels: [Level], totals: [Lanes]) -> (List<Lanes>, List<Lanes>) {
  require not levels.is_empty()
  decreases 2 * levels.size
  claim result.0.size == totals.size and result.1.size == totals.size

  level = levels[0]
  var effects = copy totals
  for edge in level.edges { effects[edge.high] += effects[edge.low] * edge.weight }

  // What's left of the totals, and then what the neighborhoods add to the effects.
  var scratch = zeros(totals.size)
  if levels.size > 1 {
    for edge in level.edges { scratch[edge.low] += effects[edge.high] * edge.weight }
    var of_parents = zeros(levels[1].parents.size)
    for node, parent in level.parents { of_parents[parent.to] += scratch[node] * parent.weight }
    of_parents = effects_for(levels[1..], of_parents)
    for node, parent in level.parents { scratch[node] = of_parents[parent.to] * parent.weight }
    for edge in level.edges { effects[edge.high] += scratch[edge.low] * edge.weight }
  }

  // Each node's total is all gone when it's had its turn, until the earlier nodes have theirs.
  var changes = take scratch
  changes.copy_from(effects)
  for edge in reverse level.edges { effects[edge.low] += effects[edge.high] * edge.weight }
  if level.scales is some(scales) {
    find_changes(level.edges, scales, effects, edit changes)
  } else {
    for edge in level.edges { changes[edge.high] -= effects[edge.low] * edge.weight }
  }

  (effects, changes)
}

// This takes each link's difference first, so that a heavy link's rounding can't hide a light one.
simd fn find_changes(edges: [Edge], scales: [F64], effects: [Lanes], edit changes: [Lanes]) {
  changes.fill(zero)
  for Edge { low, high, weight } in edges {
    flow = (effects[low] * scales[low] - effects[high] * scales[high]) * weight
    changes[low] += flow * (1.0 / scales[high])
    changes[high] -= flow * (1.0 / scales[low])
  }
}
