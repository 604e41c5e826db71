// A crowd is many groups that are so well linked that their own means soon settle them, as when
// buyers pick sellers at random. Neighborhoods would keep nearly all of its links at every level,
// which takes far longer than it saves. So each crowd is merged into one node before they're made.

import math { pi }
import parallel
import random
import ./lanes { Lanes, add_multiple, share_of, zero, zeros }
import ./neighborhoods { Neighborhoods }
import ./networks { Network }
import ./trees { Trees }

// Crowds are found by giving the groups random effects from 0 to 1, and taking this many steps to
// undo them. That leaves under 1/1,000 of any pattern that a plain step takes this share of.
const step_count = 12
const least_gain = 0.2
const most_gain = 2.0

// What's left is this close throughout a crowd. A slow pattern also drags the groups around it, so
// the wider gaps are for when too many of those are left out.
const gaps = [1e-3, 4e-3, 2e-2, 0.1]

const smallest_crowd = 32

// How many groups a walk has to find, to show what they're like.
const reach = 256

// Neighborhoods are costly where each group leads to this many new ones.
const costly_fan = 4

// Crowds that hold less than this share of the groups aren't worth the steps that they'd add.
const least_share = 0.05

pub type Crowds {
  pub readonly node_of: List<u32>,  // For each group. Only the rest of its crowd has the same one.
  pub readonly node_count: Size,
  step: Step,
}

// How a step turns the groups' totals into effects. With no masses, it takes a share of each.
type Step = shares(List<F64>) | trees(Trees)

// Each run's groups, and each group's runs.
pub type Graph { of_runs: read Network, of_groups: Network }

// Returns none unless some of the groups are so well linked that neighborhoods would be costly.
pub fn Graph.if_crowded(of_runs: Network, group_count: Size, has_masses: Bool) -> Graph? {
  from of_runs

  // With no masses, neighborhoods have half as many levels, and so are worth it for longer.
  fan = if has_masses { costly_fan } else { 2 * costly_fan }
  graph = Graph { of_runs, of_groups: of_runs.reversed(group_count) }
  if graph.fans_out(fan, _ => true) { graph } else { none }
}

pub fn Crowds.find(graph: Graph, has_masses: Bool) -> Crowds? {
  (of_runs, group_count) = (graph.of_runs, graph.of_groups.node_count())
  var step: Step = if has_masses {
    :trees(Trees.new(of_runs, group_count))
  } else {
    :shares(shares_of(of_runs, group_count))
  }

  effects = graph.slow_effects(step)
  var node_of = List<u32>(), sizes = List<Size>()
  for gap in gaps {
    (node_of, sizes) = graph.gather(effects, gap)
    if not graph.fans_out(costly_fan, group => sizes[node_of[group]] == 1) { break }
  }

  if F64(group_count - sizes.size) < least_share * F64(group_count) { return none }

  // The neighborhoods do all that's needed for a group that has a node to itself.
  if edit step is :shares(shares) {
    for group, node in node_of {
      if sizes[node] == 1 { shares[group] = 0.0 }
    }
  }

  Crowds { node_of, node_count: sizes.size, step }
}

// For each group, one over the mass that its runs' means don't take back.
fn shares_of(of_runs: Network, group_count: Size) -> List<F64> {
  var masses = List.filled(group_count, 0.0)
  for run in 0..of_runs.node_count() {
    links = of_runs.links_of(run)
    total = links.sum(link => link.weight)
    for link in links {
      masses[link.to] += link.weight * (total - link.weight) / total
    }
  }

  masses.map(share_of)
}

// Adds effects that would take out most of the groups' totals. `between` is of the nodes.
pub simd fn Crowds.propose(self, between: Neighborhoods, totals: [Lanes], edit effects: [Lanes]) {
  require totals.size == @node_of.size, effects.size == @node_of.size

  match @step {
    :shares(shares) => {
      moves = @moves_of_nodes(between, totals)
      for group, node in @node_of {
        effects[group] += totals[group] * shares[group] + moves[node]
      }
    }

    // A tree has to move all of its groups, so their nodes only go half of the way.
    :trees(trees) => {
      (means, moves) =
        parallel.both_complete(() => trees.means_of(totals), () => @moves_of_nodes(between, totals))
      for group, node in @node_of { effects[group] += means[group] + moves[node] * 0.5 }
    }
  }
}

simd fn Crowds.moves_of_nodes(self, between: Neighborhoods, totals: [Lanes]) -> List<Lanes> {
  var sums = zeros(@node_count), moves = zeros(@node_count)
  for group, node in @node_of { sums[node] += totals[group] }

  // Any later nodes are runs.
  between.propose(
    node => if node < @node_count { sums[node] } else { zero },
    (node, effect) => {
      if node < @node_count { moves[node] = effect }
    },
  )

  moves
}

// Whether walks from some of the groups find `fan` new ones for each that they visit, until they've
// found `reach`. Along a chain or across a map, most links lead back to groups that are known.
fn Graph.fans_out(self, fan: Size, admits: fn(Size) -> Bool) -> Bool {
  var count = 0
  for sample in 0..32 {
    first = sample * @of_groups.node_count() / 32
    var walk = Walk.new(self)
    count += Int(admits(first) and walk.explore(self, first, reach / fan, admits).size >= reach)
  }

  count >= 2
}

// Returns each group's node, and each node's number of groups.
fn Graph.gather(self, effects: [Lanes], gap: F64) -> (List<u32>, List<Size>) {
  var node_of = List.filled(effects.size, u32(0)), sizes = List<Size>(), walk = Walk.new(self)
  for first, effect in effects {
    if walk.has_group[first] { continue }

    // The first may be on the crowd's fringe, so each group is compared with the average so far.
    var sum = effect, count = 1.0
    near = walk.explore(self, first, effects.size, group => {
      is_near = (effects[group] * count - sum).of.all(excess => excess.abs() < gap * count)
      if is_near { (sum, count) = (sum + effects[group], count + 1.0) }
      is_near
    })

    for members in near.chunks(if near.size >= smallest_crowd { near.size } else { 1 }) {
      for group in members { node_of[group] = u32(sizes.size) }
      sizes.push(members.size)
    }
  }

  (node_of, sizes)
}

// What's been found so far. Each run is only followed once.
type Walk { has_group: List<Bool>, has_run: List<Bool> }

fn Walk.new(graph: Graph) -> Walk {
  Walk {
    has_group: List.filled(graph.of_groups.node_count(), false),
    has_run: List.filled(graph.of_runs.node_count(), false),
  }
}

// Visits up to `most` groups, the nearest first, and returns them and the new ones that they lead
// to.
inline fn Walk.explore(
  edit self,
  graph: Graph,
  first: Size,
  most: Size,
  admits: fn(Size) -> Bool,
) -> List<Size> {
  var found: List<Size> = [first]
  @has_group[first] = true
  for turn in 0..most {
    group = found.get(turn) else break
    for run in graph.of_groups.links_of(group) {
      if replace(edit @has_run[run.to], true) { continue }
      for link in graph.of_runs.links_of(run.to) {
        if not @has_group[link.to] and admits(link.to) {
          @has_group[link.to] = true
          found.push(link.to)
        }
      }
    }
  }

  found
}

// What the steps leave of random effects. Their lengths are Chebyshev's, from the shortest up.
fn Graph.slow_effects(self, step: Step) -> List<Lanes> {
  var rng = random.new(0)
  var effects = List.filled_by(@of_groups.node_count(), _ => Lanes(_ => rng.float()))
  var means = zeros(@of_runs.node_count()), totals = zeros(effects.size)
  for done in 0..step_count {
    means.parallel_chunks(4096, (first, edit chunk) => @find_means(first, effects, edit chunk))
    totals.parallel_chunks(4096, (first, edit chunk) => {
      @find_totals(first, effects, means, edit chunk)
    })

    match step {
      :shares(shares) => for group, share in shares { totals[group] *= share }
      :trees(trees) => totals = trees.means_of(totals)
    }

    angle = pi * (F64(done) + 0.5) / F64(step_count)
    gain = least_gain + (most_gain - least_gain) * (1.0 + angle.cos()) / 2.0
    add_multiple(edit effects, Lanes(_ => -1.0 / gain), totals)
  }

  effects
}

// `means` are those of the runs from `first` on.
simd fn Graph.find_means(self, first: Size, effects: [Lanes], edit means: [Lanes]) {
  for at, edit mean in means {
    var sum = zero, weight = 0.0
    for link in @of_runs.links_of(first + at) {
      (sum, weight) = (sum + effects[link.to] * link.weight, weight + link.weight)
    }

    mean = sum * share_of(weight)
  }
}

// `totals` are those of the groups from `first` on.
simd fn Graph.find_totals(
  self,
  first: Size,
  effects: [Lanes],
  means: [Lanes],
  edit totals: [Lanes],
) {
  for at, edit total in totals {
    var sum = zero
    for link in @of_groups.links_of(first + at) {
      sum += (effects[first + at] - means[link.to]) * link.weight
    }

    total = sum
  }
}
