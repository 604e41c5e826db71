// How strongly groups are linked by the rows that they share. A node is a group, or several.

import parallel
import ./runs { Runs }
import ./tiles { part_bounds }

pub data Link { to: Size, weight: F64 }

// A node's links start at `starts[node]`, and end where the next node's start.
pub type Network { pub readonly starts: List<Size>, pub readonly links: List<Link> }
  where not starts.is_empty()

pub fn Network.node_count(self) -> Size { @starts.size - 1 }

pub inline fn Network.links_of(self, node: Size) -> [Link] {
  @links[@starts[node]..@starts[node + 1]]
}

// Builds a network a node at a time, and adds up a node's links to the same place.
type Builder {
  network: Network = Network { starts: [0], links: [] },
  start: Size = 0,    // Of this node's links.
  places: List<Int>,  // For each node, where the last link to it is.
}

fn Builder.new(target_count: Size) -> Builder { Builder { places: List.filled(target_count, -1) } }

inline fn Builder.link(edit self, to: Size, weight: F64) {
  if @places[to] >= @start {
    @network.links[@places[to]].weight += weight
  } else {
    @places[to] = @network.links.size
    @network.links.push(Link { to, weight })
  }
}

fn Builder.end_node(edit self) {
  @start = @network.links.size
  @network.starts.push(@start)
}

fn joined(take parts: List<Network>) -> Network {
  claim result.starts.size == 1 + (old parts).sum(part => part.starts.size - 1)

  var all = parts.remove(0)
  for part in parts {
    for start in part.starts[1..] { all.starts.push(all.links.size + start) }
    all.links.extend(part.links)
  }

  all
}

// `work` is about how many links will be added.
fn build(node_count: Size, work: Size, add_links: pure fn(Size, edit Builder)) -> Network {
  claim result.starts.size == node_count + 1

  count = part_bounds(work).size - 1
  bounds = List.filled_by(count + 1, part => Size(part * node_count / count))
  parts = parallel.filled_by(
    count,
    part => build_part(node_count, bounds[part], bounds[part + 1], add_links),
  )
  prove every done in 0..=count {
    parts[..done].sum(part => part.starts.size - 1) == bounds[done]
  }

  joined(parts)
}

// The links of the nodes in `first..end`.
fn build_part(
  node_count: Size,
  first: Size,
  end: Size,
  add_links: fn(Size, edit Builder),
) -> Network {
  require first <= end
  claim result.starts.size == 1 + end - first

  var builder = Builder.new(node_count)
  for node in first..end {
    add_links(node, edit builder)
    builder.end_node()
  }

  builder.network
}

// Links each run to the nodes of its groups in one of the other groupings, by the mass of the rows
// that they share.
pub fn tally(
  parts: [Runs],
  other: Size,
  node_count: Size,
  node_of: pure fn(u32) -> u32,
) -> Network {
  joined(parallel.map(parts, runs => {
    var builder = Builder.new(node_count)
    for number in 0..runs.count() {
      run = runs.run(number)
      for row in 0..run.size {
        builder.link(node_of(run.member(row, other)), run.row_mass(row))
      }

      builder.end_node()
    }

    builder.network
  }))
}

pub fn Network.reversed(self, target_count: Size) -> Network {
  var counts = List.filled(target_count, Size(0))
  for link in @links { counts[link.to] += 1 }
  starts = runs.starts_of(counts)
  var next = copy starts, links = List.filled(@links.size, Link { to: 0, weight: 0.0 })
  for node in 0..@node_count() {
    for link in @links_of(node) {
      links[next[link.to]] = Link { to: node, weight: link.weight }
      next[link.to] += 1
    }
  }

  Network { starts, links }
}

// A run links every two of its groups, unless that would take more links than this for each row.
const most_links_per_row = 8

// The first nodes are the groups that `of_runs` tallies. A run that has too many of them to link
// directly gets a node of its own after those, which comes to the same. With `keeps_runs`, each
// does.
pub fn between_groups(
  parts: [Runs],
  of_runs: Network,
  group_count: Size,
  keeps_runs: Bool,
) -> Network {
  of_groups = of_runs.reversed(group_count)
  sizes = parts.flat_map(runs => List.filled_by(runs.count(), run => runs.size_of(run)))
  masses = parts.flat_map(runs => List.filled_by(runs.count(), run => runs.mass_of(run)))

  var kept = List<Size>(), node_of = List.filled(sizes.size, Size(0))
  for run, size in sizes {
    count = of_runs.links_of(run).size
    if keeps_runs or count * (count - 1) > most_links_per_row * size {
      node_of[run] = group_count + kept.size
      kept.push(run)
    }
  }

  build(group_count + kept.size, of_runs.links.size, (node, edit builder) => {
    if node >= group_count {
      for link in of_runs.links_of(kept[node - group_count]) { builder.link(link.to, link.weight) }
      return
    }

    for Link { to: run, weight } in of_groups.links_of(node) {
      if node_of[run] > 0 {
        builder.link(node_of[run], weight)
        continue
      }

      share = weight / masses[run]
      for link in of_runs.links_of(run) {
        if link.to != node { builder.link(link.to, share * link.weight) }
      }
    }
  })
}

// Pairs each node with a neighbor that it's strongly linked to, or else adds it to the pair of its
// strongest. Returns each node's pair, and the network of the pairs. Pair 0 has the unlinked nodes.
pub fn Network.paired(self) -> (List<Size>, Network) {
  claim result.1.node_count() <= 1 + @node_count() / 2

  var pair_of = List.filled(@node_count(), Size(0)), count = 1
  for node in 0..@node_count() {
    invariant 1 <= count and 2 * (count - 1) <= pair_of.count(pair => pair > 0)

    if pair_of[node] > 0 or @links_of(node).is_empty() { continue }
    var strongest = Link { to: node, weight: 0.0 }, free = strongest
    for link in @links_of(node) {
      invariant free.to < pair_of.size and pair_of[free.to] == 0

      if link.weight > strongest.weight { strongest = link }
      if link.weight > free.weight and pair_of[link.to] == 0 { free = link }
    }

    if free.to != node and free.weight >= strongest.weight / 2.0 {
      (pair_of[node], pair_of[free.to]) = (count, count)
      count += 1
    } else {
      pair_of[node] = pair_of[strongest.to]
    }
  }

  members = Network {
    starts: List.filled_by(pair_of.size + 1, node => Size(node)),
    links: pair_of.map(pair => Link { to: pair, weight: 0.0 }),
  }.reversed(count)

  pairs = build(count, @links.size, (pair, edit builder) => {
    for member in members.links_of(pair) {
      for link in @links_of(member.to) {
        if pair_of[link.to] != pair { builder.link(pair_of[link.to], link.weight) }
      }
    }
  })

  (pair_of, pairs)
}
