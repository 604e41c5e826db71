import random
import ./tests/samples { Sample, labeled }
import ./runs

// Each run links two nodes, which are `links[run]`.
fn network_of(links: [(Size, Size)]) -> Network {
  sample =
    Sample.new([labeled(2 * links.size, row => row / 2), links.flat_map(link => [link.0, link.1])])
  layout = sample.layout()
  parts = runs.sort(layout, layout.groupings[0], [layout.groupings[1].group_of])
  count = layout.groupings[1].count()
  of_runs = networks.tally(parts, 0, count, group => group)
  networks.between_groups(parts, of_runs, count, keeps_runs: false)
}

fn proposed(neighborhoods: Neighborhoods, totals: [F64]) -> List<F64> {
  var effects = totals.map(_ => 0.0)
  neighborhoods.propose(
    node => Lanes(_ => totals[node]),
    (node, effect) => { effects[node] = effect.of[0] },
  )

  effects
}

test "nodes with no links get no effects" {
  expect proposed(Neighborhoods.new(network_of([(0, 0), (1, 1)])), [1.0, -1.0]) == [0.0, 0.0]
}

// Merging nodes that are linked at random leaves most of the links, so a level takes just one step.
test "a proposal takes out most of the totals where the links are random" {
  var rng = random.new(1)
  links = List.filled_by(6000, at => (Size(at / 10), Size(rng.below(at / 10 + 1))))
  network = network_of(links)
  neighborhoods = Neighborhoods.new(network)
  expect neighborhoods.levels.any(level => not level.takes_two_steps)

  totals = List.filled_by(600, node => if node < 300 { 1.0 } else { -1.0 })
  effects = proposed(neighborhoods, totals)
  for node, total in totals {
    taken = network.links_of(node).sum(link => link.weight * (effects[node] - effects[link.to]))
    expect taken.is_near(total, 0.1)
  }
}
