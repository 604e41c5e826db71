import ./runs
import ./tests/samples { Sample, labeled }

// Returns each row's node, or none if there are no crowds. The runs are the buyers.
fn nodes_of(buyers: [Size], sellers: [Size]) -> List<u32>? {
  sample = Sample.new([buyers, sellers])
  layout = sample.layout()
  groups = layout.groupings[1]
  parts = runs.sort(layout, layout.groupings[0], [groups.group_of])
  of_runs = networks.tally(parts, 0, groups.count(), group => group)
  has_masses = each(false, true)
  crowds = try Crowds.find(try Graph.if_crowded(of_runs, groups.count(), has_masses), has_masses)
  groups.group_of.map(group => crowds.node_of[group])
}

test "a chain has no crowds" {
  var rng = random.new(1)
  buyers = labeled(8_000, row => row / 10)
  expect nodes_of(buyers, buyers.map(buyer => Size(buyer + rng.below(4)))) is none
}

// Two towns of 8,000 sales each are at the ends of a chain of 2,000.
test "each town is a crowd, and the chain between them isn't in either" {
  var rng = random.new(2)
  trader = List.filled_by(2, _ => labeled(18_000, row => match row / 8_000 {
    0 => rng.below(800)
    1 => 1_000 + rng.below(800)
    else => 798 + row % 8_000 / 10 + rng.below(4)
  }))

  nodes = try nodes_of(trader[0], trader[1])
  expect nodes[0] != nodes[8_000]
  for town in [nodes[..8_000], nodes[8_000..16_000]] {
    expect town.count(node => node == town[0]) > 7_600
  }

  expect Set.of(nodes[16_000..]).size >= 195
}
