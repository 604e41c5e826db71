import ./tests/samples { Sample, labeled }

// The nodes are the groups of the second grouping, and the runs are those of the first.
fn network_of(labels: [List<Size>], keeps_runs: Bool) -> Network {
  sample = Sample.new(labels)
  layout = sample.layout()
  parts = runs.sort(layout, layout.groupings[0], [layout.groupings[1].group_of])
  count = layout.groupings[1].count()
  between_groups(parts, tally(parts, 0, count, group => group), count, keeps_runs)
}

fn Network.listed(self) -> List<List<(Size, F64)>> {
  List.filled_by(@node_count(), node => @links_of(node).map(link => (link.to, link.weight)))
}

test "groups are linked through their runs, or to them" {
  labels: List<List<Size>> = [[0, 0, 0, 0, 1, 1, 2, 2], [0, 0, 0, 1, 0, 1, 2, 2]]
  expect network_of(labels, false).listed() == [[(1, 1.25)], [(0, 1.25)], []]
  expect network_of(labels, true).listed() == [
    [(3, 3.0), (4, 1.0)],
    [(3, 1.0), (4, 1.0)],
    [(5, 2.0)],
    [(0, 3.0), (1, 1.0)],
    [(0, 1.0), (1, 1.0)],
    [(2, 2.0)],
  ]
}

test "a run with many groups gets a node of its own" {
  network = network_of([labeled(50, _ => 0), labeled(50, row => row)], false)
  expect network.node_count() == 51 and network.links.size == 100
}

test "a chain's pairs make a chain that's half as long" {
  count = each(8, 20_000)
  chain = network_of(
    [labeled(2 * count - 2, row => row / 2), labeled(2 * count - 2, row => (row + 1) / 2)],
    false,
  )
  (pair_of, pairs) = chain.paired()
  expect pair_of == labeled(count, node => 1 + node / 2)
  expect pairs.links.size == count - 2 and pairs.links.all(link => link.weight == 0.5)
}
