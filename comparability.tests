import ./connections { Connections }
import ./tests/samples { Sample, labeled }

fn blocks_of(labels: [List<Size>]) -> List<List<u32>> {
  sample = Sample.new(labels)
  layout = sample.layout()
  connections = Connections.new(layout)
  var sweeper = Sweeper.new(layout, connections)
  blocks(layout, connections.sets, edit sweeper, 10_000)
}

test "with two groupings, the blocks are the connected sets" {
  expect blocks_of([[0, 1, 2, 2], [0, 0, 1, 2]]) == [[0, 0, 1], [0, 1, 1]]
}

test "stores are only comparable within their region, and regions not at all" {
  groupings = [labeled(8, row => row / 2), labeled(8, row => row / 4), labeled(8, row => row % 2)]
  expect blocks_of(groupings) == [[0, 0, 1, 1], [0, 1], [0, 0]]
}

test "no two ages, years or birth years are comparable" {
  ages = labeled(3600, row => row / 60)
  years = labeled(3600, row => row % 60)
  births = labeled(3600, row => row % 60 - row / 60 + 60)
  expect blocks_of([ages, years, births]).all(labels => Set.of(labels).size == labels.size)
}

test "groups that only a long ring connects stay comparable" {
  stores = labeled(2000, row => row / 4)
  products = labeled(2000, row => (row + 2) % 2000 / 4)
  days = labeled(2000, row => row % 2)
  expect blocks_of([stores, products, days]).all(labels => labels.all(label => label == 0))
}
