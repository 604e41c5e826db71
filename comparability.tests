import ./connections { Connections }
import ./tests/samples { Sample, labeled }

fn blocks_of(labels: [List<Size>]) -> List<List<u32>> {
  sample = Sample.new(labels)
  layout = sample.layout()
  connections = Connections.new(layout)
  var sweeper = Sweeper.new(layout, connections)
  blocks(layout, connections, edit sweeper, 10_000)
}

test "with two groupings, the blocks are the connected sets" {
  expect blocks_of([[0, 1, 2, 2], [0, 0, 1, 2]]) == [[0, 0, 1], [0, 1, 1]]
}

test "stores are only comparable within their region, and regions not at all" {
  groupings = [labeled(8, row => row / 2), labeled(8, row => row / 4), labeled(8, row => row % 2)]
  expect blocks_of(groupings) == [[0, 0, 1, 1], [0, 1], [0, 0]]
}

test "no two ages, years or birth years are comparable" {
  ages = labeled(3600, row => row / 60)
  years = labeled(3600, row => row % 60)
  births = labeled(3600, row => row % 60 - row / 60 + 60)
  expect blocks_of([ages, years, births]).all(labels => Set.of(labels).size == labels.size)
}

test "groups that only a long ring connects stay comparable" {
  stores = labeled(2000, row => row / 4)
  products = labeled(2000, row => (row + 2) % 2000 / 4)
  days = labeled(2000, row => row % 2)
  expect blocks_of([stores, products, days]).all(labels => labels.all(label => label == 0))
}

type Label = Int where 0 <= it < 4

test "ties give the blocks that random shifts do" (rows: List<[Label; 4]>) {
  if rows.is_empty() { return }
  sample = Sample.new(List.filled_by(each(3, 4), at => rows.map(row => Size(row[at]))))
  layout = sample.layout()
  connections = Connections.new(layout)
  var sweeper = Sweeper.new(layout, connections)
  shifts = random_shifts(layout, edit sweeper, 10_000)
  for at, found in blocks(layout, connections, edit sweeper, 10_000) {
    expect found == blocks_by_shifts(layout, at, connections.sets, shifts)
  }
}

test "years are tied by workers who stay, but don't make unlinked firms comparable" {
  labels = [labeled(12, row => row / 3), labeled(12, row => row / 6), labeled(12, row => row % 3)]
  sample = Sample.new(labels)
  layout = sample.layout()
  expect free_groupings(layout, Others.new(layout, Connections.new(layout)), 1) == [0, 1]
  expect blocks_of(labels) == [[0, 0, 1, 1], [0, 1], [0, 0, 0]]
}
