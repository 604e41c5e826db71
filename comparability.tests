import ./connections { connected_sets }

fn blocks_of(groupings: [Grouping]) -> List<List<u32>> {
  blocks(groupings, Cells.new(groupings), connected_sets(groupings), 10_000)
    .map(each => each.group_of)
}

fn grouped(rows: Size, label: fn(Int) -> Int) -> Grouping {
  by_label(List.filled_by(rows, row => Size(label(row))))
}

test "with two groupings, the blocks are the connected sets" {
  expect blocks_of([by_label([0, 1, 2, 2]), by_label([0, 0, 1, 2])]) == [[0, 0, 1], [0, 1, 1]]
}

test "stores are only comparable within their region, and regions not at all" {
  groupings = [grouped(8, row => row / 2), grouped(8, row => row / 4), grouped(8, row => row % 2)]
  expect blocks_of(groupings) == [[0, 0, 1, 1], [0, 1], [0, 0]]
}

test "no two ages, years or birth years are comparable" {
  ages = grouped(3600, row => row / 60)
  years = grouped(3600, row => row % 60)
  births = grouped(3600, row => row % 60 - row / 60 + 60)
  expect blocks_of([ages, years, births]).all(labels => Set.of(labels).size == labels.size)
}

test "groups that only a long ring connects stay comparable" {
  stores = grouped(2000, row => row / 4)
  products = grouped(2000, row => (row + 2) % 2000 / 4)
  days = grouped(2000, row => row % 2)
  expect blocks_of([stores, products, days]).all(labels => labels.all(label => label == 0))
}
