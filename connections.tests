import ./tests/samples { Sample }

fn sets_of(labels: [List<Size>]) -> List<u32> {
  sample = Sample.new(labels)
  layout = sample.layout()
  sets = Connections.new(layout).sets
  of_rows = layout.rows.map(row => sets.of_row(layout, row))
  expect sets.count == Set.of(of_rows).size
  of_rows
}

test "a chain of shared groups connects rows" {
  expect sets_of([[0, 1, 2, 3, 1, 3], [0, 1, 2, 0, 2, 3]]) == [0, 1, 1, 0, 1, 0]
}

test "a third grouping can join two sets" {
  stores: List<Size> = [0, 0, 1, 1]
  expect sets_of([stores, stores]) == [0, 0, 1, 1]
  expect sets_of([stores, stores, [0, 1, 1, 2]]) == [0, 0, 0, 0]
}

test "one grouping makes one set" { expect sets_of([[0, 0, 1, 1]]) == [0, 0, 0, 0] }

test "redundant effects aren't counted, whatever the groupings' order" {
  sample =
    Sample.new([[0, 0, 1, 1, 2, 2, 3, 3], [0, 0, 0, 0, 1, 1, 1, 1], [0, 1, 0, 1, 0, 1, 0, 1]])
  (stores, regions, products) = (0, 1, 2)
  layout = sample.layout()
  found = Connections.new(layout)
  expect found.count_effects(layout, []) == 0 and found.count_effects(layout, [stores]) == 4
  expect found.count_effects(layout, [stores, regions]) == 4
  expect found.count_effects(layout, [stores, products]) == 5
  expect found.count_effects(layout, [stores, regions, products]) == 5
  expect found.count_effects(layout, [products, regions, stores]) == 5
}
