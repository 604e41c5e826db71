test "a chain of shared groups connects rows" {
  stores = by_label([0, 1, 2, 3, 1, 3])
  products = by_label([0, 1, 2, 0, 2, 3])
  expect connected_sets([stores, products]).group_of == [0, 1, 1, 0, 1, 0]
}

test "a third grouping can join two sets" {
  stores = by_label([0, 0, 1, 1])
  expect connected_sets([stores, stores]).group_count() == 2
  expect connected_sets([stores, stores, by_label([0, 1, 1, 2])]).group_count() == 1
}

test "one grouping makes one set" { expect connected_sets([by_label([0, 0, 1, 1])]).sizes == [4] }
