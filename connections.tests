test "a chain of shared groups connects rows" {
  stores = by_label([0, 1, 2, 3, 1, 3])
  products = by_label([0, 1, 2, 0, 2, 3])
  expect connected_sets([stores, products]).group_of == [0, 1, 1, 0, 1, 0]
}

test "a third grouping can join two sets" {
  stores = by_label([0, 0, 1, 1])
  expect connected_sets([stores, stores]).group_count() == 2
  expect connected_sets([stores, stores, by_label([0, 1, 1, 2])]).group_count() == 1
}

test "one grouping makes one set" { expect connected_sets([by_label([0, 0, 1, 1])]).sizes == [4] }

test "redundant effects aren't counted, whatever the groupings' order" {
  stores = by_label([0, 0, 1, 1, 2, 2, 3, 3])
  regions = by_label([0, 0, 0, 0, 1, 1, 1, 1])
  products = by_label([0, 1, 0, 1, 0, 1, 0, 1])
  expect count_effects([]) == 0 and count_effects([stores]) == 4
  expect count_effects([stores, regions]) == 4 and count_effects([stores, products]) == 5
  expect count_effects([stores, regions, products]) == 5
  expect count_effects([products, regions, stores]) == 5
}
