import ./grouping { by_label }

test "removing rows empties a group, and changes which comes first" {
  grouping = by_label([7, 8, 9, 7, 8])
  groups = Groups.new(grouping, [1, 3, 4], [0, 2])
  expect groups.sizes == [1, 2, 0] and groups.first_rows == [1, 3] and groups.count() == 2
  expect groups.labels(row => u32(10 * row)) == [30, 10, 0]
}

test "a removed row doesn't keep one grouping from nesting in another" {
  groupings = [by_label([0, 0, 0, 1, 1]), by_label([0, 1, 1, 1, 1])]
  (used, all) = ([Size(1), 2, 3, 4], [Size(0), 1, 2, 3, 4])
  [stores, regions] = Layout.new(groupings, used, [0]).groupings[..] else panic("there are two")
  expect stores.is_nested_in(regions, used) and not regions.is_nested_in(stores, used)
  expect not Groups.new(groupings[0], all, []).is_nested_in(Groups.new(groupings[1], all, []), all)
}

test "groups of the same sizes needn't nest" {
  groupings = [by_label([0, 0, 1, 1]), by_label([0, 1, 0, 1])]
  layout = Layout.new(groupings, [0, 1, 2, 3], [])
  expect not layout.groupings[0].is_nested_in(layout.groupings[1], layout.rows)
}
