test "groups are numbered in order of first appearance" {
  words: List<Text> = ["pear", "fig", "pear", "lime"]
  keyed = by_key(words, word => word)
  expect keyed.keys == ["pear", "fig", "lime"]
  expect keyed.grouping.group_of == [0, 1, 0, 2] and keyed.grouping.sizes == [2, 1, 1]
}

test "selecting rows keeps their keys and forgets the empty groups" {
  words: List<Text> = ["pear", "fig", "pear", "lime"]
  kept = by_key(words, word => word).select([2, 3])
  expect kept.keys == ["pear", "lime"]
  expect kept.grouping.group_of == [0, 1] and kept.grouping.sizes == [1, 1]
}

test "each row's group has its key and the right size" (keys: List<u8>) {
  keyed = by_key(keys, key => key)
  expect keyed.keys.size == Set.of(keys).size
  for row, key in keys {
    group = keyed.grouping.group_of[row]
    expect keyed.keys[group] == key
    expect keyed.grouping.sizes[group] == keys.count(other => other == key)
  }
}
