test "groups are numbered in order of first appearance" {
  words: List<Text> = ["pear", "fig", "pear", "lime"]
  keyed = by_key(words, word => word)
  expect keyed.keys.keys() == ["pear", "fig", "lime"]
  expect keyed.grouping.group_of == [0, 1, 0, 2] and keyed.grouping.sizes == [2, 1, 1]
}

test "each row's group has its key and the right size" (keys: List<u8>) {
  keyed = by_key(keys, key => key)
  expect keyed.keys.size == Set.of(keys).size
  for row, key in keys {
    group = keyed.grouping.group_of[row]
    expect keyed.keys.key_at(group) == key
    expect keyed.grouping.sizes[group] == keys.count(other => other == key)
  }
}

type Label = Int where 0 <= it < 3

test "matching gives the groups that a lookup of each key would" (rows: List<[Label; 3]>) {
  known = List.filled_by(each(0..4), at => by_key(rows, row => row[at]).grouping.group_of)
  expected = by_key(rows, row => row[2]).grouping
  var calls = 0
  matched = match_by_key(rows, row => {
    calls += 1
    "key {row[2]}"
  }, known.map(each => each[..]))

  expect calls == rows.size
  match matched {
    :same_as(at) => expect known[at] == expected.group_of
    :new(found) => expect found == expected and not known.has(found.group_of)
  }
}
