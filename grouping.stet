// A grouping puts each row in one group. Groups are numbered from 0 in order of first appearance,
// so that the arithmetic never has to look at a key.

pub type Grouping {
  pub readonly group_of: List<Size> = [],  // For each row, its group.
  pub readonly sizes: List<Size> = [],     // For each group, how many rows it has.
}
  claim every group in @group_of { group < @sizes.size }
  claim every group, size in @sizes { size == @group_of.count(each => each == group) }

// A grouping, with the key of each of its groups.
pub data Keyed<K: Key + Owned + Copy> { grouping: Grouping, keys: List<K> }

// Puts the items that have equal keys in the same group.
pub fn by_key<T: Any, K: Key + Owned + Copy>(items: [T], key_of: fn(T) -> K) -> Keyed<K> {
  claim result.grouping.group_of.size == items.size
    and result.keys.size == result.grouping.sizes.size
  claim every row, group in result.grouping.group_of { result.keys[group] == key_of(items[row]) }
  claim every a, key in result.keys {
    every b in 0..a { result.keys[b] != key }
  }

  var numbers = Map<K, Size>(), group_of = List<Size>(), sizes = List<Size>()
  for row, item in items {
    invariant group_of.size == row and numbers.size == sizes.size
    invariant every at, entry in numbers.entry_list() { entry.value == at }
    invariant every at, each in group_of {
      each < numbers.size and numbers.entry_list()[each].key == key_of(items[at])
    }

    invariant every _, number in numbers { number < sizes.size }
    invariant every each in group_of { each < sizes.size }
    invariant every at, size in sizes { size == group_of.count(each => each == at) }

    group = numbers.get_or_insert(key_of(item), sizes.size)
    if group == sizes.size { sizes.push(0) }
    sizes[group] += 1
    group_of.push(group)
  }

  Keyed { grouping: Grouping { group_of, sizes }, keys: numbers.keys() }
}

// Groups rows by their labels, which are numbers.
pub fn by_label(labels: [Size]) -> Grouping { by_key(labels, label => label).grouping }

pub fn Grouping.row_count(self) -> Size { @group_of.size }
pub fn Grouping.group_count(self) -> Size { @sizes.size }

// For each group, the first row that it has.
pub fn Grouping.first_rows(self) -> List<Size> {
  var rows = List<Size>()
  for row, group in @group_of {
    if group == rows.size { rows.push(row) }
  }

  rows
}

// Puts two rows together if both groupings do.
pub fn Grouping.crossed_with(self, other: Grouping) -> Grouping {
  pairs = List.filled_by(@row_count(), row => (@group_of[row], other.group_of[row]))
  by_key(pairs, pair => pair).grouping
}

// Whether each group lies inside one group of `outer`.
pub fn Grouping.is_nested_in(self, outer: Grouping) -> Bool {
  homes = @first_rows().map(row => outer.group_of[row])
  for row, group in @group_of {
    if outer.group_of[row] != homes[group] { return false }
  }

  true
}

// Keeps only the given rows. A group that has none of them is left out.
pub fn Keyed.select(self, rows: [Size]) -> Keyed<K> {
  kept = by_key(rows, row => @grouping.group_of[row])
  Keyed { grouping: kept.grouping, keys: kept.keys.map(group => @keys[group]) }
}

pub fn Grouping.select(self, rows: [Size]) -> Grouping {
  by_key(rows, row => @group_of[row]).grouping
}
