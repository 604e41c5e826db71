// A grouping puts each row in one group. Groups are numbered from 0 in order of first appearance,
// so that the arithmetic never has to look at a key.

import ./memory { room_for }

// How many records to fetch ahead. Reading a field of each is otherwise mostly a wait for memory.
const lookahead = 24

// A Map has fewer than 2^32 keys, so a u32 can number any groups that it has told apart.
pub const most_groups = 1 << 32

pub type Grouping {
  pub readonly group_of: List<u32> = [],  // For each row, its group.
  pub readonly sizes: List<Size> = [],    // For each group, how many rows it has.
}
  claim @sizes.size <= most_groups
  claim every group in @group_of { group < @sizes.size }
  claim every group, size in @sizes { size == @group_of.count(each => each == group) }

// A key's position in a Map, as a group.
inline fn group_number(position: Int) -> u32 { u32.of(position) else too_many_groups() }

pub fn too_many_groups() -> never { panic("a Map has fewer than 2^32 keys") }

// A grouping, with its keys. A key's position in the Map is its group.
pub data Keyed<K: Key + Owned + Copy> { grouping: Grouping, keys: Map<K, ()> }

// Puts the items that have equal keys in the same group.
pub fn by_key<T: Any, K: Key + Owned + Copy>(items: [T], key_of: fn(T) -> K) -> Keyed<K> {
  claim result.grouping.group_of.size == items.size
    and result.keys.size == result.grouping.sizes.size
  claim every row, group in result.grouping.group_of {
    result.keys.key_at(group) == key_of(items[row])
  }

  var keys = Map<K, ()>(), group_of = room_for(items.size, u32(0))
  number_the_rest(items, key_of, edit keys, edit group_of)
  Keyed { grouping: counted(group_of, keys.size), keys }
}

// Adds the groups of the items that have none yet.
fn number_the_rest<T: Any, K: Key + Owned + Copy>(
  items: [T],
  key_of: fn(T) -> K,
  edit keys: Map<K, ()>,
  edit group_of: List<u32>,
) {
  spec start = (old group_of).size
  claim if start <= items.size { group_of.size == items.size }
  claim keys.size <= max((old keys).size, most_groups)
  claim keys.size >= (old keys).size and (old group_of).is_prefix_of(group_of)
  claim every at in 0..(old keys).size { keys.key_at(at) == (old keys).key_at(at) }
  claim every row in start..items.size {
    group_of[row] < keys.size and keys.key_at(group_of[row]) == key_of(items[row])
  }

  // Sorted records repeat a key many times, and comparing with the last is cheaper than a lookup.
  var group = -1, is_repeating = false
  for row in group_of.size..items.size {
    items.prefetch(row + lookahead)
    key = key_of(items[row])
    if not (is_repeating and key == keys.key_at(group)) {
      found = keys.position_or_insert(key, ())
      (group, is_repeating) = (found, found == group)
    }

    group_of.push(group_number(group))
  }
}

fn counted(take group_of: List<u32>, group_count: Size) -> Grouping {
  proved require group_count <= most_groups
  claim result.group_of == old group_of and result.sizes.size == group_count

  var sizes = List.filled(group_count, Size(0))
  for group in group_of { sizes[group] += 1 }

  Grouping { group_of, sizes }
}

// A way to group rows: the same as a known one, which is given by its position, or a new one.
pub type Matched = same_as(Size) | new(Grouping)

// Whether there's a group for each item, and two share one exactly if their keys are equal.
pub spec fn follows_keys<T: Any, K: Key + Owned + Copy>(
  group_of: [u32],
  items: [T],
  key_of: fn(T) -> K,
) -> Bool {
  group_of.size == items.size and every a, one in items {
    every b, other in items {
      (group_of[a] == group_of[b]) == (key_of(one) == key_of(other))
    }
  }
}

// Like `by_key`, for keys that are likely to give one of the `known` groupings again. For as long
// as they do, each key is only compared with the one that's expected, and nothing is stored.
internal fn match_by_key<T: Any, K: Key + Owned + Copy>(
  items: [T],
  key_of: fn(T) -> K,
  known: [[u32]],
) -> Matched {
  proved require every each in known { each.size == items.size }
  claim match result {
    :same_as(at) => at < known.size and follows_keys(known[at], items, key_of)
    :new(found) => follows_keys(found.group_of, items, key_of)
  }

  var keys = Map<K, ()>(), group_of = List<u32>(), candidate = 0, row = 0
  while candidate < known.size {
    invariant 0 <= candidate and 0 <= row <= items.size and group_of.is_empty()
    invariant every at in 0..row {
      known[candidate][at] < keys.size and keys.key_at(known[candidate][at]) == key_of(items[at])
    }

    expected = known[candidate]
    (odd_row, group) =
      find_mismatch(items, key_of, edit keys, expected, row) else return :same_as(candidate)

    row = odd_row + 1
    candidate = known.find_where(other => {
      other[odd_row] == group and other[..odd_row] == expected[..odd_row]
    }) else {
      group_of = room_for(items.size, u32(0))
      group_of.extend(expected[..odd_row])
      group_of.push(group)
      break
    }
  }

  number_the_rest(items, key_of, edit keys, edit group_of)
  :new(counted(group_of, keys.size))
}

// Returns the first row, from `start` on, whose group isn't the expected one, and that group.
fn find_mismatch<T: Any, K: Key + Owned + Copy>(
  items: [T],
  key_of: fn(T) -> K,
  edit keys: Map<K, ()>,
  expected: [u32],
  start: Size,
) -> (Size, u32)? {
  proved require expected.size == items.size, start <= items.size
  spec end = if result is some((row, _)) { Int(row) } else { items.size }
  claim (old keys).size <= keys.size <= max((old keys).size, most_groups)
  claim every at in 0..(old keys).size { keys.key_at(at) == (old keys).key_at(at) }
  claim if result is some((row, group)) {
    start <= row < items.size and group < keys.size and keys.key_at(group) == key_of(items[row])
  }

  claim every row in start..end {
    expected[row] < keys.size and keys.key_at(expected[row]) == key_of(items[row])
  }

  for row in start..items.size {
    items.prefetch(row + lookahead)
    key = key_of(items[row])
    if expected[row] < keys.size and key == keys.key_at(expected[row]) { continue }
    group = group_number(keys.position_or_insert(key, ()))
    if group != expected[row] { return (row, group) }
  }

  none
}

// Groups rows by their labels, which are numbers.
pub fn by_label(labels: [Size]) -> Grouping {
  claim follows_keys(result.group_of, labels, label => label)

  by_key(labels, label => label).grouping
}

pub fn Grouping.row_count(self) -> Size { @group_of.size }
pub fn Grouping.group_count(self) -> Size { @sizes.size }

// Takes each row's group in two groupings, and puts two rows together if both do.
pub fn crossed(one: [u32], other: [u32]) -> Grouping {
  require one.size == other.size
  claim result.group_of.size == one.size and every a, first in result.group_of {
    every b, second in result.group_of {
      (first == second) == (one[a] == one[b] and other[a] == other[b])
    }
  }

  by_key(List.filled_by(one.size, row => (one[row], other[row])), pair => pair).grouping
}
