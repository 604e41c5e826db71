// What the proof of a layout's counts needs.

part of layout

proof fn counts_split(group_of: [u32], used: [Size], removed: [Size], group: Int) {
  require is_split(used, removed, group_of.size)
  claim group_of.count(each => each == group)
    == used.count(row => group_of[row] == group) + removed.count(row => group_of[row] == group)

  n = group_of.size
  if n > 0 {
    if used.last() == n - 1 {
      counts_split(group_of[..n - 1], used[..used.size - 1], removed, group)
    } else {
      counts_split(group_of[..n - 1], used, removed[..removed.size - 1], group)
    }
  }
}

// Once as many groups have been seen as aren't empty, there are no others to see.
proof fn all_seen(is_seen: [Bool], sizes: [Size]) {
  require is_seen.size == sizes.size,
    every group, seen in is_seen {
      if seen { sizes[group] > 0 }
    }

  claim is_seen.count(each => each) <= sizes.count(size => size > 0)
  claim if is_seen.count(each => each) == sizes.count(size => size > 0) {
    every group, size in sizes {
      if size > 0 { is_seen[group] }
    }
  }

  n = sizes.size
  if n > 0 { all_seen(is_seen[..n - 1], sizes[..n - 1]) }
}
