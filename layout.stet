// Which rows a fit uses, and which groups they're in. Rows and groups keep the numbers that the
// model gave them, so nothing that has an item for each row is copied.

import parallel
import ./grouping { Grouping }

pub data Layout {
  rows: [Size],
  removed: [Size],
  used_bits: List<u64>,  // A bit for each row, which is set if it's used.
  groupings: List<Groups>,
}

// A grouping, as far as the used rows go. A group whose rows were all removed is empty.
pub type Groups {
  pub readonly group_of: [u32],         // For each row, whether it's used or not.
  pub readonly sizes: List<Size>,       // For each group, how many used rows it has.
  pub readonly first_rows: List<Size>,  // One for each group that isn't empty, in increasing order.
}

pub fn Layout.new(groupings: [Grouping], used: [Size], removed: [Size]) -> Layout {
  from groupings, used, removed

  row_count = used.size + removed.size
  var used_bits = List.filled(row_count / 64, u64.max_value())
  if row_count % 64 > 0 { used_bits.push((u64(1) << (row_count % 64)) - 1) }
  for row in removed { used_bits[row / 64] &= ~(u64(1) << (row % 64)) }

  Layout {
    used_bits,
    rows: used,
    removed,
    groupings: parallel.map(groupings, each => Groups.new(each, used, removed)),
  }
}

pub fn Groups.new(grouping: Grouping, used: [Size], removed: [Size]) -> Groups {
  from grouping

  group_of = grouping.group_of[..]
  var sizes = copy grouping.sizes
  for row in removed { sizes[group_of[row]] -= 1 }

  count = sizes.count(size => size > 0)
  var is_seen = List.filled(sizes.size, false), first_rows = List<Size>()
  first_rows.reserve_exact(count)
  for row in used {
    if not is_seen[group_of[row]] {
      is_seen[group_of[row]] = true
      first_rows.push(row)
      if first_rows.size == count { break }
    }
  }

  Groups { group_of, sizes, first_rows }
}

// How many groups aren't empty.
pub fn Groups.count(self) -> Size { @first_rows.size }

// For each group, the label of its first row. An empty group gets 0.
pub fn Groups.labels(self, label_of: fn(Size) -> u32) -> List<u32> {
  var labels = List.filled(@sizes.size, u32(0))
  for row in @first_rows { labels[@group_of[row]] = label_of(row) }
  labels
}

// Whether each group lies inside one group of `outer`.
pub fn Groups.is_nested_in(self, outer: Groups, rows: [Size]) -> Bool {
  if @group_of == outer.group_of { return true }
  homes = @labels(row => outer.group_of[row])
  rows.all(row => outer.group_of[row] == homes[@group_of[row]])
}
