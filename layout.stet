// Which rows a fit uses, and which groups they're in. Rows and groups keep the numbers that the
// model gave them, so nothing that has an item for each row is copied.

part proofs/layout

import parallel
import ./grouping { Grouping, most_groups }
import ./masses { Masses }
import ./singletons { is_split }
import ./weighting { Weighting }

pub type Layout {
  pub readonly rows: [Size],
  pub readonly removed: [Size],
  pub readonly used_bits: List<u64>,  // A bit for each row, which is set if it's used.
  pub readonly groupings: List<Groups>,
  pub readonly masses: Masses,
} where not groupings.is_empty()
  claim is_split(@rows, @removed, @rows.size + @removed.size)
  claim every groups in @groupings {
    groups.rows == @rows and groups.group_of.size == @rows.size + @removed.size
  }

// A grouping, as far as the used rows go. A group whose rows were all removed is empty.
pub type Groups {
  pub readonly group_of: [u32],  // For each row, whether it's used or not.
  pub readonly sizes: List<Size>,  // For each group, how many used rows it has.
  pub readonly first_rows: List<Size>,  // One for each group that isn't empty, in increasing order.
  pub readonly rows: ProofOnly<List<Size>>,  // The used ones.
}
  claim @sizes.size <= most_groups
  claim every group in @group_of { group < @sizes.size }
  claim every row in @rows { row < @group_of.size }
  claim every group, size in @sizes { size == @rows.count(row => @group_of[row] == group) }
  // Each used row's group has one of `first_rows`, and just one.
  claim @first_rows.size <= @sizes.size and every first in @first_rows { @rows.has(first) }
  claim every row in @rows {
    any first in @first_rows { @group_of[first] == @group_of[row] }
  }
  claim every a, one in @first_rows {
    every b, other in @first_rows {
      if @group_of[one] == @group_of[other] { a == b }
    }
  }

internal fn Layout.new(groupings: [Grouping], used: [Size], removed: [Size]) -> Layout {
  from groupings, used, removed
  require not groupings.is_empty()
  proved require is_split(used, removed, used.size + removed.size)
  proved require every each in groupings { each.group_of.size == used.size + removed.size }
  claim never panics
  claim result.rows == used and result.removed == removed
  claim result.groupings.size == groupings.size and every at, groups in result.groupings {
    groups.group_of == groupings[at].group_of and groups.sizes.size == groupings[at].sizes.size
  }

  row_count = used.size + removed.size
  var used_bits = List.filled(row_count / 64, u64.max_value())
  if row_count % 64 > 0 { used_bits.push((u64(1) << (row_count % 64)) - 1) }
  for row in removed { used_bits[row / 64] &= ~(u64(1) << (row % 64)) }

  Layout {
    used_bits,
    rows: used,
    removed,
    groupings: parallel.filled_by(groupings.size, at => Groups.new(groupings[at], used, removed)),
    masses: Masses.unweighted(used.size),
  }
}

// In a new layout, each row has a mass of 1.
pub fn Layout.weighted(take self, weighting: Weighting) -> Layout {
  from self, weighting
  claim identical(result, Layout { ..old self, masses: result.masses })

  masses = Masses.new(weighting, @groupings, @rows)
  Layout { ..self, masses }
}

pub fn Layout.unweighted(self) -> Layout {
  from self

  Layout { ..self, masses: Masses.unweighted(@rows.size) }
}

// What a group's total is divided by, to tell whether its mean has vanished. Where the masses are
// uneven, the total has to be small beside a light row's share of it, as far as wide numbers reach.
pub inline fn Layout.yardstick(self, grouping: Size, group: Size) -> F64 {
  mass = @group_mass(grouping, group)
  if not @masses.are_uneven() { return mass }
  max(F64(@groupings[grouping].sizes[group]) * @masses.lightest, 1e-17 * mass)
}

pub inline fn Layout.group_mass(self, grouping: Size, group: Size) -> F64 {
  if @masses.are_given() {
    @masses.of_groups[grouping][group]
  } else {
    F64(@groupings[grouping].sizes[group])
  }
}

internal fn Groups.new(grouping: Grouping, used: [Size], removed: [Size]) -> Groups {
  from grouping
  proved require is_split(used, removed, grouping.group_of.size)
  claim never panics
  claim result.rows == used and result.group_of == grouping.group_of
  claim result.sizes.size == grouping.sizes.size

  group_of = grouping.group_of[..]
  var sizes = copy grouping.sizes
  for at, row in removed {
    invariant sizes.size == grouping.sizes.size and every group, size in sizes {
      size == grouping.sizes[group] - removed[..at].count(each => group_of[each] == group)
    }

    sizes[group_of[row]] -= 1
  }

  prove every group, size in sizes { size == used.count(row => group_of[row] == group) } by {
    counts_split(group_of, used, removed, group)
  }

  count = sizes.count(size => size > 0)
  var is_seen = List.filled(sizes.size, false), first_rows = List<Size>()
  first_rows.reserve_exact(count)
  for at, row in used {
    invariant is_seen.size == sizes.size and first_rows.size == is_seen.count(each => each)
    invariant every first in first_rows { used.has(first) and is_seen[group_of[first]] }
    invariant every each in used[..at] { is_seen[group_of[each]] }
    invariant every group, seen in is_seen {
      if seen {
        sizes[group] > 0 and any first in first_rows { group_of[first] == group }
      }
    }

    invariant every a, one in first_rows {
      every b, other in first_rows {
        if group_of[one] == group_of[other] { a == b }
      }
    }

    if not is_seen[group_of[row]] {
      is_seen[group_of[row]] = true
      first_rows.push(row)
      proof all_seen(is_seen, sizes)
      if first_rows.size == count { break }
    }
  }

  Groups { group_of, sizes, first_rows, rows: proof_only(used) }
}

// For each grouping, each row's group.
pub spec fn Layout.memberships(self) -> [[u32]] { @groupings.map(each => each.group_of) }

// How many groups aren't empty.
pub fn Groups.count(self) -> Size { @first_rows.size }

// The groups that aren't empty, in order of their first rows.
pub fn Groups.in_order(self) -> List<u32> {
  claim result == @first_rows.map(row => @group_of[row])
  claim every group, size in @sizes {
    (size > 0) == any each in result { each == group }
  }

  @first_rows.map(row => @group_of[row])
}

// For each group, the label of its first row. An empty group gets 0.
pub fn Groups.labels(self, label_of: fn(Size) -> u32) -> List<u32> {
  claim result.size == @sizes.size
  claim every row in @first_rows { result[@group_of[row]] == label_of(row) }

  var labels = List.filled(@sizes.size, u32(0))
  for row in @first_rows { labels[@group_of[row]] = label_of(row) }
  labels
}

// Whether each group lies inside one group of `outer`.
pub fn Groups.is_nested_in(self, outer: Groups, rows: [Size]) -> Bool {
  if @group_of == outer.group_of { return true }
  homes = @labels(row => outer.group_of[row])
  rows.all(row => outer.group_of[row] == homes[@group_of[row]])
}
