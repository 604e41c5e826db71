// What the proof of the removal needs. `group_of` has each row's group, and `is_used` says which
// rows are left.

part of singletons

// Whether the row has no copy, and no other row that's left is in its group.
spec fn is_alone(group_of: [u32], weighting: Weighting, is_used: [Bool], row: Int) -> Bool {
  weighting.count(row) < 2
    and 0 <= row < group_of.size
    and group_of.size == is_used.size
    and every other in 0..group_of.size {
      if is_used[other] and group_of[other] == group_of[row] { other == row }
    }
}

// Whether every lone row that's left is listed for removal.
spec fn all_listed(group_of: [u32], weighting: Weighting, is_used: [Bool], listed: [Size]) -> Bool {
  every row in 0..is_used.size {
    if is_used[row] and is_alone(group_of, weighting, is_used, row) { listed.has(row) }
  }
}

// Whether every listed row is zero, or alone in some group.
spec fn all_must_go(
  groupings: [Grouping],
  weighting: Weighting,
  is_used: [Bool],
  listed: [Size],
) -> Bool {
  every row in listed {
    row < is_used.size
      and (weighting.is_zero(row)
        or any each in groupings { is_alone(each.group_of, weighting, is_used, row) })
  }
}

spec fn adds_lone_rows(
  group_of: [u32],
  weighting: Weighting,
  is_used: [Bool],
  before: [Size],
  after: [Size],
) -> Bool {
  all_listed(group_of, weighting, is_used, after)
    and (every row in before { after.has(row) })
    and every row in after {
      before.has(row) or is_alone(group_of, weighting, is_used, row)
    }
}

spec fn keeps_all_it_can(groupings: [Grouping], weighting: Weighting, is_used: [Bool]) -> Bool {
  every rows: List<Size> {
    if none_alone(rows, groupings, weighting) and none_zero(rows, weighting) {
      every row in rows {
        if row < is_used.size { is_used[row] }
      }
    }
  }
}

// A lone row can't be among rows that all have company, since that company would still be left.
proof fn removal_is_needed(
  groupings: [Grouping],
  weighting: Weighting,
  is_used: [Bool],
  row: Size,
) {
  require keeps_all_it_can(groupings, weighting, is_used), row < is_used.size
  require weighting.is_zero(row)
    or any each in groupings { is_alone(each.group_of, weighting, is_used, row) }
  claim keeps_all_it_can(groupings, weighting, is_used.with_item_at(row, false))
}

// These two go over a group's rows that are left, among the first `n`.
spec fn count_left(group_of: [u32], is_used: [Bool], group: Int, n: Int) -> Int {
  if n <= 0 { return 0 }
  count_left(group_of, is_used, group, n - 1) + Int(is_left(group_of, is_used, group, n - 1))
}

spec fn sum_left(group_of: [u32], is_used: [Bool], group: Int, n: Int) -> Int {
  if n <= 0 { return 0 }
  sum_left(group_of, is_used, group, n - 1)
    + if is_left(group_of, is_used, group, n - 1) { n - 1 } else { 0 }
}

spec fn is_left(group_of: [u32], is_used: [Bool], group: Int, row: Int) -> Bool {
  0 <= row < group_of.size and row < is_used.size and is_used[row] and group_of[row] == group
}

spec fn Tally.is_of(self, grouping: Grouping, is_used: [Bool]) -> Bool {
  n = grouping.group_of.size
  is_used.size == n
    and @counts.size == grouping.sizes.size
    and @row_sums.size == @counts.size
    and every group in 0..@counts.size {
      @counts[group] == count_left(grouping.group_of, is_used, group, n)
        and @row_sums[group] == sum_left(grouping.group_of, is_used, group, n)
    }
}

proof fn one_less_in_its_group(grouping: Grouping, is_used: [Bool], row: Int) {
  require 0 <= row < is_used.size, is_used.size == grouping.group_of.size, is_used[row]

  group_of = grouping.group_of
  after = is_used.with_item_at(row, false)
  n = is_used.size
  claim every group in 0..grouping.sizes.size {
    count_left(group_of, after, group, n)
        == count_left(group_of, is_used, group, n) - Int(group == group_of[row])
      and sum_left(group_of, after, group, n)
        == sum_left(group_of, is_used, group, n) - if group == group_of[row] { row } else { 0 }
  } by {
    one_less(group_of, is_used, row, group, n)
  }
}

proof fn one_less(group_of: [u32], is_used: [Bool], row: Int, group: Int, n: Int) {
  require 0 <= row < is_used.size

  after = is_used.with_item_at(row, false)
  is_lost = row < n and is_left(group_of, is_used, group, row)
  claim count_left(group_of, after, group, n)
    == count_left(group_of, is_used, group, n) - Int(is_lost)
  claim sum_left(group_of, after, group, n)
    == sum_left(group_of, is_used, group, n) - if is_lost { row } else { 0 }
  if n > 0 { one_less(group_of, is_used, row, group, n - 1) }
}

// What a count says about the rows. If it's 1, the sum is the only row.
proof fn few_left(group_of: [u32], is_used: [Bool], group: Int, n: Int) {
  count = count_left(group_of, is_used, group, n)
  sum = sum_left(group_of, is_used, group, n)
  claim count >= 0
  claim if count == 0 {
    sum == 0 and every row in 0..n { not is_left(group_of, is_used, group, row) }
  }

  claim if count == 1 {
    0 <= sum < n and is_left(group_of, is_used, group, sum) and every row in 0..n {
      if is_left(group_of, is_used, group, row) { row == sum }
    }
  }

  claim if count > 1 {
    any a in 0..n {
      is_left(group_of, is_used, group, a)
        and any b in 0..a { is_left(group_of, is_used, group, b) }
    }
  }

  if n > 0 { few_left(group_of, is_used, group, n - 1) }
}

// If no group has just one row, then every row has company.
proof fn none_starts_alone(grouping: Grouping, weighting: Weighting, is_used: [Bool]) {
  require not grouping.sizes.has(1), is_used.size == grouping.group_of.size
  require every each in is_used { each }

  group_of = grouping.group_of
  claim all_listed(group_of, weighting, is_used, [])
  prove every row, group in group_of { not is_alone(group_of, weighting, is_used, row) } by {
    all_are_left(group_of, is_used, group, is_used.size)
  }
}

proof fn all_are_left(group_of: [u32], is_used: [Bool], group: Int, n: Int) {
  require 0 <= n <= group_of.size, is_used.size == group_of.size, every each in is_used { each }
  claim count_left(group_of, is_used, group, n) == group_of[..n].count(each => each == group)

  if n > 0 { all_are_left(group_of, is_used, group, n - 1) }
}
