// Removes singletons, the rows that are alone in a group. Such a row's group effect fits it
// exactly, so it says nothing about the slopes. Removing one can leave another row alone.

import ./grouping { Grouping }

// Row numbers, each list in increasing order.
pub data Selection { used: List<Size>, removed: List<Size> }

// Takes time in proportion to the rows, however long the chain of removals is.
pub fn remove(row_count: Size, groupings: [Grouping]) -> Selection {
  claim result.used.size + result.removed.size == row_count
  claim every row in 0..row_count { result.used.has(row) != result.removed.has(row) }

  is_used = survivors(row_count, groupings)
  var used = List<Size>(), removed = List<Size>()
  for row in 0..row_count {
    if is_used[row] { used.push(row) } else { removed.push(row) }
  }

  Selection { used, removed }
}

fn survivors(row_count: Size, groupings: [Grouping]) -> List<Bool> {
  var is_used = List.filled(row_count, true), alone = List<Size>(), tallies = List<Tally>()
  for grouping in groupings { tallies.push(Tally.new(grouping, edit alone)) }

  while alone.pop() is some(row) {
    if not is_used[row] { continue }
    is_used[row] = false
    for at, grouping in groupings { tallies[at].remove(grouping, row, edit alone) }
  }

  is_used
}

// For each group, how many rows it has left and the sum of their numbers. When one row is left,
// the sum is that row, so nothing has to search for it.
type Tally { counts: List<Int>, row_sums: List<Int> }

// Counts every row, and adds those that start out alone to `alone`.
fn Tally.new(grouping: Grouping, edit alone: List<Size>) -> Tally {
  var row_sums = List.filled(grouping.group_count(), 0)
  for row, group in grouping.group_of {
    row_sums[group] += row
    if grouping.sizes[group] == 1 { alone.push(row) }
  }

  Tally { counts: grouping.sizes.map(size => Int(size)), row_sums }
}

// Takes a row out of its group. If that leaves one row there, it's added to `alone`.
fn Tally.remove(edit self, grouping: Grouping, row: Size, edit alone: List<Size>) {
  group = grouping.group_of[row]
  @counts[group] -= 1
  @row_sums[group] -= row
  if @counts[group] == 1 { alone.push(@row_sums[group]) }
}
