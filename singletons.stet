// Removes singletons, the rows that are alone in a group. Such a row's group effect fits it
// exactly, so it says nothing about the slopes. Removing one can leave another row alone. Rows
// with a weight or count of 0 are removed too, and a row with a count of 2 or more is never alone.

part proofs/singletons

import ./grouping { Grouping }
import ./memory { room_for }
import ./weighting { Weighting }

// Row numbers, each list in increasing order.
pub data Selection { used: List<Size>, removed: List<Size> }

// Whether each row is in just one of the two lists, and both are in increasing order.
pub spec fn is_split(used: [Size], removed: [Size], row_count: Int) -> Bool {
  used.size + removed.size == row_count
    and are_rows(used, row_count)
    and are_rows(removed, row_count)
    and every row in 0..row_count { used.has(row) != removed.has(row) }
}

// Whether these are some of the rows, in increasing order.
pub spec fn are_rows(rows: [Size], row_count: Int) -> Bool {
  every at, row in rows {
    row < row_count and every before in 0..at { rows[before] < row }
  }
}

// Whether each of the rows shares each of its groups with a copy of itself, or another of them.
pub spec fn none_alone(rows: [Size], groupings: [Grouping], weighting: Weighting) -> Bool {
  every grouping in groupings {
    every row in rows {
      row < grouping.group_of.size
        and (weighting.count(row) >= 2 or any other in rows {
          other != row and grouping.group_of.get(other) == grouping.group_of[row]
        })
    }
  }
}

pub spec fn none_zero(rows: [Size], weighting: Weighting) -> Bool {
  every row in rows { weighting.weight(row) != 0.0 and weighting.count(row) != 0 }
}

// Takes time in proportion to the rows, however long the chain of removals is.
pub fn remove(row_count: Size, groupings: [Grouping], weighting: Weighting) -> Selection {
  require not groupings.is_empty(), groupings.all(each => each.row_count() == row_count)

  claim never panics except [too_many_rows]
  claim is_split(result.used, result.removed, row_count)
  claim none_alone(result.used, groupings, weighting) and none_zero(result.used, weighting)

  // No row is removed that could have stayed.
  claim every rows: List<Size> {
    if none_alone(rows, groupings, weighting) and none_zero(rows, weighting) {
      every row in rows { result.used.has(row) }
    }
  }

  zero_rows = weighting.zero_rows(row_count)
  has_lone_rows = groupings.any(each => each.sizes.has(1))
  is_used = if has_lone_rows or not zero_rows.is_empty() {
    survivors(row_count, groupings, weighting, zero_rows)
  } else {
    all_rows(row_count, groupings, proof_only(weighting))
  }

  Selection.of(is_used)
}

pub fn Selection.of(is_used: [Bool]) -> Selection {
  claim is_split(result.used, result.removed, is_used.size)
  claim every row in result.used { is_used[row] }
  claim every row in result.removed { not is_used[row] }

  var used = room_for(is_used.size, Size(0)), removed = List<Size>()
  for row in 0..is_used.size {
    invariant is_split(used, removed, row)
    invariant every each in used { each < row and is_used[each] }
    invariant every each in removed { each < row and not is_used[each] }

    if is_used[row] { used.push(row) } else { removed.push(row) }
  }

  Selection { used, removed }
}

fn all_rows(row_count: Size, groupings: [Grouping], weighting: ProofOnly<Weighting>) -> List<Bool> {
  proved require every each in groupings {
    each.group_of.size == row_count and not each.sizes.has(1)
  }

  claim result.size == row_count and every each in result { each }
  claim every each in groupings { all_listed(each.group_of, weighting, result, []) } by {
    none_starts_alone(each, weighting, result)
  }

  List.filled(row_count, true)
}

fn survivors(
  row_count: Size,
  groupings: [Grouping],
  weighting: Weighting,
  zero_rows: [Size],
) -> List<Bool> {
  proved require every each in groupings { each.group_of.size == row_count }
  proved require every row in zero_rows { row < row_count and weighting.is_zero(row) }
  claim result.size == row_count and every row in zero_rows { not result[row] }
  claim every each in groupings { all_listed(each.group_of, weighting, result, []) }
  claim keeps_all_it_can(groupings, weighting, result)

  var is_used = List.filled(row_count, true), leaving = copy zero_rows, tallies = List<Tally>()
  for at, grouping in groupings {
    invariant tallies.size == at

    tallies.push(Tally.new(grouping, weighting, proof_only(is_used), edit leaving))
  }

  while leaving.pop() is some(row) {
    decreases (is_used.count(each => each), leaving.size)
    invariant is_used.size == row_count and tallies.size == groupings.size
    invariant every i in 0..groupings.size { tallies[i].is_of(groupings[i], is_used) }
    invariant every i in 0..groupings.size {
      all_listed(groupings[i].group_of, weighting, is_used, leaving)
    }

    invariant all_must_go(groupings, weighting, is_used, leaving)
    invariant every each in zero_rows { leaving.has(each) or not is_used[each] }

    // Every choice of rows in which none is alone or zero is still among those left.
    invariant keeps_all_it_can(groupings, weighting, is_used)

    if not is_used[row] { continue }
    spec before = is_used
    proof removal_is_needed(groupings, weighting, before, row)
    is_used[row] = false
    for at, grouping in groupings {
      invariant every i in 0..at { tallies[i].is_of(groupings[i], is_used) }
      invariant every i in at..groupings.size { tallies[i].is_of(groupings[i], before) }
      invariant every i in 0..at {
        all_listed(groupings[i].group_of, weighting, is_used, leaving)
      }

      invariant every i in at..groupings.size {
        all_listed(groupings[i].group_of, weighting, before, leaving + [row])
      }

      invariant all_must_go(groupings, weighting, is_used, leaving)
      invariant every each in zero_rows { leaving.has(each) or not is_used[each] }

      tallies[at].remove(grouping, weighting, row, proof_only(before), edit leaving)
    }
  }

  is_used
}

// For each group, how many rows it has left and the sum of their numbers. When one row is left,
// the sum is that row, so nothing has to search for it.
type Tally { counts: List<Int>, row_sums: List<Int> }

// Counts every row, and adds those that start out alone to `alone`.
fn Tally.new(
  grouping: Grouping,
  weighting: Weighting,
  is_used: ProofOnly<List<Bool>>,
  edit alone: List<Size>,
) -> Tally {
  proved require is_used.size == grouping.group_of.size, every each in is_used { each }
  claim result.is_of(grouping, is_used)
  claim adds_lone_rows(grouping.group_of, weighting, is_used, old alone, alone)

  var row_sums = List.filled(grouping.group_count(), 0)
  for row, group in grouping.group_of {
    invariant every at, sum in row_sums { sum == sum_left(grouping.group_of, is_used, at, row) }
    invariant every each in 0..row {
      if is_alone(grouping.group_of, weighting, is_used, each) { alone.has(each) }
    }

    row_sums[group] = row_sums[group].checked_add(row) else too_many_rows()
    if grouping.sizes[group] == 1 and weighting.count(row) < 2 { alone.push(row) }
  }

  Tally { counts: grouping.sizes.map(size => Int(size)), row_sums }
}

fn too_many_rows() -> never { panic("a model has fewer than 2^32 rows") }

// Takes a row out of its group. If that leaves a row alone there, it's added to `alone`.
fn Tally.remove(
  edit self,
  grouping: Grouping,
  weighting: Weighting,
  row: Size,
  was_used: ProofOnly<List<Bool>>,
  edit alone: List<Size>,
) {
  proved require @is_of(grouping, was_used), row < was_used.size, was_used[row]
  proved require all_listed(grouping.group_of, weighting, was_used, alone + [row])
  spec is_used = was_used.with_item_at(row, false)
  claim @is_of(grouping, is_used)
  claim adds_lone_rows(grouping.group_of, weighting, is_used, old alone, alone)

  group = grouping.group_of[row]
  proof one_less_in_its_group(grouping, was_used, row)
  proof few_left(grouping.group_of, is_used, group, is_used.size)
  @counts[group] -= 1
  @row_sums[group] -= row
  if @counts[group] == 1 and weighting.count(@row_sums[group]) < 2 { alone.push(@row_sums[group]) }
}
