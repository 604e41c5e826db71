// How a pass over the rows is divided. Each core gets a part, and works through it a tile at a
// time, so that what it works out for those rows stays in its fastest cache.

import parallel
import ./lanes { Lanes, zero, zeros }
import ./layout { Groups }
import ./wide { Wide }

pub const tile_size = 512

// It depends only on the data, so that sums round alike on any machine. Each part has its own
// totals, so more parts would cost memory.
pub fn part_count(row_count: Size) -> Size {
  if row_count < 8192 { 1 } else { 4 }
}

// Where each part of the rows starts, and then where the last one ends.
pub fn part_bounds(row_count: Size) -> List<Int> {
  claim result.size >= 2
    and every k in 1..result.size { 0 <= result[k - 1] <= result[k] <= row_count }
  claim result.all(bound => 0 <= bound <= row_count)

  count = part_count(row_count)
  List.filled_by(count + 1, part => part * row_count / count)
}

pub fn map_parts<T>(rows: [Size], work: pure fn([Size]) -> T) -> List<T> {
  bounds = part_bounds(rows.size)
  parallel.filled_by(bounds.size - 1, part => work(rows[bounds[part]..bounds[part + 1]]))
}

// One part's total for each group. It has only the range of groups that the part's rows are in,
// which is short if the rows are sorted.
pub type Totals { first: Size, sums: List<Lanes>, errors: List<Lanes> }
  where errors.is_empty() or errors.size == sums.size

// `rows` are in increasing order. If it `keeps_errors`, each sum has its rounding error beside it
// (Knuth's two-sum). In a group of a million rows, a plain sum's error can be so large that the
// mean would never vanish.
pub fn Totals.new(groups: Groups, rows: [Size], keeps_errors: Bool = false) -> Totals {
  require not rows.is_empty()

  (first, last) = range_of(groups.group_of[rows[0]..=rows[rows.size - 1]])
  count = last - first + 1
  Totals { first, sums: zeros(count), errors: zeros(if keeps_errors { count } else { 0 }) }
}

simd fn range_of(groups: [u32]) -> (Size, Size) {
  var first = u32.max_value(), last = u32(0)
  for group in groups { (first, last) = (min(first, group), max(last, group)) }
  (first, last)
}

pub simd fn Totals.add(edit self, group_of: [u32], rows: [Size], values: [Lanes]) {
  require values.size == rows.size, not rows.is_empty()

  first = @first
  edit sums = @sums[..]
  if @errors.is_empty() {
    // Sorted rows would each wait for the last one's store, so a streak is added up apart.
    var group = group_of[rows[0]], streak = zero
    for at, row in rows {
      if group_of[row] != group {
        sums[group - first] += streak
        (group, streak) = (group_of[row], zero)
      }

      streak += values[at]
    }

    sums[group - first] += streak
    return
  }

  for at, row in rows {
    group = group_of[row] - first
    before = sums[group]
    after = before + values[at]
    added = after - before
    sums[group] = after
    @errors[group] += (before - (after - added)) + (values[at] - added)
  }
}

// Adds up the parts' totals.
pub fn merged(groups: Groups, parts: [read Totals]) -> List<Lanes> {
  claim result.size == groups.sizes.size

  var totals = zeros(groups.sizes.size)
  totals.parallel_chunks(4096, (start, edit chunk) => {
    for part in parts { add_overlap(edit chunk, part.first - start, part.sums) }
    for part in parts { add_overlap(edit chunk, part.first - start, part.errors) }
  })

  totals
}

fn add_overlap(edit totals: [Lanes], offset: Int, sums: [Lanes]) {
  (start, end) = (max(offset, 0), min(offset + sums.size, totals.size))
  if start < end {
    lanes.add(edit totals[start..end], sums[start - offset..end - offset])
  }
}

// The totals have to keep their errors, which become the low parts.
pub simd fn Totals.add_wide(edit self, group_of: [u32], rows: [Size], values: [Wide]) {
  require values.size == rows.size

  for at, row in rows {
    group = group_of[row] - @first
    sum = Wide { high: @sums[group], low: @errors[group] }.plus(values[at])
    (@sums[group], @errors[group]) = (sum.high, sum.low)
  }
}

// Like `merged`, but it doesn't round until all the parts are added.
pub simd fn merged_wide(groups: Groups, parts: [read Totals]) -> List<Lanes> {
  var totals = zeros(groups.sizes.size)
  for group, edit total in totals {
    var sum = Wide {}
    for part in parts {
      at = group - part.first
      if 0 <= at < part.sums.size {
        sum = sum.plus(Wide { high: part.sums[at], low: part.errors[at] })
      }
    }

    total = sum.high
  }

  totals
}
