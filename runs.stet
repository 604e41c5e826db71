// The rows, sorted by one grouping, which is called the lead. A run is the rows of one of its
// groups. With each run in one place, its mean can be taken and subtracted with no table of totals.

import parallel
import ./layout { Groups }
import ./tiles { part_count }

// The runs of a range of the lead's groups, from `first` on. Within a run, rows keep their order.
pub type Runs {
  pub readonly first: Size,
  pub readonly sizes: List<Size>,   // For each run, how many rows it has.
  pub readonly width: Size,         // How many other groupings there are.
  pub readonly members: List<u32>,  // For each row, its group in each of those.
}

// Returns parts that have about the same number of rows.
pub fn sort(rows: [Size], lead: Groups, others: [[u32]]) -> List<Runs> {
  bounds = ranges_of(lead.sizes, rows.size)
  parallel.filled_by(bounds.size - 1, part => {
    Runs.new(rows, lead, bounds[part], bounds[part + 1], others)
  })
}

// Divides groups into ranges, and returns where each starts and then where the last one ends.
pub fn ranges_of(sizes: [Size], row_count: Size) -> List<Int> {
  // Starting a run takes about as long as this many rows do.
  start_cost = 4
  count = part_count(row_count)
  share = (row_count + start_cost * sizes.size).ceil_div(count)
  var bounds: List<Int> = [0], cost = 0
  for group, size in sizes {
    if cost >= share * bounds.size { bounds.push(group) }
    cost += size + start_cost
  }

  bounds.push(sizes.size)
  bounds
}

pub fn Runs.new(rows: [Size], lead: Groups, first: Size, end: Size, others: [[u32]]) -> Runs {
  sizes = lead.sizes[first..end]
  width = others.size
  var members = List.filled(width * sizes.sum(), u32(0)), next = starts_of(sizes)
  var places = [Size(0); batch_size]
  visit_rows(rows, lead.group_of, first, end, found => {
    for at, row in found {
      run = lead.group_of[row] - first
      places[at] = width * next[run]
      next[run] += 1
    }

    for way, group_of in others {
      for at, row in found { members[places[at] + way] = group_of[row] }
    }
  })

  Runs { first, sizes, width, members }
}

// Where each run starts, counted in rows.
pub fn starts_of(sizes: [Size]) -> List<Size> {
  var total = 0
  sizes.map(size => {
    total += size
    Size(total - size)
  })
}

const batch_size = 512

// Passes the rows whose groups are in `first..end` to `visit`, in order and in batches.
pub inline fn visit_rows(rows: [Size], group_of: [u32], first: Size, end: Size, visit: fn([Size])) {
  var found = [Size(0); batch_size]
  for batch in rows.chunks(batch_size) {
    // A branch here would go either way at random.
    var count = 0
    for row in batch {
      found[count] = row
      count += Int((first <= group_of[row]) & (group_of[row] < end))
    }

    visit(found[..count])
  }
}
