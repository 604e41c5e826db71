// The rows, sorted by one grouping, which is called the lead. A run is the rows of one of its
// groups. With each run in one place, its mean can be taken and subtracted with no table of totals.

import parallel
import ./layout { Groups, Layout }
import ./tiles { part_count }

// The runs of a range of the lead's groups, from `first` on. Within a run, rows keep their order.
pub type Runs {
  pub readonly first: Size,
  pub readonly sizes: List<Size>,   // For each run, how many rows it has.
  pub readonly width: Size,         // How many other groupings there are.
  pub readonly members: List<u32>,  // For each row, its group in each of those.
  // The mass of each row and of each run. They're empty if each row's is 1.
  pub readonly row_masses: List<F64> = [],
  run_masses: List<F64> = [],
  pub readonly heaviest: List<Size> = [],  // For each run, that row's position in it.
}

pub inline fn Runs.row_mass(self, at: Size) -> F64 {
  if @row_masses.is_empty() { 1.0 } else { @row_masses[at] }
}

pub inline fn Runs.run_mass(self, run: Size) -> F64 {
  if @run_masses.is_empty() { F64(@sizes[run]) } else { @run_masses[run] }
}

// Returns parts that have about the same number of rows.
pub fn sort(layout: Layout, lead: Groups, others: [[u32]]) -> List<Runs> {
  bounds = ranges_of(lead.sizes, layout.rows.size)
  parallel.filled_by(bounds.size - 1, part => {
    var runs = Runs.new(layout, lead, bounds[part], bounds[part + 1], others)
    if layout.masses.are_given() { runs.weigh(layout, lead) }
    runs
  })
}

// Divides groups into ranges, and returns where each starts and then where the last one ends.
pub fn ranges_of(sizes: [Size], row_count: Size) -> List<Int> {
  claim result.size >= 2 and result.all(bound => 0 <= bound <= sizes.size)

  // Starting a run takes about as long as this many rows do.
  start_cost = 4
  count = part_count(row_count)
  share = (row_count + start_cost * sizes.size).ceil_div(count)
  var bounds: List<Int> = [0], cost = 0
  for group, size in sizes {
    if cost >= share * bounds.size { bounds.push(group) }
    cost += size + start_cost
  }

  bounds.push(sizes.size)
  bounds
}

pub fn Runs.new(layout: Layout, lead: Groups, first: Size, end: Size, others: [[u32]]) -> Runs {
  require first <= end <= lead.sizes.size

  sizes = lead.sizes[first..end]
  width = others.size
  var members = List.filled(width * sizes.sum(), u32(0)), next = starts_of(sizes)
  var places = [Size(0); batch_size]
  visit_rows(layout, lead.group_of, first, end, found => {
    for at, row in found {
      run = lead.group_of[row] - first
      places[at] = width * next[run]
      next[run] += 1
    }

    for way, group_of in others {
      for at, row in found { members[places[at] + way] = group_of[row] }
    }
  })

  Runs { first, sizes, width, members }
}

fn Runs.weigh(edit self, layout: Layout, lead: Groups) {
  var of_rows = List.filled(@sizes.sum(), 0.0), of_runs = List.filled(@sizes.size, 0.0)
  var next = starts_of(@sizes)
  visit_rows(layout, lead.group_of, @first, @first + @sizes.size, found => {
    for row in found {
      (run, mass) = (lead.group_of[row] - @first, layout.masses.of_rows[row])
      of_rows[next[run]] = mass
      of_runs[run] += mass
      next[run] += 1
    }
  })

  @heaviest = List.filled_by(@sizes.size, run => {
    of_rows[next[run] - @sizes[run]..next[run]].find_max_by(mass => mass) else 0
  })

  (@row_masses, @run_masses) = (of_rows, of_runs)
}

// Where each run starts, counted in rows.
pub fn starts_of(sizes: [Size]) -> List<Size> {
  claim result.size == sizes.size

  var total = 0
  sizes.map(size => {
    total += size
    Size(total - size)
  })
}

const batch_size = 512

// Passes the used rows whose groups are in `first..end` to `visit`, in order and in batches.
pub fn visit_rows(layout: Layout, group_of: [u32], first: Size, end: Size, visit: fn([Size])) {
  var found = [Size(0); batch_size]
  for start in 0..group_of.size by batch_size {
    count = find_rows(layout.used_bits, group_of, start, u32(first), u32(end - first), edit found)
    visit(found[..count])
  }
}

// Looks at one batch of rows, 64 at a time, and returns how many it found.
simd fn find_rows(
  used_bits: [u64],
  group_of: [u32],
  start: Size,
  first: u32,
  span: u32,
  edit found: [Size],
) -> Size {
  var count = 0
  for base in start..min(start + batch_size, group_of.size) by 64 {
    groups = group_of[base..].first_items(64)
    var bits: u64 = 0
    if groups.size == 64 {
      bits = u64(bits_in_range(groups[..32], first, span))
        | (u64(bits_in_range(groups[32..], first, span)) << 32)
    } else {
      for at, group in groups { bits |= u64(Int(group -% first < span)) << at }
    }

    bits &= used_bits[base / 64]
    while bits != 0 {
      found[count] = base + bits.trailing_zeros()
      count += 1
      bits &= bits - 1
    }
  }

  count
}

// A group before `first` wraps around to beyond the span, so one comparison tests both ends.
inline fn bits_in_range(groups: [u32], first: u32, span: u32) -> u32 {
  require groups.size == 32

  var bits: u32 = 0
  for at in 0..32 {
    bits |= if groups[at] -% first < span { u32(1) << at } else { 0 }
  }

  bits
}

// A stayer is a run whose rows all have the same first member, such as a worker who never leaves
// a firm. That member's effect is all in the run's mean, so the sweeps can leave it out. Many
// stayers are then alike, and `stayers` has each just once. `counts` says how many it stands for.
pub data Folded { movers: Runs, stayers: Runs, counts: List<F64> }

// Returns none if too few rows are stayers' for it to be worth a copy, or if the rows have masses,
// since few stayers are then alike.
pub fn Runs.folded(self) -> Folded? {
  if not @row_masses.is_empty() { return none }

  var staying = 0
  @visit(members => {
    if is_stayer(members, @width) { staying += members.size }
  })

  if 3 * staying <= @members.size { return none }

  var movers = Runs { first: 0, sizes: [], width: @width, members: [] }
  var counts = Map<List<u32>, F64>(), pattern = List<u32>()
  movers.members.reserve_exact(@members.size - staying)
  @visit(members => {
    if not is_stayer(members, @width) {
      movers.sizes.push(members.size / @width)
      movers.members.extend(members)
    } else if @width > 1 {
      pattern.clear()
      for at in 0..members.size by @width {
        for way in 1..@width { pattern.push(members[at + way]) }
      }

      counts.get_or_insert(pattern, 0.0) += 1.0
    }
  })

  patterns = counts.keys()
  sizes = patterns.map(each => Size(each.size / (@width - 1)))
  stayers = Runs { first: 0, sizes, width: @width - 1, members: patterns.flatten() }
  Folded { movers, stayers, counts: counts.values() }
}

// Passes the members of each run that has any.
inline fn Runs.visit(self, visit: fn([u32])) {
  var at = 0
  for size in @sizes {
    members = @members[at..at + @width * size]
    if not members.is_empty() { visit(members) }
    at += members.size
  }
}

inline fn is_stayer(members: [u32], width: Size) -> Bool {
  for at in width..members.size by width {
    if members[at] != members[0] { return false }
  }

  true
}
