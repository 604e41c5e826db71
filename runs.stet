// The rows, sorted by one grouping, which is called the lead. A run is the rows of one of its
// groups. With each run in one place, its mean can be taken and subtracted with no table of totals.

import parallel
import ./layout { Groups, Layout }
import ./tiles { part_count }

// The runs of a range of the lead's groups, from `first` on. Within a run, rows keep their order.
pub type Runs {
  pub readonly first: Size,
  starts: List<Size>,        // Where each run's rows start, and then where the last one's end.
  pub readonly width: Size,  // How many other groupings there are.
  members: List<u32>,        // For each row, its group in each of those.
  // The mass of each row and of each run. They're empty if each row's is 1.
  row_masses: List<F64> = [],
  run_masses: List<F64> = [],
  pub readonly heaviest: List<Size> = [],  // For each run, that row's position in it.
} where not starts.is_empty()

// One of the runs. Its rows are numbered from 0, and `start` is how many the earlier runs have.
pub data Run { start: Size, size: Size, width: Size, members: [u32], row_masses: [F64] }

pub inline fn Runs.count(self) -> Size { @starts.size - 1 }

pub inline fn Runs.row_count(self) -> Size { @starts[@count()] }

pub inline fn Runs.have_masses(self) -> Bool { not @row_masses.is_empty() }

pub inline fn Runs.size_of(self, number: Size) -> Size { @starts[number + 1] - @starts[number] }

pub inline fn Runs.mass_of(self, number: Size) -> F64 {
  if @run_masses.is_empty() { F64(@size_of(number)) } else { @run_masses[number] }
}

pub inline fn Runs.run(self, number: Size) -> Run { @run_of_width(number, @width) }

// `width` has to be the runs' own. A loop that passes a constant is compiled for just that width.
pub inline fn Runs.run_of_width(self, number: Size, width: Size) -> Run {
  (start, size) = (@starts[number], @size_of(number))
  Run {
    start,
    size,
    width,
    members: @members[width * start..width * (start + size)],
    row_masses: if @have_masses() { @row_masses[start..start + size] } else { [] },
  }
}

// A row's group in one of the other groupings.
pub inline fn Run.member(self, row: Size, other: Size) -> u32 { @members[@width * row + other] }

pub inline fn Run.row_mass(self, row: Size) -> F64 {
  if @row_masses.is_empty() { 1.0 } else { @row_masses[row] }
}

// For each run, the place of its first row. Counting those up deals the rows out in order.
pub fn Runs.first_places(self) -> List<Size> { copy @starts[..@count()] }

// Returns parts that have about the same number of rows.
pub fn sort(layout: Layout, lead: Groups, others: [[u32]]) -> List<Runs> {
  bounds = ranges_of(lead.sizes, layout.rows.size)
  parallel.filled_by(bounds.size - 1, part => {
    var runs = Runs.new(layout, lead, bounds[part], bounds[part + 1], others)
    if layout.masses.are_given() { runs.weigh(layout, lead) }
    runs
  })
}

// Divides groups into ranges, and returns where each starts and then where the last one ends.
pub fn ranges_of(sizes: [Size], row_count: Size) -> List<Int> {
  claim result.size >= 2 and result.all(bound => 0 <= bound <= sizes.size)

  // Starting a run takes about as long as this many rows do.
  start_cost = 4
  count = part_count(row_count)
  share = (row_count + start_cost * sizes.size).ceil_div(count)
  var bounds: List<Int> = [0], cost = 0
  for group, size in sizes {
    if cost >= share * bounds.size { bounds.push(group) }
    cost += size + start_cost
  }

  bounds.push(sizes.size)
  bounds
}

pub fn Runs.new(layout: Layout, lead: Groups, first: Size, end: Size, others: [[u32]]) -> Runs {
  require first <= end <= lead.sizes.size

  (starts, width) = (starts_of(lead.sizes[first..end]), others.size)
  var members = List.filled(width * starts[end - first], u32(0)), next = copy starts
  var places = [Size(0); batch_size]
  visit_rows(layout, lead.group_of, first, end, found => {
    for at, row in found {
      run = lead.group_of[row] - first
      places[at] = width * next[run]
      next[run] += 1
    }

    for other, group_of in others {
      for at, row in found { members[places[at] + other] = group_of[row] }
    }
  })

  Runs { first, starts, width, members }
}

fn Runs.weigh(edit self, layout: Layout, lead: Groups) {
  var of_rows = List.filled(@row_count(), 0.0), of_runs = List.filled(@count(), 0.0)
  var next = @first_places()
  visit_rows(layout, lead.group_of, @first, @first + @count(), found => {
    for row in found {
      (run, mass) = (lead.group_of[row] - @first, layout.masses.of_rows[row])
      of_rows[next[run]] = mass
      of_runs[run] += mass
      next[run] += 1
    }
  })

  @heaviest = List.filled_by(@count(), run => {
    of_rows[@starts[run]..@starts[run + 1]].find_max_by(mass => mass) else 0
  })

  (@row_masses, @run_masses) = (of_rows, of_runs)
}

// Where each of these runs starts, counted in rows, and then where the last one ends.
pub fn starts_of(sizes: [Size]) -> List<Size> {
  claim result.size == sizes.size + 1

  var starts = List.filled(sizes.size + 1, Size(0))
  for at, size in sizes { starts[at + 1] = starts[at] + size }
  starts
}

const batch_size = 512

// Passes the used rows whose groups are in `first..end` to `visit`, in order and in batches.
pub fn visit_rows(layout: Layout, group_of: [u32], first: Size, end: Size, visit: fn([Size])) {
  var found = [Size(0); batch_size]
  for start in 0..group_of.size by batch_size {
    count = find_rows(layout.used_bits, group_of, start, u32(first), u32(end - first), edit found)
    visit(found[..count])
  }
}

// Looks at one batch of rows, 64 at a time, and returns how many it found.
simd fn find_rows(
  used_bits: [u64],
  group_of: [u32],
  start: Size,
  first: u32,
  span: u32,
  edit found: [Size],
) -> Size {
  var count = 0
  for base in start..min(start + batch_size, group_of.size) by 64 {
    groups = group_of[base..].first_items(64)
    var bits: u64 = 0
    if groups.size == 64 {
      bits = u64(bits_in_range(groups[..32], first, span))
        | (u64(bits_in_range(groups[32..], first, span)) << 32)
    } else {
      for at, group in groups { bits |= u64(Int(group -% first < span)) << at }
    }

    bits &= used_bits[base / 64]
    while bits != 0 {
      found[count] = base + bits.trailing_zeros()
      count += 1
      bits &= bits - 1
    }
  }

  count
}

// A group before `first` wraps around to beyond the span, so one comparison tests both ends.
inline fn bits_in_range(groups: [u32], first: u32, span: u32) -> u32 {
  require groups.size == 32

  var bits: u32 = 0
  for at in 0..32 {
    bits |= if groups[at] -% first < span { u32(1) << at } else { 0 }
  }

  bits
}

// A stayer is a run whose rows all have the same first member, such as a worker who never leaves
// a firm. That member's effect is all in the run's mean, so the sweeps can leave it out. Many
// stayers are then alike, and `stayers` has each just once. `counts` says how many it stands for.
pub data Folded { movers: Runs, stayers: Runs, counts: List<F64> }

// Returns none if too few rows are stayers' for it to be worth a copy, or if the rows have masses,
// since few stayers are then alike.
pub fn Runs.folded(self) -> Folded? {
  if @have_masses() { return none }

  var staying = 0
  for number in 0..@count() {
    run = @run(number)
    if run.is_stayer() { staying += run.members.size }
  }

  if 3 * staying <= @members.size { return none }

  var movers = Runs { first: 0, starts: [0], width: @width, members: [] }
  var counts = Map<List<u32>, F64>(), pattern = List<u32>()
  movers.members.reserve_exact(@members.size - staying)
  for number in 0..@count() {
    run = @run(number)
    if not run.is_stayer() {
      movers.starts.push(movers.row_count() + run.size)
      movers.members.extend(run.members)
    } else if @width > 1 and run.size > 0 {
      pattern.clear()
      for row in 0..run.size {
        for other in 1..@width { pattern.push(run.member(row, other)) }
      }

      counts.get_or_insert(pattern, 0.0) += 1.0
    }
  }

  patterns = counts.keys()
  starts = starts_of(patterns.map(each => Size(each.size / (@width - 1))))
  stayers = Runs { first: 0, starts, width: @width - 1, members: patterns.flatten() }
  Folded { movers, stayers, counts: counts.values() }
}

inline fn Run.is_stayer(self) -> Bool {
  if @width == 0 { return true }
  for row in 1..@size {
    if @member(row, 0) != @member(0, 0) { return false }
  }

  true
}
