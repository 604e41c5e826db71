// The grouping with the most groups is the lead. Its means are subtracted again whenever another
// grouping's are, so they're always zero, and a sweep has to keep track only of the other groups.
// Those are numbered in one sequence here, a grouping at a time, from the largest down.
// A number that's called `other` is a grouping's position in that order, and not in the layout.

import parallel
import ./connections { Connections }
import ./lanes { Lanes, share_of, zero, zeros }
import ./layout { Layout }
import ./runs { Folded, Run, Runs }

// A longer step would blow up the rounding in a group's total.
const most_boost = 1024.0

pub type Others {
  pub readonly lead: Size,
  pub readonly groupings: List<Size>,  // Their positions in the layout.
  pub readonly starts: List<Size>,  // Where each one's groups start, and then where the last's end.
  pub readonly masses: List<F64>,  // For each group, its mass,
  pub readonly shares: List<F64>,  // and one over that, or 0 if it's empty.
  pub readonly parts: List<Runs>,
  folded: List<Folded?>,  // For each part.
  // For each group, the set that its grouping and the lead alone would give it.
  set_of: List<Size>,
  set_shares: List<F64>,
  pub readonly boosts: List<F64>,  // For each group, if the rows have masses.
}
  where starts.size == groupings.size + 1,
    folded.size == parts.size,
    shares.size == masses.size,
    set_of.size == masses.size

pub fn Others.new(layout: Layout, connections: Connections) -> Others {
  var groupings = List.filled_by(layout.groupings.size, at => Size(at))
  groupings.sort_by(at => -layout.groupings[at].count())
  lead = groupings.remove(0)
  var starts: List<Size> = [0], masses = List<F64>()
  var set_of = List<Size>(), set_masses = List<F64>()
  for at in groupings {
    sets = connections.between(lead, at)
    first_set = set_masses.size
    set_masses.grow_by(sets.count, 0.0)
    for group, set in sets.of_groups(layout, at) {
      mass = layout.group_mass(at, group)
      masses.push(mass)
      set_of.push(first_set + set)
      set_masses[first_set + set] += mass
    }

    starts.push(masses.size)
  }

  members = groupings.map(at => layout.groupings[at].group_of)
  parts = runs.sort(layout, layout.groupings[lead], members)
  Others {
    lead,
    groupings,
    starts,
    shares: masses.map(share_of),
    boosts: if layout.masses.are_given() { boosts_of(masses, parts, starts) } else { [] },
    masses,
    folded: parallel.map(parts, part => part.folded()),
    parts,
    set_of,
    set_shares: set_masses.map(share_of),
  }
}

// A heavy row can make up most of both its group and its run. The run's mean then takes back most
// of what the group's does, and the group needs a step that's so many times as long.
fn boosts_of(masses: [F64], parts: [Runs], starts: [Size]) -> List<F64> {
  of_parts = parallel.map(parts, runs => {
    var kept = List.filled(masses.size, 0.0), in_run = List.filled(masses.size, 0.0)
    for number in 0..runs.count() {
      (run, share) = (runs.run(number), share_of(runs.mass_of(number)))
      for other in 0..run.width {
        for row, mass in run.row_masses { in_run[starts[other] + run.member(row, other)] += mass }
        for row in 0..run.size {
          group = starts[other] + run.member(row, other)
          mass = replace(edit in_run[group], 0.0)
          kept[group] += mass * (1.0 - mass * share)
        }
      }
    }

    kept
  })

  List.filled_by(masses.size, group => {
    1.0 / max(of_parts.sum(kept => kept[group]) * share_of(masses[group]), 1.0 / most_boost)
  })
}

pub simd fn Others.boost(self, edit means: [Lanes]) {
  for group, boost in @boosts { means[group] *= boost }
}

pub fn Others.group_count(self, other: Size) -> Size {
  require other < @groupings.size

  @starts[other + 1] - @starts[other]
}

// Takes an item for each of the other groups, and returns those of one grouping.
pub inline fn slice_of<T>(items: [T], others: Others, other: Size) -> edit [T] {
  items[others.starts[other]..others.starts[other + 1]]
}

// Turns the lead's totals into its means, and takes those out of the other groups' totals. Returns
// how much of the sum of squares they explain.
pub fn Others.take_lead_means(self, edit lead: [Lanes], edit totals: [Lanes]) -> Lanes {
  found = parallel.map_parts(edit lead, @bounds(), (part, edit means) => {
    var changes = zeros(@masses.size)
    explained = subtract_means(@parts[part], @starts, edit means, edit changes)
    (explained, changes)
  })

  var explained = zero
  for (squares, changes) in found {
    explained += squares
    lanes.add(edit totals, changes)
  }

  explained
}

simd fn subtract_means(
  runs: Runs,
  starts: [Size],
  edit lead: [Lanes],
  edit totals: [Lanes],
) -> Lanes {
  require lead.size == runs.count(), starts.size > runs.width

  var explained = zero
  for number in 0..runs.count() {
    run = runs.run(number)
    mean = lead[number] * share_of(runs.mass_of(number))
    explained += mean * lead[number]
    lead[number] = mean
    for other in 0..run.width {
      edit of_other = totals[starts[other]..]
      for row in 0..run.size { of_other[run.member(row, other)] -= mean * run.row_mass(row) }
    }
  }

  explained
}

// Finds each group's total of what these effects add to the rows, once the lead's means are out.
// `totals` has a list for each part, and the answer is left in the first.
pub fn Others.find_totals(self, effects: [Lanes], edit totals: [List<Lanes>]) {
  totals.parallel_each((part, edit sums) => {
    // Another core wrote the effects, and they come over much faster in order than at random.
    for group, edit sum in sums {
      effects.prefetch(group)
      sum = zero
    }

    if @folded[part] is some(folded) {
      add_totals(folded.movers, @starts, effects, edit sums)
      add_stayers_totals(folded, @starts[1..], effects, edit sums)
    } else if @parts[part].have_masses() {
      add_weighted_totals(@parts[part], @starts, effects, edit sums)
    } else {
      add_totals(@parts[part], @starts, effects, edit sums)
    }
  })

  for part in 1..totals.size {
    totals.edit_two(0, part, (edit sum, edit more) => lanes.add(edit sum, more))
  }
}

// Nearly all of a sweep's time is spent here, so the usual widths get loops of their own.
simd fn add_totals(runs: Runs, starts: [Size], effects: [Lanes], edit totals: [Lanes]) {
  require totals.size == effects.size

  match runs.width {
    1 => add_totals_of_width(runs, 1, [0], effects, edit totals, (_, rest) => rest)
    2 => add_totals_of_width(runs, 2, [0, starts[1]], effects, edit totals, (_, rest) => rest)
    else => add_totals_of_width(runs, runs.width, starts, effects, edit totals, (_, rest) => rest)
  }
}

simd fn add_stayers_totals(folded: Folded, starts: [Size], effects: [Lanes], edit totals: [Lanes]) {
  runs = folded.stayers
  add_totals_of_width(
    runs,
    runs.width,
    starts,
    effects,
    edit totals,
    (number, rest) => rest * folded.counts[number],
  )
}

inline fn add_totals_of_width(
  runs: Runs,
  width: Size,
  starts: [Size],
  effects: [Lanes],
  edit totals: [Lanes],
  weighted: fn(Size, Lanes) -> Lanes,
) {
  for number in 0..runs.count() {
    run = runs.run_of_width(number, width)
    var sum = zero
    for row in 0..run.size { sum += effects_of(run, row, starts, effects) }
    mean = sum * share_of(F64(run.size))
    for row in 0..run.size {
      rest = weighted(number, effects_of(run, row, starts, effects) - mean)
      for other in 0..width { totals[starts[other] + run.member(row, other)] += rest }
    }
  }
}

simd fn add_weighted_totals(runs: Runs, starts: [Size], effects: [Lanes], edit totals: [Lanes]) {
  require totals.size == effects.size

  match runs.width {
    1 => add_weighted_totals_of_width(runs, 1, [0], effects, edit totals)
    2 => add_weighted_totals_of_width(runs, 2, [0, starts[1]], effects, edit totals)
    else => add_weighted_totals_of_width(runs, runs.width, starts, effects, edit totals)
  }
}

inline fn add_weighted_totals_of_width(
  runs: Runs,
  width: Size,
  starts: [Size],
  effects: [Lanes],
  edit totals: [Lanes],
) {
  for number in 0..runs.count() {
    run = runs.run_of_width(number, width)
    if run.size == 0 { continue }

    // The heaviest row is close to the mean. Measuring from it keeps the digits of that difference.
    origin = effects_of(run, runs.heaviest[number], starts, effects)
    var sum = zero
    for row, mass in run.row_masses {
      sum += (effects_of(run, row, starts, effects) - origin) * mass
    }

    mean = sum * share_of(runs.mass_of(number))
    for row, mass in run.row_masses {
      rest = (effects_of(run, row, starts, effects) - origin - mean) * mass
      for other in 0..width { totals[starts[other] + run.member(row, other)] += rest }
    }
  }
}

// What the effects add to one row.
inline fn effects_of(run: Run, row: Size, starts: [Size], effects: [Lanes]) -> Lanes {
  var sum = effects[starts[0] + run.member(row, 0)]
  for other in 1..run.width { sum += effects[starts[other] + run.member(row, other)] }
  sum
}

// Turns the lead's means into its effects, by taking out what the other effects add to them.
pub fn Others.adjust_lead(self, edit lead: [Lanes], effects: [Lanes]) {
  parallel.parts(edit lead, @bounds(), (part, edit means) => {
    subtract_effects(@parts[part], @starts, effects, edit means)
  })
}

simd fn subtract_effects(runs: Runs, starts: [Size], effects: [Lanes], edit lead: [Lanes]) {
  require lead.size == runs.count(), starts.size > runs.width

  for number in 0..runs.count() {
    run = runs.run(number)
    var sum = zero
    for other in 0..run.width {
      of_other = effects[starts[other]..]
      for row in 0..run.size { sum += of_other[run.member(row, other)] * run.row_mass(row) }
    }

    lead[number] -= sum * share_of(runs.mass_of(number))
  }
}

fn Others.bounds(self) -> List<Int> { [0] + @parts.map(part => part.first + part.count()) }

// With the lead's means out, a set's totals add up to zero. No effects can remove the rounding
// error in that sum, and a sweep that tried would run wild, so it's taken out here.
pub simd fn Others.drop_rounding(self, edit totals: [Lanes]) {
  require totals.size == @masses.size

  var sums = zeros(@set_shares.size)
  for group, set in @set_of { sums[set] += totals[group] }
  for set, share in @set_shares { sums[set] *= share }
  for group, set in @set_of { totals[group] -= sums[set] * @masses[group] }
}

// Takes out each set's average effect, which the lead's effects would only have to cancel.
pub simd fn Others.center(self, edit effects: [Lanes]) {
  require effects.size == @masses.size

  var sums = zeros(@set_shares.size)
  for group, set in @set_of { sums[set] += effects[group] * @masses[group] }
  for group, set in @set_of { effects[group] -= sums[set] * @set_shares[set] }
}
