// Works out which effects may be compared, and which may be added up.
//
// Many choices of effects fit equally well: add 5 to each store in a connected set and take 5 from
// each product, and no row changes. A difference between two effects only means something if every
// such shift moves both alike. With two groupings that's so exactly within a connected set. With
// more there can be other shifts, such as between a region and its stores. Likewise, a sum of one
// effect from each grouping only means something if no such shift changes it.

import random
import ./columns { Columns, NotConverged }
import ./connections { Connections, Sets }
import ./forests { Forest }
import ./grouping { Grouping, by_label, crossed }
import ./layout { Groups, Layout }
import ./others { Others }
import ./subtracted { Effects }
import ./sweeps { Sweeper }
import ./variables { Variable }

// One random shift can move two groups alike by chance, but three hardly can.
const shift_count = 3

// Shifts are about 1 in size, and are accurate to far better than this.
const same_move = 1e-9

// Whether each of a grouping's groups has a block, and no block has rows of two sets.
pub spec fn stay_in_sets(blocks: [u32], groups: Groups, layout: Layout, sets: Sets) -> Bool {
  blocks.size == groups.sizes.size and every a in groups.rows {
    every b in groups.rows {
      if blocks[groups.group_of[a]] == blocks[groups.group_of[b]] {
        sets.number(layout, a) == sets.number(layout, b)
      }
    }
  }
}

pub spec fn all_stay_in_sets(blocks: [List<u32>], layout: Layout, sets: Sets) -> Bool {
  blocks.size == layout.groupings.size
    and every at, groups in layout.groupings { stay_in_sets(blocks[at], groups, layout, sets) }
}

pub data Comparability {
  // For each group of each grouping, its block, within which effects may be compared. Blocks are
  // numbered in order of their first rows.
  blocks: List<List<u32>>,
  shifts: Shifts,
}

// Enough shifts to show which sums of effects are confounded within a connected set. Usually none
// is, and there are no shifts.
pub type Shifts { all: List<Effects> }

// Takes one group from each grouping, all in the same set.
pub fn Shifts.change_sum_of(self, groups: [Size]) -> Bool {
  @all.any(shift => {
    var change = 0.0
    for at, group in groups { change += shift[at][group] }
    change.abs() > same_move
  })
}

internal fn Comparability.new(
  layout: Layout,
  connections: Connections,
  edit sweeper: Sweeper,
  max_sweeps: Int,
) -> Comparability fails NotConverged {
  proved require connections.are_of(layout)
  claim if succeeds { all_stay_in_sets(result.blocks, layout, connections.sets) }

  free = free_groupings(layout, sweeper.others, connections.sets.count)
  if free.size > 2 {
    // The shifts don't depend on the masses, which would only make them harder to find.
    shifts = if layout.masses.are_given() {
      unweighted = layout.unweighted()
      var other_sweeper = Sweeper.new(unweighted, connections)
      random_shifts(unweighted, edit other_sweeper, max_sweeps)
    } else {
      random_shifts(layout, edit sweeper, max_sweeps)
    }

    proof connections.keep_groups_together(layout)
    blocks = List.filled_by(
      layout.groupings.size,
      at => blocks_by_shifts(layout, at, connections.sets, shifts),
    )

    return Comparability { blocks, shifts: Shifts { all: shifts } }
  }

  blocks =
    List.filled_by(layout.groupings.size, at => blocks_by_sets(layout, at, connections, free))
  shifts = shifts_by_sets(connections, free, blocks)
  Comparability { blocks, shifts }
}

// Two free groupings can trade a different amount in each block that they share. The block's number
// will do, and has no rounding.
fn shifts_by_sets(connections: Connections, free: [Size], blocks: [List<u32>]) -> Shifts {
  if free.size < 2 or connections.between(free[0], free[1]).count == connections.sets.count {
    return Shifts { all: [] }
  }

  shift = List.filled_by(blocks.size, at => {
    sign = F64(Int(at == free[0]) - Int(at == free[1]))
    blocks[at].map(block => sign * F64(block))
  })

  Shifts { all: [shift] }
}

fn blocks_by_sets(
  layout: Layout,
  grouping: Size,
  connections: Connections,
  free: [Size],
) -> List<u32> {
  proved require connections.are_of(layout), grouping < layout.groupings.size
  claim stay_in_sets(result, layout.groupings[grouping], layout, connections.sets)

  proof connections.keep_groups_together(layout)
  if free.size == 2 and free.has(grouping) {
    sets = connections.between(free[0], free[1])
    proof connections.pair_divides_sets(layout, max(free[0], free[1]), min(free[0], free[1]))
    sets.of_groups(layout, grouping)
  } else {
    connections.sets.of_groups(layout, grouping)
  }
}

// If two rows differ in only one grouping, every shift moves their two groups alike, and those are
// tied. A grouping whose groups are tied throughout each set has no part in any other shift. This
// leaves such groupings out, which usually leaves two, and then no shifts have to be tried.
fn free_groupings(layout: Layout, others: Others, set_count: Size) -> List<Size> {
  var left = List.filled_by(others.groupings.size, other => Size(other)).reversed()
  while left.size > 1 {
    tied = left.find_where(other => {
      are_tied(layout, others, other, left.filter(each => each != other), set_count)
    }) else break

    _ = left.remove(tied)
  }

  [others.lead] + left.map(other => others.groupings[other])
}

// `other` and `fixed` are positions among the other groupings. This compares each row with the last
// in its run that shared its group in the last of `fixed`, so it may miss ties, but it can't add
// any.
fn are_tied(layout: Layout, others: Others, other: Size, fixed: [Size], set_count: Size) -> Bool {
  key = fixed[fixed.size - 1]
  var tied = Forest.new(others.group_count(other))
  var count = layout.groupings[others.groupings[other]].count()
  for runs in others.parts {
    var last_seen = List.filled(others.group_count(key), -1)
    for number in 0..runs.count() {
      run = runs.run(number)
      for row in 0..run.size {
        before = replace(edit last_seen[run.member(row, key)], run.start + row) - run.start
        if before < 0 { continue }
        if fixed.all(each => run.member(row, each) == run.member(before, each))
            and tied.join(run.member(row, other), run.member(before, other)) {
          count -= 1
        }

        if count == set_count { return true }
      }
    }
  }

  count == set_count
}

fn blocks_by_shifts(layout: Layout, grouping: Size, sets: Sets, shifts: [Effects]) -> List<u32> {
  proved require grouping < layout.groupings.size
  proved require sets.keep_together(layout, layout.groupings[grouping].group_of)
  claim stay_in_sets(result, layout.groupings[grouping], layout, sets)

  groups = layout.groupings[grouping]
  order = groups.in_order()
  var found = by_label(groups.first_rows.map(row => Size(sets.of_row(layout, row))))
  for shift in shifts {
    invariant found.group_of.size == order.size and every a, one in groups.first_rows {
      every b, other in groups.first_rows {
        if found.group_of[a] == found.group_of[b] {
          sets.number(layout, one) == sets.number(layout, other)
        }
      }
    }

    found = divided(found, order.map(group => shift[grouping][group]))
  }

  var blocks = List.filled(groups.sizes.size, u32(0))
  for at, group in order {
    invariant blocks.size == groups.sizes.size
    invariant every k in 0..at { blocks[order[k]] == found.group_of[k] }

    blocks[group] = found.group_of[at]
  }

  blocks
}

// Makes up some effects, and recovers others from their sums. The difference changes no row.
fn random_shifts(layout: Layout, edit sweeper: Sweeper, max_sweeps: Int) -> List<Effects>
    fails NotConverged {
  var rng = random.new(0)
  var shifts =
    List.filled_by(shift_count, _ => layout.groupings.map(each => each.sizes.map(_ => rng.float())))
  sums = shifts.map(made_up => {
    var by_row = List.filled(layout.groupings[0].group_of.size, 0.0)
    for at, groups in layout.groupings {
      for row, group in groups.group_of { by_row[row] += made_up[at][group] }
    }

    by_row
  })

  high = F64(layout.groupings.size)
  variables = sums.map(values => Variable { values, scale: 1.0, low: 0.0, high })
  columns = Columns.new(layout, variables, edit sweeper, max_sweeps)
  for number, edit shift in shifts {
    for at, recovered in columns.subtracted_from(columns.only(number)).effects {
      for group, effect in recovered { shift[at][group] -= effect }
    }
  }

  shifts
}

// Divides each block wherever there's a gap between its groups' moves.
fn divided(blocks: Grouping, moves: [F64]) -> Grouping {
  require moves.size == blocks.group_of.size
  claim result.group_of.size == moves.size and every a in 0..moves.size {
    every b in 0..moves.size {
      if result.group_of[a] == result.group_of[b] { blocks.group_of[a] == blocks.group_of[b] }
    }
  }

  var order = List.filled_by(moves.size, group => group)
  var gaps_before = List.filled(moves.size, u32(0))
  order.sort_by(group => (blocks.group_of[group], moves[group]))
  for at in 1..order.size {
    (previous, group) = (order[at - 1], order[at])
    gaps_before[group] = gaps_before[previous] + u32(moves[group] - moves[previous] > same_move)
  }

  crossed(blocks.group_of, gaps_before)
}
