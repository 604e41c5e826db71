// Works out which effects may be compared.
//
// Many choices of effects fit equally well: add 5 to each store in a connected set and take 5 from
// each product, and no row changes. A difference between two effects only means something if every
// such shift moves both alike. With two groupings that's so exactly within a connected set. With
// more there can be other shifts, such as between a region and its stores.

import random
import ./columns { Columns, Effects, NotConverged, Variable }
import ./connections { Sets }
import ./grouping { Grouping, by_label }
import ./layout { Layout }
import ./sweeps { Sweeper }

// One random shift can move two groups alike by chance, but three hardly can.
const shift_count = 3

// Shifts are about 1 in size, and are accurate to far better than this.
const same_move = 1e-9

// For each group of each grouping, its block, within which effects may be compared. Blocks are
// numbered in order of their first rows.
pub fn blocks(layout: Layout, sets: Sets, edit sweeper: Sweeper, max_sweeps: Int) -> List<List<u32>>
    fails NotConverged {
  shifts = if layout.groupings.size > 2 {
    random_shifts(layout, edit sweeper, max_sweeps)
  } else {
    []
  }

  List.filled_by(layout.groupings.size, at => {
    groups = layout.groupings[at]
    var found = by_label(groups.first_rows.map(row => Size(sets.of_row(layout, row))))
    for shift in shifts {
      found = divided(found, groups.first_rows.map(row => shift[at][groups.group_of[row]]))
    }

    var blocks = List.filled(groups.sizes.size, u32(0))
    for number, row in groups.first_rows { blocks[groups.group_of[row]] = found.group_of[number] }
    blocks
  })
}

// Makes up some effects, and recovers others from their sums. The difference changes no row.
fn random_shifts(layout: Layout, edit sweeper: Sweeper, max_sweeps: Int) -> List<Effects>
    fails NotConverged {
  var rng = random.new(0)
  var shifts =
    List.filled_by(shift_count, _ => layout.groupings.map(each => each.sizes.map(_ => rng.float())))
  sums = shifts.map(made_up => {
    var by_row = List.filled(layout.groupings[0].group_of.size, 0.0)
    for at, groups in layout.groupings {
      for row, group in groups.group_of { by_row[row] += made_up[at][group] }
    }

    by_row
  })

  high = F64(layout.groupings.size)
  variables = sums.map(values => Variable { values, scale: 1.0, low: 0.0, high })
  columns = Columns.new(layout, variables, edit sweeper, max_sweeps)
  for number, edit shift in shifts {
    for at, recovered in columns.effects_of(
      List.filled_by(shift_count, k => F64(Int(k == number)))
    ) {
      for group, effect in recovered { shift[at][group] -= effect }
    }
  }

  shifts
}

// Divides each block wherever there's a gap between its groups' moves.
fn divided(blocks: Grouping, moves: [F64]) -> Grouping {
  var order = List.filled_by(moves.size, group => group), labels = List.filled(moves.size, Size(0))
  order.sort_by(group => (blocks.group_of[group], moves[group]))
  for at in 1..order.size {
    (previous, group) = (order[at - 1], order[at])
    is_apart = blocks.group_of[group] != blocks.group_of[previous]
      or moves[group] - moves[previous] > same_move
    labels[group] = labels[previous] + Int(is_apart)
  }

  by_label(labels)
}
