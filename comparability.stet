// Works out which effects may be compared.
//
// Many choices of effects fit equally well: add 5 to each store in a connected set and take 5 from
// each product, and no row changes. A difference between two effects only means something if every
// such shift moves both alike. With two groupings that's so exactly within a connected set. With
// more there can be other shifts, such as between a region and its stores.

import parallel
import random
import ./cells { Cells, Effects }
import ./connections { Sets }
import ./demeaning { NotConverged, Split }
import ./grouping { Grouping, by_label }
import ./layout { Layout }

// One random shift can move two groups alike by chance, but three hardly can.
const shift_count = 3

// Shifts are about 1 in size, and are accurate to far better than this.
const same_move = 1e-9

// For each group of each grouping, its block, within which effects may be compared. Blocks are
// numbered in order of their first rows.
pub fn blocks(layout: Layout, sets: Sets, cells: Cells, max_sweeps: Int) -> List<List<u32>>
    fails NotConverged {
  shifts = parallel.filled_by(if layout.groupings.size > 2 { shift_count } else { 0 }, seed => {
    random_shift(cells, seed, max_sweeps)
  })

  List.filled_by(layout.groupings.size, at => {
    groups = layout.groupings[at]
    var found = by_label(groups.first_rows.map(row => Size(sets.of_row(layout, row))))
    for shift in shifts { found = divided(found, shift[at]) }

    var blocks = List.filled(groups.sizes.size, u32(0))
    for number, row in groups.first_rows { blocks[groups.group_of[row]] = found.group_of[number] }
    blocks
  })
}

// Makes up some effects, and recovers others from their sums. The difference changes no row.
fn random_shift(cells: Cells, seed: Int, max_sweeps: Int) -> Effects fails NotConverged {
  var rng = random.new(seed)
  made_up = cells.no_effects().map(each => each.map(_ => rng.float()))
  var split = Split.new(cells.by_row(made_up), cells)
  split.demean(cells, max_sweeps)
  demeaning.add_effects(edit split.effects, -1.0, made_up)
  split.effects
}

// Divides each block wherever there's a gap between its groups' moves.
fn divided(blocks: Grouping, moves: [F64]) -> Grouping {
  var order = List.filled_by(moves.size, group => group), labels = List.filled(moves.size, Size(0))
  order.sort_by(group => (blocks.group_of[group], moves[group]))
  for at in 1..order.size {
    (previous, group) = (order[at - 1], order[at])
    is_apart = blocks.group_of[group] != blocks.group_of[previous]
      or moves[group] - moves[previous] > same_move
    labels[group] = labels[previous] + Int(is_apart)
  }

  by_label(labels)
}
