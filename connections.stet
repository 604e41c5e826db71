// Finds the connected sets. Two groups are connected if they share a row, or a chain of such groups
// leads from one to the other.

import parallel
import ./forests { Forest }
import ./layout { Layout }

// Sets of rows, numbered in order of their first rows. Each group of `base` lies inside one.
pub type Sets { pub readonly count: Size, base: Size, of_group: List<u32> }

pub fn Sets.of_row(self, layout: Layout, row: Size) -> u32 {
  @of_group[layout.groupings[@base].group_of[row]]
}

// For each group of one of the groupings that made the sets, its set.
pub fn Sets.of_groups(self, layout: Layout, grouping: Size) -> List<u32> {
  layout.groupings[grouping].labels(row => @of_row(layout, row))
}

// The sets that all the groupings connect, and those that each two of them would alone.
pub type Connections { pub readonly sets: Sets, pairs: List<List<Sets>> }

pub fn Connections.new(layout: Layout) -> Connections {
  require not layout.groupings.is_empty()

  count = layout.groupings.size
  pairs = parallel.filled_by(count, a => parallel.filled_by(a, b => connect(layout, [a, b])))
  sets = match count {
    // With one grouping there's no other to trade effects with, so its groups all share one scale.
    1 => Sets { count: 1, base: 0, of_group: layout.groupings[0].labels(_ => 0) }
    2 => pairs[1][0]
    else => connect(layout, List.filled_by(count, at => Size(at)))
  }

  Connections { sets, pairs }
}

pub fn Connections.between(self, a: Size, b: Size) -> read Sets {
  require a != b

  @pairs[max(a, b)][min(a, b)]
}

// Joins the groups of the smallest grouping wherever they have rows in the same group of another.
// Most data soon joins them all, and then the other rows don't have to be read.
fn connect(layout: Layout, groupings: [Size]) -> Sets {
  base = groupings.min_by(at => layout.groupings[at].count()) else panic("there are groupings")
  groups = layout.groupings[base]
  var joined = Forest.new(groups.sizes.size), count = groups.count()
  for at in groupings {
    if at == base or count == 1 { continue }
    other = layout.groupings[at]
    anchors = other.labels(row => groups.group_of[row])
    for row in layout.rows {
      if joined.join(anchors[other.group_of[row]], groups.group_of[row]) {
        count -= 1
        if count == 1 { break }
      }
    }
  }

  roots = List.filled_by(groups.sizes.size, group => joined.root(u32(group)))
  var numbers = Map<u32, ()>()
  of_group = groups.labels(row => u32(numbers.position_or_insert(roots[groups.group_of[row]], ())))
  Sets { count, base, of_group }
}

// How many effects of the given groupings are free to vary. Two groupings can trade a constant in
// each set that they connect, so each such set makes one effect redundant.
//
// That's exact for one or two groupings. With more, each is matched with just one other, in the way
// that finds the most sets (a maximum spanning tree). The count can then be too high, but never too
// low.
pub fn Connections.count_effects(self, layout: Layout, groupings: [Size]) -> Int {
  // For each grouping that's left, the most sets that it makes with one that's been counted.
  var left = groupings.map(at => Candidate { at, redundant: 0 }), count = 0
  while left.find_max_by(candidate => candidate.redundant) is some(best) {
    next = left.remove(best)
    count += layout.groupings[next.at].count() - next.redundant
    for edit other in left {
      other.redundant = max(other.redundant, @between(next.at, other.at).count)
    }
  }

  count
}

type Candidate { at: Size, redundant: Size }
