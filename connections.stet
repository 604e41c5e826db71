// Finds the connected sets. Two groups are connected if they share a row, or a chain of such groups
// leads from one to the other.

part proofs/connections

import parallel
import ./forests { Forest }
import ./layout { Groups, Layout }

pub spec data Island { rows: List<Int> }

// Whether none of the rows on the island shares a group with one that's off it. Each of the
// `memberships` has every row's group in one grouping.
pub spec fn is_cut_off(island: Island, rows: [Size], memberships: [[u32]]) -> Bool {
  every group_of in memberships {
    every a in rows {
      every b in rows {
        if group_of.get(a) == group_of.get(b) { island.rows.has(a) == island.rows.has(b) }
      }
    }
  }
}

// Two rows are connected unless one of them can be cut off without the other. With one grouping
// there's no other to trade effects with, so its groups all share one scale.
pub spec fn are_connected(a: Int, b: Int, rows: [Size], memberships: [[u32]]) -> Bool {
  memberships.size == 1 or every island: Island {
    if is_cut_off(island, rows, memberships) { island.rows.has(a) == island.rows.has(b) }
  }
}

// Sets of rows, numbered in order of their first rows. Each group of `base` lies inside one.
pub type Sets { pub readonly count: Size, base: Size, of_group: List<u32> }

// A row's set, or -1 if these sets aren't of that layout.
pub spec fn Sets.number(self, layout: Layout, row: Int) -> Int {
  groups = layout.groupings.get(@base) else return -1
  group = groups.group_of.get(row) else return -1
  set = @of_group.get(group) else return -1
  set
}

// Whether two used rows are in the same set exactly if these groupings connect them.
pub spec fn Sets.follow(self, layout: Layout, memberships: [[u32]]) -> Bool {
  every a in layout.rows {
    0 <= @number(layout, a) < @count and every b in layout.rows {
      (@number(layout, a) == @number(layout, b)) == are_connected(a, b, layout.rows, memberships)
    }
  }
}

// Whether each of these groups has its used rows in one set.
pub spec fn Sets.keep_together(self, layout: Layout, group_of: [u32]) -> Bool {
  every a in layout.rows {
    every b in layout.rows {
      if group_of.get(a) == group_of.get(b) { @number(layout, a) == @number(layout, b) }
    }
  }
}

pub fn Sets.of_row(self, layout: Layout, row: Size) -> u32 {
  claim result == @number(layout, row)

  @of_group[layout.groupings[@base].group_of[row]]
}

// For each group of one of the groupings that made the sets, its set.
pub fn Sets.of_groups(self, layout: Layout, grouping: Size) -> List<u32> {
  claim result.size == layout.groupings[grouping].sizes.size
  claim if @keep_together(layout, layout.groupings[grouping].group_of) {
    every row in layout.rows {
      result[layout.groupings[grouping].group_of[row]] == @number(layout, row)
    }
  }

  layout.groupings[grouping].labels(row => @of_row(layout, row))
}

// The sets that all the groupings connect, and those that each two of them would alone.
pub type Connections { pub readonly sets: Sets, pairs: List<List<Sets>> }

pub spec fn Connections.are_of(self, layout: Layout) -> Bool {
  memberships = layout.memberships()
  @sets.follow(layout, memberships)
    and @pairs.size == memberships.size
    and every a, earlier in @pairs {
      earlier.size == a
        and every b, sets in earlier { sets.follow(layout, [memberships[a], memberships[b]]) }
    }
}

pub fn Connections.new(layout: Layout) -> Connections {
  claim never panics
  claim result.are_of(layout)

  count = layout.groupings.size
  pairs = parallel.filled_by(count, a => connect_to_earlier(layout, a))
  sets = match count {
    1 => Sets { count: 1, base: 0, of_group: layout.groupings[0].labels(_ => 0) }
    2 => pairs[1][0]
    else => connect(layout, List.filled_by(count, at => Size(at)))
  }

  spec memberships = layout.memberships()
  prove if count == 1 { sets.follow(layout, memberships) }
  prove if count == 2 { sets.follow(layout, memberships) } by {
    prove sets.follow(layout, [memberships[1], memberships[0]])
    order_is_ignored(sets, layout, [memberships[1], memberships[0]], memberships)
  }

  prove List.filled_by(count, at => Size(at)).map(at => layout.groupings[at].group_of)
    == memberships
  prove if count > 2 { sets.follow(layout, memberships) }
  Connections { sets, pairs }
}

// The sets that a grouping makes with each one before it.
fn connect_to_earlier(layout: Layout, a: Size) -> List<Sets> {
  proved require a < layout.groupings.size
  claim never panics
  claim result.size == a
  claim every b, sets in result {
    sets.follow(layout, [layout.memberships()[a], layout.memberships()[b]])
  }

  parallel.filled_by(a, b => connect(layout, [a, b]))
}

pub fn Connections.between(self, a: Size, b: Size) -> read Sets {
  require a != b
  claim max(a, b) < @pairs.size and identical(result, @pairs[max(a, b)][min(a, b)])

  @pairs[max(a, b)][min(a, b)]
}

// Joins the groups of the smallest grouping wherever they have rows in the same group of another.
// Most data soon joins them all, and then the other rows don't have to be read.
fn connect(layout: Layout, groupings: [Size]) -> Sets {
  proved require groupings.size >= 2, every at in groupings { at < layout.groupings.size }
  spec memberships = groupings.map(at => layout.groupings[at].group_of)
  claim never panics
  claim result.follow(layout, memberships)

  base = groupings.min_by(at => layout.groupings[at].count()) else panic("there are groupings")
  groups = layout.groupings[base]
  var joined = Forest.new(groups.sizes.size), count = groups.count()

  // One root for each set that's left.
  spec var heads = groups.in_order()
  for done, at in groupings {
    invariant joined.roots.size == groups.sizes.size
    invariant count == heads.size and are_heads(heads, joined.roots, groups)
    invariant joins_only_connected(joined.roots, groups, memberships)
    invariant every k in 0..done { joins_all(joined.roots, groups, memberships[k]) }

    if at == base or count <= 1 { continue }
    other = layout.groupings[at]
    anchors = other.labels(row => groups.group_of[row])
    for place, row in layout.rows {
      invariant count > 1
      invariant joined.roots.size == groups.sizes.size
      invariant count == heads.size and are_heads(heads, joined.roots, groups)
      invariant joins_only_connected(joined.roots, groups, memberships)
      invariant every k in 0..done { joins_all(joined.roots, groups, memberships[k]) }
      invariant every each in layout.rows[..place] {
        joined.roots[anchors[other.group_of[each]]] == joined.roots[groups.group_of[each]]
      }

      spec before = joined.roots
      spec gone = max(before[anchors[other.group_of[row]]], before[groups.group_of[row]])
      if joined.join(anchors[other.group_of[row]], groups.group_of[row]) {
        spec heads = heads.without(heads.find(gone) else 0)
        count -= 1
        if count == 1 { break }
      }
    }
  }

  (of_group, set_count) = number_sets(edit joined, groups)
  proof roots_are_sets(joined.roots, groups, memberships)
  Sets { count: set_count, base, of_group }
}

// Numbers the forest's sets in order of their first rows. Returns each group's, and the count.
fn number_sets(edit joined: Forest, groups: Groups) -> (List<u32>, Size) {
  proved require joined.roots.size == groups.sizes.size
  claim never panics
  claim joined.roots == old joined.roots and result.0.size == groups.sizes.size
  claim every a in groups.rows {
    result.0[groups.group_of[a]] < result.1 and every b in groups.rows {
      (result.0[groups.group_of[a]] == result.0[groups.group_of[b]])
        == are_joined(joined.roots, groups, a, b)
    }
  }

  var numbers = Map<u32, ()>(), of_group = List.filled(groups.sizes.size, u32(0))
  for at, row in groups.first_rows {
    invariant joined.roots == old joined.roots and of_group.size == groups.sizes.size
    invariant every each in groups.first_rows[..at] {
      of_group[groups.group_of[each]] < numbers.size
        and numbers.key_at(of_group[groups.group_of[each]])
          == joined.roots.get(groups.group_of[each])
    }

    group = groups.group_of[row]
    of_group[group] = u32(numbers.position_or_insert(joined.root(group), ()))
  }

  (of_group, numbers.size)
}

// How many effects of the given groupings are free to vary. Two groupings can trade a constant in
// each set that they connect, so each such set makes one effect redundant.
//
// That's exact for one or two groupings. With more, each is matched with just one other, in the way
// that finds the most sets (a maximum spanning tree). The count can then be too high, but never too
// low.
pub fn Connections.count_effects(self, layout: Layout, groupings: [Size]) -> Int {
  // For each grouping that's left, the most sets that it makes with one that's been counted.
  var left = groupings.map(at => Candidate { at, redundant: 0 }), count = 0
  while left.find_max_by(candidate => candidate.redundant) is some(best) {
    next = left.remove(best)
    count += layout.groupings[next.at].count() - next.redundant
    for edit other in left {
      other.redundant = max(other.redundant, @between(next.at, other.at).count)
    }
  }

  count
}

type Candidate { at: Size, redundant: Size }
