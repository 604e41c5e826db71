// What the proof of the sets needs. `roots` are a forest's, and `groups` are the ones that it
// joins.

part of connections

spec fn root_of(roots: [u32], groups: Groups, row: Int) -> Int {
  group = groups.group_of.get(row) else return -1
  root = roots.get(group) else return -1
  root
}

spec fn are_joined(roots: [u32], groups: Groups, a: Int, b: Int) -> Bool {
  root_of(roots, groups, a) == root_of(roots, groups, b)
}

// Whether each used row's root is listed. Once only one is, there's nothing left to join.
spec fn are_heads(heads: [u32], roots: [u32], groups: Groups) -> Bool {
  every row in groups.rows {
    any head in heads { head == root_of(roots, groups, row) }
  }
}

spec fn joins_only_connected(roots: [u32], groups: Groups, memberships: [[u32]]) -> Bool {
  every a in groups.rows {
    every b in groups.rows {
      if are_joined(roots, groups, a, b) { are_connected(a, b, groups.rows, memberships) }
    }
  }
}

// Whether it joins each two rows that share a group in this grouping.
spec fn joins_all(roots: [u32], groups: Groups, group_of: [u32]) -> Bool {
  every a in groups.rows {
    every b in groups.rows {
      if group_of.get(a) == group_of.get(b) { are_joined(roots, groups, a, b) }
    }
  }
}

// The rows that have one root are an island, so no other row is connected to them.
proof fn roots_are_sets(roots: [u32], groups: Groups, memberships: [[u32]]) {
  require memberships.size >= 2,
    every group_of in memberships { joins_all(roots, groups, group_of) }
  claim every a in groups.rows {
    every b in groups.rows {
      if are_connected(a, b, groups.rows, memberships) { are_joined(roots, groups, a, b) }
    }
  } by {
    prove is_cut_off(
      Island { rows: groups.rows.filter(row => are_joined(roots, groups, a, row)) },
      groups.rows,
      memberships,
    )
  }
}

// More groupings can only connect more rows.
pub proof fn more_groupings(rows: [Size], fewer: [[u32]], more: [[u32]]) {
  require fewer.size != 1, every group_of in fewer { more.has(group_of) }
  claim every a in rows {
    every b in rows {
      if are_connected(a, b, rows, fewer) { are_connected(a, b, rows, more) }
    }
  }
}

proof fn order_is_ignored(sets: Sets, layout: Layout, one: [[u32]], other: [[u32]]) {
  require one.size == 2, other == [one[1], one[0]], sets.follow(layout, one)
  claim sets.follow(layout, other)
}

pub proof fn Connections.keep_groups_together(self, layout: Layout) {
  require @are_of(layout)
  claim every groups in layout.groupings { @sets.keep_together(layout, groups.group_of) }
}

// The sets of two groupings lie inside the sets of them all.
pub proof fn Connections.pair_divides_sets(self, layout: Layout, a: Size, b: Size) {
  require @are_of(layout), b < a < layout.groupings.size

  memberships = layout.memberships()
  pair = @pairs[a][b]
  claim pair.keep_together(layout, memberships[a]) and pair.keep_together(layout, memberships[b])
  claim every one in layout.rows {
    every other in layout.rows {
      if pair.number(layout, one) == pair.number(layout, other) {
        @sets.number(layout, one) == @sets.number(layout, other)
      }
    }
  }

  prove pair.follow(layout, [memberships[a], memberships[b]])
  more_groupings(layout.rows, [memberships[a], memberships[b]], memberships)
}
