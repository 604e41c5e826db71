// Finds the connected sets. Two groups are connected if they share a row, or a chain of such groups
// leads from one to the other.

import graph { UnionFind }
import ./grouping { Grouping, by_label }

// Groups the rows by their connected set.
pub fn connected_sets(groupings: [Grouping]) -> Grouping {
  require not groupings.is_empty()

  // With one grouping there's no other to trade effects with, so its groups all share one scale.
  first = groupings[0]
  if groupings.size == 1 { return by_label(List.filled(first.row_count(), Size(0))) }

  var joined = UnionFind.new()
  for other in groupings[1..] { join_through(edit joined, first, other) }
  roots = joined.labels(first.group_count())
  by_label(first.group_of.map(group => roots[group]))
}

// Joins the groups of `first` that have rows in the same group of `other`.
fn join_through(edit joined: UnionFind, first: Grouping, other: Grouping) {
  anchors = other.first_rows().map(row => first.group_of[row])
  for row, group in other.group_of { _ = joined.union(anchors[group], first.group_of[row]) }
}
