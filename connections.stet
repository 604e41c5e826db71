// Finds the connected sets. Two groups are connected if they share a row, or a chain of such groups
// leads from one to the other.

import graph { UnionFind }
import ./grouping { Grouping, by_label }

// Groups the rows by their connected set.
pub fn connected_sets(groupings: [Grouping]) -> Grouping {
  require not groupings.is_empty()

  // With one grouping there's no other to trade effects with, so its groups all share one scale.
  first = groupings[0]
  if groupings.size == 1 { return by_label(List.filled(first.row_count(), Size(0))) }

  var joined = UnionFind.new()
  for other in groupings[1..] { join_through(edit joined, first, other) }
  roots = joined.labels(first.group_count())
  by_label(first.group_of.map(group => roots[group]))
}

// Joins the groups of `first` that have rows in the same group of `other`.
fn join_through(edit joined: UnionFind, first: Grouping, other: Grouping) {
  anchors = other.first_rows().map(row => first.group_of[row])
  for row, group in other.group_of { _ = joined.union(anchors[group], first.group_of[row]) }
}

// How many group effects are free to vary. Two groupings can trade a constant in each set that they
// connect, so each such set makes one effect redundant.
//
// That's exact for one or two groupings. With more, each is matched with just one other, in the way
// that finds the most sets (a maximum spanning tree). The count can then be too high, but never too
// low.
pub fn count_effects(groupings: [Grouping]) -> Int {
  // For each grouping that's left, the most sets that it makes with one that's been counted.
  var left = List.filled_by(groupings.size, at => Candidate { at, redundant: 0 }), count = 0
  while left.find_max_by(candidate => candidate.redundant) is some(best) {
    next = left.remove(best)
    count += groupings[next.at].group_count() - next.redundant
    for edit other in left {
      other.redundant = max(other.redundant, count_sets(groupings[next.at], groupings[other.at]))
    }
  }

  count
}

type Candidate { at: Size, redundant: Size }

fn count_sets(first: Grouping, other: Grouping) -> Size {
  var joined = UnionFind.new()
  join_through(edit joined, first, other)
  by_label(joined.labels(first.group_count())).group_count()
}
