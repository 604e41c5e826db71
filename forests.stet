// Joins groups into sets (union-find). It's asked about each row, and nearly every row joins
// nothing new, so that answer takes one comparison.

// Each group points to an earlier one in its set, or to itself if it's the root.
pub type Forest {
  parents: List<u32>,
  pub readonly roots: ProofOnly<List<u32>>,  // For each group, the first one in its set.
}
  claim @roots.size == @parents.size and every group, parent in @parents {
    @roots[group] <= parent <= group
      and @roots[parent] == @roots[group]
      and (parent == group) == (@roots[group] == group)
  }
  claim every root in @roots { root < @roots.size and @roots[root] == root }

pub fn Forest.new(count: Size) -> Forest {
  require count <= 1 << 32
  claim result.roots.size == count and every group, root in result.roots { root == group }

  parents = List.filled_by(count, at => u32(at))
  Forest { roots: proof_only(parents), parents }
}

// Returns whether the two were apart.
pub inline fn Forest.join(edit self, a: u32, b: u32) -> Bool {
  spec before = old @roots
  spec first = min(before[a], before[b])
  spec second = max(before[a], before[b])
  claim result == (first != second)
  claim @roots.size == before.size and every group, root in before {
    @roots[group] == if root == second { first } else { root }
  }

  if @parents[a] == @parents[b] { return false }
  (one, other) = (@root(a), @root(b))
  @parents[max(one, other)] = min(one, other)
  @roots =
    proof_only(@roots.map(root => if root == max(one, other) { min(one, other) } else { root }))
  one != other
}

pub fn Forest.root(edit self, group: u32) -> u32 {
  require group < @parents.size
  claim never panics
  claim @roots == old @roots and result == @roots[group]
  claim terminates

  var at = group
  while @parents[at] != at {
    decreases at

    @parents[at] = @parents[@parents[at]]
    at = @parents[at]
  }

  @parents[group] = at
  at
}
