// Joins groups into sets (union-find). It's asked about each row, and nearly every row joins
// nothing new, so that answer takes one comparison.

// Each group points to an earlier one in its set, or to itself if it's the root.
pub type Forest { parents: List<u32> }

pub fn Forest.new(count: Size) -> Forest {
  Forest { parents: List.filled_by(count, at => u32(at)) }
}

// Returns whether the two were apart.
pub inline fn Forest.join(edit self, a: u32, b: u32) -> Bool {
  if @parents[a] == @parents[b] { return false }
  (one, other) = (@root(a), @root(b))
  @parents[max(one, other)] = min(one, other)
  one != other
}

pub fn Forest.root(edit self, group: u32) -> u32 {
  var at = group
  while @parents[at] != at {
    @parents[at] = @parents[@parents[at]]
    at = @parents[at]
  }

  @parents[group] = at
  at
}
