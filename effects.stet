// The group effects of a fit. An effect means nothing alone, so each is given as a difference: from
// another group's, or from the average of the groups that it may be compared with.

part of within

// Groups of one grouping whose effects may be compared with each other, and with no others. `set`
// is a position in the fit's `sets`. With one or two groupings, a block spans its whole set.
pub data Block<K: Key + Owned + Copy> { set: Size, groups: List<GroupEffect<K>> }

// The effect is measured from its block's average, in which each row counts once.
pub data GroupEffect<K: Key + Owned + Copy> { key: K, row_count: Size, effect: F64 }

// Why a fit can't say something about its groups.
pub type LookupError = unknown_grouping | unknown_group | disconnected | confounded

LookupError is Shown {
  fn text(self) -> Text {
    match self {
      :unknown_grouping => "the model has no grouping of that name"
      :unknown_group => "no used row is in that group"
      :disconnected => "no chain of shared rows connects the two groups"
      :confounded => "the two groups' difference can't be told apart from other groupings' effects"
    }
  }
}

type Standing { set: Size, block: Size, row_count: Size, effect: F64 }

// How much higher the outcome is in group `a` than in group `b`, with all else equal.
pub fn Fit.compare(self, grouping: Str, a: K, b: K) -> F64 fails LookupError {
  claim if succeeds { @set_of(grouping, a) == @set_of(grouping, b) }
  claim if @set_of(grouping, a) returns one and @set_of(grouping, b) returns other {
    (fails :disconnected) == (one != other)
  }

  first = @standing(grouping, a)
  second = @standing(grouping, b)
  if first.set != second.set { fail :disconnected }
  if first.block != second.block { fail :confounded }
  first.effect - second.effect
}

// The position in `sets` of a group's connected set.
pub fn Fit.set_of(self, grouping: Str, key: K) -> Size fails LookupError {
  @standing(grouping, key).set
}

// All of a grouping's effects. Blocks and their groups are in order of first appearance.
pub fn Fit.effects(self, grouping: Str) -> List<Block<K>> fails LookupError {
  groups = @standings.get(grouping) else fail :unknown_grouping
  var blocks = List<Block<K>>()
  for key, group in groups {
    if group.block == blocks.size { blocks.push(Block { set: group.set, groups: [] }) }
    blocks[group.block].groups.push(GroupEffect {
      key,
      row_count: group.row_count,
      effect: group.effect,
    })
  }

  blocks
}

fn Fit.standing(self, grouping: Str, key: K) -> Standing fails LookupError {
  groups = @standings.get(grouping) else fail :unknown_grouping
  groups.get(key) else fail :unknown_group
}

// Centers the solver's effects on their blocks, which takes out all that was arbitrary in them.
fn recover<K: Key + Owned + Copy>(
  keyed: Keyed<K>,
  effects: [F64],
  blocks: Grouping,
  sets: Grouping,
  exponent: Int,
) -> Map<K, Standing> fails FitError {
  averages = group_means(
    by_label(keyed.grouping.group_of.map(group => blocks.group_of[group])),
    keyed.grouping.group_of.map(group => effects[group]),
  )

  var standings = Map<K, Standing>()
  for group, row in keyed.grouping.first_rows() {
    block = blocks.group_of[group]

    // Twice the effect has to be finite, so that no comparison overflows.
    effect = unscale(effects[group] - averages[block], exponent + 1) / 2.0
    standings[keyed.keys[group]] = Standing {
      set: sets.group_of[row],
      block,
      row_count: keyed.grouping.sizes[group],
      effect,
    }
  }

  standings
}
