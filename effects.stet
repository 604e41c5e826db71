// The group effects of a fit. An effect means nothing alone, so each is given as a difference: from
// another group's, or from the average of the groups that it may be compared with.

part of within

// Groups of one grouping whose effects may be compared with each other, and with no others. `set`
// is a position in the fit's `sets`. With one or two groupings, a block spans its whole set.
pub data Block<K: Key + Owned + Copy> { set: Size, groups: List<GroupEffect<K>> }

// The effect is measured from its block's average, in which each row counts once.
pub data GroupEffect<K: Key + Owned + Copy> { key: K, row_count: Size, effect: F64 }

// Why a fit can't say something about its groups.
pub type LookupError = unknown_grouping | unknown_group | disconnected | confounded

LookupError is Shown {
  fn text(self) -> Text {
    match self {
      :unknown_grouping => "the model has no grouping of that name"
      :unknown_group => "no used row is in that group"
      :disconnected => "no chain of shared rows connects the two groups"
      :confounded => "the two groups' difference can't be told apart from other groupings' effects"
    }
  }
}

// One grouping's results. A key's position in `keys` is its group's position in `groups`.
type Standings<K: Key + Owned + Copy> {
  keys: Frozen<Map<K, ()>>,
  groups: List<Standing>,
  order: List<u32>,  // The groups that have used rows, in order of first appearance.
}

type Standing { set: u32 = 0, block: u32 = 0, row_count: Size = 0, effect: F64 = 0.0 }

// How much higher the outcome is in group `a` than in group `b`, with all else equal.
pub fn Fit.compare(self, grouping: Str, a: K, b: K) -> F64 fails LookupError {
  claim if succeeds { @set_of(grouping, a) == @set_of(grouping, b) }
  claim if @set_of(grouping, a) returns one and @set_of(grouping, b) returns other {
    (fails :disconnected) == (one != other)
  }

  first = @standing(grouping, a)
  second = @standing(grouping, b)
  if first.set != second.set { fail :disconnected }
  if first.block != second.block { fail :confounded }
  first.effect - second.effect
}

// The position in `sets` of a group's connected set.
pub fn Fit.set_of(self, grouping: Str, key: K) -> Size fails LookupError {
  @standing(grouping, key).set
}

// All of a grouping's effects. Blocks and their groups are in order of first appearance.
pub fn Fit.effects(self, grouping: Str) -> List<Block<K>> fails LookupError {
  standings = @standings.get(grouping) else fail :unknown_grouping
  var blocks = List<Block<K>>()
  for number in standings.order {
    group = standings.groups[number]
    if group.block == blocks.size { blocks.push(Block { set: group.set, groups: [] }) }
    blocks[group.block].groups.push(GroupEffect {
      key: standings.keys.key_at(number),
      row_count: group.row_count,
      effect: group.effect,
    })
  }

  blocks
}

fn Fit.standing(self, grouping: Str, key: K) -> Standing fails LookupError {
  standings = @standings.get(grouping) else fail :unknown_grouping
  number = standings.keys.position(key) else fail :unknown_group
  if standings.groups[number].row_count == 0 { fail :unknown_group }
  standings.groups[number]
}

fn list_standings<K: Key + Owned + Copy>(
  layout: Layout,
  sets: Sets,
  labels: [Labels<K>],
  found: Regression,
) -> Map<Text, Standings<K>> fails FitError {
  var standings = Map<Text, Standings<K>>()
  for at, groups in layout.groupings {
    set_of = sets.of_groups(layout, at)
    standings[labels[at].name] = Standings {
      keys: labels[at].keys,
      groups: recover(groups, found.effects[at], found.blocks[at], set_of, found.effect_exponent),
      order: groups.first_rows.map(row => groups.group_of[row]),
    }
  }

  standings
}

// Centers the solver's effects on their blocks, which takes out all that was arbitrary in them.
// Each list has an item for each group.
fn recover(
  groups: Groups,
  effects: [F64],
  blocks: [u32],
  sets: [u32],
  exponent: Int,
) -> List<Standing> fails FitError {
  block_count = Int(blocks.max() else 0) + 1
  var totals = List.filled(block_count, 0.0), row_counts = List.filled(block_count, 0.0)
  for group, size in groups.sizes {
    totals[blocks[group]] += F64(size) * effects[group]
    row_counts[blocks[group]] += F64(size)
  }

  List.filled_by(groups.sizes.size, group => {
    (block, row_count) = (blocks[group], groups.sizes[group])
    if row_count == 0 { return Standing {} }

    // Twice the effect has to be finite, so that no comparison overflows.
    effect = unscale(effects[group] - totals[block] / row_counts[block], exponent + 1) / 2.0
    Standing { set: sets[group], block, row_count, effect }
  })
}
