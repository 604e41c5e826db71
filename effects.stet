// The group effects of a fit. An effect means nothing alone, so each is given as a difference: from
// another group's, or from the average of the groups that it may be compared with.

part of within

// Groups of one grouping whose effects may be compared with each other, and with no others. `set`
// is a position in the fit's `sets`. With one or two groupings, a block spans its whole set.
pub data Block<K: Key + Owned + Copy> { set: Size, groups: List<GroupEffect<K>> }

// `row_count` is the number of the group's used records, and `total_weight` is their sum of weight
// times count. The effect is measured from its block's average, by those totals.
pub data GroupEffect<K: Key + Owned + Copy> {
  key: K,
  row_count: Size,
  total_weight: F64,
  effect: F64,
}

// Why a fit can't say something about its groups.
pub type LookupError = unknown_grouping | unknown_group | disconnected | confounded

LookupError is Shown {
  fn text(self) -> Text {
    match self {
      :unknown_grouping => "the model has no grouping of that name"
      :unknown_group => "no used row is in that group"
      :disconnected => "no chain of shared rows connects the two groups"
      :confounded => "the two groups' difference can't be told apart from other groupings' effects"
    }
  }
}

// One grouping's results. A key's position in `keys` is its group's position in `groups`.
type Standings<K: Key + Owned + Copy> {
  keys: Frozen<Map<K, ()>>,
  groups: List<Standing>,
  order: List<u32>,  // The groups that have used rows, in order of first appearance.
} where keys.size == groups.size
  claim every number in @order { number < @groups.size }
  claim every number, group in @groups {
    (group.row_count > 0) == any each in @order { each == number }
  }
  // No block has groups of two sets.
  claim every a in @order {
    every b in @order {
      if @groups[a].block == @groups[b].block { @groups[a].set == @groups[b].set }
    }
  }

type Standing {
  set: u32 = 0,
  block: u32 = 0,
  row_count: Size = 0,
  total_weight: F64 = 0.0,
  effect: F64 = 0.0,
}
  // So the difference between two is finite.
  claim @effect.abs() <= F64.max_value() / 2.0

// How much higher the outcome is in group `a` than in group `b`, with all else equal.
pub fn Fit.compare(self, grouping: Str, a: K, b: K) -> F64 fails LookupError {
  claim never panics
  claim if succeeds { @set_of(grouping, a) == @set_of(grouping, b) }
  claim if @set_of(grouping, a) returns one and @set_of(grouping, b) returns other {
    (fails :disconnected) == (one != other)
  }

  first = @standing(grouping, a)
  second = @standing(grouping, b)
  if first.set != second.set { fail :disconnected }
  if first.block != second.block { fail :confounded }
  first.effect - second.effect
}

// It's none unless a used row is in the group.
internal spec fn Fit.set_number(self, grouping: Str, key: K) -> Int? {
  standings = try @standings.get(grouping)
  group = standings.groups[try standings.keys.position(key)]
  if group.row_count > 0 { Int(group.set) } else { none }
}

// The position in `sets` of a group's connected set.
pub fn Fit.set_of(self, grouping: Str, key: K) -> Size fails LookupError {
  claim never panics
  claim if @set_number(grouping, key) is some(set) { succeeds and result == set } else { fails }

  @standing(grouping, key).set
}

// All of a grouping's effects. Blocks and their groups are in order of first appearance.
pub fn Fit.effects(self, grouping: Str) -> List<Block<K>> fails LookupError {
  // A block has only groups of its own set, and each group that has a set is in a block.
  claim if succeeds {
    every block in result {
      every group in block.groups { @set_of(grouping, group.key) == block.set }
    }
  }

  claim if succeeds {
    every block in result {
      every group in block.groups { group.effect.is_finite() }
    }
  }

  claim every key: K {
    if @set_of(grouping, key) returns _ {
      succeeds and any block in result {
        any group in block.groups { group.key == key }
      }
    }
  }

  standings = @standings.get(grouping) else fail :unknown_grouping
  var blocks = List<Block<K>>()
  for at, number in standings.order {
    invariant every place, block in blocks {
      any each in standings.order {
        standings.groups[each].block == place and standings.groups[each].set == block.set
      }
    }

    invariant every block in blocks {
      every group in block.groups {
        standings.keys.position(group.key) is some(each)
          and standings.groups[each].row_count > 0
          and standings.groups[each].set == block.set
      }
    }

    invariant every each in standings.order[..at] {
      blocks.get(standings.groups[each].block) is some(block)
        and any group in block.groups { group.key == standings.keys.key_at(each) }
    }

    group = standings.groups[number]
    if group.block == blocks.size { blocks.push(Block { set: group.set, groups: [] }) }
    blocks[group.block].groups.push(GroupEffect {
      key: standings.keys.key_at(number),
      row_count: group.row_count,
      total_weight: group.total_weight,
      effect: group.effect,
    })
  }

  blocks
}

fn Fit.standing(self, grouping: Str, key: K) -> Standing fails LookupError {
  standings = @standings.get(grouping) else fail :unknown_grouping
  number = standings.used_group(key) else fail :unknown_group
  standings.groups[number]
}

// It's none unless a used row has the key.
fn Standings.used_group(self, key: K) -> Size? {
  number = try @keys.position(key)
  if @groups[number].row_count > 0 { number } else { none }
}

// Whether these are the standings of one of the layout's groupings, with its keys and its sets.
spec fn Standings.are_of(
  self,
  groups: Groups,
  labels: Labels<K>,
  layout: Layout,
  sets: Sets,
) -> Bool {
  identical(@keys, labels.keys)
    and @groups.map(each => each.row_count) == groups.sizes
    and every row in groups.rows {
      @groups.get(groups.group_of[row]) is some(group)
        and group.row_count > 0
        and group.set == sets.number(layout, row)
    }
}

// Whether each grouping has a name of its own, and a key for each of its groups.
spec fn are_labels_of<K: Key + Owned + Copy>(labels: [Labels<K>], layout: Layout) -> Bool {
  labels.size == layout.groupings.size and every at, each in labels {
    each.keys.size == layout.groupings[at].sizes.size
      and every before in 0..at { labels[before].name != each.name }
  }
}

fn list_standings<K: Key + Owned + Copy>(
  layout: Layout,
  sets: Sets,
  labels: [Labels<K>],
  found: Regression,
) -> Map<Text, Standings<K>> fails FitError {
  proved require are_labels_of(labels, layout), all_stay_in_sets(found.blocks, layout, sets)
  proved require every groups in layout.groupings { sets.keep_together(layout, groups.group_of) }
  claim succeeds or fails :overflow
  claim if succeeds {
    every at, groups in layout.groupings {
      result.get(labels[at].name) is some(each) and each.are_of(groups, labels[at], layout, sets)
    }
  }

  var standings = Map<Text, Standings<K>>()
  for at, each in labels {
    standings[each.name] = Standings.new(layout, at, sets, each, found)
  }

  standings
}

fn Standings.new(
  layout: Layout,
  at: Size,
  sets: Sets,
  labels: Labels<K>,
  found: Regression,
) -> Standings<K> fails FitError {
  proved require at < layout.groupings.size, labels.keys.size == layout.groupings[at].sizes.size
  proved require all_stay_in_sets(found.blocks, layout, sets)
  proved require sets.keep_together(layout, layout.groupings[at].group_of)
  claim succeeds or fails :overflow
  claim if succeeds { result.are_of(layout.groupings[at], labels, layout, sets) }

  groups = layout.groupings[at]
  set_of = sets.of_groups(layout, at)
  Standings {
    keys: labels.keys,
    groups: recover(layout, at, found.effects[at], found.blocks[at], set_of, found.effect_exponent),
    order: groups.in_order(),
  }
}

// Centers the solver's effects on their blocks, which takes out all that was arbitrary in them.
// Each list has an item for each group.
fn recover(
  layout: Layout,
  at: Size,
  effects: [F64],
  blocks: [u32],
  sets: [u32],
  exponent: Int,
) -> List<Standing> fails FitError {
  require at < layout.groupings.size
  require blocks.size == layout.groupings[at].sizes.size, sets.size == blocks.size
  spec sizes = layout.groupings[at].sizes
  claim succeeds or fails :overflow
  claim if succeeds {
    result.size == sizes.size and every group, each in result {
      each.row_count == sizes[group]
        and if each.row_count > 0 { each.set == sets[group] and each.block == blocks[group] }
    }
  }

  groups = layout.groupings[at]
  block_count = Int(blocks.max() else 0) + 1
  var totals = List.filled(block_count, 0.0), masses = List.filled(block_count, 0.0)
  for group, block in blocks {
    totals[block] += layout.group_mass(at, group) * effects[group]
    masses[block] += layout.group_mass(at, group)
  }

  List.filled_by(groups.sizes.size, group => {
    (block, row_count) = (blocks[group], groups.sizes[group])
    if row_count == 0 { return Standing {} }

    // Twice the effect has to be finite, so that no comparison overflows.
    effect = unscale(effects[group] - totals[block] / masses[block], exponent + 1) / 2.0
    total_weight = layout.group_mass(at, group) * layout.masses.unit
    Standing { set: sets[group], block, row_count, total_weight, effect }
  })
}
