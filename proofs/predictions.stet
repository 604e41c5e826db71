// What the proofs about a prediction need.

part of within

// Whether there's a group for each grouping.
spec fn Fit.has_groups(self, groups: [Size]) -> Bool {
  groups.size == @standings.size
    and every at, group in groups { group < @standings.value_at(at).groups.size }
}

// Whether each grouping's group is that of a key which was given for it.
spec fn Fit.are_groups_of(self, keys: [(Str, K)], groups: [Size]) -> Bool {
  @has_groups(groups) and every at, group in groups {
    any each in keys {
      each.0 == @standings.key_at(at) and @standings.value_at(at).used_group(each.1) == group
    }
  }
}

spec fn Fit.share_a_set(self, groups: [Size]) -> Bool {
  require @has_groups(groups)

  every at, group in groups { @set_at(at, group) == @set_at(0, groups[0]) }
}

// With good names, the keys and the groupings pair off.
proof fn Fit.reads_every_key(self, keys: [(Str, K)], groups: [Size]) {
  require keys.all_distinct(each => each.0), every each in keys { @standings.has(each.0) }
  require @are_groups_of(keys, groups)

  claim every each in keys { @set_number(each.0, each.1) is not none }
  claim every name, _ in @standings {
    any each in keys { each.0 == name }
  }

  claim @share_a_set(groups) == @has_in_one_set(keys)

  // A name is given only once, so each key is the one that was read for its grouping.
  prove every each in keys {
    @standings.position(each.0) is some(at)
      and @set_number(each.0, each.1) == Int(@set_at(at, groups[at]))
  }
}
