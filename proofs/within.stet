// What the proofs about a whole fit need.

part of within

spec fn Model.has_standings(self, fit: Fit<K>, layout: Layout, sets: Sets) -> Bool {
  fit.used_rows == layout.rows
    and layout.groupings.size == @groupings.size
    and every at, groups in layout.groupings {
      groups.group_of == @groupings[at].group_of
        and fit.standings.get(@labels[at].name) is some(each)
        and each.are_of(groups, @labels[at], layout, sets)
    }
}

proof fn Model.finds_its_sets(self, fit: Fit<K>, layout: Layout, sets: Sets) {
  memberships = @groupings.map(each => each.group_of)

  require @has_standings(fit, layout, sets), sets.follow(layout, memberships)
  require are_rows_by_set(fit.sets.map(set => set.rows), layout, sets)

  claim @has_its_sets(fit)
  claim fit.lists_rows_once()

  // Without this step the search is long, and fails for some types of key.
  prove every row in fit.used_rows {
    fit.sets[sets.number(layout, row)].rows
      == fit.used_rows.filter(other => are_connected(row, other, fit.used_rows, memberships))
  }
}

proof fn Model.finds_only_its_groups(self, fit: Fit<K>, layout: Layout, sets: Sets) {
  require @has_standings(fit, layout, sets)
  claim @has_only_its_groups(fit)

  prove every at, labels in @labels {
    every key: K {
      if fit.set_number(labels.name, key) is not none {
        any row in fit.used_rows { row < @records.size and @key_of(at, row) == key }
      }
    }
  } by {
    groups = layout.groupings[at]
    if labels.keys.position(key) is some(group) {
      prove if fit.set_number(labels.name, key) is not none { groups.sizes[group] > 0 }
    }
  }
}

// If no key is both on an island and off it, no set is.
internal proof fn Model.islands_stay_apart(
  self,
  fit: Fit<K>,
  island: Island,
  at_a: Size,
  a: K,
  at_b: Size,
  b: K,
) {
  names = @grouping_names()

  require @has_its_sets(fit), @has_only_its_groups(fit), names.size >= 2
  require at_a < names.size, at_b < names.size
  require every grouping in 0..names.size {
    every one in fit.used_rows {
      every other in fit.used_rows {
        if @key_of(grouping, one) == @key_of(grouping, other) {
          island.rows.has(one) == island.rows.has(other)
        }
      }
    }
  }

  require every row in fit.used_rows {
    if island.rows.has(row) { @key_of(at_b, row) != b } else { @key_of(at_a, row) != a }
  }

  claim fit.set_number(names[at_a], a) is none
    or fit.set_number(names[at_a], a) != fit.set_number(names[at_b], b)

  memberships = @groupings.map(each => each.group_of)
  prove is_cut_off(island, fit.used_rows, memberships)

  if fit.used_rows.first_where(row => @key_of(at_a, row) == a) is some(one)
      and fit.used_rows.first_where(row => @key_of(at_b, row) == b) is some(other) {
    prove not are_connected(one, other, fit.used_rows, memberships)
    prove are_connected(other, other, fit.used_rows, memberships)
  }
}

// Whether this is the group that a row has in one grouping.
spec fn Group.is_of(self, row: Int, layout: Layout, labels: [Labels<K>], at: Int) -> Bool {
  groups = layout.groupings.get(at) else return false
  own = labels.get(at) else return false
  group = groups.group_of.get(row) else return false
  group < own.keys.size and @grouping == own.name and @key == own.keys.key_at(group)
}

// Whether each of these rows has its group in one grouping listed in its set.
spec fn lists_groups_of<K: Key + Owned + Copy>(
  rows: [Size],
  listed: [ConnectedSet<K>],
  layout: Layout,
  sets: Sets,
  labels: [Labels<K>],
  at: Int,
) -> Bool {
  every row in rows {
    listed.get(sets.number(layout, row)) is some(set)
      and any group in set.groups { group.is_of(row, layout, labels, at) }
  }
}

spec fn lists_only_its_groups<K: Key + Owned + Copy>(
  listed: [ConnectedSet<K>],
  layout: Layout,
  sets: Sets,
  labels: [Labels<K>],
) -> Bool {
  every number, set in listed {
    every group in set.groups {
      any at in 0..labels.size {
        any row in layout.rows {
          sets.number(layout, row) == number and group.is_of(row, layout, labels, at)
        }
      }
    }
  }
}

proof fn Model.lists_groups_in_their_sets(self, fit: Fit<K>, layout: Layout, sets: Sets) {
  require @has_standings(fit, layout, sets), lists_only_its_groups(fit.sets, layout, sets, @labels)
  require every at, groups in layout.groupings {
    lists_groups_of(groups.first_rows, fit.sets, layout, sets, @labels, at)
  }

  claim every number, set in fit.sets {
    every group in set.groups { fit.set_number(group.grouping, group.key) == number }
  }

  claim @lists_its_groups(fit)
}
