// What the proofs about a whole fit need.

part of within

proof fn Model.lists_only_its_groups(self, fit: Fit<K>, layout: Layout, sets: Sets) {
  require fit.used_rows == layout.rows, layout.groupings.size == @groupings.size
  require every at, groups in layout.groupings {
    groups.group_of == @groupings[at].group_of
      and fit.standings.get(@labels[at].name) is some(each)
      and each.are_of(groups, @labels[at], layout, sets)
  }

  claim @has_only_its_groups(fit)

  prove every at, labels in @labels {
    every key: K {
      if fit.set_number(labels.name, key) is not none {
        any row in fit.used_rows { row < @records.size and @key_of(at, row) == key }
      }
    }
  } by {
    groups = layout.groupings[at]
    if labels.keys.position(key) is some(group) {
      prove if fit.set_number(labels.name, key) is not none { groups.sizes[group] > 0 }
      prove if groups.sizes[group] > 0 {
        any row in groups.rows { groups.group_of[row] == group }
      }
    }
  }
}

// If no key is both on an island and off it, no set is.
internal proof fn Model.islands_stay_apart(
  self,
  fit: Fit<K>,
  island: Island,
  at: Size,
  a: K,
  b: K,
) {
  names = @grouping_names()

  require @has_its_sets(fit), @has_only_its_groups(fit), at < names.size, names.size >= 2
  require every way in 0..names.size {
    every one in fit.used_rows {
      every other in fit.used_rows {
        if @key_of(way, one) == @key_of(way, other) {
          island.rows.has(one) == island.rows.has(other)
        }
      }
    }
  }

  require every row in fit.used_rows {
    if island.rows.has(row) { @key_of(at, row) != b } else { @key_of(at, row) != a }
  }

  claim fit.set_number(names[at], a) is none
    or fit.set_number(names[at], a) != fit.set_number(names[at], b)

  ways = @groupings.map(each => each.group_of)
  prove is_cut_off(island, fit.used_rows, ways) by {
    prove every way, group_of in ways {
      every one in fit.used_rows {
        every other in fit.used_rows {
          if group_of.get(one) == group_of.get(other) { @key_of(way, one) == @key_of(way, other) }
        }
      }
    }
  }

  if fit.used_rows.first_where(row => @key_of(at, row) == a) is some(one)
      and fit.used_rows.first_where(row => @key_of(at, row) == b) is some(other) {
    prove not are_connected(one, other, fit.used_rows, ways)
    prove are_connected(other, other, fit.used_rows, ways)
  }
}
