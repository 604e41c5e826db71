import ./grouping { by_label }

test "removing a row can leave the next one alone" {
  stores = by_label([0, 0, 1, 1, 1, 2, 2])
  products = by_label([0, 1, 0, 1, 2, 2, 3])
  expect remove(7, [stores, products], Weighting {})
    == Selection { used: [0, 1, 2, 3], removed: [4, 5, 6] }
}

test "a long chain unravels to nothing" {
  count = 100_000
  stores = by_label(List.filled_by(count, row => Size(row / 2)))
  products = by_label(List.filled_by(count, row => Size((row + 1) / 2)))
  expect remove(count, [stores, products], Weighting {}).removed.size == count
}

type Label = Int where 0 <= it < 8

test "it agrees with removing one lone row at a time" (rows: List<[Label; 3]>) {
  width = each(1, 2, 3)
  var left = List.filled_by(rows.size, row => Size(row))
  loop {
    lone = left.find_where(row => [0, 1, 2][..width].any(at => {
      left.count(other => rows[other][at] == rows[row][at]) == 1
    })) else break

    _ = left.remove(lone)
  }

  groupings = List.filled_by(width, at => by_label(rows.map(row => Size(row[at]))))
  selection = remove(rows.size, groupings, Weighting {})
  expect selection.used == left
  expect (selection.used + selection.removed).sorted()
    == List.filled_by(rows.size, row => Size(row))
}

test "a row with a weight of 0 keeps no row company" {
  weighting = Weighting { weights: [each(0.0, -0.0), 9.0, 1.0, 1e-300] }
  expect remove(4, [by_label([0, 0, 1, 1])], weighting).removed == [0, 1]
}

type Count = Int where 0 <= it < 4

test "a row stays exactly if its copies would" (rows: List<([Label; 3], Count)>) {
  width = each(1, 2, 3)
  copies = List.filled_by(rows.size, row => List.filled(rows[row].1, Size(row))).flatten()
  written_out = List.filled_by(width, at => by_label(copies.map(row => Size(rows[row].0[at]))))
  var expected = remove(copies.size, written_out, Weighting {}).used.map(at => copies[at])
  expected.dedup()

  groupings = List.filled_by(width, at => by_label(rows.map(row => Size(row.0[at]))))
  counts = rows.map(row => Int(row.1))
  expect remove(rows.size, groupings, Weighting { counts }).used == expected
}
