import ./grouping { by_label }

test "removing a row can leave the next one alone" {
  stores = by_label([0, 0, 1, 1, 1, 2, 2])
  products = by_label([0, 1, 0, 1, 2, 2, 3])
  expect remove(7, [stores, products]) == Selection { used: [0, 1, 2, 3], removed: [4, 5, 6] }
}

test "a long chain unravels to nothing" {
  count = 100_000
  stores = by_label(List.filled_by(count, row => Size(row / 2)))
  products = by_label(List.filled_by(count, row => Size((row + 1) / 2)))
  expect remove(count, [stores, products]).removed.size == count
}

type Label = Int where 0 <= it < 8

test "it agrees with removing one lone row at a time" (rows: List<[Label; 3]>) {
  width = each(1, 2, 3)
  var left = List.filled_by(rows.size, row => Size(row))
  loop {
    lone = left.find_where(row => [0, 1, 2][..width].any(at => {
      left.count(other => rows[other][at] == rows[row][at]) == 1
    })) else break

    _ = left.remove(lone)
  }

  groupings = List.filled_by(width, at => by_label(rows.map(row => Size(row[at]))))
  selection = remove(rows.size, groupings)
  expect selection.used == left
  expect (selection.used + selection.removed).sorted()
    == List.filled_by(rows.size, row => Size(row))
}
