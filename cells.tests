import ./grouping { by_label }

test "rows in all the same groups share a cell, which counts once for each of them" {
  cells = Cells.new([by_label([0, 0, 0, 0, 1]), by_label([0, 1, 0, 0, 1])])
  expect cells.rows.group_of == [0, 1, 0, 0, 2]
  expect cells.means(0, [1.0, 5.0, 9.0]) == [2.0, 9.0]
  expect cells.by_row([[10.0, 20.0], [1.0, 2.0]]) == [11.0, 12.0, 11.0, 11.0, 22.0]
}

test "a long sorted group's mean keeps its digits" {
  values = List.filled_by(200_000, row => if row < 100_000 { 0.1 } else { -0.1 })
  expect group_means(by_label(values.map(_ => Size(0))), values)[0].abs() < 1e-20
}
