import ./grouping { by_label }

test "leaving out a nested grouping never raises the count of effects" {
  cells = by_label([0, 0, 1, 1, 2, 2, 3, 3])
  coarser =
    [1, 2, 3].map(merged => by_label(cells.group_of.map(cell => Size(cell - Int(cell == merged)))))
  expect count_effects(coarser) == 5 and count_effects([cells] + coarser) == 4

  estimator = Estimator.new([cells] + coarser, [cells], 3)
  expect estimator.correction == 4.0 / 3.0 * 7.0
}
