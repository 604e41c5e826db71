import ./tests/samples { Sample }

test "leaving out a nested grouping never raises the count of effects" {
  cells: List<Size> = [0, 0, 1, 1, 2, 2, 3, 3]
  coarser = [1, 2, 3].map(merged => cells.map(cell => Size(cell - Int(cell == merged))))
  sample = Sample.new([cells] + coarser)
  layout = sample.layout()
  connections = Connections.new(layout)
  expect connections.count_effects(layout, [1, 2, 3]) == 5
  expect connections.count_effects(layout, [0, 1, 2, 3]) == 4

  estimator = Estimator.new(layout, connections, layout.groupings[..1], 3)
  expect estimator.correction == 4.0 / 3.0 * 7.0
}
