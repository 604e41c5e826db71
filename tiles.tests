import ./tests/samples { Sample, labeled }

fn totals_of(labels: [Size], keeps_errors: Bool, value_at: pure fn(Size) -> F64) -> List<F64> {
  sample = Sample.new([copy labels])
  layout = sample.layout()
  groups = layout.groupings[0]
  parts = map_parts(layout.rows, rows => {
    var totals = Totals.new(groups, rows, keeps_errors)
    totals.add(groups.group_of, rows, rows.map(row => Lanes(_ => value_at(row))))
    totals
  })

  merged(groups, parts.map(part => part)).map(total => total.of[3])
}

test "the parts' totals add up, whether or not their groups overlap" {
  count = each(2, 100, 20_000)
  labels = if each(false, true) {
    labeled(count, row => row / 2)
  } else {
    labeled(count, row => row % (count / 2))
  }

  var expected = List.filled(count / 2, 0.0)
  for row, label in labels { expected[label] += F64(row) }
  expect totals_of(labels, each(false, true), row => F64(row)) == expected
}

test "a long sorted group's exact total keeps its digits" {
  totals = totals_of(labeled(200_000, _ => 0), true, row => if row < 100_000 { 0.1 } else { -0.1 })
  expect (totals[0] / 200_000.0).abs() < 1e-20
}
